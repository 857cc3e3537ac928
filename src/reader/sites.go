package reader

import (
	"go/ast"
	"go/token"
	"go/types"
)

// evaluate adds the actions of some expressions or simple statements, any of which may be nil.
// Their order doesn't matter to a count. The right side of && or || always counts.
func (f *function) evaluate(nodes ...ast.Node) {
	for _, node := range nodes {
		if node != nil {
			ast.Inspect(node, f.visit)
		}
	}
}

// visit adds a node's own actions, and says whether its parts are run too.
func (f *function) visit(node ast.Node) bool {
	if expression, ok := node.(ast.Expr); ok {
		if known := f.info.Types[expression]; known.IsType() || known.Value != nil {
			return false
		}
		f.functionValue(expression)
		f.holdSeveral(expression)
	}

	f.boxing(node)
	switch node := node.(type) {
	case *ast.FuncLit:
		return false // Its body is read as a function of its own.
	case *ast.Ident:
		f.declare(f.info.Defs[node])
	case *ast.CallExpr:
		f.call(node)
	case *ast.BinaryExpr:
		if f.isConcatenation(node) {
			f.site("concatenation", node)
			f.evaluateJoined(node)
			return false
		}
	case *ast.UnaryExpr:
		if _, isLiteral := ast.Unparen(node.X).(*ast.CompositeLit); isLiteral && node.Op == token.AND {
			f.site("literal", node)
		}
	case *ast.CompositeLit:
		f.literal(node)
	case *ast.AssignStmt:
		f.storeIn(node.Lhs...)
		if node.Tok == token.ADD_ASSIGN && mayBeString(f.info.TypeOf(node.Lhs[0])) {
			f.site("concatenation", node)
			f.evaluate(node.Lhs[0])
			f.evaluateJoined(node.Rhs[0])
			return false
		}
	case *ast.IncDecStmt:
		f.storeIn(node.X)
	case *ast.GoStmt:
		f.site("goroutine", node)
		f.holdForLater(node.Call, true)
	case *ast.DeferStmt:
		if f.mayRepeat {
			f.site("repeated_defer", node)
		}
		f.holdForLater(node.Call, f.mayRepeat)
	}
	return true
}

func (src *source) isConcatenation(sum *ast.BinaryExpr) bool {
	known := src.info.Types[sum]
	return sum.Op == token.ADD && known.Value == nil && mayBeString(known.Type)
}

// evaluateJoined evaluates the pieces of a + b + c, which Go joins in one allocation.
func (f *function) evaluateJoined(piece ast.Expr) {
	if sum, ok := ast.Unparen(piece).(*ast.BinaryExpr); ok && f.isConcatenation(sum) {
		f.evaluateJoined(sum.X)
		f.evaluateJoined(sum.Y)
	} else {
		f.evaluate(piece)
	}
}

// A literal has a pointer type where its & is left out, as in []*Order{{ID: 1}}.
func (f *function) literal(literal *ast.CompositeLit) {
	t := f.info.TypeOf(literal)
	if pointer, ok := shapeAs[*types.Pointer](t); ok {
		f.site("literal", literal)
		t = pointer.Elem()
	}
	if mayBe[*types.Map](t) || mayBe[*types.Slice](t) && len(literal.Elts) > 0 {
		f.site("literal", literal)
	}
}

// storeIn is given the left side of an assignment.
func (f *function) storeIn(destinations ...ast.Expr) {
	for _, destination := range destinations {
		if index, ok := ast.Unparen(destination).(*ast.IndexExpr); ok && mayBe[*types.Map](f.info.TypeOf(index.X)) {
			f.site("map_store", index)
		}
	}
}

func (f *function) conversion(conversion *ast.CallExpr) {
	to, from := f.info.TypeOf(conversion), f.info.TypeOf(conversion.Args[0])
	makesString := mayBeString(to) && (mayBe[*types.Slice](from) || mayBeBasic(from, types.IsInteger))
	if makesString || mayBeString(from) && mayBe[*types.Slice](to) {
		f.site("string_conversion", conversion)
	}
}

// variadic adds the slice that holds a call's extra arguments, if it has any.
func (f *function) variadic(call *ast.CallExpr) {
	signature, ok := shapeAs[*types.Signature](f.info.TypeOf(call.Fun))
	if ok && signature.Variadic() && !call.Ellipsis.IsValid() &&
		len(f.values(call.Args)) >= signature.Params().Len() {
		f.site("variadic", call)
	}
}

// value is what an expression gives, or one of the several things that it gives.
type value struct {
	source ast.Expr
	t      types.Type
}

func (src *source) values(expressions []ast.Expr) (all []value) {
	for _, expression := range expressions {
		if tuple, ok := src.info.TypeOf(expression).(*types.Tuple); ok {
			for part := range tuple.Variables() {
				all = append(all, value{expression, part.Type()})
			}
		} else {
			all = append(all, value{expression, src.info.TypeOf(expression)})
		}
	}
	return all
}

// site is given the name of one of the SiteKind cases in src/program.stet.
func (f *function) site(kind string, node ast.Node) {
	start := node.Pos()
	if call, ok := node.(*ast.CallExpr); ok {
		start = f.callStart(call)
	}
	f.siteAt(kind, start, f.excerpt(start, node.End()))
}

func (f *function) siteAt(kind string, pos token.Pos, source string) {
	f.add(Action{Kind: Allocate, Place: f.place(pos), SiteKind: kind, Source: source, pos: pos})
}
