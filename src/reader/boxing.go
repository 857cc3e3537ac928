package reader

import (
	"go/ast"
	"go/token"
	"go/types"
	"slices"
)

// boxing adds a site for each value that a node itself wraps in an interface. Go does that
// wherever a value is assigned to one or compared with one, and go/types doesn't record it.
func (f *function) boxing(node ast.Node) {
	switch node := node.(type) {
	case *ast.AssignStmt:
		f.assignAll(node.Rhs, func(i int) types.Type { return f.info.TypeOf(node.Lhs[i]) })
	case *ast.ValueSpec:
		f.assignAll(node.Values, func(i int) types.Type { return f.info.TypeOf(node.Names[i]) })
	case *ast.ReturnStmt:
		f.assignAll(node.Results, func(i int) types.Type { return f.signature.Results().At(i).Type() })
	case *ast.SendStmt:
		if channel, ok := shapeAs[*types.Chan](f.info.TypeOf(node.Chan)); ok {
			f.assign(node.Value, channel.Elem())
		}
	case *ast.IndexExpr:
		if table, ok := shapeAs[*types.Map](f.info.TypeOf(node.X)); ok {
			f.assign(node.Index, table.Key())
		}
	case *ast.CallExpr:
		f.boxArguments(node)
	case *ast.CompositeLit:
		f.boxElements(node)
	case *ast.BinaryExpr:
		if node.Op == token.EQL || node.Op == token.NEQ {
			f.boxCompared([]ast.Expr{node.X, node.Y})
		}
	}
}

func (f *function) boxCases(statement *ast.SwitchStmt) {
	if statement.Tag == nil {
		return
	}
	operands := []ast.Expr{statement.Tag}
	for _, clause := range statement.Body.List {
		operands = append(operands, clause.(*ast.CaseClause).List...)
	}
	f.boxCompared(operands)
}

// If one operand is an interface, Go wraps all the others, and keeps the small ones on the stack.
func (f *function) boxCompared(operands []ast.Expr) {
	values := f.values(operands)
	if !slices.ContainsFunc(values, func(operand value) bool { return isInterface(operand.t) }) {
		return
	}
	for _, operand := range values {
		if f.isBoxed(operand) && f.largestSize(operand.t) > maxWrappedOnStack {
			f.site("boxing", operand.source)
		}
	}
}

// go/types gives each call of a built-in, such as append or panic, a signature of its own.
func (f *function) boxArguments(call *ast.CallExpr) {
	callee := f.info.Types[call.Fun]
	if callee.IsType() {
		f.assign(call.Args[0], callee.Type)
		return
	}
	signature, ok := shapeAs[*types.Signature](callee.Type)
	if !ok || f.builtinName(call) == "make" || f.builtinName(call) == "new" {
		return
	}

	last := signature.Params().Len() - 1
	f.assignAll(call.Args, func(i int) types.Type {
		parameter := signature.Params().At(min(i, last)).Type()
		if signature.Variadic() && i >= last && !call.Ellipsis.IsValid() {
			extras, _ := shapeAs[*types.Slice](parameter)
			return extras.Elem()
		}
		return parameter
	})
}

func (f *function) boxElements(literal *ast.CompositeLit) {
	t := f.info.TypeOf(literal)
	if pointer, ok := shapeAs[*types.Pointer](t); ok {
		t = pointer.Elem()
	}

	for i, element := range literal.Elts {
		var key ast.Expr
		if pair, ok := element.(*ast.KeyValueExpr); ok {
			key, element = pair.Key, pair.Value
		}
		switch shape := shapes(t)[0].(type) {
		case *types.Struct:
			if key != nil {
				f.assign(element, f.info.TypeOf(key))
			} else {
				f.assign(element, shape.Field(i).Type())
			}
		case *types.Map:
			f.assign(key, shape.Key())
			f.assign(element, shape.Elem())
		case *types.Slice:
			f.assign(element, shape.Elem())
		case *types.Array:
			f.assign(element, shape.Elem())
		}
	}
}

// boxRange handles a range loop that assigns to variables declared elsewhere. It doesn't work out
// what's assigned, so any interface among them counts.
func (f *function) boxRange(statement *ast.RangeStmt) {
	for _, variable := range []ast.Expr{statement.Key, statement.Value} {
		if statement.Tok == token.ASSIGN && variable != nil && isInterface(f.info.TypeOf(variable)) {
			f.site("boxing", variable)
		}
	}
}

func (f *function) assign(source ast.Expr, destination types.Type) {
	f.assignAll([]ast.Expr{source}, func(int) types.Type { return destination })
}

func (f *function) assignAll(sources []ast.Expr, destination func(int) types.Type) {
	for i, value := range f.values(sources) {
		if isInterface(destination(i)) && f.isBoxed(value) {
			f.site("boxing", value.source)
		}
	}
}

// A constant's box is made when the program is compiled.
func (src *source) isBoxed(wrapped value) bool {
	return src.info.Types[wrapped.source].Value == nil && needsBox(wrapped.t)
}

// The blank identifier has a nil type.
func isInterface(t types.Type) bool {
	return t != nil && types.IsInterface(t) && !isTypeParameter(t)
}

func needsBox(t types.Type) bool {
	possible := shapes(t)
	return len(possible) == 0 || slices.ContainsFunc(possible, func(shape types.Type) bool {
		switch shape := shape.(type) {
		case *types.Interface, *types.Pointer, *types.Map, *types.Chan, *types.Signature:
			return false // An interface holds these directly.
		case *types.Struct:
			return shape.NumFields() > 0
		case *types.Basic:
			return !slices.Contains(unboxedKinds, shape.Kind())
		}
		return true
	})
}

// Go's runtime has a box ready for every value of one byte.
var unboxedKinds = []types.BasicKind{
	types.UntypedNil, types.UnsafePointer, types.Bool, types.UntypedBool, types.Int8, types.Uint8,
}
