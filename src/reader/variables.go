package reader

import (
	"go/ast"
	"go/token"
	"go/types"
)

// usage says what's done with local variables, and so which of them may be moved to the heap.
// There's no escape analysis: any address that's taken is assumed to outlive its function.
type usage struct {
	*source
	isCaptured   map[types.Object]bool
	isReassigned map[types.Object]bool // Whether it, or a part of it, is set after it's declared.
	isAddressed  map[types.Object]bool

	isWritingMention map[*ast.Ident]bool // The names that reassign a variable or take its address.
	capturing        map[*ast.FuncLit]bool
	literals         map[types.Object]*ast.FuncLit // The function that a variable starts out as.
}

func findUsage(src *source) *usage {
	u := &usage{
		source:           src,
		isCaptured:       map[types.Object]bool{},
		isReassigned:     map[types.Object]bool{},
		isAddressed:      map[types.Object]bool{},
		capturing:        map[*ast.FuncLit]bool{},
		literals:         map[types.Object]*ast.FuncLit{},
		isWritingMention: map[*ast.Ident]bool{},
	}
	src.inspect(u.noteUsage)
	return u
}

func (u *usage) noteUsage(node ast.Node) {
	switch node := node.(type) {
	case *ast.FuncDecl:
		if node.Body != nil {
			u.noteCapturedResults(node.Body, u.info.Defs[node.Name].Type().(*types.Signature))
		}
	case *ast.FuncLit:
		u.capturing[node] = u.noteCaptures(node, node.Body)
		u.noteCapturedResults(node.Body, u.info.TypeOf(node).(*types.Signature))
	case *ast.FuncType:
		if node.Results != nil {
			for _, result := range node.Results.List {
				for _, name := range result.Names {
					u.mark(u.isReassigned, name) // A return statement changes it.
				}
			}
		}
	case *ast.AssignStmt:
		for i, destination := range node.Lhs {
			if name, ok := destination.(*ast.Ident); ok && u.info.Defs[name] != nil {
				u.noteFirstValue(name, i, node.Rhs)
			} else {
				u.mark(u.isReassigned, destination)
			}
		}
	case *ast.ValueSpec:
		for i, name := range node.Names {
			u.noteFirstValue(name, i, node.Values)
		}
	case *ast.IncDecStmt:
		u.mark(u.isReassigned, node.X)
	case *ast.RangeStmt:
		u.mark(u.isReassigned, node.Key)
		u.mark(u.isReassigned, node.Value)
		if u.rangesOverFunction(node) {
			// Go passes the iterator a closure, which assigns to the key and value and runs the body.
			for _, part := range []ast.Node{node.Key, node.Value, node.Body} {
				if part != nil {
					u.noteCaptures(node, part)
				}
			}
		}
	case *ast.UnaryExpr:
		if node.Op == token.AND {
			u.mark(u.isAddressed, node.X)
		}
	case *ast.SliceExpr:
		if mayBe[*types.Array](u.info.TypeOf(node.X)) {
			u.mark(u.isAddressed, node.X)
		}
	case *ast.SelectorExpr:
		if selection := u.info.Selections[node]; selection != nil && takesAddress(selection) {
			u.mark(u.isAddressed, node.X)
		}
	}
}

func (src *source) rangesOverFunction(statement *ast.RangeStmt) bool {
	return mayBe[*types.Signature](src.info.TypeOf(statement.X))
}

// noteCaptures flags the variables that part of a closure uses, if they're declared outside it.
func (u *usage) noteCaptures(closure, part ast.Node) (capturesAny bool) {
	for node := range ast.Preorder(part) {
		if name, ok := node.(*ast.Ident); ok {
			used := u.info.Uses[name]
			if isLocal(used) && (used.Pos() < closure.Pos() || used.Pos() >= closure.End()) {
				u.isCaptured[used] = true
				capturesAny = true
			}
		}
	}
	return capturesAny
}

// noteCapturedResults flags a function's results if it returns values from inside a range over a
// function, since that loop's closure then has to set them.
func (u *usage) noteCapturedResults(body *ast.BlockStmt, signature *types.Signature) {
	isCaptured := hasOwn(body, func(loop *ast.RangeStmt) bool {
		return u.rangesOverFunction(loop) &&
			hasOwn(loop.Body, func(exit *ast.ReturnStmt) bool { return len(exit.Results) > 0 })
	})
	if isCaptured {
		for result := range signature.Results().Variables() {
			u.isCaptured[result], u.isReassigned[result] = true, true
		}
	}
}

// hasOwn says whether a block has a statement that matches, outside its function literals.
func hasOwn[T ast.Stmt](block *ast.BlockStmt, matches func(T) bool) (isFound bool) {
	ast.Inspect(block, func(node ast.Node) bool {
		if statement, ok := node.(T); ok && matches(statement) {
			isFound = true
		}
		_, isLiteral := node.(*ast.FuncLit)
		return !isFound && !isLiteral
	})
	return isFound
}

func (u *usage) noteFirstValue(name *ast.Ident, index int, values []ast.Expr) {
	if variable := u.info.Defs[name]; isLocal(variable) && index < len(values) {
		if literal, ok := ast.Unparen(values[index]).(*ast.FuncLit); ok {
			u.literals[variable] = literal
		}
	}
}

// mark flags the variable whose own memory an expression names, as x.a[0] does if there's no
// pointer, slice or map on the way. It's for expressions that are changed or have their address taken.
func (u *usage) mark(flags map[types.Object]bool, expression ast.Expr) {
	switch expression := ast.Unparen(expression).(type) {
	case *ast.Ident:
		flags[u.info.ObjectOf(expression)] = true
		u.isWritingMention[expression] = true
	case *ast.SelectorExpr:
		if selection := u.info.Selections[expression]; selection != nil && !selection.Indirect() {
			u.mark(flags, expression.X)
		}
	case *ast.IndexExpr:
		if mayBe[*types.Array](u.info.TypeOf(expression.X)) {
			u.mark(flags, expression.X)
		}
	}
}

// takesAddress says whether x.Method is short for (&x).Method.
func takesAddress(selection *types.Selection) bool {
	if selection.Kind() != types.MethodVal || selection.Indirect() {
		return false
	}
	receiver := selection.Obj().(*types.Func).Signature().Recv()
	return receiver != nil && mayBe[*types.Pointer](receiver.Type()) && !mayBe[*types.Pointer](selection.Recv())
}

func isLocal(object types.Object) bool {
	variable, ok := object.(*types.Var)
	return ok && !variable.IsField() && variable.Parent() != variable.Pkg().Scope()
}

// declare adds a site if a variable may be on the heap. Go puts it there when it's declared, even
// if only a rare branch captures it.
func (f *function) declare(variable types.Object) {
	if !isLocal(variable) {
		return
	}

	t := variable.Type()
	size := f.largestSize(t)
	keepsItsValue := !f.usage.isReassigned[variable] && !f.isMovedByReceive[variable]
	isCopied := keepsItsValue && !dependsOnParameter(t) && size <= maxCapturedByValue
	var kind string
	switch {
	case f.usage.isCaptured[variable] && !isCopied:
		kind = "captured_variable"
	case f.usage.isAddressed[variable]:
		kind = "addressed_variable"
	case size > maxOnStack:
		kind = "large_variable"
	default:
		return
	}
	name := variable.Name()
	if name == "" {
		name = types.TypeString(t, types.RelativeTo(f.pkg))
	}
	f.siteAt(kind, variable.Pos(), name)
}

// declareAgain is for a for statement's own variables, of which each iteration gets a new copy.
func (f *function) declareAgain(initial ast.Stmt) {
	if assignment, ok := initial.(*ast.AssignStmt); ok && assignment.Tok == token.DEFINE {
		for _, name := range assignment.Lhs {
			f.declare(f.info.Defs[name.(*ast.Ident)])
		}
	}
}

// functionValue adds a site if an expression makes a closure. In generic code, a function value may
// have to hold the type arguments.
func (f *function) functionValue(expression ast.Expr) {
	var kind string
	switch expression := expression.(type) {
	case *ast.FuncLit:
		if f.usage.capturing[expression] || f.isGeneric {
			kind = "closure"
		}
	case *ast.SelectorExpr:
		selection := f.info.Selections[expression]
		switch {
		case selection == nil || f.isCalled[expression]:
		case selection.Kind() == types.MethodVal:
			kind = "method_value"
			if f.isGeneric {
				f.holdReceiver(expression, true)
			}
		case selection.Kind() == types.MethodExpr && f.isGeneric:
			kind = "closure"
		}
	case *ast.Ident:
		if _, isInstance := f.info.Instances[expression]; isInstance && f.isGeneric && !f.isCalled[expression] {
			kind = "closure"
		}
	}
	if kind != "" {
		f.site(kind, expression)
	}
}
