package reader

import (
	"go/ast"
	"go/token"
	"go/types"
)

// callees knows which of a package's names can only ever call one function.
type callees struct {
	*source
	bodies map[types.Object]*ast.BlockStmt // The body that a call of each name runs.
}

func findCallees(src *source, used *usage) *callees {
	bodies := map[types.Object]*ast.BlockStmt{}
	src.inspect(func(node ast.Node) {
		if function, ok := node.(*ast.FuncDecl); ok && function.Body != nil {
			bodies[src.info.Defs[function.Name]] = function.Body
		}
	})
	for variable, literal := range used.literals {
		if !used.isReassigned[variable] && !used.isAddressed[variable] {
			bodies[variable] = literal.Body
		}
	}
	return &callees{src, bodies}
}

// call adds what a call itself does, apart from evaluating its function and its arguments. A go or
// defer statement's call is counted where the statement is.
func (f *function) call(call *ast.CallExpr) {
	switch callee := f.info.Types[call.Fun]; {
	case callee.IsType():
		f.conversion(call)
	case callee.IsBuiltin():
		switch name := f.builtinName(call); name {
		case "append", "make", "new":
			f.site(name, call)
		}
	default:
		f.variadic(call)
		function := f.withoutTypeArguments(call.Fun)
		f.isCalled[function] = true
		if selector, ok := function.(*ast.SelectorExpr); ok {
			f.isCalled[selector.Sel] = true
		}
		if body, kind := f.callees.resolve(function); body != nil {
			f.add(Action{Kind: Call, Place: f.place(call.Pos()), Body: f.firstBlock(body)})
		} else {
			f.unknownCall(kind, call.Fun, f.calleeName(f.objectNamed(function)))
		}
	}
}

// unknownCall is given the name of one of the Callee cases in src/program.stet.
func (f *function) unknownCall(kind string, callee ast.Expr, name string) {
	source := f.excerpt(callee.Pos(), callee.End())
	f.add(Action{Kind: CallUnknown, Place: f.place(callee.Pos()), CalleeKind: kind, Source: source, CalleeName: name})
}

// callStart returns where a call's sites are listed. On a later line of a chain, that's at its name,
// or at its ( if it calls what another call returned.
func (src *source) callStart(call *ast.CallExpr) token.Pos {
	start, own := call.Pos(), call.Pos()
	switch link := lastLink(call.Fun).(type) {
	case *ast.SelectorExpr:
		own = link.Sel.Pos()
	case *ast.CallExpr:
		start, own = src.callStart(link), call.Lparen
	}
	if src.lineStart(own) > start {
		return own
	}
	return start
}

// lastLink turns a.b[0] or a.b.(T) into a.b.
func lastLink(callee ast.Expr) ast.Expr {
	switch callee := callee.(type) {
	case *ast.ParenExpr:
		return lastLink(callee.X)
	case *ast.IndexExpr:
		return lastLink(callee.X)
	case *ast.IndexListExpr:
		return lastLink(callee.X)
	case *ast.SliceExpr:
		return lastLink(callee.X)
	case *ast.TypeAssertExpr:
		return lastLink(callee.X)
	}
	return callee
}

// resolve returns the only body that a callee can have, or else the kind of unknown callee that it is.
func (c *callees) resolve(callee ast.Expr) (body *ast.BlockStmt, kind string) {
	if literal, ok := callee.(*ast.FuncLit); ok {
		return literal.Body, ""
	}

	object := c.objectNamed(callee)
	function, ok := object.(*types.Func)
	if !ok {
		return c.bodies[object], "function_value"
	}
	receiver := function.Signature().Recv()
	switch {
	case receiver != nil && types.IsInterface(receiver.Type()):
		return nil, "interface_method"
	case function.Pkg() != c.pkg:
		return nil, "imported"
	}
	return c.bodies[function.Origin()], "no_body"
}

// objectNamed returns what a name or a selector refers to, and nil for any other expression.
func (src *source) objectNamed(expression ast.Expr) types.Object {
	switch expression := ast.Unparen(expression).(type) {
	case *ast.Ident:
		return src.info.Uses[expression]
	case *ast.SelectorExpr:
		return src.info.Uses[expression.Sel]
	}
	return nil
}

// withoutTypeArguments turns f[int] into f, but leaves handlers[0] as it is.
func (src *source) withoutTypeArguments(callee ast.Expr) ast.Expr {
	switch callee := ast.Unparen(callee).(type) {
	case *ast.IndexListExpr:
		return ast.Unparen(callee.X)
	case *ast.IndexExpr:
		if _, ok := src.objectNamed(callee.X).(*types.Func); ok {
			return ast.Unparen(callee.X)
		}
	}
	return ast.Unparen(callee)
}

// builtinName returns "" unless the call is of one of Go's built-in functions.
func (src *source) builtinName(call *ast.CallExpr) string {
	if builtin, ok := src.objectNamed(call.Fun).(*types.Builtin); ok {
		return builtin.Name()
	}
	return ""
}
