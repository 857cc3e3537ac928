package reader

import "go/ast"

// evaluate adds the actions of some expressions or simple statements, any of which may be nil.
// Their order doesn't matter to a count. The right side of && or || always counts.
func (f *function) evaluate(nodes ...ast.Node) {
	for _, node := range nodes {
		if node != nil {
			ast.Inspect(node, f.visit)
		}
	}
}

// visit adds a node's own actions, and says whether its parts are run too.
func (f *function) visit(node ast.Node) bool {
	if expression, ok := node.(ast.Expr); ok {
		if known := f.info.Types[expression]; known.IsType() || known.Value != nil {
			return false
		}
	}

	switch node := node.(type) {
	case *ast.FuncLit:
		return false // Its body is read as a function of its own.
	case *ast.CallExpr:
		f.call(node)
	}
	return true
}

// site is given the name of one of the SiteKind cases in src/program.stet.
func (f *function) site(kind string, node ast.Node) {
	f.add(Action{Kind: Allocate, Place: f.place(node.Pos()), Reason: kind, Source: f.excerpt(node)})
}
