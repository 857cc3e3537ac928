package reader

import (
	"go/ast"
	"go/types"
)

// Go keeps some values in variables that the source doesn't declare. They're moved to the heap for
// the same reasons as any other.

// holdSeveral is for an expression that gives several values, as f() or m[k] may.
func (f *function) holdSeveral(expression ast.Expr) {
	_, isSeveral := f.info.Types[expression].Type.(*types.Tuple)
	if isSeveral && ast.Unparen(expression) == expression {
		for _, part := range f.values([]ast.Expr{expression}) {
			f.hold(part, false)
		}
	}
}

// holdForLater is for the call in a go or defer statement, which Go turns into a closure.
func (f *function) holdForLater(call *ast.CallExpr, isOnHeap bool) {
	f.holdReceiver(call.Fun, isOnHeap)
	for _, argument := range f.values(call.Args) {
		f.hold(argument, isOnHeap)
	}
}

// holdReceiver does nothing unless the expression is a method of some value. The receiver may be
// what that value points to, or embeds.
func (f *function) holdReceiver(method ast.Expr, isCapturedOnHeap bool) {
	if selector, ok := ast.Unparen(method).(*ast.SelectorExpr); ok {
		if selection := f.info.Selections[selector]; selection != nil && selection.Kind() == types.MethodVal {
			receiver := selection.Obj().(*types.Func).Signature().Recv().Type()
			if types.IsInterface(receiver) {
				receiver = selection.Recv() // A type parameter's methods are its constraint's.
			}
			f.hold(value{selector.X, receiver}, isCapturedOnHeap)
		}
	}
}

func (f *function) hold(held value, isCapturedOnHeap bool) {
	switch size := f.largestSize(held.t); {
	case isCapturedOnHeap && size > maxCapturedByValue:
		f.site("captured_variable", held.source)
	case size > maxOnStack:
		f.site("large_variable", held.source)
	}
}
