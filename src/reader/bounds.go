package reader

import (
	"go/ast"
	"go/constant"
	"go/token"
	"go/types"
)

var zero, one = constant.MakeInt64(0), constant.MakeInt64(1)

// applyHeaderBounds gives each loop that has no written bound the one that its header sets, if any.
func applyHeaderBounds(o *outline, src *source, used *usage) {
	ordinaryWrites := used.countOrdinaryWrites(o.isRare)
	for repeat := range o.actions(Repeat) {
		if repeat.Bound != nil {
			continue
		}
		if laps := src.laps(repeat.loop, ordinaryWrites); laps != nil {
			repeat.Bound = &Formula{Place: repeat.Place, Tokens: []Token{number(laps)}}
		}
	}
}

// laps returns the most times that a loop's body can start, or nil if its header doesn't say.
func (src *source) laps(loop ast.Stmt, ordinaryWrites map[types.Object]int) constant.Value {
	if loop, ok := loop.(*ast.RangeStmt); ok {
		return src.rangeLaps(loop.X)
	}
	return src.counterLaps(loop.(*ast.ForStmt), ordinaryWrites)
}

func (src *source) rangeLaps(over ast.Expr) constant.Value {
	switch count := src.wholeConstant(over); {
	case count == nil:
		return arrayLength(src.info.TypeOf(over))
	case constant.Sign(count) < 0:
		return zero
	default:
		return count
	}
}

// arrayLength returns nil unless each of t's shapes is an array of the same length, or points to one.
func arrayLength(t types.Type) (length constant.Value) {
	for _, shape := range shapes(t) {
		if pointer, ok := shape.(*types.Pointer); ok {
			shape = pointer.Elem().Underlying()
		}
		array, ok := shape.(*types.Array)
		if !ok || length != nil && constant.Compare(length, token.NEQ, constant.MakeInt64(array.Len())) {
			return nil
		}
		length = constant.MakeInt64(array.Len())
	}
	return length
}

// wholeConstant returns nil unless an expression is a constant whole number, which may be negative.
func (src *source) wholeConstant(expression ast.Expr) constant.Value {
	if value := src.info.Types[expression].Value; value != nil {
		if whole := constant.ToInt(value); whole.Kind() == constant.Int {
			return whole
		}
	}
	return nil
}
