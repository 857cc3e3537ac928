package reader

import (
	"go/ast"
	"go/constant"
	"go/token"
	"go/types"
)

// steps has the step that goes with each test of a counter.
var steps = map[token.Token]token.Token{
	token.LSS: token.INC, token.LEQ: token.INC,
	token.GTR: token.DEC, token.GEQ: token.DEC,
}

// counter describes a header such as `variable := first; variable < limit; variable++`.
type counter struct {
	variable     types.Object
	first, limit constant.Value
	test         token.Token
}

// counterLaps returns nil unless a loop has a counter, and can't outrun it.
func (src *source) counterLaps(loop *ast.ForStmt, ordinaryWrites map[types.Object]int) constant.Value {
	c, ok := src.counterOf(loop)
	if !ok {
		return nil
	}
	if !constant.Compare(c.first, c.test, c.limit) {
		return zero
	}

	low, high := c.span()
	isOnlyStepped := ordinaryWrites[c.variable] == 1
	if !isOnlyStepped || !holdsAll(c.variable.Type(), low, high) {
		return nil
	}
	return constant.BinaryOp(high, token.SUB, low)
}

func (src *source) counterOf(loop *ast.ForStmt) (c counter, ok bool) {
	start, hasStart := loop.Init.(*ast.AssignStmt)
	test := firstTest(loop.Cond)
	step, hasStep := loop.Post.(*ast.IncDecStmt)
	if !hasStart || start.Tok != token.DEFINE || len(start.Lhs) != 1 || test == nil || !hasStep {
		return c, false
	}

	c = counter{
		variable: src.info.Defs[start.Lhs[0].(*ast.Ident)],
		first:    src.wholeConstant(start.Rhs[0]),
		limit:    src.wholeConstant(test.Y),
		test:     test.Op,
	}
	return c, c.first != nil && c.limit != nil && step.Tok == steps[c.test] &&
		src.objectNamed(test.X) == c.variable && src.objectNamed(step.X) == c.variable
}

// firstTest returns what comes before a condition's first &&, or nil if that has no operator.
func firstTest(condition ast.Expr) *ast.BinaryExpr {
	test, ok := ast.Unparen(condition).(*ast.BinaryExpr)
	if ok && test.Op == token.LAND {
		return firstTest(test.X)
	}
	return test
}

// span returns the lowest and highest of a counter's values, including the one that fails its test.
func (c counter) span() (low, high constant.Value) {
	switch c.test {
	case token.LSS:
		return c.first, c.limit
	case token.LEQ:
		return c.first, constant.BinaryOp(c.limit, token.ADD, one)
	case token.GTR:
		return c.limit, c.first
	default:
		return constant.BinaryOp(c.limit, token.SUB, one), c.first
	}
}

// holdsAll says whether an integer or float type has every whole number from low to high. If it
// doesn't, a counter wraps round or gets stuck on the way.
func holdsAll(t types.Type, low, high constant.Value) bool {
	power := func(bits int64) constant.Value { return constant.Shift(one, token.SHL, uint(bits)) }
	minus := func(a, b constant.Value) constant.Value { return constant.BinaryOp(a, token.SUB, b) }

	var least, most constant.Value
	switch basic, bits := t.Underlying().(*types.Basic), 8*sizes.Sizeof(t); {
	case basic.Kind() == types.Float32:
		least, most = minus(zero, power(24)), power(24)
	case basic.Kind() == types.Float64:
		least, most = minus(zero, power(53)), power(53)
	case basic.Info()&types.IsUnsigned != 0:
		least, most = zero, minus(power(bits), one)
	default:
		least, most = minus(zero, power(bits-1)), minus(power(bits-1), one)
	}
	return constant.Compare(least, token.LEQ, low) && constant.Compare(high, token.LEQ, most)
}

// countOrdinaryWrites returns how many writing mentions each variable has. It leaves out rare
// branches, since a bound only has to hold for ordinary orders.
func (u *usage) countOrdinaryWrites(isRare map[ast.Node]bool) map[types.Object]int {
	counts := map[types.Object]int{}
	for _, file := range u.files {
		ast.Inspect(file, func(node ast.Node) bool {
			if name, ok := node.(*ast.Ident); ok && u.isWritingMention[name] {
				counts[u.info.ObjectOf(name)]++
			}
			return !isRare[node]
		})
	}
	return counts
}
