package reader

import (
	"go/ast"
	"go/token"
	"slices"
	"strings"
	"unicode"
)

// applyCosts gives each unknown call the cost that's stated for its name, if there is one.
func (r *reader) applyCosts() {
	if len(r.costs)+len(r.buriedCosts) == 0 {
		return
	}
	calls := map[string][]*Action{}
	for call := range r.actions(CallUnknown) {
		calls[call.Name] = append(calls[call.Name], call)
	}

	functions, isStated := r.outermostFunctions(), map[string]bool{}
	isMisplaced := func(found *annotation) bool { return found.followsCode() || isInside(functions, found.pos) }
	for _, found := range r.costs {
		name, formula := cutName(found.rest)
		switch {
		case isMisplaced(found):
			r.refuseMisplaced(found)
		case name == "":
			r.problemAt(found.pos, "alloc:cost needs a callee's name and a formula")
		case isStated[name]:
			r.problemAt(found.pos, "the cost of %s is given twice", name)
		case len(calls[name]) == 0:
			r.problemAt(found.pos, "no unknown call in the package is named %s", name)
		default:
			isStated[name] = true
			cost := r.formula(formula, found.pos, r.fset.File(found.pos).Pos(0))
			for _, call := range calls[name] {
				call.Cost = &cost
			}
		}
	}

	for _, found := range r.buriedCosts {
		if name, _ := cutName(found.rest); !isMisplaced(found) && !isStated[name] && len(calls[name]) > 0 {
			r.refuseBuried(found)
		}
	}
}

// cutName splits what follows alloc:cost into a callee's name and a formula.
func cutName(text string) (name, formula string) {
	text = strings.TrimSpace(text)
	if end := strings.IndexFunc(text, unicode.IsSpace); end >= 0 {
		return text[:end], text[end:]
	}
	return text, ""
}

// outermostFunctions returns the functions and function literals that aren't in another, in order.
func (r *reader) outermostFunctions() (functions []ast.Node) {
	for _, file := range r.files {
		ast.Inspect(file, func(node ast.Node) bool {
			switch node.(type) {
			case *ast.FuncDecl, *ast.FuncLit:
				functions = append(functions, node)
				return false
			}
			return true
		})
	}
	return functions
}

// isInside is given nodes that are in order, and don't overlap.
func isInside(nodes []ast.Node, pos token.Pos) bool {
	before, _ := slices.BinarySearchFunc(nodes, pos, func(node ast.Node, pos token.Pos) int {
		return int(node.Pos() - pos)
	})
	return before > 0 && pos < nodes[before-1].End()
}
