package reader

import (
	"go/ast"
	"go/token"
	"go/types"
	"slices"
)

// The compiler rewrites `case v := <-c:` as `case v, _ := <-c:`, and then takes the receive for a
// change to v. It overlooks that only if the first closure to capture v, once calls are inlined,
// is in no loop within the case.

// findMovedByReceive returns the variables for which it may not overlook it.
func findMovedByReceive(src *source, used *usage, called *callees, isLoopLabel map[types.Object]bool) map[types.Object]bool {
	isMoved := map[types.Object]bool{}
	goesBack := called.thatGoBack(isLoopLabel)
	src.inspect(func(node ast.Node) {
		if clause, ok := node.(*ast.CommClause); ok {
			if variable := src.loneVariable(clause); used.isCaptured[variable] && !used.isReassigned[variable] {
				search := captureSearch{callees: called, variable: variable, isLoopLabel: isLoopLabel, goesBack: goesBack}
				search.walk(false, clause.Comm)
				search.statements(false, clause.Body)
				isMoved[variable] = search.isFound
			}
		}
	})
	return isMoved
}

// loneVariable returns nil unless a case declares exactly one.
func (src *source) loneVariable(clause *ast.CommClause) types.Object {
	if receive, ok := clause.Comm.(*ast.AssignStmt); ok && receive.Tok == token.DEFINE && len(receive.Lhs) == 1 {
		return src.info.Defs[receive.Lhs[0].(*ast.Ident)]
	}
	return nil
}

// captureSearch goes through one case in order, looking for a closure in a loop that may be the
// first to capture its variable.
type captureSearch struct {
	*callees
	isLoopLabel map[types.Object]bool
	variable    types.Object
	goesBack    map[*ast.BlockStmt]bool
	kept        *ast.FuncLit // The closure that the latest statement keeps.
	isPastLabel bool         // Whether a goto goes back to an earlier label, even in a callee.
	isSettled   bool         // Whether an earlier closure is sure to capture the variable.
	isFound     bool
}

func (s *captureSearch) statements(isInLoop bool, list []ast.Stmt) {
	wasSettled := s.isSettled
	for _, statement := range list {
		s.walk(isInLoop, statement)
		if kept := s.keptClosure(statement); kept != nil && s.usesVariable(kept) {
			s.isSettled = true
		}
	}
	s.isSettled = wasSettled // The compiler may drop the whole list as dead code.
}

func (s *captureSearch) walk(isInLoop bool, nodes ...ast.Node) {
	for _, node := range nodes {
		if node != nil {
			ast.Inspect(node, func(node ast.Node) bool { return s.visit(node, isInLoop || s.isPastLabel) })
		}
	}
}

// visit says whether a node's parts are still to be searched.
func (s *captureSearch) visit(node ast.Node, isInLoop bool) bool {
	switch node := node.(type) {
	case *ast.BlockStmt:
		s.statements(isInLoop, node.List)
		return false
	case *ast.LabeledStmt:
		s.isPastLabel = s.isPastLabel || s.isLoopLabel[s.info.Defs[node.Label]]
	case *ast.Ident:
		body, _ := s.resolve(node)
		s.isPastLabel = s.isPastLabel || s.goesBack[body]
	case *ast.ForStmt:
		s.walk(isInLoop, node.Init)
		s.walk(true, node.Cond, node.Post, node.Body)
		return false
	case *ast.RangeStmt:
		s.walk(isInLoop, node.X)
		if s.rangesOverFunction(node) {
			s.closure(isInLoop || s.isPastLabel, node.Key, node.Value, node.Body)
		} else {
			s.walk(true, node.Key, node.Value, node.Body)
		}
		return false
	case *ast.FuncLit:
		if isInLoop || node != s.kept {
			s.closure(isInLoop, node.Body)
		}
		return false
	case ast.Stmt:
		s.kept = s.keptClosure(node)
	}
	return true
}

// A closure that's in no loop may yet be inlined into one, along with the closures inside it.
func (s *captureSearch) closure(isInLoop bool, parts ...ast.Node) {
	if isInLoop {
		s.isFound = s.isFound || !s.isSettled && slices.ContainsFunc(parts, s.usesVariable)
	} else {
		s.walk(true, parts...)
	}
}

func (s *captureSearch) usesVariable(part ast.Node) bool {
	if part != nil {
		for node := range ast.Preorder(part) {
			if name, ok := node.(*ast.Ident); ok && s.info.Uses[name] == s.variable {
				return true
			}
		}
	}
	return false
}

// keptClosure returns the closure that a statement starts, defers, or stores somewhere other than a
// local variable, or else nil. Such a closure is never inlined.
func (src *source) keptClosure(statement ast.Stmt) *ast.FuncLit {
	var kept ast.Expr
	switch statement := statement.(type) {
	case *ast.GoStmt:
		kept = statement.Call.Fun
	case *ast.DeferStmt:
		kept = statement.Call.Fun
	case *ast.AssignStmt:
		name, isName := ast.Unparen(statement.Lhs[0]).(*ast.Ident)
		if variable := src.info.Uses[name]; !isName || variable != nil && !isLocal(variable) {
			kept = statement.Rhs[0]
		}
	}
	literal, _ := ast.Unparen(kept).(*ast.FuncLit)
	return literal
}

// thatGoBack returns the bodies that have a loop made by goto, or may get one by inlining.
func (c *callees) thatGoBack(isLoopLabel map[types.Object]bool) map[*ast.BlockStmt]bool {
	if len(isLoopLabel) == 0 {
		return nil
	}

	var found []*ast.BlockStmt
	users := map[*ast.BlockStmt][]*ast.BlockStmt{}
	for _, body := range c.bodies {
		for node := range ast.Preorder(body) {
			if name, ok := node.(*ast.Ident); ok {
				if used, _ := c.resolve(name); used != nil {
					users[used] = append(users[used], body)
				} else if isLoopLabel[c.info.Defs[name]] {
					found = append(found, body)
				}
			}
		}
	}

	goesBack := map[*ast.BlockStmt]bool{}
	for i := 0; i < len(found); i++ {
		if !goesBack[found[i]] {
			goesBack[found[i]] = true
			found = append(found, users[found[i]]...)
		}
	}
	return goesBack
}
