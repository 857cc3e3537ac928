package reader

import (
	"go/ast"
	"go/token"
	"go/types"
	"slices"
)

// The v of a select's `case v := <-c:` can be moved to the heap though nothing assigns to it. The
// compiler rewrites that case as `case v, _ := <-c:`, and then takes the receive for a change to v.
// It overlooks that only if the first closure to capture v, once calls are inlined, is in no loop
// within the case. All that follows a label that a goto goes back to is a loop too.
//
// The reader can't tell what will be inlined, or dropped as dead code. So it takes v to be moved if
// any closure that captures it is
//   - in a loop within the case,
//   - after such a label there, or after a call that may reach one in this package, or
//   - inside another closure, which might be inlined into a loop.
//
// A closure is kept if it's started by go, deferred, or assigned to something other than a local
// variable. That one is never inlined, so the closures inside it make no difference. Once it has
// captured v, nor do those in the rest of its block.
//
// Below, "Compiler" marks a step that copies it, and "Caution" one that can only count too much.

// event is something in a case that bears on that rule.
type event int

const (
	gotoLoop      event = iota // A label that a goto goes back to, or a call that may reach one.
	capture                    // A closure that may be the first to capture the variable.
	captureInLoop              // The same, in a for loop or in a closure that might be inlined into one.
)

// movesVariable is given a case's events in order.
func movesVariable(events []event) bool {
	// Compiler: a goto loop doesn't end at its goto, or even with its block.
	if start := slices.Index(events, gotoLoop); start >= 0 && slices.Contains(events[start:], capture) {
		return true
	}
	return slices.Contains(events, captureInLoop)
}

func findMovedByReceive(src *source, used *usage, called *callees, isLoopLabel map[types.Object]bool) map[types.Object]bool {
	var clauses []*ast.CommClause
	isNeverInlined := map[*ast.FuncLit]bool{}
	src.inspect(func(node ast.Node) {
		switch node := node.(type) {
		case *ast.CommClause:
			if variable := src.loneVariable(node); used.isCaptured[variable] && !used.isReassigned[variable] {
				clauses = append(clauses, node)
			}
		case ast.Stmt:
			if kept := src.keptClosure(node); kept != nil && !src.hasWorkOnLeft(node) {
				isNeverInlined[kept] = true
			}
		}
	})

	isMoved := map[types.Object]bool{}
	goesBack := called.thatGoBack(isLoopLabel)
	for _, clause := range clauses {
		variable := src.loneVariable(clause)
		search := caseSearch{called, isLoopLabel, goesBack, isNeverInlined, variable}
		isMoved[variable] = movesVariable(append(search.eventsIn(false, clause.Comm), search.block(false, clause.Body)...))
	}
	return isMoved
}

// loneVariable returns nil unless a case declares exactly one.
func (src *source) loneVariable(clause *ast.CommClause) types.Object {
	if receive, ok := clause.Comm.(*ast.AssignStmt); ok && receive.Tok == token.DEFINE && len(receive.Lhs) == 1 {
		return src.info.Defs[receive.Lhs[0].(*ast.Ident)]
	}
	return nil
}

// caseSearch lists the events for one case's variable. Nothing in it changes as it does.
type caseSearch struct {
	*callees
	isLoopLabel    map[types.Object]bool
	goesBack       map[*ast.BlockStmt]bool
	isNeverInlined map[*ast.FuncLit]bool
	variable       types.Object
}

// eventsIn is given some of a case's parts, any of which may be nil.
func (s caseSearch) eventsIn(isInLoop bool, parts ...ast.Node) (events []event) {
	add := func(more ...event) { events = append(events, more...) }
	visit := func(node ast.Node) (shouldDescend bool) {
		switch node := node.(type) {
		case *ast.Ident:
			if body, _ := s.resolve(node); s.goesBack[body] || s.isLoopLabel[s.info.Defs[node]] {
				add(gotoLoop)
			}
		case *ast.BlockStmt:
			add(s.block(isInLoop, node.List)...)
		case *ast.FuncLit:
			add(s.closure(isInLoop, s.isNeverInlined[node], node.Body)...)
		case *ast.ForStmt: // Compiler: only what runs once is outside a loop.
			add(s.eventsIn(isInLoop, node.Init)...)
			add(s.eventsIn(true, node.Cond, node.Post, node.Body)...)
		case *ast.RangeStmt:
			add(s.eventsIn(isInLoop, node.X)...)
			if s.rangesOverFunction(node) { // Compiler: this loop becomes a closure.
				add(s.closure(isInLoop, false, node.Key, node.Value, node.Body)...)
			} else {
				add(s.eventsIn(true, node.Key, node.Value, node.Body)...)
			}
		default:
			return true
		}
		return false
	}

	for _, part := range parts {
		if part != nil {
			ast.Inspect(part, visit)
		}
	}
	return events
}

// Compiler: only the first capture matters, so block leaves out those after a kept closure's.
// Caution: that ends with the block, which may be dropped as dead code.
func (s caseSearch) block(isInLoop bool, list []ast.Stmt) (events []event) {
	isAlreadyCaptured := false
	for _, statement := range list {
		for _, found := range s.eventsIn(isInLoop, statement) {
			if found == gotoLoop || !isAlreadyCaptured {
				events = append(events, found)
			}
		}
		if kept := s.keptClosure(statement); kept != nil && s.usesVariable(kept) {
			isAlreadyCaptured = true
		}
	}
	return events
}

func (s caseSearch) closure(isInLoop, isNeverInlined bool, parts ...ast.Node) (events []event) {
	if slices.ContainsFunc(parts, s.usesVariable) {
		if isInLoop {
			return []event{captureInLoop}
		}
		events = []event{capture}
	}
	if isInLoop || isNeverInlined {
		return events
	}
	// Caution: it may yet be inlined into a loop, along with the closures inside it.
	return append(events, s.eventsIn(true, parts...)...)
}

func (s caseSearch) usesVariable(part ast.Node) bool {
	if part != nil {
		for node := range ast.Preorder(part) {
			if name, ok := node.(*ast.Ident); ok && s.info.Uses[name] == s.variable {
				return true
			}
		}
	}
	return false
}

// keptClosure returns the closure that a statement starts, defers, or stores somewhere other than a
// local variable, or else nil. Such a closure is never inlined.
func (src *source) keptClosure(statement ast.Stmt) *ast.FuncLit {
	var kept ast.Expr
	switch statement := statement.(type) {
	case *ast.GoStmt:
		kept = statement.Call.Fun
	case *ast.DeferStmt:
		kept = statement.Call.Fun
	case *ast.AssignStmt:
		name, isName := ast.Unparen(statement.Lhs[0]).(*ast.Ident)
		if variable := src.info.Uses[name]; !isName || variable != nil && !isLocal(variable) {
			kept = statement.Rhs[0]
		}
	}
	literal, _ := ast.Unparen(kept).(*ast.FuncLit)
	return literal
}

// hasWorkOnLeft says whether an assignment's left side has a closure that does some work.
// Caution: the closure that it assigns is then searched as if it might be inlined.
func (src *source) hasWorkOnLeft(statement ast.Stmt) (hasWork bool) {
	if assignment, ok := statement.(*ast.AssignStmt); ok {
		for _, destination := range assignment.Lhs {
			ast.Inspect(destination, func(node ast.Node) bool {
				literal, isLiteral := node.(*ast.FuncLit)
				hasWork = hasWork || isLiteral && src.doesWork(literal.Body)
				return !isLiteral
			})
		}
	}
	return hasWork
}

// doesWork says whether a statement has more than blocks, labels and loops outside its closures.
func (src *source) doesWork(statement ast.Stmt) bool {
	switch statement := statement.(type) {
	case *ast.BlockStmt:
		return slices.ContainsFunc(statement.List, src.doesWork)
	case *ast.LabeledStmt:
		return src.doesWork(statement.Stmt)
	case *ast.ForStmt:
		return statement.Init != nil || statement.Post != nil || src.doesWork(statement.Body)
	case *ast.RangeStmt:
		return !src.rangesOverFunction(statement) && src.doesWork(statement.Body)
	}
	return true
}

// thatGoBack returns the bodies that have a loop made by goto, or may get one by inlining.
// Caution: any function that a body names may be inlined. Other packages aren't searched, which is a
// known limit.
func (c *callees) thatGoBack(isLoopLabel map[types.Object]bool) map[*ast.BlockStmt]bool {
	if len(isLoopLabel) == 0 {
		return nil
	}

	var found []*ast.BlockStmt
	users := map[*ast.BlockStmt][]*ast.BlockStmt{}
	for _, body := range c.bodies {
		for node := range ast.Preorder(body) {
			if name, ok := node.(*ast.Ident); ok {
				if used, _ := c.resolve(name); used != nil {
					users[used] = append(users[used], body)
				} else if isLoopLabel[c.info.Defs[name]] {
					found = append(found, body)
				}
			}
		}
	}

	goesBack := map[*ast.BlockStmt]bool{}
	for i := 0; i < len(found); i++ {
		if !goesBack[found[i]] {
			goesBack[found[i]] = true
			found = append(found, users[found[i]]...)
		}
	}
	return goesBack
}
