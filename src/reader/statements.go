package reader

import (
	"go/ast"
	"go/token"
	"go/types"
)

func (f *function) statements(list []ast.Stmt) {
	// A goto may come before its label.
	for _, statement := range list {
		for labeled, ok := statement.(*ast.LabeledStmt); ok; labeled, ok = labeled.Stmt.(*ast.LabeledStmt) {
			f.labels[labeled.Label.Name] = &label{start: f.newTarget()}
		}
	}
	for _, statement := range list {
		f.statement(statement, nil)
	}
}

// statement is given the statement's label, or nil.
func (f *function) statement(statement ast.Stmt, labeled *ast.LabeledStmt) {
	switch statement := statement.(type) {
	case *ast.BlockStmt:
		f.statements(statement.List)
	case *ast.LabeledStmt:
		if statement.Label.Name == "_" { // This name can be repeated, and nothing can jump to it.
			f.labels["_"] = &label{start: f.newTarget()}
		}
		named := f.labels[statement.Label.Name]
		named.isPassed = true
		f.mayRepeat = f.mayRepeat || f.isLoopLabel[f.info.Defs[statement.Label]]
		f.moveOn(named.start)
		f.statement(statement.Stmt, statement)
	case *ast.IfStmt:
		f.ifStatement(statement)
	case *ast.SwitchStmt:
		f.evaluate(statement.Init, statement.Tag)
		f.boxCases(statement)
		f.clauses(statement.Body, labeled)
	case *ast.TypeSwitchStmt:
		f.evaluate(statement.Init, statement.Assign)
		f.clauses(statement.Body, labeled)
	case *ast.SelectStmt:
		f.clauses(statement.Body, labeled)
	case *ast.ForStmt:
		f.forStatement(statement, labeled)
	case *ast.RangeStmt:
		f.rangeStatement(statement, labeled)
	case *ast.BranchStmt:
		f.branchStatement(statement)
	case *ast.ReturnStmt:
		f.evaluate(statement)
		f.endPath()
	default:
		f.evaluate(statement)
		if f.isPanic(statement) {
			f.endPath()
		}
	}
}

func (f *function) isPanic(statement ast.Stmt) bool {
	if expression, ok := statement.(*ast.ExprStmt); ok {
		call, isCall := ast.Unparen(expression.X).(*ast.CallExpr)
		return isCall && f.builtinName(call) == "panic"
	}
	return false
}

func (f *function) branch(list []ast.Stmt, isRare bool, readBranch func()) {
	if isRare {
		for _, statement := range list {
			f.isRare[statement] = true
		}
		f.enclose(Action{Kind: Rare}, readBranch)
	} else {
		readBranch()
	}
}

func (f *function) ifStatement(statement *ast.IfStmt) {
	f.evaluate(statement.Init, statement.Cond)
	fork, after := f.current, f.newTarget()

	f.moveOn(f.newTarget())
	isRare := f.annotations.takeRareIf(statement)
	f.branch(statement.Body.List, isRare, func() { f.statements(statement.Body.List) })
	f.moveOn(after)

	f.current = fork
	if statement.Else != nil {
		f.moveOn(f.newTarget())
		isRare := f.annotations.takeRareElse(statement)
		f.branch([]ast.Stmt{statement.Else}, isRare, func() { f.statement(statement.Else, nil) })
	}
	f.moveOn(after)
}

// clauses reads the body of a switch or a select. Every case's test counts, whichever is chosen.
func (f *function) clauses(body *ast.BlockStmt, labeled *ast.LabeledStmt) {
	starts := make([]target, len(body.List))
	hasDefault := false
	for i, clause := range body.List {
		starts[i] = f.newTarget()
		switch clause := clause.(type) {
		case *ast.CaseClause:
			hasDefault = hasDefault || clause.List == nil
			for _, test := range clause.List {
				f.evaluate(test)
			}
		case *ast.CommClause:
			hasDefault = true // A select never goes on without choosing a case.
			f.evaluate(beforeChoice(clause))
		}
	}

	fork, after, outer := f.current, f.newTarget(), f.exits
	if !hasDefault {
		f.link(fork, after.block)
	}
	f.exits.breakTo = after
	f.nameExits(labeled)

	isFallenInto := false
	for i, clause := range body.List {
		colon, list := clauseParts(clause)
		isRare := f.annotations.takeRareCase(clause, colon, i == 0)
		if isRare && isFallenInto {
			f.annotations.problemAt(clause.Pos(), "a case can't be rare if an ordinary case falls through into it")
		}
		isFallenInto = !isRare && fallsThrough(list)
		if i+1 < len(starts) {
			f.exits.fallTo = starts[i+1]
		}

		f.current = fork
		f.moveOn(starts[i])
		f.branch(list, isRare, func() {
			f.declare(f.info.Implicits[clause]) // A type switch has a variable for each case.
			if clause, ok := clause.(*ast.CommClause); ok {
				f.receive(clause)
			}
			f.statements(list)
		})
		f.moveOn(after)
	}
	f.current, f.exits = after.block, outer
}

// beforeChoice returns the part of a select's case that runs whichever is chosen, or nil.
func beforeChoice(clause *ast.CommClause) ast.Node {
	if assignment, ok := clause.Comm.(*ast.AssignStmt); ok {
		return ast.Unparen(assignment.Rhs[0]).(*ast.UnaryExpr).X
	}
	return clause.Comm
}

// receive evaluates the rest, which declares or assigns what was received.
func (f *function) receive(clause *ast.CommClause) {
	if done := beforeChoice(clause); done != nil {
		ast.Inspect(clause.Comm, func(node ast.Node) bool { return node != done && f.visit(node) })
	}
}

func clauseParts(clause ast.Stmt) (colon token.Pos, body []ast.Stmt) {
	if clause, ok := clause.(*ast.CommClause); ok {
		return clause.Colon, clause.Body
	}
	return clause.(*ast.CaseClause).Colon, clause.(*ast.CaseClause).Body
}

func fallsThrough(list []ast.Stmt) bool {
	for _, statement := range list {
		switch statement := statement.(type) {
		case *ast.BranchStmt:
			if statement.Tok == token.FALLTHROUGH {
				return true
			}
		case *ast.LabeledStmt:
			if fallsThrough([]ast.Stmt{statement.Stmt}) {
				return true
			}
		}
	}
	return false
}

// nameExits lets a break or a continue name the statement that's being read.
func (f *function) nameExits(labeled *ast.LabeledStmt) {
	if labeled != nil {
		f.labels[labeled.Label.Name].exits = f.exits
	}
}

func (f *function) forStatement(statement *ast.ForStmt, labeled *ast.LabeledStmt) {
	f.evaluate(statement.Init)

	// The condition runs once more than the body does.
	before, condition := f.current, f.newBlock()
	f.current = condition
	f.evaluate(statement.Cond)
	f.current = before
	f.add(Action{Kind: Evaluate, Body: condition})

	f.loop(statement, statement.Body, labeled, func() {
		f.add(Action{Kind: Evaluate, Body: condition})
		f.declareAgain(statement.Init)
		f.evaluate(statement.Post)
	})
}

func (f *function) rangeStatement(statement *ast.RangeStmt, labeled *ast.LabeledStmt) {
	f.evaluate(statement.X)
	if f.rangesOverFunction(statement) {
		f.unknownCall("iterator", statement.X, "")
	}
	f.loop(statement, statement.Body, labeled, func() {
		f.evaluate(statement.Key, statement.Value)
		f.storeIn(statement.Key, statement.Value)
		f.boxRange(statement)
	})
}

// loop calls readHeader for the part of the header that runs in every iteration.
func (f *function) loop(statement ast.Stmt, body *ast.BlockStmt, labeled *ast.LabeledStmt, readHeader func()) {
	repeat := Action{Kind: Repeat, Place: f.place(statement.Pos()), loop: statement}
	if found := f.annotations.takeBound(statement, body, labeled); found != nil {
		bound := f.annotations.formula(found.rest, found.pos, body.Lbrace)
		repeat.Bound = &bound
	}

	after, outer, outerMayRepeat := f.newTarget(), f.exits, f.mayRepeat
	f.enclose(repeat, func() {
		f.mayRepeat = true
		f.exits = exits{breakTo: after, continueTo: f.newTarget()}
		f.nameExits(labeled)
		readHeader()
		f.statements(body.List)
	})
	f.exits, f.mayRepeat = outer, outerMayRepeat
	f.moveOn(after)
}

// findLoopLabels returns the labels that a goto goes back to.
func findLoopLabels(src *source) map[types.Object]bool {
	isLoopLabel := map[types.Object]bool{}
	src.inspect(func(node ast.Node) {
		if jump, ok := node.(*ast.BranchStmt); ok && jump.Tok == token.GOTO {
			if label := src.info.Uses[jump.Label]; label.Pos() < jump.Pos() {
				isLoopLabel[label] = true
			}
		}
	})
	return isLoopLabel
}

func (f *function) branchStatement(statement *ast.BranchStmt) {
	named := &label{exits: f.exits}
	if statement.Label != nil {
		named = f.labels[statement.Label.Name]
	}

	switch statement.Tok {
	case token.BREAK:
		f.jump(named.exits.breakTo)
	case token.CONTINUE:
		f.jump(named.exits.continueTo)
	case token.FALLTHROUGH:
		f.jump(named.exits.fallTo)
	case token.GOTO:
		if !named.isPassed {
			f.jump(named.start)
			return
		}
		// The mark is in the label's region, so that it's on the cycle that the goto makes.
		mark := target{f.newBlock(), named.start.region}
		f.program.Blocks[mark.block] = Block{
			Actions: []Action{{Kind: JumpBack, Place: f.place(statement.Pos())}},
			Next:    []int{named.start.block},
		}
		f.jump(mark)
	}
}
