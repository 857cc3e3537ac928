package reader

import (
	"bytes"
	"go/ast"
	"go/token"
	"slices"
	"strings"
)

// This file says where each kind of annotation may stand. The kind says where its annotations wait,
// and the functions below it say which code takes them from there. One that nothing takes is misplaced.

type annotationKind struct {
	word        string // What follows //alloc:
	belongs     string // Where it may stand, in words for the user.
	needsReason bool

	// anchorOf returns where an annotation is to wait, or NoPos if no code could take it.
	anchorOf func(*annotationSet, *annotation) token.Pos
}

var annotationKinds = []*annotationKind{budgetKind, boundKind, rareKind, costKind, waiverKind}

func kindNamed(word string) *annotationKind {
	for _, kind := range annotationKinds {
		if kind.word == word {
			return kind
		}
	}
	return nil
}

// adjoiningCode returns the code that an annotation follows on its line, or that it stands above with
// only annotations between. Any other comment there may be the code that it was written for.
func (set *annotationSet) adjoiningCode(found *annotation) token.Pos {
	if found.code < set.lineStart(found.pos) || set.hasOtherCommentBetween(found.pos, found.code) {
		return token.NoPos
	}
	return found.code
}

// A budget may stand anywhere in its function's comment, or after the {.
var budgetKind = &annotationKind{
	word:     "budget",
	belongs:  "directly above a function that has a body",
	anchorOf: func(_ *annotationSet, found *annotation) token.Pos { return found.code },
}

func (set *annotationSet) takeBudget(function *ast.FuncDecl) *annotation {
	return set.take(budgetKind, function.Pos(), function.Body.Lbrace)
}

// A bound has to adjoin its loop's for, its { or its label.
var boundKind = &annotationKind{
	word:     "bound",
	belongs:  "directly above a for loop or after its {",
	anchorOf: (*annotationSet).adjoiningCode,
}

// takeBound is given the loop's label, or nil. A comment after that parts it from the loop.
func (set *annotationSet) takeBound(loop ast.Stmt, body *ast.BlockStmt, labeled *ast.LabeledStmt) *annotation {
	positions := []token.Pos{loop.Pos(), body.Lbrace}
	if labeled != nil {
		if !set.hasOtherCommentBetween(labeled.Pos(), loop.Pos()) {
			positions = append(positions, labeled.Pos())
		} else if parted := set.peek(boundKind, labeled.Pos()); parted != nil {
			set.refuseMisplaced(parted)
		}
	}
	return set.take(boundKind, positions...)
}

// A rare mark has to adjoin an if, a case, or the { or : that opens a branch.
var rareKind = &annotationKind{
	word:     "rare",
	belongs:  "directly above an if or a case, or after the { or : that opens a branch",
	anchorOf: (*annotationSet).adjoiningCode,
}

func (set *annotationSet) takeRareIf(statement *ast.IfStmt) bool {
	return set.takeRare(statement.If, statement.Body.Lbrace)
}

func (set *annotationSet) takeRareElse(statement *ast.IfStmt) bool {
	block, isBlock := statement.Else.(*ast.BlockStmt)
	return isBlock && set.takeRare(block.Lbrace)
}

// No brace ends a case, so only its indentation says which of two cases a mark belongs to.
func (set *annotationSet) takeRareCase(clause ast.Stmt, colon token.Pos, isFirst bool) bool {
	above := set.peek(rareKind, clause.Pos())
	if above != nil && !isFirst && set.indentation(above.pos) > set.indentation(clause.Pos()) {
		set.problemAt(above.pos, "alloc:rare is indented as part of the case before, so put it after its case's :")
	}
	return set.takeRare(clause.Pos(), colon)
}

func (set *annotationSet) takeRare(positions ...token.Pos) bool {
	found := set.take(rareKind, positions...)
	if found == nil {
		return false
	}
	if words, _, _ := strings.Cut(found.rest, "//"); strings.TrimSpace(words) != "" {
		set.problemAt(found.pos, "alloc:rare takes nothing, so put a reason after another //")
	}
	return true
}

func (src *source) indentation(pos token.Pos) int {
	file := src.fset.File(pos)
	line := src.contents[file][file.Offset(pos)-(src.place(pos).Column-1):]
	return len(line) - len(bytes.TrimLeft(line, " \t"))
}

// A cost applies by name, so it needs no code to be next to.
var costKind = &annotationKind{
	word:     "cost",
	belongs:  "on a line of its own, outside any function",
	anchorOf: func(_ *annotationSet, found *annotation) token.Pos { return found.pos },
}

// takeCosts passes on each cost that stands where it may, in order, even if it's buried.
func (set *annotationSet) takeCosts(use func(*annotation)) {
	costs := set.takeAll(costKind)
	if len(costs) == 0 {
		return
	}
	functions := set.outermostFunctions()
	for _, found := range costs {
		if !found.followsCode() && !isInside(functions, found.pos) {
			use(found)
		} else if !found.isBuried {
			set.refuseMisplaced(found)
		}
	}
}

// outermostFunctions returns the functions and function literals that aren't in another, in order.
func (src *source) outermostFunctions() (functions []ast.Node) {
	for _, file := range src.files {
		ast.Inspect(file, func(node ast.Node) bool {
			switch node.(type) {
			case *ast.FuncDecl, *ast.FuncLit:
				functions = append(functions, node)
				return false
			}
			return true
		})
	}
	return functions
}

// isInside is given nodes that are in order, and don't overlap.
func isInside(nodes []ast.Node, pos token.Pos) bool {
	before, _ := slices.BinarySearchFunc(nodes, pos, func(node ast.Node, pos token.Pos) int {
		return int(node.Pos() - pos)
	})
	return before > 0 && pos < nodes[before-1].End()
}

// A waiver is for the whole line of the code that it adjoins.
var waiverKind = &annotationKind{
	word:        "waive",
	belongs:     "at the end of a line that has exactly one site, or directly above it",
	needsReason: true,
	anchorOf: func(set *annotationSet, found *annotation) token.Pos {
		if code := set.adjoiningCode(found); code.IsValid() {
			return set.lineStart(code)
		}
		return token.NoPos
	},
}

// takeWaiver is given the start of a line that has at least one site.
func (set *annotationSet) takeWaiver(line token.Pos, hasSeveralSites bool) *annotation {
	found := set.take(waiverKind, line)
	if found != nil && hasSeveralSites {
		set.problemAt(found.pos, "alloc:waive is for exactly one site, but its line has more")
		return nil
	}
	return found
}
