// Package reader parses and type-checks a Go package, and describes where its functions may
// allocate. It counts nothing: that's done in Stet, where src/program.stet documents these types.
package reader

import (
	"go/ast"
	"go/token"
	"go/types"
	"iter"
	"strings"
)

type File struct {
	Name     string
	Contents []byte
}

type Place struct {
	File         string
	Line, Column int
}

type EntryPoint struct {
	Name   string
	Place  Place
	Budget Formula
	Body   int
}

type ActionKind int

const (
	Allocate ActionKind = iota
	Call
	CallUnknown
	Evaluate
	Repeat
	Rare
	JumpBack
)

type Action struct {
	Kind   ActionKind
	Place  Place
	Body   int    // For Call, Evaluate, Repeat and Rare.
	Source string // For Allocate and CallUnknown.

	// For Allocate.
	SiteKind     string    // The name of one of SiteKind's cases.
	WaiverReason string    // This is "" unless the site is waived.
	pos          token.Pos // The same as Place.

	// For CallUnknown.
	CalleeKind string // The name of one of Callee's cases.
	CalleeName string // This is "" if no cost could be stated for it.
	Cost       *Formula

	// For Repeat.
	Bound *Formula
	loop  ast.Stmt
}

type Block struct {
	Actions []Action
	Next    []int
}

type Program struct {
	Blocks      []Block
	EntryPoints []EntryPoint
}

// Read describes the package that's made of files, or else says what's wrong with it. If goRoot
// is empty, it looks for Go's folder in the usual places.
//
// Each stage is passed what it needs. The first to find problems is the last to run, since one
// mistake would otherwise be reported several times.
func Read(files []File, goRoot string) (program Program, problems []string) {
	src, problems := load(files, goRoot)
	if len(problems) > 0 {
		return Program{}, problems
	}
	annotations := findAnnotations(src)
	if len(annotations.problems) > 0 {
		return Program{}, annotations.problems
	}

	known := findFacts(src)
	var found *outline
	for _, takeAnnotations := range []func(){
		func() { found = readFunctions(src, known, annotations) },
		func() { applyCosts(found, annotations) },
		func() { applyWaivers(found, annotations) },
		annotations.refuseUntaken,
	} {
		if takeAnnotations(); len(annotations.problems) > 0 {
			return Program{}, annotations.problems
		}
	}
	applyHeaderBounds(found, src, known.usage)
	return found.program, nil
}

// facts is what has to be known about the whole package before any function can be read. None of
// it depends on an annotation, or changes once it's found.
type facts struct {
	argumentSizes
	usage            *usage
	callees          *callees
	isLoopLabel      map[types.Object]bool
	isMovedByReceive map[types.Object]bool
}

func findFacts(src *source) (known facts) {
	known.argumentSizes = findArgumentSizes(src)
	known.usage = findUsage(src)
	known.callees = findCallees(src, known.usage)
	known.isLoopLabel = findLoopLabels(src)
	known.isMovedByReceive = findMovedByReceive(src, known.usage, known.callees, known.isLoopLabel)
	return known
}

// outline is the functions as blocks. Costs, waivers and the bounds from headers each depend on more
// than one function, so they're added to its actions once all have been read.
type outline struct {
	program Program
	isRare  map[ast.Node]bool // The statements that make up rare branches.
}

// actions yields all that have been read of one kind.
func (o *outline) actions(kind ActionKind) iter.Seq[*Action] {
	return func(yield func(*Action) bool) {
		for _, block := range o.program.Blocks {
			for i := range block.Actions {
				if block.Actions[i].Kind == kind && !yield(&block.Actions[i]) {
					return
				}
			}
		}
	}
}

// reader holds what's shared by all the functions that are being read into an outline.
type reader struct {
	*source
	facts
	*outline
	annotations *annotationSet
	firstBlocks map[*ast.BlockStmt]int  // For each function's body.
	owners      map[*types.Scope]owners // For each package that a callee is a member of.
}

// readFunctions takes the budgets, bounds and rare marks.
func readFunctions(src *source, known facts, annotations *annotationSet) *outline {
	r := &reader{
		source:      src,
		facts:       known,
		outline:     &outline{isRare: map[ast.Node]bool{}},
		annotations: annotations,
		firstBlocks: map[*ast.BlockStmt]int{},
		owners:      map[*types.Scope]owners{},
	}
	var genericEnd token.Pos // Where the latest generic function ends.
	r.inspect(func(node ast.Node) {
		switch node := node.(type) {
		case *ast.FuncDecl:
			signature := r.info.Defs[node.Name].Type().(*types.Signature)
			if signature.TypeParams().Len()+signature.RecvTypeParams().Len() > 0 {
				genericEnd = node.End()
			}
			if node.Body != nil {
				r.readBody(node.Body, signature, node.Pos() < genericEnd)
				r.readBudget(node)
			}
		case *ast.FuncLit:
			r.readBody(node.Body, r.info.TypeOf(node).(*types.Signature), node.Pos() < genericEnd)
		}
	})
	return r.outline
}

func (r *reader) readBudget(function *ast.FuncDecl) {
	if budget := r.annotations.takeBudget(function); budget != nil {
		r.program.EntryPoints = append(r.program.EntryPoints, EntryPoint{
			Name:   functionName(function),
			Place:  r.place(function.Pos()),
			Budget: r.annotations.formula(budget.rest, budget.pos, function.Body.Lbrace),
			Body:   r.firstBlock(function.Body),
		})
	}
}

// functionName returns a name such as Submit or Book.Submit.
func functionName(function *ast.FuncDecl) string {
	if function.Recv == nil {
		return function.Name.Name
	}
	receiver := strings.Trim(types.ExprString(function.Recv.List[0].Type), "(*)")
	return receiver + "." + function.Name.Name
}

// validText makes text fit to cross into Stet, which only takes UTF-8.
func validText(text string) string {
	return strings.ToValidUTF8(text, "\uFFFD")
}
