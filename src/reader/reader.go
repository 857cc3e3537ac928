// Package reader parses and type-checks a Go package, and describes where its functions may
// allocate. It counts nothing: that's done in Stet, where src/program.stet documents these types.
package reader

import (
	"go/ast"
	"go/token"
	"go/types"
	"iter"
	"strings"
)

type File struct {
	Name     string
	Contents []byte
}

type Place struct {
	File         string
	Line, Column int
}

type EntryPoint struct {
	Name   string
	Place  Place
	Budget Formula
	Body   int
}

type ActionKind int

const (
	Allocate ActionKind = iota
	Call
	CallUnknown
	Evaluate
	Repeat
	Rare
	JumpBack
)

type Action struct {
	Kind   ActionKind
	Place  Place
	Body   int    // For Call, Evaluate, Repeat and Rare.
	Source string // For Allocate and CallUnknown.

	// For Allocate.
	SiteKind     string    // The name of one of SiteKind's cases.
	WaiverReason string    // This is "" unless the site is waived.
	pos          token.Pos // The same as Place.

	// For CallUnknown.
	CalleeKind string // The name of one of Callee's cases.
	CalleeName string // This is "" if no cost could be stated for it.
	Cost       *Formula

	// For Repeat.
	Bound *Formula
	loop  ast.Stmt
}

type Block struct {
	Actions []Action
	Next    []int
}

type Program struct {
	Blocks      []Block
	EntryPoints []EntryPoint
}

// reader holds what's known about the whole package.
type reader struct {
	usage
	*source
	annotations    *annotationSet
	declared       map[types.Object]*ast.BlockStmt // The body that a call of each name runs.
	loopLabels     map[types.Object]bool           // The labels that a goto goes back to.
	bodies         map[*ast.BlockStmt]int          // The first block of each function.
	isRare         map[ast.Node]bool               // The statements that make up rare branches.
	ordinaryWrites map[types.Object]int            // How many places outside those may change each variable.
	argumentSizes  map[*types.TypeParam]int64      // The largest size of each one's type arguments.
	owners         map[*types.Scope]owners         // For each package that a callee is a member of.
	program        Program
}

// Read describes the package that's made of files, or else says what's wrong with it. If goRoot
// is empty, it looks for Go's folder in the usual places.
func Read(files []File, goRoot string) (program Program, problems []string) {
	src, problems := load(files, goRoot)
	if len(problems) > 0 {
		return Program{}, problems
	}
	annotations := findAnnotations(src)
	if len(annotations.problems) > 0 {
		return Program{}, annotations.problems
	}

	r := &reader{source: src, annotations: annotations, owners: map[*types.Scope]owners{}}
	stages := []func(){
		r.findDeclarations,
		r.findLoopLabels,
		r.findArgumentSizes,
		r.findUsage,
		r.findReceivedChanges,
		r.readFunctions,
		r.countOrdinaryWrites,
		r.boundLoops,
		r.applyCosts,
		r.applyWaivers,
		annotations.refuseUntaken,
	}
	for _, stage := range stages {
		if stage(); len(annotations.problems) > 0 {
			return Program{}, annotations.problems
		}
	}
	return r.program, nil
}

// actions yields all that have been read of one kind.
func (r *reader) actions(kind ActionKind) iter.Seq[*Action] {
	return func(yield func(*Action) bool) {
		for _, block := range r.program.Blocks {
			for i := range block.Actions {
				if block.Actions[i].Kind == kind && !yield(&block.Actions[i]) {
					return
				}
			}
		}
	}
}

func (r *reader) readFunctions() {
	r.bodies, r.isRare = map[*ast.BlockStmt]int{}, map[ast.Node]bool{}
	var genericEnd token.Pos // Where the latest generic function ends.
	r.inspect(func(node ast.Node) {
		switch node := node.(type) {
		case *ast.FuncDecl:
			signature := r.info.Defs[node.Name].Type().(*types.Signature)
			if signature.TypeParams().Len()+signature.RecvTypeParams().Len() > 0 {
				genericEnd = node.End()
			}
			if node.Body != nil {
				r.readBody(node.Body, signature, node.Pos() < genericEnd)
				r.readBudget(node)
			}
		case *ast.FuncLit:
			r.readBody(node.Body, r.info.TypeOf(node).(*types.Signature), node.Pos() < genericEnd)
		}
	})
}

func (r *reader) readBudget(function *ast.FuncDecl) {
	if budget := r.annotations.takeBudget(function); budget != nil {
		r.program.EntryPoints = append(r.program.EntryPoints, EntryPoint{
			Name:   functionName(function),
			Place:  r.place(function.Pos()),
			Budget: r.annotations.formula(budget.rest, budget.pos, function.Body.Lbrace),
			Body:   r.firstBlock(function.Body),
		})
	}
}

// functionName returns a name such as Submit or Book.Submit.
func functionName(function *ast.FuncDecl) string {
	if function.Recv == nil {
		return function.Name.Name
	}
	receiver := strings.Trim(types.ExprString(function.Recv.List[0].Type), "(*)")
	return receiver + "." + function.Name.Name
}

// validText makes text fit to cross into Stet, which only takes UTF-8.
func validText(text string) string {
	return strings.ToValidUTF8(text, "\uFFFD")
}
