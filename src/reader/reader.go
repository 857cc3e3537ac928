// Package reader parses and type-checks a Go package, and describes where its functions may
// allocate. It counts nothing: that's done in Stet, where src/program.stet documents these types.
package reader

import (
	"fmt"
	"go/ast"
	"go/token"
	"go/types"
	"iter"
	"strings"
)

type File struct {
	Name     string
	Contents []byte
}

type Place struct {
	File         string
	Line, Column int
}

type EntryPoint struct {
	Name   string
	Place  Place
	Budget Formula
	Body   int
}

type ActionKind int

const (
	Allocate ActionKind = iota
	Call
	CallUnknown
	Evaluate
	Repeat
	Rare
	JumpBack
)

type Action struct {
	Kind   ActionKind
	Place  Place
	Body   int    // For Call, Evaluate, Repeat and Rare.
	Source string // For Allocate and CallUnknown.

	// For Allocate.
	SiteKind     string    // The name of one of SiteKind's cases.
	WaiverReason string    // This is "" unless the site is waived.
	pos          token.Pos // The same as Place.

	// For CallUnknown.
	CalleeKind string // The name of one of Callee's cases.
	CalleeName string // This is "" if no cost could be stated for it.
	Cost       *Formula

	// For Repeat.
	Bound *Formula
	loop  ast.Stmt
}

type Block struct {
	Actions []Action
	Next    []int
}

type Program struct {
	Blocks      []Block
	EntryPoints []EntryPoint
}

// reader holds what's known about the whole package.
type reader struct {
	usage
	fset           *token.FileSet
	sources        map[*token.File][]byte
	files          []*ast.File
	pkg            *types.Package
	info           *types.Info
	otherComments  []token.Pos                     // The comments that aren't annotations, in order.
	waiting        map[anchor][]*annotation        // At each anchor, all but the first are buried.
	declared       map[types.Object]*ast.BlockStmt // The body that a call of each name runs.
	loopLabels     map[types.Object]bool           // The labels that a goto goes back to.
	bodies         map[*ast.BlockStmt]int          // The first block of each function.
	isRare         map[ast.Node]bool               // The statements that make up rare branches.
	ordinaryWrites map[types.Object]int            // How many places outside those may change each variable.
	argumentSizes  map[*types.TypeParam]int64      // The largest size of each one's type arguments.
	owners         map[*types.Scope]owners         // For each package that a callee is a member of.
	program        Program
	problems       []string
}

// Read describes the package that's made of files, or else says what's wrong with it. If goRoot
// is empty, it looks for Go's folder in the usual places.
func Read(files []File, goRoot string) (program Program, problems []string) {
	r := &reader{fset: token.NewFileSet(), sources: map[*token.File][]byte{}, owners: map[*types.Scope]owners{}}
	stages := []func(){
		func() { r.parse(files) },
		func() { r.checkTypes(goRoot) },
		r.findOtherComments,
		r.findAnnotations,
		r.findDeclarations,
		r.findLoopLabels,
		r.findArgumentSizes,
		r.findUsage,
		r.findReceivedChanges,
		r.readFunctions,
		r.countOrdinaryWrites,
		r.boundLoops,
		r.applyCosts,
		r.applyWaivers,
		r.refuseUntaken,
	}
	for _, stage := range stages {
		if stage(); len(r.problems) > 0 {
			return Program{}, r.problems
		}
	}
	return r.program, nil
}

func (r *reader) inspect(visit func(ast.Node)) {
	for _, file := range r.files {
		for node := range ast.Preorder(file) {
			visit(node)
		}
	}
}

// actions yields all that have been read of one kind.
func (r *reader) actions(kind ActionKind) iter.Seq[*Action] {
	return func(yield func(*Action) bool) {
		for _, block := range r.program.Blocks {
			for i := range block.Actions {
				if block.Actions[i].Kind == kind && !yield(&block.Actions[i]) {
					return
				}
			}
		}
	}
}

func (r *reader) readFunctions() {
	r.bodies, r.isRare = map[*ast.BlockStmt]int{}, map[ast.Node]bool{}
	var genericEnd token.Pos // Where the latest generic function ends.
	r.inspect(func(node ast.Node) {
		switch node := node.(type) {
		case *ast.FuncDecl:
			signature := r.info.Defs[node.Name].Type().(*types.Signature)
			if signature.TypeParams().Len()+signature.RecvTypeParams().Len() > 0 {
				genericEnd = node.End()
			}
			if node.Body != nil {
				r.readBody(node.Body, signature, node.Pos() < genericEnd)
				r.readBudget(node)
			}
		case *ast.FuncLit:
			r.readBody(node.Body, r.info.TypeOf(node).(*types.Signature), node.Pos() < genericEnd)
		}
	})
}

func (r *reader) readBudget(function *ast.FuncDecl) {
	if budget := r.takeBudget(function); budget != nil {
		r.program.EntryPoints = append(r.program.EntryPoints, EntryPoint{
			Name:   functionName(function),
			Place:  r.place(function.Pos()),
			Budget: r.formula(budget.rest, budget.pos, function.Body.Lbrace),
			Body:   r.firstBlock(function.Body),
		})
	}
}

// functionName returns a name such as Submit or Book.Submit.
func functionName(function *ast.FuncDecl) string {
	if function.Recv == nil {
		return function.Name.Name
	}
	receiver := strings.Trim(types.ExprString(function.Recv.List[0].Type), "(*)")
	return receiver + "." + function.Name.Name
}

// place ignores //line directives, so that it names a file that was read.
func (r *reader) place(pos token.Pos) Place {
	position := r.fset.PositionFor(pos, false)
	return Place{position.Filename, position.Line, position.Column}
}

func (r *reader) lineStart(pos token.Pos) token.Pos {
	return pos - token.Pos(r.place(pos).Column-1)
}

// excerpt returns the start of some source text, on one line.
func (r *reader) excerpt(start, end token.Pos) string {
	const maxBytes = 60
	file := r.fset.File(start)
	text := r.sources[file][file.Offset(start):file.Offset(end)]
	shown, _, hasMoreLines := strings.Cut(string(text[:min(len(text), maxBytes)]), "\n")
	if hasMoreLines || len(text) > maxBytes {
		return strings.TrimSpace(strings.ToValidUTF8(shown, "")) + "..."
	}
	return shown
}

func (r *reader) problemAt(pos token.Pos, format string, arguments ...any) {
	r.problem(fmt.Sprintf("%v: %s", r.fset.PositionFor(pos, false), fmt.Sprintf(format, arguments...)))
}

func (r *reader) problem(message string) {
	r.problems = append(r.problems, validText(message))
}

// validText makes text fit to cross into Stet, which only takes UTF-8.
func validText(text string) string {
	return strings.ToValidUTF8(text, "\uFFFD")
}
