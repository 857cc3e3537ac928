package reader

import (
	"go/ast"
	"go/types"
)

// function holds the state of the function whose body is being turned into blocks.
type function struct {
	*reader
	signature *types.Signature
	isGeneric bool
	isCalled  map[ast.Expr]bool // The names that are called, and not used as values.
	current   int               // The block that actions are being added to.
	region    *region
	labels    map[string]*label
	exits     exits
	mayRepeat bool // Whether this is in a loop, or after a label that a goto goes back to.
}

// region is the body of a loop or of a rare branch. Its blocks are run by an action, and so are
// counted apart from those around it.
type region struct {
	outer  *region
	holder int // The block whose last action runs the region.
	isRare bool
}

// target is somewhere to jump to.
type target struct {
	block  int
	region *region
}

// exits says where break, continue and fallthrough lead.
type exits struct {
	breakTo, continueTo, fallTo target
}

type label struct {
	start    target
	exits    exits
	isPassed bool
}

func (r *reader) readBody(body *ast.BlockStmt, signature *types.Signature, isGeneric bool) {
	f := &function{
		reader:    r,
		signature: signature,
		isGeneric: isGeneric,
		isCalled:  map[ast.Expr]bool{},
		current:   r.firstBlock(body),
		labels:    map[string]*label{},
	}
	if receiver := signature.Recv(); receiver != nil {
		f.declare(receiver)
	}
	for _, variables := range []*types.Tuple{signature.Params(), signature.Results()} {
		for variable := range variables.Variables() {
			f.declare(variable)
		}
	}
	f.statements(body.List)
}

// firstBlock may be asked about a function that hasn't been read yet.
func (r *reader) firstBlock(body *ast.BlockStmt) int {
	if _, ok := r.firstBlocks[body]; !ok {
		r.firstBlocks[body] = r.newBlock()
	}
	return r.firstBlocks[body]
}

func (r *reader) newBlock() int {
	r.program.Blocks = append(r.program.Blocks, Block{})
	return len(r.program.Blocks) - 1
}

func (r *reader) link(from, to int) {
	r.program.Blocks[from].Next = append(r.program.Blocks[from].Next, to)
}

func (f *function) add(action Action) {
	block := &f.program.Blocks[f.current]
	block.Actions = append(block.Actions, action)
}

func (f *function) newTarget() target {
	return target{f.newBlock(), f.region}
}

// moveOn goes from the current block to another in the same region.
func (f *function) moveOn(to target) {
	f.link(f.current, to.block)
	f.current = to.block
}

// endPath puts whatever comes next in a block that nothing leads to.
func (f *function) endPath() {
	f.current = f.newBlock()
}

// jump ends the current path at a target. A jump out of a loop ends the iteration, and makes the
// target one more way to go on after the loop. A jump out of a rare branch is as rare as the branch.
func (f *function) jump(to target) {
	from := f.current
	for inside := f.region; inside != to.region && !inside.isRare; inside = inside.outer {
		from = inside.holder
	}
	f.link(from, to.block)
	f.endPath()
}

// enclose adds an action that runs what readInside reads, as a region. The code after it always
// counts as reachable, whatever the region does.
func (f *function) enclose(action Action, readInside func()) {
	action.Body = f.newBlock()
	f.add(action)

	inside := &region{outer: f.region, holder: f.current, isRare: action.Kind == Rare}
	f.region, f.current = inside, action.Body
	readInside()
	f.region, f.current = inside.outer, inside.holder
	f.moveOn(f.newTarget())
}
