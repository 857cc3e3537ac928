// Package engine only meets its budget by a stated cost and a waiver.
package engine

type Listener interface{ OnFill(quantity int) }

type Engine struct {
	fills []int
	out   Listener
}

//alloc:cost Listener.OnFill 2 + legs

//alloc:budget 2 + legs
func (e *Engine) Report(quantity int) {
	e.fills = append(e.fills, quantity) //alloc:waive // room is made at start
	e.out.OnFill(quantity)
}
