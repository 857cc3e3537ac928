#!/bin/sh
# Runs the built program on an engine that only passes by its stated costs and waivers.
set -eu
. "$(dirname "$0")/helpers.sh"

mkdir book
cat > book/costs.go <<'END'
package book

//alloc:cost sync.Mutex.Lock 0
//alloc:cost sync.Mutex.Unlock 0
//alloc:cost encoding/binary.littleEndian.PutUint64 0
//alloc:cost Listener.OnFill 0 // it writes to a ring
END

cat > book/engine.go <<'END'
package book

import (
	"encoding/binary"
	"fmt"
	"sync"
)

type Fill struct{ ID, Qty uint64 }
type Listener interface{ OnFill(*Fill) }

type Engine struct {
	mu    sync.Mutex
	fills []Fill
	wire  [8]byte
	out   Listener
}

func (f *Fill) halve() { f.Qty /= 2 }

//alloc:budget 0
func (e *Engine) Submit(id uint64, makers []uint64) error {
	e.mu.Lock()
	defer e.mu.Unlock()
	if id == 0 { //alloc:rare
		return fmt.Errorf("no id")
	}
	e.fills = e.fills[:0]
	for _, qty := range makers {
		//alloc:waive // stays on the stack
		f := Fill{id, qty}
		f.halve()
		e.fills = append(e.fills, f) //alloc:waive // room is made at start
		binary.LittleEndian.PutUint64(e.wire[:], id)
		e.out.OnFill(&e.fills[len(e.fills)-1])
	}
	return nil
}
END

cat > expected <<'END'
book/engine.go:22:1: Engine.Submit: within budget
  per order: 0
  budget:    0
  unknown costs, counted as stated:
    book/engine.go:23:2: a call into another package: e.mu.Lock  [sync.Mutex.Lock costs 0]
    book/engine.go:24:8: a call into another package: e.mu.Unlock  [sync.Mutex.Unlock costs 0]
    book/engine.go:34:3: a call into another package: binary.LittleEndian.PutUint64  [encoding/binary.littleEndian.PutUint64 costs 0]
    book/engine.go:35:3: a call through an interface: e.out.OnFill  [Listener.OnFill costs 0]
  waived sites:
    book/engine.go:31:3: a variable whose address is taken may be moved to the heap: f  [stays on the stack]
    book/engine.go:33:13: append may grow a slice: append(e.fills, f)  [room is made at start]
  unknown costs in rare branches, not counted:
    book/engine.go:26:10: a call into another package: fmt.Errorf  [fmt.Errorf]

1 of 1 entry point within budget
END

run_expecting 0 book --goroot "$(go env GOROOT)"
diff expected report
