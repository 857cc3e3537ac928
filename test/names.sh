#!/bin/sh
# Checks the names of calls into the real standard library.
set -eu
. "$(dirname "$0")/helpers.sh"

mkdir book
cat > book/book.go <<'END'
package book

import (
	"io"
	b "math/bits"
	"sync"
	"sync/atomic"
)

type Book struct {
	sync.Mutex
	best  atomic.Pointer[int]
	out   io.ReadWriter
	Alert func()
}

var hook func()
var handlers [4]func()

//alloc:budget 0
func (k *Book) Submit(mask uint64, done func()) {
	k.Lock()
	k.best.Load()
	k.out.Write(nil)
	handlers[b.Len64(mask)]()
	hook()
	done()
	if mask == 0 { //alloc:rare
		k.Alert()
	}
}
END

cat > expected <<'END'
book/book.go:21:1: Book.Submit: unknown cost
  per order: unknown
  budget:    0
  unknown costs:
    book/book.go:22:2: a call into another package: k.Lock  [sync.Mutex.Lock]
    book/book.go:23:2: a call into another package: k.best.Load  [sync/atomic.Pointer.Load]
    book/book.go:24:2: a call through an interface: k.out.Write  [io.Writer.Write]
    book/book.go:25:2: a call of a function value: handlers[b.Len64(mask)]
    book/book.go:25:11: a call into another package: b.Len64  [math/bits.Len64]
    book/book.go:26:2: a call of a function value: hook  [hook]
    book/book.go:27:2: a call of a function value: done
  unknown costs in rare branches, not counted:
    book/book.go:29:3: a call of a function value: k.Alert  [Book.Alert]

0 of 1 entry point within budget
END

run_expecting 1 book --goroot "$(go env GOROOT)"
diff expected report

# Each call is followed by its name.
cat > forms.go <<'END'
package sync

import (
	"container/heap"
	"flag"
	. "math/bits"
	"os"
	"slices"
	"sync"
)

type Pool sync.Pool
type Lock = sync.Mutex

//alloc:budget 0
func F(pool *Pool, lock *Lock, queue heap.Interface, info os.FileInfo, ids []int) {
	flag.Usage()             // [flag.Usage]
	flag.CommandLine.Usage() // [flag.FlagSet.Usage]
	Len(1)                   // [math/bits.Len]
	slices.Sort[[]int](ids)  // [slices.Sort]
	pool.New()               // [sync.Pool.New]
	(*Lock).Lock(lock)       // [sync.Mutex.Lock]
	queue.Len()              // [sort.Interface.Len]
	info.Size()              // [io/fs.FileInfo.Size]
}
END

sed -n 's/.*\/\/ \[/[/p' forms.go > expected
run_expecting 1 forms.go --goroot "$(go env GOROOT)"
sed -n 's/.*  \[/[/p' report > names
diff expected names
