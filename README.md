# allocbudget

Counts the places where Go order-handling code may allocate, as a formula per order, and compares the count with a budget. It reads one package with Go's go/parser and go/types, and does the counting in Stet.

## Running it
Build it with `stet release -o out/allocbudget`, which needs Go 1.24 or later and a C compiler. Keep the whole of out/ together.

    $ out/allocbudget example
    example/book.go:23:1: Book.Buy: over budget
      per order: 1 + 3*fills
      budget:    1 + 2*fills
      sites that exceed the budget:
        example/book.go:39:13: append may grow a slice: append(b.trades, trade)  [fills per order]
        example/book.go:40:13: append may grow a slice: append(b.events, trade)  [fills per order]
        example/book.go:40:30: a value is wrapped in an interface: trade  [fills per order]
      unknown costs in rare branches, not counted:
        example/book.go:25:3: a call of a function value: b.Alert

    example/book.go:48:1: Book.Cancel: within budget
      per order: 0
      budget:    0

    1 of 2 entry points within budget

Give it a package's folder, or its only file. It exits with 0 if every entry point is within budget, with 1 if one isn't, and with 2 if the package can't be analyzed or the report can't be written.

The package may import only the standard library, whose types are read from Go's source. If Go isn't in the usual place, add `--goroot "$(go env GOROOT)"`.

## Annotations
| Comment | Where | Meaning |
|-|-|-|
| `//alloc:budget 1 + 2*fills` | directly above a function, or after its `{` | This is an entry point, and one call of it is one order. |
| `//alloc:bound fills` | directly above a `for`, or after its `{` | The body starts at most this many times, each time the loop is reached. |
| `//alloc:rare` | directly above an `if` or a `case`, or after the `{` or `:` that opens a branch | Leave this branch out. |

A formula has whole numbers, names, `+`, `*`, parentheses and `max(a, b)`. The name of a Go constant stands for its value. Any other name is a size, which means the same number throughout the package, and a budget has to hold whatever that number is. Put a reason after a second `//`. Bounds and rare marks are taken on trust.

## What counts
Each of these is one site, each time it can run:
- `append`, and storing in a map
- joining strings, and converting to or from a string
- a closure that captures, a method value, and a captured variable that changes or is large
- wrapping a value in an interface, unless it's a constant, one byte, empty or pointer-like
- `make`, `new`, `&T{}`, slice and map literals, and the slice for variadic arguments
- a variable whose address is taken, or that's too large for the stack
- `go`, and `defer` in a loop

There's no escape analysis, so Go may allocate less than this says. A site counts once even if it allocates twice, as a growing map may, and what the runtime allocates for itself isn't counted.

Two things never pass, and are shown in the formula as words:
- **unbounded:** a site in a loop that has no bound, in recursion, or in a loop made by `goto`.
- **unknown:** a call through an interface or a function value, a call into another package or into assembly, or a range over a function.

## What's proved, and what's tested
Proved, for all sizes:
- Adding formulas, multiplying them and taking the larger are exact.
- Given the sequences, choices and bounded loops that were found, a count is never less than the most sites that a run can pass through.
- An entry point only passes if its count is at most its budget, and no unbounded loop or unknown call was found outside its rare branches.

Only tested:
- Finding the sites, calls, branches and loops in Go code, and reading annotations. That includes finding the unbounded loops and unknown calls. Generated programs are compared with a model, and test/measure.sh compares counts with the allocations that Go really makes.
- That a count is no higher than it needs to be, and that one within its budget passes.
- Choosing the responsible sites, printing formulas and the report, and the exit code.
