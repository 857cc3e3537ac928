# allocbudget

Counts the places where Go order-handling code may allocate, as a formula per order, and compares the count with a budget. It reads one package with Go's go/parser and go/types, and does the counting in Stet.

## Running it
Build it with `stet release -o out/allocbudget`, which needs Go 1.24 or later and a C compiler. Keep the whole of out/ together.

    $ out/allocbudget example
    example/book.go:23:1: Book.Buy: over budget
      per order: 1 + 3*fills
      budget:    1 + 2*fills
      sites that exceed the budget:
        example/book.go:39:13: append may grow a slice: append(b.trades, trade)  [fills per order]
        example/book.go:40:13: append may grow a slice: append(b.events, trade)  [fills per order]
        example/book.go:40:30: a value is wrapped in an interface: trade  [fills per order]
      unknown costs in rare branches, not counted:
        example/book.go:25:3: a call of a function value: b.Alert  [Book.Alert]

    example/book.go:48:1: Book.Cancel: within budget
      per order: 0
      budget:    0

    1 of 2 entry points within budget

Give it a package's folder, or its only file. It exits with 0 if every entry point is within budget, with 1 if one isn't, and with 2 if the package can't be analyzed or the report can't be written.

Test files, and files that `go build` leaves out on this machine, are skipped. If one has the text `//alloc:budget`, the report says `book/fast.go: skipped, so its budgets weren't checked`. That changes neither the total nor the exit code. Files are chosen with cgo off, so a stub under `//go:build !cgo` may be counted in place of the real code.

The package may import only the standard library, whose types are read from Go's source. If Go isn't in the usual place, add `--goroot "$(go env GOROOT)"`.

## Annotations
| Comment | Where | Meaning |
|-|-|-|
| `//alloc:budget 1 + 2*fills` | directly above a function, or after its `{` | This is an entry point, and one call of it is one order. |
| `//alloc:bound fills` | directly above a `for`, or after its `{` | The body starts at most this many times, each time the loop is reached. |
| `//alloc:rare` | directly above an `if` or a `case`, or after the `{` or `:` that opens a branch | Leave this branch out. |
| `//alloc:cost Listener.OnFill 2 + legs` | on a line of its own, outside any function | Each unknown call of this name in the package counts as this many sites. |
| `//alloc:waive // room is made at start` | at the end of a line of code, or directly above it | The one site on this line counts for nothing. |

When a bound, a rare mark or a waiver stands above its code, only other annotations may come between. Any other comment there, even prose, has it refused as misplaced, so commenting out a line can't hand its annotation to the next. A budget may stand anywhere in its function's comment.

A formula has whole numbers, names, `+`, `*`, parentheses and `max(a, b)`. The name of a Go constant stands for its value, unless a parameter or a variable hides it where a budget's or a bound's body starts. Any other name is a size, which means the same number throughout the package, and a budget has to hold whatever that number is. Put a reason after a second `//`. Written bounds, rare marks, costs and waivers are taken on trust.

A formula is refused if it, or any part of it, multiplies out to more than 256 alternatives. It's also refused if it has the name `unbounded` or `unknown`, even a constant's. Longer names, such as `unknownLegs`, are fine.

A comment that's nearly an annotation, such as `//Alloc:budget 0` or `//alloc budget 0`, is refused. Telling those from prose is a guess, and `// Submit. alloc:budget 0` is taken for prose. A function that the report doesn't name wasn't checked against a budget of its own.

### Loops that need no annotation
| Header | Bound |
|-|-|
| `for range N` or `for i := range N` | N |
| a range over an array, or a pointer to one | its length |
| `for i := A; i < B; i++` | B - A, or one more with `<=` |
| `for i := A; i > B; i--` | A - B, or one more with `>=` |

N, A and B are whole numbers that Go takes for constants, such as `MaxLevels - 1` or an array's `len`. A bound that works out below 0 is 0. The counter may have any name, and its test may be followed by `&&` and further tests, as in `i < MaxLevels && qty > 0`.

Such a loop is counted and reported as if it had that `//alloc:bound`. A written bound always wins, whether it's smaller or larger.

Any other form still needs the annotation, such as one with a variable limit or another step. So does a loop that might outrun its header:
- Its body or its further tests change the counter or take its address, outside a rare branch. A range's variable may be changed freely.
- Its counter would wrap round or get stuck before failing its test, as in `for i := uint(3); i >= 0; i--` or `for i := uint8(0); i <= 255; i++`.

### Stated costs and waivers
    //alloc:cost Listener.OnFill 2 + legs

    //alloc:budget 2 + legs
    func (e *Engine) Report(fill Fill) {
        e.fills = append(e.fills, fill) //alloc:waive // room is made at start
        e.out.OnFill(fill)
    }

Whatever its verdict, an entry point lists each cost and waiver that an ordinary order can come to:

    engine.go:14:1: Engine.Report: within budget
      per order: 2 + legs
      budget:    2 + legs
      unknown costs, counted as stated:
        engine.go:16:2: a call through an interface: e.out.OnFill  [Listener.OnFill costs 2 + legs]
      waived sites:
        engine.go:15:12: append may grow a slice: append(e.fills, fill)  [room is made at start]

Copy a cost's name from the brackets after an unknown call, as in `[hook]`, `[Book.Alert]` or `[sync/atomic.Pointer.Load]`. Only top-level functions and variables, and the methods and fields of top-level types, have names. So a call of a parameter or of `handlers[i]` stays unknown, as does a range over a function. A cost covers all that the callee does, callbacks included, but not its receiver or arguments. It's refused if its name already has a cost, or if no unknown call has that name.

A waiver needs a reason, and is refused unless its line has exactly one site. Sites of one kind at one column count as one. It holds even in a loop without a bound, but never covers a call's cost or the statement's other lines. The site of a call that's named on a later line of a chain belongs to that line. It's listed at that name, with its source from there on, as `With(b)`.

## What counts
Each of these is one site, each time it can run:
- `append`, and storing in a map
- joining strings, and converting to or from a string
- a closure that captures, a method value, and a captured variable that changes or is large
- the `v` of a select's `case v := <-c:`, if a closure in a loop within the case captures it
- wrapping a value in an interface, unless it's a constant, one byte, empty or pointer-like
- comparing a value of over 1 KiB with an interface, by `==` or in a `switch`
- `make`, `new`, `&T{}`, slice and map literals, and the slice for variadic arguments
- a variable whose address is taken, or that's too large for the stack, even one that Go adds to hold a result or a deferred argument
- `go`, and `defer` in a loop, and each of their arguments that's over 128 bytes

A variable that a select's case declares counts as part of that case. Whatever is made before a case is chosen counts for all of them.

There's no escape analysis, so Go may allocate less than this says. A site counts once even if it allocates twice, as a growing map may, and what the runtime allocates for itself isn't counted.

Two things never pass, and are shown in the formula as words:
- **unbounded:** an unwaived site, or a stated cost that isn't 0, in a loop that has no bound, in recursion, or in a loop made by `goto`.
- **unknown:** a call through an interface or a function value, a call into another package or into assembly, or a range over a function, unless it has a stated cost.

A count drops each alternative that fits within a weighted average of two others, so a thousand steps of `max(asks, bids)` are `max(1000*asks, 1000*bids)`. If more than 32 are left, they're merged into one, which can raise the count. Each entry point that this went into has the line `note: alternatives were merged, so the count may be too high`.

## What's proved, and what's tested
The program first reads the Go code into an outline of its sites, calls, branches and loops. That step, the Go reader, is only tested, and so is printing the report. The proofs cover what comes between, and the exit code. So they're about the sites that the reader found, and not about what Go really allocates: if it misses a site, an order that allocates can pass. src/runs.stet says how an order can run through the outline.

Below, an ordinary order is one that takes no rare branch and keeps to the loop bounds. A call with a stated cost counts as that many sites, and isn't an unknown call. A waived site isn't a site.

Proved, for any outline and all sizes:
- If an entry point passes, no ordinary order exceeds its budget, comes to an unknown call or repeats a site without a bound.
- Once a package has been read, the exit code is only 0 if that's true of every entry point that the reader found.
- Unless an entry point is unbounded, no ordinary order passes through more sites than its count. What an unknown call allocates isn't in the count.
- Every unknown call that an order can come to is found, even in a rare branch. If an ordinary order can come to it, the entry point doesn't pass.
- Every stated cost and waiver that an ordinary order can come to is found for its entry point. So is a call with a stated cost that only a rare branch leads to.
- An entry point is unbounded if an ordinary order can repeat a site by a loop that has no bound, by recursion or by `goto`. Each such loop and recursive call is found.
- Adding formulas, multiplying them and taking the larger are exact, unless the result is refused for having too many alternatives.
- Dropping a count's alternatives never changes its value. Merging them can raise it but never lowers it, and the count is then marked as merged.

Checked on every run: each part of the outline is counted after the parts that it leads to, apart from recursion and `goto` loops. That order comes from a library that has no proof of it, and the program panics if it's wrong.

Only tested:
- Finding the sites, calls, branches and loops in Go code. Generated programs are compared with a model, and test/measure.sh compares counts with the allocations that Go really makes. test/forms.sh does that for a list of ways to use a value, at the sizes where Go changes what it does, in plain and generic code, and test/captures.sh for each way to declare a variable and capture it. The generated programs have branches, loops, switches, selects, `fallthrough`, labeled jumps, `goto`, recursion, stated costs and waivers, but their only sites are `new` and a select's variable whose address is taken. The other kinds of site and call have hand-written examples.
- Taking a bound from a loop's header, that a written bound wins, and that an entry point that passes without such bounds keeps its count. The proofs take those bounds on trust, as they do written ones. The generated programs have loops of each form, and test/counters.sh compares counters at the ends of each number type with the laps that Go really makes. Noticing that a loop changes its counter has hand-written examples.
- Finding the annotations, and refusing those that are misspelled or misplaced.
- Naming unknown calls, giving each cost to the calls of its name and each waiver to its line's site, and refusing the costs and waivers that don't fit. Each line of a generated chain of calls is waived in turn.
- Finding and naming the skipped files that have a budget.
- Parsing a formula, and refusing just those with over 256 alternatives. The proofs take a bound, a cost or a budget to mean whatever the parser returns, which is compared with plain arithmetic on generated formulas.
- That a count is no higher than it needs to be, that nothing is listed without cause, and that an entry point within its budget passes. Each has exceptions, which NOTES.md lists.
- That a count keeps no alternative that's between two others, and is only merged if more than 32 are left. Both are compared with a slow model.
- The number beside `unbounded` in a formula, and which repeated sites and gotos are listed.
- Choosing the responsible sites and their counts per order, which are compared with the model too. So is disregarding an excess under a budget with `max`, and that an entry point that's over budget always lists a site.
- Printing formulas and the report, with its note on a merged count, and the choice between exit codes 1 and 2.
- That a call into the Go reader doesn't wait a minute for Go's garbage collector. src/go_source.go works around that fault in Go 1.26, and test/stall.sh provokes it.
