# allocbudget

allocbudget is for engineers who want their order-handling Go code to create as little garbage as possible. You give a function a budget in a comment. Without running the code, allocbudget counts the places where one call of that function may allocate, and compares the count with the budget. If the count is over, it shows you the lines that are responsible.

A function with a budget is an *entry point*, one call of it is an *order*, and a place that may allocate is a *site*. A count is a formula, such as `1 + 3*fills`. Steps in sequence add, alternatives take the larger count, and loops multiply.

## Checking a package
Build the program with `stet release -o out/allocbudget`, which needs Go 1.24 or later and a C compiler. Keep the whole of out/ together.

Then annotate your package, as example/book.go is below. Each entry point has an `//alloc:budget`. The loop that allocates has an `//alloc:bound`, which says how often it may go round, and a branch that ordinary orders don't take is marked `//alloc:rare`.

```go
// Package book is a tiny order book, for trying allocbudget.
package book

type Order struct {
	ID              string
	Price, Quantity int
}

type Trade struct {
	Taker, Maker string
	Quantity     int
}

type Book struct {
	asks   []Order
	trades []Trade
	events []any
	halted bool
	Alert  func(message string)
}

//alloc:budget 1 + 2*fills
func (b *Book) Buy(order Order) {
	if b.halted { //alloc:rare
		b.Alert("refused " + order.ID)
		return
	}

	//alloc:bound fills
	for order.Quantity > 0 && len(b.asks) > 0 && b.asks[0].Price <= order.Price {
		order.Quantity -= b.fill(order)
	}
	b.events = append(b.events, "done")
}

func (b *Book) fill(order Order) int {
	ask := &b.asks[0]
	trade := Trade{order.ID, ask.ID, min(order.Quantity, ask.Quantity)}
	b.trades = append(b.trades, trade)
	b.events = append(b.events, trade)
	if ask.Quantity -= trade.Quantity; ask.Quantity == 0 {
		b.asks = b.asks[1:]
	}
	return trade.Quantity
}

//alloc:budget 0
func (b *Book) Cancel(id string) {
	for i := range b.asks {
		if b.asks[i].ID == id {
			b.asks[i].Quantity = 0
		}
	}
}
```

Give the program the package's folder, or its only file:

```console
$ out/allocbudget example
example/book.go:23:1: Book.Buy: over budget
  per order: 1 + 3*fills
  budget:    1 + 2*fills
  sites that exceed the budget:
    example/book.go:39:13: append may grow a slice: append(b.trades, trade)  [fills per order]
    example/book.go:40:13: append may grow a slice: append(b.events, trade)  [fills per order]
    example/book.go:40:30: a value is wrapped in an interface: trade  [fills per order]
  unknown costs in rare branches, not counted:
    example/book.go:25:3: a call of a function value: b.Alert  [Book.Alert]

example/book.go:48:1: Book.Cancel: within budget
  per order: 0
  budget:    0

1 of 2 entry points within budget
```

`Buy` may allocate three times for each fill, where its budget allows two, so those three sites are listed. The program can't tell what `b.Alert` allocates, but that call is in a rare branch, so it's only mentioned. The loop in `Cancel` needs no bound, since it has no site.

The program exits with 0 if every entry point is within budget, and with 1 if one isn't. It exits with 2 if the package can't be analyzed or the report can't be written.

Two things never pass, however large the budget is. The count shows them as words:
- It says **unbounded** if a site can be repeated by a loop that has no bound, by recursion, or by a loop made with `goto`. You can bound a `for` loop, or waive the site.
- It says **unknown** for a call through an interface or a function value, a call into another package or into assembly, or a range over a function. You can [state the cost](#stated-costs-and-waivers) of most such calls.

The package may import only the standard library, whose types are read from Go's source. If Go isn't in the usual place, add `--goroot "$(go env GOROOT)"`.

Read the [known limits](#known-limits) before you rely on a pass.

## What's proved, and what's only tested
The program first reads the Go code, with go/parser and go/types, into an outline of its sites, calls, branches and loops. That step, the reader, is written in Go, and the rest is in Stet. The reader is only tested, and so is printing the report. The proofs cover what comes between, and the exit code. So they're about the sites that the reader found, and not about what Go really allocates. If it misses a site, an order that allocates can pass.

Below, an ordinary order is one that takes no rare branch and keeps to the loop bounds. A call with a stated cost counts as that many sites, and isn't an unknown call. A waived site isn't a site. src/runs.stet says exactly how an order can run through the outline.

These are proved, for any outline and all sizes:
- If an entry point passes, no ordinary order exceeds its budget, comes to an unknown call or repeats a site without a bound.
- Once a package has been read, the exit code is only 0 if that's true of every entry point that the reader found.
- Unless an entry point is unbounded, no ordinary order passes through more sites than its count. What an unknown call allocates isn't in the count.
- Every unknown call that an order can come to is found, even in a rare branch. If an ordinary order can come to it, the entry point doesn't pass.
- Every stated cost and waiver that an ordinary order can come to is found for its entry point. So is a call with a stated cost that only a rare branch leads to.
- An entry point is unbounded if an ordinary order can repeat a site by a loop that has no bound, by recursion or by `goto`. Each such loop and recursive call is found.
- Adding formulas, multiplying them and taking the larger are exact, unless the result is refused for having too many alternatives.
- Dropping a count's alternatives never changes its value. Merging them can raise it but never lowers it, and the count is then marked as merged.

One rule is checked on every run: each part of the outline is counted after the parts that it leads to, apart from recursion and `goto` loops. That order comes from a library that has no proof of it, and the program panics if it's wrong.

The rest is only tested:
- **Finding sites, calls, branches and loops** is compared with a model, on generated programs. Those have branches, loops, switches, selects, `fallthrough`, labeled jumps, `goto`, recursion, stated costs and waivers. But their only sites are `new` and a select's variable whose address is taken, so the other kinds of site and call have hand-written examples.
- **What Go really allocates** is compared with the counts by test/measure.sh. test/forms.sh does that for a list of ways to use a value, at the sizes where Go changes what it does, in plain and generic code. test/captures.sh does it for each way to declare a variable and capture it.
- **The bounds from loop headers** are taken on trust by the proofs, as written ones are. The generated programs have loops of each form. They test that a written bound wins, and that an entry point that passes without bounds from headers keeps its count. test/counters.sh compares counters at the ends of each number type with the laps that Go really makes. Loops that change their counters have hand-written examples.
- **Annotations** are tested for being found, and for being refused if they're misspelled or misplaced. Tests also check the names of unknown calls, and that each cost goes to the calls of its name and each waiver to its line's site, or else is refused.
- **Formulas** mean, to the proofs, whatever the parser returns. That's compared with plain arithmetic on generated formulas, which also test that just those with over 256 alternatives are refused.
- **Needless caution** isn't ruled out by the proofs. Tests check that a count is no higher than it needs to be, that nothing is listed without cause, and that an entry point within its budget passes. Each has exceptions, which are in the known limits and NOTES.md.
- **Shortening a count** is compared with a slow model, to see that it keeps no alternative that's between two others, and only merges if more than 32 are left.
- **The responsible sites** and their counts per order are compared with a model too, even under a budget with `max`. Generated programs also test that an entry point that's over budget always lists a site.
- **The report** is tested for how it prints formulas, the number beside `unbounded`, the repeated sites and gotos that it lists, its note on a merged count, and the skipped files that it names. So is the choice between exit codes 1 and 2.
- **A fault in Go 1.26** can keep a call into the reader waiting a minute for the garbage collector. src/go_source.go works around it, and test/stall.sh provokes it.

## Annotations
| Comment | Where | Meaning |
|-|-|-|
| `//alloc:budget 1 + 2*fills` | directly above a function, or after its `{` | This is an entry point, and one call of it is one order. |
| `//alloc:bound fills` | directly above a `for`, or after its `{` | The body starts at most this many times, each time the loop is reached. |
| `//alloc:rare` | directly above an `if` or a `case`, or after the `{` or `:` that opens a branch | Leave this branch out. |
| `//alloc:cost Listener.OnFill 2 + legs` | on a line of its own, outside any function | Each unknown call of this name in the package counts as this many sites. |
| `//alloc:waive // room is made at start` | at the end of a line of code, or directly above it | The one site on this line counts for nothing. |

When a bound, a rare mark or a waiver stands above its code, only other annotations may come between. Any other comment there, even prose, has it refused as misplaced, so commenting out a line can't hand its annotation to the next. A budget may stand anywhere in its function's comment.

A formula has whole numbers, names, `+`, `*`, parentheses and `max(a, b)`. The name of a Go constant stands for its value, unless a parameter or a variable hides it where a budget's or a bound's body starts. Any other name is a size, which means the same number throughout the package, and a budget has to hold whatever that number is. Put a reason after a second `//`. Written bounds, rare marks, costs and waivers are taken on trust.

A formula is refused if it, or any part of it, multiplies out to more than 256 alternatives. It's also refused if it has the name `unbounded` or `unknown`, even a constant's. Longer names, such as `unknownLegs`, are fine.

A comment that's nearly an annotation, such as `//Alloc:budget 0` or `//alloc budget 0`, is refused.

### Loops that need no annotation
| Header | Bound |
|-|-|
| `for range N` or `for i := range N` | N |
| a range over an array, or a pointer to one | its length |
| `for i := A; i < B; i++` | B - A, or one more with `<=` |
| `for i := A; i > B; i--` | A - B, or one more with `>=` |

N, A and B are whole numbers that Go takes for constants, such as `MaxLevels - 1` or an array's `len`. A bound that works out below 0 is 0. The counter may have any name, and its test may be followed by `&&` and further tests, as in `i < MaxLevels && qty > 0`.

Such a loop is counted and reported as if it had that `//alloc:bound`. A written bound always wins, whether it's smaller or larger.

Any other form still needs the annotation, such as one with a variable limit or another step. So does a loop that might outrun its header:
- Its body or its further tests change the counter or take its address, outside a rare branch. A range's variable may be changed freely.
- Its counter would wrap round or get stuck before failing its test, as in `for i := uint(3); i >= 0; i--` or `for i := uint8(0); i <= 255; i++`.

### Stated costs and waivers
If you know what an unknown call allocates, state its cost. If you know that a site doesn't allocate, waive it. example/engine/engine.go does both:

```go
// Package engine only meets its budget by a stated cost and a waiver.
package engine

type Listener interface{ OnFill(quantity int) }

type Engine struct {
	fills []int
	out   Listener
}

//alloc:cost Listener.OnFill 2 + legs

//alloc:budget 2 + legs
func (e *Engine) Report(quantity int) {
	e.fills = append(e.fills, quantity) //alloc:waive // room is made at start
	e.out.OnFill(quantity)
}
```

Whatever its verdict, an entry point lists each cost and waiver that an ordinary order can come to:

```console
$ out/allocbudget example/engine
example/engine/engine.go:14:1: Engine.Report: within budget
  per order: 2 + legs
  budget:    2 + legs
  unknown costs, counted as stated:
    example/engine/engine.go:16:2: a call through an interface: e.out.OnFill  [Listener.OnFill costs 2 + legs]
  waived sites:
    example/engine/engine.go:15:12: append may grow a slice: append(e.fills, quantity)  [room is made at start]

1 of 1 entry point within budget
```

Copy a cost's name from the brackets after an unknown call, as in `[hook]`, `[Book.Alert]` or `[sync/atomic.Pointer.Load]`. Only top-level functions and variables, and the methods and fields of top-level types, have names. So a call of a parameter or of `handlers[i]` stays unknown, as does a range over a function. A cost covers all that the callee does, callbacks included, but not its receiver or arguments. Unless the cost is 0, repeating its call without a bound makes the count unbounded. A cost is refused if its name already has a cost, or if no unknown call has that name.

A waiver needs a reason, and is refused unless its line has exactly one site. Sites of one kind at one column count as one. It holds even in a loop without a bound, but never covers a call's cost or the statement's other lines. The site of a call that's named on a later line of a chain belongs to that line. It's listed at that name, with its source from there on, as `With(b)`.

## What counts
Each of these is one site, each time it can run:
- `append`, and storing in a map
- joining strings, and converting to or from a string
- a closure that captures, a method value, and a captured variable that changes or is large
- the `v` of a select's `case v := <-c:`, if a closure in a loop within the case captures it
- wrapping a value in an interface, unless it's a constant, a bool, an integer of one byte, a struct with no fields, a pointer, a map, a channel, a function or another interface
- comparing a value of over 1 KiB with an interface, by `==` or in a `switch`
- `make`, `new`, `&T{}`, slice and map literals, and the slice for variadic arguments
- a variable whose address is taken, or that's too large for the stack, even one that Go adds to hold a result or a deferred argument
- `go`, and `defer` in a loop, and each of their arguments that's over 128 bytes

A variable that a select's case declares counts as part of that case. Whatever is made before a case is chosen counts for all of them.

## Counts with many alternatives
A count drops each alternative that fits within a weighted average of two others, so a thousand steps of `max(asks, bids)` are `max(1000*asks, 1000*bids)`. If more than 32 are left, they're merged into one, which can raise the count. Each entry point that this went into has the line `note: alternatives were merged, so the count may be too high`.

## Skipped files
Test files, and files that `go build` leaves out on this machine, are skipped. If one has the text `//alloc:budget`, the report says `book/fast.go: skipped, so its budgets weren't checked`. That changes neither the total nor the exit code.

## Known limits
**An order can allocate more than its count says,** even if all your annotations are true:
- A site counts once even if it allocates several times, as a growing map or a map literal may. What the runtime allocates for itself isn't counted.
- A range's variable of over 128 KiB isn't counted when its loop makes no laps, though Go allocates it once.
- A received variable, the `v` of `case v := <-c:`, is missed if only a `goto` loop inlined from another package moves it to the heap.
- Generic code doesn't allow for large type arguments that only other packages use.
- Files are chosen with cgo off, so a stub under `//go:build !cgo` may be counted in place of the real code.

**An entry point can fail a budget that it really keeps:**
- There's no escape analysis, and the reader can't tell what Go will inline. So it counts some values that Go keeps on the stack.
- Wrapping an array, or a struct that has fields, counts even if it's one byte, empty or pointer-like.
- A count is compared with its budget term by term, so `n` is over a budget of `n*n`.
- Merging a count's alternatives can raise it, and can list a site without cause.

**There are three other limits:**
- Telling a misspelled annotation from prose is a guess, and `// Submit. alloc:budget 0` is taken for prose. A function that the report doesn't name wasn't checked against a budget of its own.
- Listing the responsible sites can take minutes, for ten layers of calls with six sizes.
- A relative `--goroot` is refused for some imports, such as `net`. An absolute one works.
