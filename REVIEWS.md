# Reviews

## 2027-01-08, at eceb73b, with Go 1.26.8
I found three bugs. None is in the new bounds from loop headers.

### What I tried
- About 60 functions, with their counts set beside Go's own `testing.AllocsPerRun`: captures of variables that are declared in each way, large values, method values and generic code.
- Loop headers: named and rune counters, `||`, shadowed counters, `goto`, counters that change in or beside a rare branch, and ranges over -3 and 2^64 - 1.
- 22 of Go's standard packages, with budgets and bounds added, and a file that imports every standard package. Each took under 2 s.
- Links, nested packages, the same file twice, empty and cut-off files, a pipe, CRLF with a BOM, `//line`, annotations inside strings, and 22 spellings of a budget.
- A table of a million entries, a switch of 5,000 cases, 2,000 entry points and 300 sizes. Each took under 4 s. 10,000 loops in one function took 6 s.

### Bugs, worst first
**1. An order that allocates every time passes a budget of 0,** if a `select` receives a value and a closure in a loop captures it.

    package book

    var (
        in, quit = make(chan int, 1), make(chan bool)
        levels   [8]int
        halted   bool
        retry    func() int
    )

    //alloc:budget 0
    func Next() {
        select {
        case qty := <-in:
            for i := range levels {
                if halted { //alloc:rare
                    retry = func() int { return qty }
                }
                levels[i] += qty
            }
        case <-quit:
        }
    }

- Right answer: a count of 1, over budget, with `qty` as the site. `go build -gcflags=-m` says `moved to heap: qty`, and Go allocates once for each value received, with `halted` false. NOTES.md says "A variable that's moved to the heap counts where it's declared, even if only a rare branch captures it."
- The program says `within budget` and `per order: 0`, and lists nothing.
- With no rare branch the count is one short too: two laps that each make the closure count as 2, where Go allocates 3 times. The count is right without the loop, without the `select`, or with `case qty, ok := <-in`.

**2. A waiver covers the later lines of a chain of calls.**

    package book

    type Log struct{}

    var kept []int

    func (l Log) With(v ...int) Log { kept = v; return l }

    //alloc:budget 0
    func Submit(l Log, a, b, c int) {
        l.With(a). //alloc:waive // only this one
            With(b).
            With(c)
    }

- Right answer: a count of 2, over budget, for the slices of `With(b)` and `With(c)`. README.md says that a waiver "never covers a call's cost or the statement's other lines", as the ticket for waivers did, "so that a new allocation can't hide behind an old waiver". Its exception for sites at one column is about the sites of one line.
- The program says `within budget` and `per order: 0`, and lists one waived site. Go allocates 3 times.
- With no waiver, all three sites are listed at 11:2, the start of `l.With(a)`. A waiver on the line of `With(c)` is refused as misplaced.

**3. Wrapping a struct or an array that's one byte, empty or pointer-like fails a budget.** This errs on the safe side.

    package book

    var held any

    //alloc:budget 0
    func Wrap(side struct{ buy bool }, flag [1]byte, ref struct{ p *int }, none [0]int) {
        held = side
        held = flag
        held = ref
        held = none
    }

- Right answer: 0, within budget. README.md says that wrapping a value is a site "unless it's a constant, one byte, empty or pointer-like", and Go allocates nothing here.
- The program says `over budget` and `per order: 4`, and lists each line.

### For the owner to decide
These look deliberate, but each lets allocating code through with no warning.
- **Should files be chosen with cgo on, where Go has it on?** Let an entry point call `note()`, which appends in fast.go (`//go:build cgo`) and is empty in plain.go (`//go:build !cgo`). Here `go build` uses fast.go. The program reads plain.go, passes a budget of 0 and doesn't mention fast.go, since that has no budget. NOTES.md says "with cgo off", but README.md doesn't.
- **Should a rare mark reach past other comments?** Put `//alloc:rare` above `// if halted { return }`, which has been commented out, and `if qty > 0 { s = append(s, 1) }` on the next line. The mark moves to that `if`, and a budget of 0 passes.
- **Should an exported generic entry point allow for large type arguments?** `func Swap[T any](a []T, i, j int) { kept := [2]T{a[i], a[j]}; a[i], a[j] = kept[j], kept[i] }` passes a budget of 0. Go allocates on each call if a caller outside the package gives it `[100000]byte`.

Two more gaps that README.md names are as it says, and have been put to the owner before. `map[int][200]byte{1: {}, 2: {}, 3: {}, 4: {}}` is one site, where Go allocates 6 times. `//nolint:foo alloc:budget 0` is taken for prose, so its function goes unchecked.
