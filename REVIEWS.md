# Reviews

## 2027-01-08, at eceb73b, with Go 1.26.8
I found three bugs. None is in the new bounds from loop headers.

### What I tried
- About 60 functions, with their counts set beside Go's own `testing.AllocsPerRun`: captures of variables that are declared in each way, large values, method values and generic code.
- Loop headers: named and rune counters, `||`, shadowed counters, `goto`, counters that change in or beside a rare branch, and ranges over -3 and 2^64 - 1.
- 22 of Go's standard packages, with budgets and bounds added, and a file that imports every standard package. Each took under 2 s.
- Links, nested packages, the same file twice, empty and cut-off files, a pipe, CRLF with a BOM, `//line`, annotations inside strings, and 22 spellings of a budget.
- A table of a million entries, a switch of 5,000 cases, 2,000 entry points and 300 sizes. Each took under 4 s. 10,000 loops in one function took 6 s.

### Bugs, worst first
**1. An order that allocates every time passes a budget of 0,** if a `select` receives a value and a closure in a loop captures it.

    package book

    var (
        in, quit = make(chan int, 1), make(chan bool)
        levels   [8]int
        halted   bool
        retry    func() int
    )

    //alloc:budget 0
    func Next() {
        select {
        case qty := <-in:
            for i := range levels {
                if halted { //alloc:rare
                    retry = func() int { return qty }
                }
                levels[i] += qty
            }
        case <-quit:
        }
    }

- Right answer: a count of 1, over budget, with `qty` as the site. `go build -gcflags=-m` says `moved to heap: qty`, and Go allocates once for each value received, with `halted` false. NOTES.md says "A variable that's moved to the heap counts where it's declared, even if only a rare branch captures it."
- The program says `within budget` and `per order: 0`, and lists nothing.
- With no rare branch the count is one short too: two laps that each make the closure count as 2, where Go allocates 3 times. The count is right without the loop, without the `select`, or with `case qty, ok := <-in`.

**2. A waiver covers the later lines of a chain of calls.**

    package book

    type Log struct{}

    var kept []int

    func (l Log) With(v ...int) Log { kept = v; return l }

    //alloc:budget 0
    func Submit(l Log, a, b, c int) {
        l.With(a). //alloc:waive // only this one
            With(b).
            With(c)
    }

- Right answer: a count of 2, over budget, for the slices of `With(b)` and `With(c)`. README.md says that a waiver "never covers a call's cost or the statement's other lines", as the ticket for waivers did, "so that a new allocation can't hide behind an old waiver". Its exception for sites at one column is about the sites of one line.
- The program says `within budget` and `per order: 0`, and lists one waived site. Go allocates 3 times.
- With no waiver, all three sites are listed at 11:2, the start of `l.With(a)`. A waiver on the line of `With(c)` is refused as misplaced.

**3. Wrapping a struct or an array that's one byte, empty or pointer-like fails a budget.** This errs on the safe side.

    package book

    var held any

    //alloc:budget 0
    func Wrap(side struct{ buy bool }, flag [1]byte, ref struct{ p *int }, none [0]int) {
        held = side
        held = flag
        held = ref
        held = none
    }

- Right answer: 0, within budget. README.md says that wrapping a value is a site "unless it's a constant, one byte, empty or pointer-like", and Go allocates nothing here.
- The program says `over budget` and `per order: 4`, and lists each line.

### For the owner to decide
These look deliberate, but each lets allocating code through with no warning.
- **Should files be chosen with cgo on, where Go has it on?** Let an entry point call `note()`, which appends in fast.go (`//go:build cgo`) and is empty in plain.go (`//go:build !cgo`). Here `go build` uses fast.go. The program reads plain.go, passes a budget of 0 and doesn't mention fast.go, since that has no budget. NOTES.md says "with cgo off", but README.md doesn't.
- **Should a rare mark reach past other comments?** Put `//alloc:rare` above `// if halted { return }`, which has been commented out, and `if qty > 0 { s = append(s, 1) }` on the next line. The mark moves to that `if`, and a budget of 0 passes.
- **Should an exported generic entry point allow for large type arguments?** `func Swap[T any](a []T, i, j int) { kept := [2]T{a[i], a[j]}; a[i], a[j] = kept[j], kept[i] }` passes a budget of 0. Go allocates on each call if a caller outside the package gives it `[100000]byte`.

Two more gaps that README.md names are as it says, and have been put to the owner before. `map[int][200]byte{1: {}, 2: {}, 3: {}, 4: {}}` is one site, where Go allocates 6 times. `//nolint:foo alloc:budget 0` is taken for prose, so its function goes unchecked.

## 2027-01-08, a second review, at ecd98b5, with Go 1.26.8
I found six more bugs. Only the fifth gives a count that's too low. The code hasn't changed since the review above.

### What I tried
- About 1,600 of the programs in Go's own test folder, with a budget on each function. None caused a panic or a false refusal. I set the lines that have sites beside those where the compiled code calls the allocator. The differences that I read were top-level values, or sites that are reported on another line.
- About 50 functions beside `testing.AllocsPerRun`: selects, large temporary values, `new(expr)`, joined strings, and method values in generic code.
- Layers of calls with several sizes, wide switches in a row, and 17 standard packages with eight sizes for their bounds. Those packages each took under 4 s.
- The sites that are blamed under a `max`, callees' names that clash, and prose or commented-out code near annotations.
- The released program, with `--goroot` written in a dozen ways, an empty environment, odd folder names and a full disk.

### Bugs, worst first
**1. A package of 1,200 lines gets no answer in 8 minutes, once it's over its budget.** It has 100 functions in ten layers, six sizes and one entry point.

    awk -v n=100 'BEGIN {
      split("asks bids levels orders legs fills", size)
      print "package book\nvar a bool\nvar s []int\n//alloc:budget 0"
      for (i = 0; i < n; i++) {
        print "func f" i "() {\ns = append(s, 1)"
        below = i - i % 10 + 10
        for (j = 0; j < 2 && below < n; j++) {
          print "if a { s = append(s, 2); f" below + (i + j) % 10 "() } else {"
          print "for a { //alloc:bound " size[(i + j) % 6 + 1]
          print "f" below + (i * 3 + j + 2) % 10 "()\n}\n}"
        }
        print "}"
      }
    }' > book.go

- Right answer: `over budget` and the sites, in seconds. With a budget that it fits, the same package is counted and passes in under 4 s.
- The released program printed nothing, and I stopped it after 8 minutes. It took 2 s with `n=60`, and 45 s with `n=80`.
- A random package of 3,300 lines, with ten layers, six sizes, 20 entry points and a loop for one statement in seven, was stopped after 400 s. With its only budget on an empty function, it took under 2 s. I saw this only in generated code.

**2. A variable that a `select` case declares counts whichever case is taken, even if its case is rare.** This errs on the safe side.

    package book

    type Order struct{ qty int }

    var buys, sells, halts chan Order
    var last *Order

    //alloc:budget 1
    func Next() {
        select {
        case o := <-buys:
            last = &o
        case o := <-sells:
            last = &o
        case o := <-halts: //alloc:rare
            last = &o
        }
    }

- Right answer: 1, within budget. Alternatives take the larger count, and rare branches are left out. Go allocates once for a buy or a sell. NOTES.md counts the tests of all cases, but Go only declares `o` in the case that's chosen, as in a type switch, which the program gets right.
- The program says `over budget` and `per order: 3`, and blames all three, including the rare one.
- In a `for` with no bound, the rare case alone makes the entry point `unbounded`.

**3. Under a budget with `max`, sites that the budget allows for are blamed too.**

    package book

    var s []int

    //alloc:budget max(asks, bids)
    func Submit(buy bool, n int) {
        s = append(s, 0)
        if buy {
            for range n { //alloc:bound asks
                s = append(s, 1)
            }
        } else {
            for range n { //alloc:bound bids
                s = append(s, 2)
            }
        }
    }

- Right answer: only `append(s, 0)` is listed. NOTES.md blames a site if its worst run exceeds the budget "in a term that the site adds to". `1 + max(asks, bids)` is over only by the 1, and nothing was merged.
- The program lists all three sites. With a budget of `asks + bids`, it lists just the first.

**4. A relative `--goroot` is refused if the package imports `net`.** Copy Go's folder to sdk/go, put this in book/a.go, and run `allocbudget book --goroot sdk/go`.

    package book

    import "net"

    var feed net.Conn

    //alloc:budget 0
    func Submit() {}

- Right answer: within budget, as it is with `--goroot "$PWD/sdk/go"`. The relative path works for a package that imports only `sync`.
- The program exits with 2, and says `could not import net`, ending in `fork/exec sdk/go/bin/go: operation not permitted`.

**5. A range's variable that's too large for the stack isn't counted when the loop makes no laps.**

    package book

    type Book struct{ levels [20000]int64 }

    var all []Book
    var best int64

    //alloc:budget books
    func Scan() {
        for i, b := range all { //alloc:bound books
            best += b.levels[i]
        }
    }

- Right answer: a count that's at least 1 at every size, and so over budget, since a budget has to hold when `books` is 0. Go moves `b` to the heap, and allocates once even when `all` is empty.
- The program says `within budget` and `per order: books`.

**6. A sentence that starts with `alloc: rare`, `alloc: bound` or `alloc: budget` stops the run.** Put `// alloc: rare in practice, since the pool is warm` or `// alloc: budget is tight here` in a package that passes.

- Right answer: it still passes. NOTES.md says that a comment is prose "if it has a space in that part and goes on as a sentence". `// Alloc: budget is tight here` and `// alloc: cost is amortized` are taken for prose.
- The program exits with 2, and says `there's no annotation named alloc: rare`. The owner has said that this line stays where it is, so it may be NOTES.md that should change.

### For the owner to decide
Each passes allocating code, though the report does list the cost or the waiver.
- **Should one cost cover two callees whose names clash?** With `import stdlog "log"` and `type log interface{ Print(...any) }`, a cost of 0 for the interface's `log.Print` also covers `stdlog.Print()`.
- **Should a waiver reach past other comments,** as the review above asks of a rare mark? Put `//alloc:waive // room is made at start` above `// s = append(s, 1)`, which has been commented out, and `s = make([]int, 100)` on the next line. The `make` is waived for the old reason, and a budget of 0 passes.
