// These tests run the real main, and the real Go reader, on a simulated disk.
import server/scenarios { CommandResult, run_command }

// Runs the command on a disk that has just these files, each of which is a path and its text.
pub fn run_on(files: [(Text, Text)], package: Str = "book") -> CommandResult {
  var result = CommandResult {}
  disk = files.map(((name, text)) => (name[..], text.bytes))
  scenarios.run(main, autostart: false, files: disk, () => { result = run_command(package) })
  result
}

// A package of one file.
pub fn book(source: Str) -> List<(Text, Text)> { [("book/book.go", source)] }

pub fn refusal(message: Str) -> CommandResult {
  CommandResult { exit_code: 2, stderr: "allocbudget: {message}\n" }
}

const two_files: List<(Text, Text)> = [
  ("book/a.go", "package book\n//alloc:budget 1\nfunc Submit() \{ rest() }\n"),
  ("book/b.go", "package book\nfunc rest() \{ _ = new(int) }\n"),
]

test "a package is a folder's Go files, or one file" with scenarios {
  others: List<(Text, Text)> = [
    ("book/b_test.go", "not Go"),
    ("book/_draft.go", "not Go"),
    ("book/generate.go", "//go:build ignore\n\npackage main\n"),
    ("book/inner.go/c.go", "not Go"),
    ("book/notes.txt", "not Go"),
    ("one.go", "package one\n//alloc:budget 0\nfunc Cancel() \{}\n"),
  ]
  files = two_files + others
  expected = """
    book/a.go:3:1: Submit: within budget
      per order: 1
      budget:    1

    1 of 1 entry point within budget

    """
  expect run_on(files, each("book", "book/")) == CommandResult { stdout: expected }
  expect run_on(files, "one.go").stdout.starts_with("one.go:3:1: Cancel: within budget\n")
}

test "a package that can't be analyzed exits with 2" with scenarios {
  others: List<(Text, Text)> = [
    ("bound.go", "package a\n//alloc:budget 1\nfunc F() \{\n//alloc:bound n-1\nfor \{}\n}\n"),
    ("empty/notes.txt", ""),
  ]
  files = two_files + others
  expect run_on(files, "missing") == refusal("missing: no such file or folder")
  expect run_on(files, "bound.go") == refusal("bound.go:4:1: expected `+` or `*`, but found `-`")
  expect run_on(files, "empty") == refusal("there are no Go files to build")
  expect run_on(files, "book/a.go") == refusal("book/a.go:3:17: undefined: rest")
  expect run_on(files, "book/b.go") == refusal("no function has an //alloc:budget comment")
}

test "what can't be counted is listed, and exits with 1" with scenarios {
  source = `
    package gaps

    type Feed interface{ Publish() }

    //alloc:budget 100
    func Submit(feed Feed, fills []int, isHalted bool) (all []int) {
      if isHalted { //alloc:rare
        feed.Publish()
      }
      all = make([]int, 0)
      for _, fill := range fills {
        all = append(all, fill)
      }
      return all
    }

    //alloc:budget 0
    func Cancel(feed Feed) { feed.Publish() }

    //alloc:budget 0
    func Peek() {}
    `
  expected = """
    gaps.go:6:1: Submit: unbounded
      per order: 1 + unbounded
      budget:    100
      repeats without a bound:
        gaps.go:11:3: this loop has no //alloc:bound
      sites that are repeated without a bound:
        gaps.go:12:11: append may grow a slice: append(all, fill)
      unknown costs in rare branches, not counted:
        gaps.go:8:5: a call through an interface: feed.Publish  [Feed.Publish]

    gaps.go:18:1: Cancel: unknown cost
      per order: unknown
      budget:    0
      unknown costs:
        gaps.go:18:26: a call through an interface: feed.Publish  [Feed.Publish]

    gaps.go:21:1: Peek: within budget
      per order: 0
      budget:    0

    1 of 3 entry points within budget

    """
  expect run_on([("gaps.go", source)], "gaps.go")
    == CommandResult { exit_code: 1, stdout: expected }
}

test "the sites that exceed a budget are listed, and it exits with 1" with scenarios {
  source = `
    package over

    //alloc:budget 1 + fills
    func Submit(ids []string) []any {
      events := make([]any, 0)
      for _, id := range ids { //alloc:bound fills
        events = append(events, id)
      }
      return events
    }
    `
  expected = """
    over.go:4:1: Submit: over budget
      per order: 1 + 2*fills
      budget:    1 + fills
      sites that exceed the budget:
        over.go:7:14: append may grow a slice: append(events, id)  [fills per order]
        over.go:7:29: a value is wrapped in an interface: id  [fills per order]

    0 of 1 entry point within budget

    """
  expect run_on([("over.go", source)], "over.go")
    == CommandResult { exit_code: 1, stdout: expected }
}

test "a budget or a bound that has too many alternatives is refused" with scenarios {
  terms = List.filled_by(each(9, 14), index => "max(a{index}, b{index})").join(" + ")
  budget = "package book\n//alloc:budget {terms}\nfunc F() \{ _ = new(int) }\n"
  bound = "package book\n//alloc:budget 0\nfunc F() \{\n//alloc:bound {terms}\nfor \{}\n}"
  problem = "too many alternatives: the formula or a part of it multiplies out to more than 256"
  expect run_on(book(budget)) == refusal("book/book.go:2:1: {problem}")
  expect run_on(book(bound)) == refusal("book/book.go:4:1: {problem}")
}

test "a received variable counts if a closure in a loop captures it" with scenarios {
  source = `
    package book

    var (
    	in, quit = make(chan int, 1), make(chan bool)
    	levels   [8]int
    	halted   bool
    	retry    func() int
    )

    //alloc:budget 0
    func Next() {
    	select {
    	case qty := <-in:
    		for i := range levels {
    			if halted { //alloc:rare
    				retry = func() int { return qty }
    			}
    			levels[i] += qty
    		}
    	case <-quit:
    	}
    }

    //alloc:budget 3
    func Twice() {
    	select {
    	case qty := <-in:
    		for range 2 {
    			retry = func() int { return qty }
    		}
    	case <-quit:
    	}
    }
    `
  expected = """
    book/book.go:11:1: Next: over budget
      per order: 1
      budget:    0
      sites that exceed the budget:
        book/book.go:13:7: a captured variable may be moved to the heap: qty  [1 per order]

    book/book.go:25:1: Twice: within budget
      per order: 3
      budget:    3

    1 of 2 entry points within budget

    """
  expect run_on(book(source)) == CommandResult { exit_code: 1, stdout: expected }
}

test "a rare mark isn't handed on when its if is commented out" with scenarios {
  source = `
    package book

    var s []int

    //alloc:budget 0
    func Submit(qty int) {
    	//alloc:rare
    	// if halted { return }
    	if qty > 0 {
    		s = append(s, 1)
    	}
    }
    `
  expect run_on(book(source)) == refusal(
    "book/book.go:7:2: alloc:rare belongs once, directly above an if or a case, or after the \{ "
      + "or : that opens a branch"
  )
}

test "annotations may be stacked, and a budget may be anywhere in its function's comment"
    with scenarios {
  source = `
    package book

    var s []int

    //alloc:budget unknownLegs
    // Submit books each leg.
    func Submit(n int) {
    	// A spread has few legs.
    	//alloc:bound unknownLegs
    	//alloc:waive // stays on the stack
    	for range make([]int, n) {
    		s = append(s, 1)
    	}
    }
    `
  expected = """
    book/book.go:7:1: Submit: within budget
      per order: unknownLegs
      budget:    unknownLegs
      waived sites:
        book/book.go:11:12: make allocates: make([]int, n)  [stays on the stack]

    1 of 1 entry point within budget

    """
  expect run_on(book(source)) == CommandResult { stdout: expected }
}

test "a variable that a select's case declares belongs to that case" with scenarios {
  source = `
    package book

    type Order struct{ qty int }

    var buys, sells, halts chan Order
    var acks chan *Order
    var last *Order
    var total int

    //alloc:budget 1
    func Next() {
    	select {
    	case o := <-buys:
    		last = &o
    	case o := <-sells:
    		last = &o
    	case o := <-halts: //alloc:rare
    		last = &o
    	}
    }

    //alloc:budget 0
    func Drain() {
    	for {
    		select {
    		case o := <-buys:
    			total += o.qty
    		case o := <-halts: //alloc:rare
    			last = &o
    		default:
    			return
    		}
    	}
    }

    //alloc:budget 2
    func Ack() {
    	select {
    	case acks <- new(Order):
    	case o := <-buys:
    		last = &o
    	}
    }
    `
  expected = """
    book/book.go:11:1: Next: within budget
      per order: 1
      budget:    1

    book/book.go:23:1: Drain: within budget
      per order: 0
      budget:    0

    book/book.go:37:1: Ack: within budget
      per order: 2
      budget:    2

    3 of 3 entry points within budget

    """
  expect run_on(book(source)) == CommandResult { stdout: expected }
}

test "a budget with max doesn't blame the sites that it allows for" with scenarios {
  source = `
    package book

    var s []int

    //alloc:budget max(asks, bids)
    func Submit(buy bool, n int) {
    	s = append(s, 0)
    	if buy {
    		for range n { //alloc:bound asks
    			s = append(s, 1)
    		}
    	} else {
    		for range n { //alloc:bound bids
    			s = append(s, 2)
    		}
    	}
    }

    //alloc:budget max(asks, bids)
    func Uncross(n int) {
    	for range n { //alloc:bound asks
    		s = append(s, 3)
    	}
    	for range n { //alloc:bound bids
    		s = append(s, 4)
    	}
    }
    `
  expected = """
    book/book.go:6:1: Submit: over budget
      per order: 1 + max(asks, bids)
      budget:    max(asks, bids)
      sites that exceed the budget:
        book/book.go:7:6: append may grow a slice: append(s, 0)  [1 per order]

    book/book.go:20:1: Uncross: over budget
      per order: asks + bids
      budget:    max(asks, bids)
      sites that exceed the budget:
        book/book.go:22:7: append may grow a slice: append(s, 3)  [asks per order]
        book/book.go:25:7: append may grow a slice: append(s, 4)  [bids per order]

    0 of 2 entry points within budget

    """
  expect run_on(book(source)) == CommandResult { exit_code: 1, stdout: expected }
}

test "a size can't be named unbounded" with scenarios {
  source = `
    package book

    var s []int

    //alloc:budget unbounded
    func Submit(n int) {
    	for range n { //alloc:bound unbounded
    		s = append(s, 1)
    	}
    }
    `
  problem = "a formula can't have the name unbounded, which the report uses for what it can't count"
  expect run_on(book(source))
    == refusal("book/book.go:7:16: {problem}\nallocbudget: book/book.go:5:1: {problem}")
}

test "sites for strings, literals, maps and interfaces are described" with scenarios {
  source = `
    package book

    type Order struct{ qty int }

    var byKey map[string]*Order
    var last any

    //alloc:budget 0
    func Submit(firm string, raw []byte, qty int) {
    	id := string(raw)
    	key := firm + "/" + id
    	order := &Order{qty}
    	byKey[key] = order
    	last = qty
    }
    `
  expected = """
    book/book.go:9:1: Submit: over budget
      per order: 5
      budget:    0
      sites that exceed the budget:
        book/book.go:10:8: a conversion copies a string: string(raw)  [1 per order]
        book/book.go:11:9: strings are joined: firm + "/" + id  [1 per order]
        book/book.go:12:11: a literal may be put on the heap: &Order\{qty}  [1 per order]
        book/book.go:13:2: storing a key may grow a map: byKey[key]  [1 per order]
        book/book.go:14:9: a value is wrapped in an interface: qty  [1 per order]

    0 of 1 entry point within budget

    """
  expect run_on(book(source)) == CommandResult { exit_code: 1, stdout: expected }
}

test "sites for large variables, function values, go and defer are described" with scenarios {
  source = `
    package book

    type Book struct{ best int }

    func (b *Book) flush() {}

    var retry func()

    //alloc:budget 0
    func (b *Book) Close(qty, legs int) {
    	var copied [20000]int64
    	b.best = int(copied[qty])
    	retry = func() { b.best = qty }
    	retry = b.flush
    	go b.flush()
    	for range legs { //alloc:bound legs
    		defer b.flush()
    	}
    }
    `
  expected = """
    book/book.go:10:1: Book.Close: over budget
      per order: 4 + legs
      budget:    0
      sites that exceed the budget:
        book/book.go:11:6: a variable is too large for the stack: copied  [1 per order]
        book/book.go:13:10: a closure holds what it captures: func() \{ b.best = qty }  [1 per order]
        book/book.go:14:10: a method value holds its receiver: b.flush  [1 per order]
        book/book.go:15:2: a goroutine is started: go b.flush()  [1 per order]
        book/book.go:17:3: a defer in a loop is put on the heap: defer b.flush()  [legs per order]

    0 of 1 entry point within budget

    """
  expect run_on(book(source)) == CommandResult { exit_code: 1, stdout: expected }
}

test "recursion and a goto that goes back are listed as having no bound" with scenarios {
  source = `
    package book

    var log []int

    //alloc:budget 100
    func Trigger(stops int) {
    	log = append(log, stops)
    	if stops > 0 {
    		Trigger(stops - 1)
    	}
    }

    //alloc:budget 100
    func Retry(tries int) {
    again:
    	log = append(log, tries)
    	if tries--; tries > 0 {
    		goto again
    	}
    	log = append(log, 0)
    }
    `
  expected = """
    book/book.go:6:1: Trigger: unbounded
      per order: unbounded
      budget:    100
      repeats without a bound:
        book/book.go:9:3: this call is recursive
      sites that are repeated without a bound:
        book/book.go:7:8: append may grow a slice: append(log, stops)

    book/book.go:14:1: Retry: unbounded
      per order: 1 + unbounded
      budget:    100
      repeats without a bound:
        book/book.go:18:3: this goto makes a loop
      sites that are repeated without a bound:
        book/book.go:16:8: append may grow a slice: append(log, tries)

    0 of 2 entry points within budget

    """
  expect run_on(book(source)) == CommandResult { exit_code: 1, stdout: expected }
}

test "unknown calls are described, and one in a chain is listed where that starts" with scenarios {
  source = `
    package book

    type Feed interface {
    	Topic(int) Feed
    	Send()
    }

    func ticks() int

    var levels func(func(int) bool)

    //alloc:budget 100
    func Publish(feed Feed) {
    	now := ticks()
    	for range levels {
    	}
    	feed.Topic(now).
    		Send()
    }
    `
  expected = """
    book/book.go:13:1: Publish: unknown cost
      per order: unknown
      budget:    100
      unknown costs:
        book/book.go:14:9: a call of a function that has no Go body: ticks  [ticks]
        book/book.go:15:12: a range over a function: levels
        book/book.go:17:2: a call through an interface: feed.Topic(now)....  [Feed.Send]
        book/book.go:17:2: a call through an interface: feed.Topic  [Feed.Topic]

    0 of 1 entry point within budget

    """
  expect run_on(book(source)) == CommandResult { exit_code: 1, stdout: expected }
}

test "a return or a panic ends its path, and a fallthrough adds the next case" with scenarios {
  source = `
    package book

    var log []int

    func note() { log = append(log, 0) }

    //alloc:budget 2
    func Check(qty int) {
    	if qty < 0 {
    		note()
    		panic("negative")
    	}
    	if qty == 0 {
    		note()
    		note()
    		return
    	}
    	note()
    }

    //alloc:budget 3
    func Route(kind int) {
    	switch kind {
    	case 0:
    		note()
    		fallthrough
    	case 1:
    		note()
    		note()
    	default:
    		note()
    	}
    }
    `
  expected = """
    book/book.go:8:1: Check: within budget
      per order: 2
      budget:    2

    book/book.go:22:1: Route: within budget
      per order: 3
      budget:    3

    2 of 2 entry points within budget

    """
  expect run_on(book(source)) == CommandResult { stdout: expected }
}

test "a bound isn't handed on when its loop is commented out" with scenarios {
  source = `
    package book

    var log []int

    //alloc:budget 2
    func Sweep(n int) {
    	//alloc:bound 2
    	// for range 2 {
    	for range n {
    		log = append(log, n)
    	}
    }
    `
  expect run_on(book(source)) == refusal(
    "book/book.go:7:2: alloc:bound belongs once, directly above a for loop or after its \{"
  )
}

test "a misspelled budget is refused, even beside one that's met" with scenarios {
  source = `
    package book

    var last *int

    //alloc:budget 0
    func Cancel() {}

    //Alloc:budget 0
    func Submit() { last = new(int) }
    `
  expect run_on(book(source))
    == refusal("book/book.go:8:1: this looks like a misspelled //alloc:budget")
}

test "a cost that's partway through a comment is refused" with scenarios {
  source = `
    package book

    var hook func()

    //nolint //alloc:cost hook 0

    //alloc:budget 0
    func Submit() { hook() }
    `
  expect run_on(book(source))
    == refusal("book/book.go:5:1: alloc:cost has to be at the start of a // comment")
}
