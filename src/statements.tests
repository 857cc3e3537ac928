// How Go's statements are counted, from source text to formula.
import server/scenarios { CommandResult }
import ./helpers { count_of, function_with, problems_in }
import ./main { book, run_on }

test "steps in sequence add, and branches take the larger count" {
  expect count_of("") == "0"
  expect count_of(`$; { $; $ }`) == "3"
  expect count_of(`_: $; _: $`) == "2"
  expect count_of(`if a { $ } else if b { $; $; $ } else { $; $ }`) == "3"
  expect count_of(`if p := new(int); a && p == new(int) { $ }; $`) == "4"
  expect count_of(`switch n { case 1: $; case *new(int): $; $; default: $ }`) == "3"
  expect count_of(`var x any; switch x.(type) { case int: $; $; case bool: $ }`) == "2"
  expect count_of(`var c chan *int; select { case c <- new(int): $; case <-c: $; $ }`) == "3"
}

test "a path that leaves early is an alternative to the rest" {
  expect count_of(`if a { $; $; return }; $`) == "2"
  expect count_of(`if a { $; panic("no") }; $`) == "1"
  expect count_of(`switch { case a: $; return; case b: return }; $`) == "1"
  expect count_of(`switch { case a: return }; $`) == "1"
  expect count_of(`switch { case a: $; if b { break }; return }; $`) == "2"
  expect count_of(`switch { case a: $; fallthrough; case b: $; default: $ }`) == "2"
  expect count_of(`if a { $; goto end }; $; return; end: $`) == "2"
}

test "a return or a panic ends its path, and a fallthrough adds the next case" with scenarios {
  source = `
    package book

    var log []int

    func note() { log = append(log, 0) }

    //alloc:budget 2
    func Check(qty int) {
    	if qty < 0 {
    		note()
    		panic("negative")
    	}
    	if qty == 0 {
    		note()
    		note()
    		return
    	}
    	note()
    }

    //alloc:budget 3
    func Route(kind int) {
    	switch kind {
    	case 0:
    		note()
    		fallthrough
    	case 1:
    		note()
    		note()
    	default:
    		note()
    	}
    }
    `
  expected = """
    book/book.go:8:1: Check: within budget
      per order: 2
      budget:    2

    book/book.go:22:1: Route: within budget
      per order: 3
      budget:    3

    2 of 2 entry points within budget

    """
  expect run_on(book(source)) == CommandResult { stdout: expected }
}

test "loops multiply" {
  expect count_of(`//alloc:bound fills;; for a { $; $ }`) == "2*fills"
  expect count_of(`for range n { //alloc:bound 3;; $; for { //alloc:bound k + 1;; $ } }`)
    == "6 + 3*k"
  expect count_of(`const most = 4;; //alloc:bound most;; for a { $ }`) == "4"
  expect count_of(`for a { //alloc:bound 5;; if b { $; continue }; $ }`) == "5"
  expect count_of(`if a { for { //alloc:bound bids;; $ } } else { for { //alloc:bound asks;; $ } }`)
    == "max(asks, bids)"
}

test "each part of a loop's header counts as often as it can run" {
  expect count_of(`for $; a; { //alloc:bound k;; }`) == "1"
  expect count_of(`for *new(bool) { //alloc:bound k;; }`) == "1 + k"
  expect count_of(`for ; a; $ { //alloc:bound k;; $; continue }`) == "2*k"
  expect count_of(`for range make([]int, n) { //alloc:bound k;; }`) == "1"
}

test "a jump out of a loop reaches code that the loop's end doesn't" {
  expect count_of(`for a { //alloc:bound 2;; $; goto end }; return; end: $`) == "3"
  expect count_of(`out: switch { default: for a { break out }; return }; $`) == "1"
  expect count_of(`//alloc:bound 2;; out: for a { $; for b { continue out }; break }; $`) == "3"
}

test "rare branches are left out" {
  expect count_of(`if a { //alloc:rare;; $; $ } else { $ }`) == "1"
  expect count_of(`if a { $ } else { //alloc:rare // on a halt;; $; $ }`) == "1"
  expect count_of(`//alloc:rare;; if *new(bool) { $; return }; $`) == "2"
  expect count_of(
    `switch { case a: //alloc:rare;; $; $;; //alloc:rare;; case b: $; $; default: $ }`
  ) == "1"
  expect count_of(`for a { //alloc:bound k;; if b { //alloc:rare;; goto end } }; return; end: $`)
    == "0"
}

test "the code around a rare branch still counts" {
  expect count_of(`if a { //alloc:rare;; } else { //alloc:rare;; }; $`) == "1"
  expect count_of(`if a {;; //alloc:rare;; if b { $ }; $ }`) == "1"
  expect count_of(`if a { //alloc:rare;; $; $ } else if b { $ }`) == "1"
}

fn problem_in(body: Str) -> Text { problems_in(function_with(body)).join("\n") }

test "a bound or a rare mark in the wrong place is refused" {
  expect problem_in(`//alloc:bound 1;; if a {}`).contains("3:1: alloc:bound belongs once")
  expect problem_in(`//alloc:bound 1;; for a { //alloc:bound 2;; }`).contains("belongs once")
  expect problem_in(`if a {;; //alloc:rare;; $ }`).contains("alloc:rare belongs once")
  expect problem_in(`for a { //alloc:rare;; }`).contains("alloc:rare belongs once")
  expect problem_in(`if a { //alloc:rare 5;; }`).contains("alloc:rare takes nothing")
  expect problem_in(`switch { case a: fallthrough; case b: //alloc:rare;; $ }`)
    .contains("can't be rare")
}

test "a variable that's moved to the heap counts where it's declared" {
  expect count_of(`if a { //alloc:rare;; _ = func() { n++ } }`) == "1"
  expect count_of(`if a { //alloc:rare;; for range each { n++ } }`, `var each func(func() bool)`)
    == "1"
  expect count_of(`m := 0; for a { //alloc:bound k;; _ = &m }`) == "1"
  expect count_of(`for i := range n { //alloc:bound k;; _ = &i }`) == "k"
  expect count_of(`for i := 0; a; i++ { //alloc:bound k;; _ = &i }`) == "1 + k"
}

test "a range over a function captures what it assigns to and returns in, even in a rare branch" {
  each_id = `var each func(func(int) bool); var ids []int`
  expect count_of(`if a { //alloc:rare;; for n = range each {} }`, each_id) == "1"
  expect count_of(`n++; if a { //alloc:rare;; for ids[n] = range each {} }`, each_id) == "1"
  expect count_of(
    `n++; if a { //alloc:rare;; for range pick(n) {} }`,
    "func pick(int) func(func() bool)",
  ) == "0"

  finder =
    `func(a bool) (int, bool) { if a { //alloc:rare;; for range each { BODY } }; return 0, a }(a)`
  expect count_of(finder.replace("BODY", "return 1, true"), each_id) == "2"
  expect count_of(finder.replace("BODY", "_ = func() int \{ return 1 }"), each_id) == "0"
  expect count_of(`if a { //alloc:rare;; for range each { return } }`, each_id) == "0"
}

test "what a select's case does with the value that it receives is part of that case" {
  declared = `
    var (c chan int; huge chan [1 << 15]int; held any; byID map[int]int)
    func slot() *int { return new(int) }
    `
  opening = each(
    `case v := <-c: _ = &v`,
    `case v := <-huge: _ = v`,
    `case v := <-c: for a { if b { //alloc:rare;; _ = func() { _ = v } } }`,
    `case held = <-c:`,
    `case held, a = <-c:`,
    `case byID[n] = <-c:`,
    `case *slot() = <-c:`,
  )
  expect count_of("select \{ {opening};; {opening};; default: $ }", declared) == "1"
  expect count_of("select \{ {opening};; $;; case <-make(chan int): }", declared) == "3"
  expect count_of("select \{;;//alloc:rare;;{opening};; default: }", declared) == "0"
}

test "a variable that a select's case declares belongs to that case" with scenarios {
  source = `
    package book

    type Order struct{ qty int }

    var buys, sells, halts chan Order
    var acks chan *Order
    var last *Order
    var total int

    //alloc:budget 1
    func Next() {
    	select {
    	case o := <-buys:
    		last = &o
    	case o := <-sells:
    		last = &o
    	case o := <-halts: //alloc:rare
    		last = &o
    	}
    }

    //alloc:budget 0
    func Drain() {
    	for {
    		select {
    		case o := <-buys:
    			total += o.qty
    		case o := <-halts: //alloc:rare
    			last = &o
    		default:
    			return
    		}
    	}
    }

    //alloc:budget 2
    func Ack() {
    	select {
    	case acks <- new(Order):
    	case o := <-buys:
    		last = &o
    	}
    }
    `
  expected = """
    book/book.go:11:1: Next: within budget
      per order: 1
      budget:    1

    book/book.go:23:1: Drain: within budget
      per order: 0
      budget:    0

    book/book.go:37:1: Ack: within budget
      per order: 2
      budget:    2

    3 of 3 entry points within budget

    """
  expect run_on(book(source)) == CommandResult { stdout: expected }
}

test "a received variable counts if a closure in a loop captures it" with scenarios {
  source = `
    package book

    var (
    	in, quit = make(chan int, 1), make(chan bool)
    	levels   [8]int
    	halted   bool
    	retry    func() int
    )

    //alloc:budget 0
    func Next() {
    	select {
    	case qty := <-in:
    		for i := range levels {
    			if halted { //alloc:rare
    				retry = func() int { return qty }
    			}
    			levels[i] += qty
    		}
    	case <-quit:
    	}
    }

    //alloc:budget 3
    func Twice() {
    	select {
    	case qty := <-in:
    		for range 2 {
    			retry = func() int { return qty }
    		}
    	case <-quit:
    	}
    }
    `
  expected = """
    book/book.go:11:1: Next: over budget
      per order: 1
      budget:    0
      sites that exceed the budget:
        book/book.go:13:7: a captured variable may be moved to the heap: qty  [1 per order]

    book/book.go:25:1: Twice: within budget
      per order: 3
      budget:    3

    1 of 2 entry points within budget

    """
  expect run_on(book(source)) == CommandResult { exit_code: 1, stdout: expected }
}
