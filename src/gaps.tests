import server/scenarios { CommandResult }
import ./helpers { count_of, function_with, read_source }
import ./main { book, run_on }

// Describes a function's gaps in a few words each.
fn gaps_of(body: Str, declarations: Str = "") -> Text {
  program = read_source(function_with(body) + declarations)
  paths = Paths.new(program.blocks)
  gaps = Finder.new(paths).gaps_within(Reach.new(paths, program.entry_points[0].body))

  var words = gaps.unknown_calls.map(call => "{call.callee.name} {call.source}")
  for call in gaps.rare_unknown_calls { words.push("rare {call.source}") }
  for repetition in gaps.repetitions { words.push(repetition.repeater.name) }
  for site in gaps.unbounded_sites { words.push(site.source) }
  words.join(", ")
}

const declared = `
  type T struct{}
  func (T) Value() { _ = new(T) }
  func (*T) Pointer() { _ = new(T); _ = new(T) }
  type Outer struct{ *T; I; hook func() }
  type I interface{ M() }
  type Stack[E any] struct{ items []E }
  func (s *Stack[E]) Push(item E) { s.items = append(s.items, item) }
  func one[A, B any]() { _ = new(A) }
  func two[A any](A) { _ = new(A); _ = new(A) }
  func dispatch[A I](value A) { value.M() }
  func assembly()
  func each(yield func() bool) {}
  var o Outer
  var s Stack[int]
  var hooks []func()
  `

test "a call costs what its function does" {
  expect count_of(`o.Value(); o.Pointer(); (*T).Pointer(nil); T.Value(T{})`, declared) == "6"
  expect count_of(`s.Push(1); one[int, int](); two(1); (two[int])(1)`, declared) == "6"
  expect count_of(`func() { $; return }(); $`) == "2"
  expect count_of(`defer o.Value(); if a { return }; $`, declared) == "2"
  expect count_of(`for a { //alloc:bound k;; o.Pointer() }`, declared) == "2*k"
  expect gaps_of(`o.Value(); s.Push(len(hooks)); two(int64(n)); func() {}()`, declared) == ""
}

test "a function that shadows a built-in is an ordinary one" {
  expect count_of(`panic(); $; append()`, `func panic() {}; func append() {}`) == "1"
}

test "a call that can't be resolved is unknown" {
  expect gaps_of(`o.hook(); hooks[0]()`, declared)
    == "function_value o.hook, function_value hooks[0]"
  expect gaps_of(`o.M(); I.M(o.I)`, declared) == "interface_method o.M, interface_method I.M"
  expect gaps_of(`var e error; e.Error()`) == "interface_method e.Error"
  expect gaps_of(`dispatch(o)`, declared) == "interface_method value.M"
  expect gaps_of(`assembly()`, declared) == "no_body assembly"
  expect gaps_of(`for range each {}`, declared) == "iterator each"
}

test "a variable that only ever holds one function is resolved" {
  expect count_of(`g := func() { $ }; g(); g()`) == "2"
  expect gaps_of(`var g = func() { $ }; g()`) == ""
  expect gaps_of(`g := func() {}; g(); g = o.hook`, declared) == "function_value g"
  expect gaps_of(`g := func() {}; *(&g) = o.hook; g()`, declared) == "function_value g"
  expect gaps_of(`g := func() {}; g, m := o.hook, 1; g(); _ = m`, declared) == "function_value g"
  expect gaps_of(`g()`, `var g = func() {}`) == "function_value g"
}

test "an unknown call is listed wherever it is" {
  expect gaps_of(`if a { $; $ } else { o.M() }`, declared) == "interface_method o.M"
  expect gaps_of(`for a { //alloc:bound 0;; o.M() }`, declared) == "interface_method o.M"
  expect gaps_of(`if a { //alloc:rare;; dispatch(o) }`, declared) == "rare value.M"
  expect gaps_of(`if a { //alloc:rare;; goto end }; return; end: o.M()`, declared) == "rare o.M"
  expect gaps_of(`if a { //alloc:rare;; dispatch(o) }; dispatch(o)`, declared)
    == "interface_method value.M"
}

test "unknown calls are described, and one in a chain is listed where that starts" with scenarios {
  source = `
    package book

    type Feed interface {
    	Topic(int) Feed
    	Send()
    }

    func ticks() int

    var levels func(func(int) bool)

    //alloc:budget 100
    func Publish(feed Feed) {
    	now := ticks()
    	for range levels {
    	}
    	feed.Topic(now).
    		Send()
    }
    `
  expected = """
    book/book.go:13:1: Publish: unknown cost
      per order: unknown
      budget:    100
      unknown costs:
        book/book.go:14:9: a call of a function that has no Go body: ticks  [ticks]
        book/book.go:15:12: a range over a function: levels
        book/book.go:17:2: a call through an interface: feed.Topic(now)....  [Feed.Send]
        book/book.go:17:2: a call through an interface: feed.Topic  [Feed.Topic]

    0 of 1 entry point within budget

    """
  expect run_on(book(source)) == CommandResult { exit_code: 1, stdout: expected }
}

test "a loop without a bound matters only if it allocates" {
  expect gaps_of(`_ = new(bool); for a { $ }; _ = new(bool)`) == "plain_loop, new(int)"
  expect gaps_of(`for range n { s.Push(1) }`, declared) == "plain_loop, append(s.items, item)"
  expect gaps_of(`for *new(bool) {}`) == "plain_loop, new(bool)"
  expect gaps_of(`for a { $; break }`) == "plain_loop, new(int)"
  expect gaps_of(`for a { //alloc:bound 0;; for b { $ } }`) == "plain_loop, new(int)"
  expect gaps_of(`for a { n++ }; $`) == ""
  expect gaps_of(`for a { if b { //alloc:rare;; $ } }`) == ""
  expect gaps_of(`if a { //alloc:rare;; for b { $ } }`) == ""
}

test "recursion is a loop without a bound" {
  expect gaps_of(`if a { F(b, b, n) }; $`) == "recursion, new(int)"
  expect gaps_of(`g()`, `func g() { h() }; func h() { _ = new(bool); g() }`)
    == "recursion, recursion, new(bool)"
  expect gaps_of(`g(n); $`, `func g(n int) { if n > 0 { g(n - 1) } }`) == ""
  expect gaps_of(`if a { //alloc:rare;; F(b, b, n) }; $`) == ""
}

test "so is a goto that goes back" {
  expect gaps_of(`again: $; if a { goto again }; _ = new(bool)`) == "goto, new(int)"
  expect gaps_of(`again: for b { //alloc:bound 1;; $; goto again }`) == "goto, new(int)"
  expect gaps_of(`again: n++; if a { goto again }; $`) == ""
  expect gaps_of(`again: $; if a { //alloc:rare;; goto again }`) == ""
}

test "recursion and a goto that goes back are listed as having no bound" with scenarios {
  source = `
    package book

    var log []int

    //alloc:budget 100
    func Trigger(stops int) {
    	log = append(log, stops)
    	if stops > 0 {
    		Trigger(stops - 1)
    	}
    }

    //alloc:budget 100
    func Retry(tries int) {
    again:
    	log = append(log, tries)
    	if tries--; tries > 0 {
    		goto again
    	}
    	log = append(log, 0)
    }
    `
  expected = """
    book/book.go:6:1: Trigger: unbounded
      per order: unbounded
      budget:    100
      repeats without a bound:
        book/book.go:9:3: this call is recursive
      sites that are repeated without a bound:
        book/book.go:7:8: append may grow a slice: append(log, stops)

    book/book.go:14:1: Retry: unbounded
      per order: 1 + unbounded
      budget:    100
      repeats without a bound:
        book/book.go:18:3: this goto makes a loop
      sites that are repeated without a bound:
        book/book.go:16:8: append may grow a slice: append(log, tries)

    0 of 2 entry points within budget

    """
  expect run_on(book(source)) == CommandResult { exit_code: 1, stdout: expected }
}
