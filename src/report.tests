import server/scenarios
import server/scenarios { CommandResult }
import ./helpers { finding_in, finding_of, function_with, problems_in }
import ./main { book, refusal, run_on }
import ./samples { for_each_sample }

// Returns the places that a report lists under a title.
fn places_under(title: Str, report: Str) -> List<Text> {
  var places = List<Text>(), is_inside = false
  for line in report.lines() {
    if not line.starts_with("    ") {
      is_inside = line == "  {title}:"
    } else if is_inside {
      places.push(line.trim().cut_text(": ").0)
    }
  }

  places
}

test "everything that's found is printed, under its own title" (seed: u64) {
  for_each_sample(seed, sample => {
    finding = sample.assess("1 + p", :only_q)
    gaps = finding.gaps
    trusted = finding.trusted
    report = text([finding])
    expect places_under("sites that exceed the budget", report)
      == finding.culprits.map(culprit => culprit.site.place.text())
    expect places_under("repeats without a bound", report)
      == gaps.repetitions.map(repetition => repetition.place.text())
    expect places_under("sites that are repeated without a bound", report)
      == gaps.unbounded_sites.map(site => site.place.text())
    expect places_under("unknown costs", report)
      == gaps.unknown_calls.map(call => call.place.text())
    expect places_under("unknown costs, counted as stated", report)
      == trusted.stated_calls.map(stated => stated.call.place.text())
    expect places_under("waived sites", report)
      == trusted.waivers.map(waiver => waiver.site.place.text())
    expect places_under("unknown costs in rare branches, not counted", report)
      == gaps.rare_unknown_calls.map(call => call.place.text())
    expect report.contains("f0: within budget\n") == finding.passes()
  })
}

test "sites for strings, literals, maps and interfaces are described" with scenarios {
  source = `
    package book

    type Order struct{ qty int }

    var byKey map[string]*Order
    var last any

    //alloc:budget 0
    func Submit(firm string, raw []byte, qty int) {
    	id := string(raw)
    	key := firm + "/" + id
    	order := &Order{qty}
    	byKey[key] = order
    	last = qty
    }
    `
  expected = """
    book/book.go:9:1: Submit: over budget
      per order: 5
      budget:    0
      sites that exceed the budget:
        book/book.go:10:8: a conversion copies a string: string(raw)  [1 per order]
        book/book.go:11:9: strings are joined: firm + "/" + id  [1 per order]
        book/book.go:12:11: a literal may be put on the heap: &Order\{qty}  [1 per order]
        book/book.go:13:2: storing a key may grow a map: byKey[key]  [1 per order]
        book/book.go:14:9: a value is wrapped in an interface: qty  [1 per order]

    0 of 1 entry point within budget

    """
  expect run_on(book(source)) == CommandResult { exit_code: 1, stdout: expected }
}

test "sites for large variables, function values, go and defer are described" with scenarios {
  source = `
    package book

    type Book struct{ best int }

    func (b *Book) flush() {}

    var retry func()

    //alloc:budget 0
    func (b *Book) Close(qty, legs int) {
    	var copied [20000]int64
    	b.best = int(copied[qty])
    	retry = func() { b.best = qty }
    	retry = b.flush
    	go b.flush()
    	for range legs { //alloc:bound legs
    		defer b.flush()
    	}
    }
    `
  expected = """
    book/book.go:10:1: Book.Close: over budget
      per order: 4 + legs
      budget:    0
      sites that exceed the budget:
        book/book.go:11:6: a variable is too large for the stack: copied  [1 per order]
        book/book.go:13:10: a closure holds what it captures: func() \{ b.best = qty }  [1 per order]
        book/book.go:14:10: a method value holds its receiver: b.flush  [1 per order]
        book/book.go:15:2: a goroutine is started: go b.flush()  [1 per order]
        book/book.go:17:3: a defer in a loop is put on the heap: defer b.flush()  [legs per order]

    0 of 1 entry point within budget

    """
  expect run_on(book(source)) == CommandResult { exit_code: 1, stdout: expected }
}

// Returns the words in the count of an order that has each kind of gap, and no size.
fn words_for_gaps() -> List<Text> {
  body = `var hook func(); hook(); for a { $ }; F(a, b, n); again: $; goto again`
  count_text(finding_of(body)).words().filter(word => word[0].is_letter()).map(word => Text(word))
}

test "no formula may have a word that a count uses for a gap, though a longer name is fine" {
  word = each(words_for_gaps())
  formula = each("NAME", "1 + 0*NAME", "max(k, (NAME))")
  annotated = each(
    function_with("", formula),
    function_with("for a \{ //alloc:bound {formula};; }"),
    "\nvar hook func(); func unused() \{ hook() }\n//alloc:cost hook {formula}\n",
  )
  source = annotated + each("", "const NAME = 3", "var NAME int")
  expect problems_in(source.replace("NAME", word)) is [problem] and problem.contains(word)

  for name in ["{word}Legs", "{word}2", "_{word}", word.upper_ascii()] {
    expect problems_in(source.replace("NAME", name)).is_empty()
  }
}

test "a size can't be named unbounded" with scenarios {
  source = `
    package book

    var s []int

    //alloc:budget unbounded
    func Submit(n int) {
    	for range n { //alloc:bound unbounded
    		s = append(s, 1)
    	}
    }
    `
  problem = "a formula can't have the name unbounded, which the report uses for what it can't count"
  expect run_on(book(source))
    == refusal("book/book.go:7:16: {problem}\nallocbudget: book/book.go:5:1: {problem}")
}

test "a callee or a reason may have such a word" {
  word = each(words_for_gaps())
  source = function_with("{word}()", "1 // {word}") + "var {word} func()\n//alloc:cost {word} 1"
  expect finding_in(source).passes()
}
