// What a waiver applies to, and what it leaves counted.
import random
import server/scenarios { CommandResult }
import ./go_source
import ./helpers { finding_in, function_with, problems_in }
import ./main { book, refusal, run_on }
import ./verdict { Finding }

const declared = `
  type Log interface{ With(...int) Log }
  var log Log
  var ids []int
  var held any
  var hook func() int
  func fresh() int { return *new(int) }
  func pair() (int, int) { return 1, 2 }
  `

// In these tests, `#` stands for a waiver.
fn source_with(body: Str, more: Str = "") -> Text {
  function_with(body.replace("#", "//alloc:waive // why")) + "{declared}\n{more}"
}

fn Finding.waived(self) -> List<Text> { @trusted.waivers.map(waiver => copy waiver.site.source) }

test "a waiver goes at the end of its site's line, or directly above it" {
  body = each(
    `$ #`,
    `#;; $`,
    `// note;; /* note */ #;; $ // note`,
    `#;; //alloc:bound 2;; for *new(bool) {}`,
    `if a { $ } #`,
    `func() { $ }() #`,
    `_ = [1]*int{;; new(int), #;; }`,
  )
  finding = finding_in(
    source_with("_ = new(Log);; {body};; _ = new(Log)".replace(";;", each("\n", "\r\n")))
  )
  expect finding.count.text() == "2"
  expect finding.trusted.waivers.map(waiver => copy waiver.reason) == ["why"]
}

test "a waived site may be repeated without a bound" {
  finding =
    finding_in(source_with(each(`for a { $ } #`, `$ #;; F(a, b, n)`, `again: $ #;; goto again`)))
  expect finding.passes() and finding.waived() == ["new(int)"]

  mixed = finding_in(source_with(`for a { $ #;; _ = new(Log) }`))
  expect mixed.gaps.unbounded_sites.map(site => copy site.source) == ["new(Log)"]
}

test "a waiver never covers a call's cost" {
  body = `ids = append(ids, fresh(), hook()) #`
  unstated = finding_in(source_with(body))
  expect unstated.count.text() == "1" and unstated.gaps.unknown_calls.size == 1
  expect finding_in(source_with(body, "//alloc:cost hook 10")).count.text() == "11"
}

test "a waiver is refused unless its line has exactly one site" {
  several =
    each(`$; $`, `ids = append(ids, *new(int))`, `held = []int{1}`, `_ = func() { $; _ = n }`)
  expect problems_in(source_with("#;;{several}"))
    == ["a.go:3:1: alloc:waive is for exactly one site, but its line has more"]

  nothing = each("", `;;$`, `n++`, `fresh()`, `hook()`, `_ = [1]*int{;; new(int)}`)
  expect problems_in(source_with("#;;{nothing}", "//alloc:cost hook 1\nfunc g() \{ hook() }")) == [
    "a.go:3:1: alloc:waive belongs once, at the end of a line that has exactly one site, or "
      + "directly above it",
  ]
}

test "a waiver isn't taken for another line's, or another file's" {
  expect problems_in(source_with(`$;; n++ #;; $`))[0].contains("one site")
  expect problems_in(source_with(`$ /* a;; note */ #;; $`))[0].contains("one site")
  expect problems_in("\nvar _ = new(int) //alloc:waive // why")[0].contains("one site")
  expect problems_in(source_with(`#;;$ #`)) == ["a.go:4:14: alloc:waive is given twice"]

  files = [
    ("a.go", "F() \{ g(); _ = new(int) } //alloc:waive // why"),
    ("b.go", "g() \{ _ = new(int) }"),
  ].map(((name, code)) => go_source.File {
    name,
    contents: concat(["package a\n//alloc:budget 0\nfunc ", code]),
  })

  expect verdict.assess(go_source.Go.read_package(files)).map(found => found.count.text())
    == ["1", "1"]
}

test "sites of one kind at one column are waived and listed as one" {
  (body, source) = each(
    (`for i := 0; a; { #;; _ = &i }`, "i"),
    (`held, held = pair() #`, "pair()"),
    (`switch v := held.(type) { #;; case int: _ = &v;; case bool: _ = &v }`, "v"),
    (`log.With(1).With(2) #`, "log.With(1).With(2)"),
  )
  finding = finding_in(source_with(body))
  expect finding.count.text() == "0" and not finding.gaps.is_unbounded()
  expect finding.waived() == [source]
}

test "a waiver needs a reason, which is all that follows its second //" {
  for rest in ["", " //", " // \t", " it's pooled", " 1 // why"] {
    expect problems_in(function_with("$ //alloc:waive{rest}"))
      == ["a.go:3:14: alloc:waive takes only a reason, which has to come after another //"]
  }

  expect finding_in(source_with(`$ //alloc:waive  //see a // b `)).trusted.waivers[0].reason
    == "see a // b"
}

test "a waiver covers just its line's site, and is listed" with scenarios {
  source = `
    package book

    var queue []*int

    func fresh() *int { return new(int) }

    func push(p *int) {
    	queue = append(queue, p) //alloc:waive // the queue is sized at start
    }

    //alloc:budget 0
    func Requeue(p *int) {
    	push(p)
    	push(p)
    }

    //alloc:budget 0
    func Submit(next func() *int) {
    	//alloc:waive // as in push
    	queue = append(queue, fresh(), next(),
    		new(int))
    }

    //alloc:budget 0
    func Cancel(p *int) {
    	if p == nil { //alloc:rare
    		push(p)
    	}
    }
    `
  expected = """
    book/book.go:12:1: Requeue: within budget
      per order: 0
      budget:    0
      waived sites:
        book/book.go:8:10: append may grow a slice: append(queue, p)  [the queue is sized at start]

    book/book.go:18:1: Submit: over budget
      per order: 2 + unknown
      budget:    0
      sites that exceed the budget:
        book/book.go:5:28: new allocates: new(int)  [1 per order]
        book/book.go:21:3: new allocates: new(int)  [1 per order]
      unknown costs:
        book/book.go:20:33: a call of a function value: next
      waived sites:
        book/book.go:20:10: append may grow a slice: append(queue, fresh(), next(),...  [as in push]

    book/book.go:25:1: Cancel: within budget
      per order: 0
      budget:    0

    2 of 3 entry points within budget

    """
  expect run_on(book(source)) == CommandResult { exit_code: 1, stdout: expected }
}

test "a waiver is refused if a second site could hide behind it" with scenarios {
  source = "package book\n\nvar events []any\n\n//alloc:budget 0\nfunc Submit(price int) \{\n"
    + "\tevents = append(events, price) //alloc:waive // room is made at start\n}\n"
  expect run_on(book(source))
    == refusal("book/book.go:7:33: alloc:waive is for exactly one site, but its line has more")
}

test "a waiver's reason can't control the terminal" with scenarios {
  source = "package book\n//alloc:budget 0\nfunc F() \{ _ = new(int) } //alloc:waive // a\u{1b}[2Jb"
  printed = run_on(book(source)).stdout
  expect printed.contains("[2Jb]") and not printed.contains("\u{1b}")
}

test "a waiver isn't handed on when its line is commented out" with scenarios {
  source = `
    package book

    var s []int

    //alloc:budget 0
    func Submit() {
    	//alloc:waive // room is made at start
    	// s = append(s, 1)
    	s = make([]int, 100)
    }
    `
  expect run_on(book(source)) == refusal(
    "book/book.go:7:2: alloc:waive belongs once, at the end of a line that has exactly one "
      + "site, or directly above it"
  )
}

const chained = `
  type Chain func(...int) Chain
  var chain Chain
  func (c Chain) With(...int) Chain { return c }
  func (c Chain) Plain(int) Chain { return c }
  func (c Chain) Parts() (parts struct{ next Chain; all []Chain; held any }) { return }
  func (c Chain) Size() int { return 0 }
  func (c Chain) Huge() (huge [1 << 20]byte, ok bool) { return }
  `

// A link is `before`, then `callee`, and then its arguments.
table Link | before: Str | callee: Str    | is_site: Bool {
  method   | "."         | "With"         | true
  plain    | "."         | "Plain"        | false
  field    | ".Parts()." | "next"         | true
  element  | ".Parts()." | "all[0]"       | true
  asserted | ".Parts()." | "held.(Chain)" | true
  returned | ""          | ""             | true
}

type Links = List<Link> where 1 <= it.size <= 5

// Returns a line that has one site, and then a line for each link.
fn chain_lines(links: [Link], edit rng: random.Rng) -> List<Text> {
  var code = "chain.With(n"
  for link in links {
    call = "{link.before}{link.callee}(n"
    breaks_at_dot = call.starts_with(".") and rng.chance(0.5)
    code.add(if breaks_at_dot { ").\n{call[1..]}" } else { ",\n){call}" })
  }

  "{code})".lines().map(line => Text(line))
}

fn Finding.counted_lines(self) -> List<Int> {
  @culprits.map(culprit => Int(culprit.site.place.line))
}

test "a waiver in a chain covers the call on its own line, and no other" (links: Links, seed: u64) {
  var rng = random.new(seed)
  lines = chain_lines(links, edit rng)
  first_line = 3
  var site_lines: List<Int> = [first_line]
  for at, link in links {
    if link.is_site { site_lines.push(first_line + 1 + at) }
  }

  unwaived = finding_in(source_with(lines.join("\n"), chained))
  expect unwaived.counted_lines() == site_lines
  for culprit in unwaived.culprits[1..] {
    at = culprit.site.place.line - first_line
    call = "{links[at - 1].callee}(n"
    expect culprit.site.source.starts_with(call)
    expect lines[at][culprit.site.place.column - 1..].starts_with(call)
  }

  for at, line in lines {
    var marked = copy lines
    is_above = rng.chance(0.5)
    marked[at] = if is_above { "#\n{line}" } else { "{line} #" }
    body = marked.join("\n")
    if site_lines.has(first_line + at) {
      others = site_lines.filter(other => other != first_line + at)
      expect finding_in(source_with(body, chained)).counted_lines()
        == others.map(other => if is_above and other > first_line + at { other + 1 } else { other })
    } else {
      expect problems_in(source_with(body, chained))[0].contains("one site")
    }
  }
}

test "a call's sites are on the line that names it, even those for its result" {
  (body, source) = each(
    (`held = chain.;; Size() #`, "Size()"),
    (`_, a = chain.;; Huge() #`, "Huge()"),
    (`chain.With( #;; n,;; )`, "chain.With( //alloc:waive // why..."),
    (`#;;func(...int) {;; }(n)`, "func(...int) \{..."),
  )
  finding = finding_in(source_with(body, chained))
  in_callee = if source == "Huge()" { "huge" } else { "" }
  expect finding.waived() == [source]
  expect finding.culprits.map(culprit => copy culprit.site.source).join(", ") == in_callee
}

test "two calls on a later line of a chain are two sites" {
  expect problems_in(source_with(`log.;; With(1).With(2) #`))
    == ["a.go:4:18: alloc:waive is for exactly one site, but its line has more"]
}

test "each line of a chain of calls has its own site, and its own waiver" with scenarios {
  source = `
    package book

    type Log struct{}

    var kept []int

    func (l Log) With(v ...int) Log { kept = v; return l }

    //alloc:budget 0
    func Submit(l Log, a, b, c int) {
    	l.With(a). //alloc:waive // only this one
    		With(b).
    		With(c)
    }

    //alloc:budget 2
    func Cancel(l Log, x, y, z int) {
    	l.With(x).
    		With(y).
    		With(z) //alloc:waive // only the last
    }
    `
  expected = """
    book/book.go:10:1: Submit: over budget
      per order: 2
      budget:    0
      sites that exceed the budget:
        book/book.go:12:3: variadic arguments are put in a slice: With(b)  [1 per order]
        book/book.go:13:3: variadic arguments are put in a slice: With(c)  [1 per order]
      waived sites:
        book/book.go:11:2: variadic arguments are put in a slice: l.With(a)  [only this one]

    book/book.go:17:1: Cancel: within budget
      per order: 2
      budget:    2
      waived sites:
        book/book.go:20:3: variadic arguments are put in a slice: With(z)  [only the last]

    1 of 2 entry points within budget

    """
  expect run_on(book(source)) == CommandResult { exit_code: 1, stdout: expected }
}
