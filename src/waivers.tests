// What a waiver applies to, and what it leaves counted.
import random
import ./go_source
import ./helpers { function_with, problems_in, read_source }
import ./verdict { Finding }

const declared = `
  type Log interface{ With(...int) Log }
  var log Log
  var ids []int
  var held any
  var hook func() int
  func fresh() int { return *new(int) }
  func pair() (int, int) { return 1, 2 }
  `

// In these tests, `#` stands for a waiver.
fn source_with(body: Str) -> Text {
  function_with(body.replace("#", "//alloc:waive // why")) + declared
}

fn finding_of(body: Str, more: Str = "") -> Finding {
  verdict.assess(read_source("{source_with(body)}\n{more}"))[0]
}

fn Finding.waived(self) -> List<Text> { @trusted.waivers.map(waiver => copy waiver.site.source) }

test "a waiver goes at the end of its site's line, or directly above it" {
  body = each(
    `$ #`,
    `#;; $`,
    `// note;; /* note */ #;; $ // note`,
    `#;; //alloc:bound 2;; for *new(bool) {}`,
    `if a { $ } #`,
    `func() { $ }() #`,
    `_ = [1]*int{;; new(int), #;; }`,
  )
  finding = finding_of("_ = new(Log);; {body};; _ = new(Log)".replace(";;", each("\n", "\r\n")))
  expect finding.count.text() == "2"
  expect finding.trusted.waivers.map(waiver => copy waiver.reason) == ["why"]
}

test "a waived site may be repeated without a bound" {
  finding = finding_of(each(`for a { $ } #`, `$ #;; F(a, b, n)`, `again: $ #;; goto again`))
  expect finding.passes() and finding.waived() == ["new(int)"]

  mixed = finding_of(`for a { $ #;; _ = new(Log) }`)
  expect mixed.gaps.unbounded_sites.map(site => copy site.source) == ["new(Log)"]
}

test "a waiver never covers a call's cost" {
  body = `ids = append(ids, fresh(), hook()) #`
  unstated = finding_of(body)
  expect unstated.count.text() == "1" and unstated.gaps.unknown_calls.size == 1
  expect finding_of(body, "//alloc:cost hook 10").count.text() == "11"
}

test "a waiver is refused unless its line has exactly one site" {
  several =
    each(`$; $`, `ids = append(ids, *new(int))`, `held = []int{1}`, `_ = func() { $; _ = n }`)
  expect problems_in(source_with("#;;{several}"))
    == ["a.go:3:1: alloc:waive is for exactly one site, but its line has more"]

  nothing = each("", `;;$`, `n++`, `fresh()`, `hook()`, `_ = [1]*int{;; new(int)}`)
  expect problems_in(source_with("#;;{nothing}") + "\n//alloc:cost hook 1\nfunc g() \{ hook() }")
    == [
      "a.go:3:1: alloc:waive belongs once, at the end of a line that has exactly one site, or "
        + "directly above it",
    ]
}

test "a waiver isn't taken for another line's, or another file's" {
  expect problems_in(source_with(`$;; n++ #;; $`))[0].contains("one site")
  expect problems_in(source_with(`$ /* a;; note */ #;; $`))[0].contains("one site")
  expect problems_in("\nvar _ = new(int) //alloc:waive // why")[0].contains("one site")
  expect problems_in(source_with(`#;;$ #`)) == ["a.go:4:14: alloc:waive is given twice"]

  files = [
    ("a.go", "F() \{ g(); _ = new(int) } //alloc:waive // why"),
    ("b.go", "g() \{ _ = new(int) }"),
  ].map(((name, code)) => go_source.File {
    name,
    contents: concat(["package a\n//alloc:budget 0\nfunc ", code]),
  })

  expect verdict.assess(go_source.Go.read_package(files)).map(found => found.count.text())
    == ["1", "1"]
}

test "sites of one kind at one column are waived and listed as one" {
  (body, source) = each(
    (`for i := 0; a; { #;; _ = &i }`, "i"),
    (`held, held = pair() #`, "pair()"),
    (`switch v := held.(type) { #;; case int: _ = &v;; case bool: _ = &v }`, "v"),
    (`log.With(1).With(2) #`, "log.With(1).With(2)"),
  )
  finding = finding_of(body)
  expect finding.count.text() == "0" and not finding.gaps.is_unbounded()
  expect finding.waived() == [source]
}

test "a waiver needs a reason, which is all that follows its second //" {
  for rest in ["", " //", " // \t", " it's pooled", " 1 // why"] {
    expect problems_in(function_with("$ //alloc:waive{rest}"))
      == ["a.go:3:14: alloc:waive takes only a reason, which has to come after another //"]
  }

  expect finding_of(`$ //alloc:waive  //see a // b `).trusted.waivers[0].reason == "see a // b"
}

const chained = `
  type Chain func(...int) Chain
  var chain Chain
  func (c Chain) With(...int) Chain { return c }
  func (c Chain) Plain(int) Chain { return c }
  func (c Chain) Parts() (parts struct{ next Chain; all []Chain; held any }) { return }
  func (c Chain) Size() int { return 0 }
  func (c Chain) Huge() (huge [1 << 20]byte, ok bool) { return }
  `

// A link is `before`, then `callee`, and then its arguments.
table Link | before: Str | callee: Str    | is_site: Bool {
  method   | "."         | "With"         | true
  plain    | "."         | "Plain"        | false
  field    | ".Parts()." | "next"         | true
  element  | ".Parts()." | "all[0]"       | true
  asserted | ".Parts()." | "held.(Chain)" | true
  returned | ""          | ""             | true
}

type Links = List<Link> where 1 <= it.size <= 5

// Returns a line that has one site, and then a line for each link.
fn chain_lines(links: [Link], edit rng: random.Rng) -> List<Text> {
  var code = "chain.With(n"
  for link in links {
    call = "{link.before}{link.callee}(n"
    breaks_at_dot = call.starts_with(".") and rng.chance(0.5)
    code.add(if breaks_at_dot { ").\n{call[1..]}" } else { ",\n){call}" })
  }

  "{code})".lines().map(line => Text(line))
}

fn Finding.counted_lines(self) -> List<Int> {
  @culprits.map(culprit => Int(culprit.site.place.line))
}

test "a waiver in a chain covers the call on its own line, and no other" (links: Links, seed: u64) {
  var rng = random.new(seed)
  lines = chain_lines(links, edit rng)
  first_line = 3
  var site_lines: List<Int> = [first_line]
  for at, link in links {
    if link.is_site { site_lines.push(first_line + 1 + at) }
  }

  unwaived = finding_of(lines.join("\n"), chained)
  expect unwaived.counted_lines() == site_lines
  for culprit in unwaived.culprits[1..] {
    at = culprit.site.place.line - first_line
    call = "{links[at - 1].callee}(n"
    expect culprit.site.source.starts_with(call)
    expect lines[at][culprit.site.place.column - 1..].starts_with(call)
  }

  for at, line in lines {
    var marked = copy lines
    is_above = rng.chance(0.5)
    marked[at] = if is_above { "#\n{line}" } else { "{line} #" }
    body = marked.join("\n")
    if site_lines.has(first_line + at) {
      others = site_lines.filter(other => other != first_line + at)
      expect finding_of(body, chained).counted_lines()
        == others.map(other => if is_above and other > first_line + at { other + 1 } else { other })
    } else {
      expect problems_in("{source_with(body)}\n{chained}")[0].contains("one site")
    }
  }
}

test "a call's sites are on the line that names it, even those for its result" {
  (body, source) = each(
    (`held = chain.;; Size() #`, "Size()"),
    (`_, a = chain.;; Huge() #`, "Huge()"),
    (`chain.With( #;; n,;; )`, "chain.With( //alloc:waive // why..."),
    (`#;;func(...int) {;; }(n)`, "func(...int) \{..."),
  )
  finding = finding_of(body, chained)
  in_callee = if source == "Huge()" { "huge" } else { "" }
  expect finding.waived() == [source]
  expect finding.culprits.map(culprit => copy culprit.site.source).join(", ") == in_callee
}

test "two calls on a later line of a chain are two sites" {
  expect problems_in(source_with(`log.;; With(1).With(2) #`))
    == ["a.go:4:18: alloc:waive is for exactly one site, but its line has more"]
}
