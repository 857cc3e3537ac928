// What a waiver applies to, and what it leaves counted.
import ./go_source
import ./helpers { function_with, problems_in, read_source }
import ./verdict { Finding }

const declared = `
  type Log interface{ With(...int) Log }
  var log Log
  var ids []int
  var held any
  var hook func() int
  func fresh() int { return *new(int) }
  func pair() (int, int) { return 1, 2 }
  `

// In these tests, `#` stands for a waiver.
fn source_with(body: Str) -> Text {
  function_with(body.replace("#", "//alloc:waive // why")) + declared
}

fn finding_of(body: Str, more: Str = "") -> Finding {
  verdict.assess(read_source("{source_with(body)}\n{more}"))[0]
}

fn Finding.waived(self) -> List<Text> { @gaps.waivers.map(waiver => copy waiver.site.source) }

test "a waiver goes at the end of its site's line, or directly above it" {
  body = each(
    `$ #`,
    `#;; $`,
    `#;; // note;; /* note */ $`,
    `#;; //alloc:bound 2;; for *new(bool) {}`,
    `if a { $ } #`,
    `func() { $ }() #`,
    `_ = [1]*int{;; new(int), #;; }`,
  )
  finding = finding_of("_ = new(Log);; {body};; _ = new(Log)".replace(";;", each("\n", "\r\n")))
  expect finding.count.text() == "2"
  expect finding.gaps.waivers.map(waiver => copy waiver.reason) == ["why"]
}

test "a waived site may be repeated without a bound" {
  finding = finding_of(each(`for a { $ } #`, `$ #;; F(a, b, n)`, `again: $ #;; goto again`))
  expect finding.passes() and finding.waived() == ["new(int)"]

  mixed = finding_of(`for a { $ #;; _ = new(Log) }`)
  expect mixed.gaps.unbounded_sites.map(site => copy site.source) == ["new(Log)"]
}

test "a waiver never covers a call's cost" {
  body = `ids = append(ids, fresh(), hook()) #`
  unstated = finding_of(body)
  expect unstated.count.text() == "1" and unstated.gaps.unknown_calls.size == 1
  expect finding_of(body, "//alloc:cost hook 10").count.text() == "11"
}

test "a waiver is refused unless its line has exactly one site" {
  several =
    each(`$; $`, `ids = append(ids, *new(int))`, `held = []int{1}`, `_ = func() { $; _ = n }`)
  expect problems_in(source_with("#;;{several}"))
    == ["a.go:3:1: alloc:waive is for exactly one site, but its line has more"]

  nothing = each("", `;;$`, `n++`, `fresh()`, `hook()`, `_ = [1]*int{;; new(int)}`)
  expect problems_in(source_with("#;;{nothing}") + "\n//alloc:cost hook 1\nfunc g() \{ hook() }")
    == [
      "a.go:3:1: alloc:waive belongs once, at the end of a line that has exactly one site, or "
        + "directly above it",
    ]
}

test "a waiver isn't taken for another line's, or another file's" {
  expect problems_in(source_with(`$;; n++ #;; $`))[0].contains("one site")
  expect problems_in(source_with(`$ /* a;; note */ #;; $`))[0].contains("one site")
  expect problems_in("\nvar _ = new(int) //alloc:waive // why")[0].contains("one site")
  expect problems_in(source_with(`#;;$ #`)) == ["a.go:4:14: alloc:waive is given twice"]

  files = [
    ("a.go", "F() \{ g(); _ = new(int) } //alloc:waive // why"),
    ("b.go", "g() \{ _ = new(int) }"),
  ].map(((name, code)) => go_source.File {
    name,
    contents: concat(["package a\n//alloc:budget 0\nfunc ", code]),
  })

  expect verdict.assess(go_source.Go.read_package(files)).map(found => found.count.text())
    == ["1", "1"]
}

test "sites of one kind at one column are waived and listed as one" {
  (body, source) = each(
    (`for i := 0; a; { #;; _ = &i }`, "i"),
    (`held, held = pair() #`, "pair()"),
    (`switch v := held.(type) { #;; case int: _ = &v;; case bool: _ = &v }`, "v"),
    (`log.With(1).With(2) #`, "log.With(1).With(2)"),
  )
  finding = finding_of(body)
  expect finding.count.text() == "0" and not finding.gaps.is_unbounded()
  expect finding.waived() == [source]
}

test "a waiver needs a reason, which is all that follows its second //" {
  for rest in ["", " //", " // \t", " it's pooled", " 1 // why"] {
    expect problems_in(function_with("$ //alloc:waive{rest}"))
      == ["a.go:3:14: alloc:waive takes only a reason, which has to come after another //"]
  }

  expect finding_of(`$ //alloc:waive  //see a // b `).gaps.waivers[0].reason == "see a // b"
}
