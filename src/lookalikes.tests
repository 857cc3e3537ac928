// Which comments are refused as misspelled annotations, and which are left alone as prose.
import server/scenarios
import ./helpers { function_with, problems_in }
import ./main { book, refusal, run_on }

fn problems_above_function(comment: Str) -> List<Text> { problems_in("\n{comment}\nfunc F() \{}") }

test "a comment that's nearly a budget is refused" {
  comment = each(
    "//Alloc:budget 0",
    "//allocs:budget 0",
    "//alloc budget 0",
    "// alloc budget 1 + fills // as gofmt leaves it",
    "//alloc budget 0 for a cancel",
    "//ALLOC:BUDGET 0",
    "//Allocs budget fills",
    "//allocation:budget 0",
    "//allocs:budget none at all",
    "//allocbudget 0",
    "//alloc : budget 0",
    "//alloc:  budgte 0",
    "//alloc：budget 0",
    "//aloc:budget=0",
    "///alloc:budget 0",
    "//+alloc:budget 0",
    "/** Alloc:budget 0 */",
  )
  expect problems_above_function(comment)
    == ["a.go:2:1: this looks like a misspelled //alloc:budget"]
}

test "a misspelled budget is refused, even beside one that's met" with scenarios {
  source = `
    package book

    var last *int

    //alloc:budget 0
    func Cancel() {}

    //Alloc:budget 0
    func Submit() { last = new(int) }
    `
  expect run_on(book(source))
    == refusal("book/book.go:8:1: this looks like a misspelled //alloc:budget")
}

// Returns all that one typing slip can make of a name.
fn slips_in(name: Str) -> List<Text> {
  var typed = List<Text>()
  for at in 0..name.size {
    (before, here, after) = (name[..at], name[at..at + 1], name[at + 1..])
    typed.push(before + after)
    typed.push("{before}{here.upper_ascii()}{after}")
    if not after.is_empty() { typed.push("{before}{after[..1]}{here}{after[1..]}") }
    for stray in ["s", "1", " ", ";", "_"] {
      typed.push("{before}{stray}{after}")
      typed.push("{before}{here}{stray}{after}")
    }
  }

  typed.filter(slip => slip.trim() != name)
}

const calls_hook = "\nvar hook func(); var low int; func Is() \{ hook() }"

test "a comment that's nearly a cost is refused" {
  comment = each(
    "//Alloc:cost hook 0",
    "//allocs:cost anything at all",
    "//allocation:cost hook 0",
    "//alloc cost hook legs",
    "//alloc cost hook",
    "// alloc: cost hook 2 + legs // why",
    "//alloc cots Is 0",
    "//alloc cost Feed.Publish 1",
    "//alloc cost sync/atomic.Pointer.Load 0",
  )
  expect problems_in("\n{comment}{calls_hook}")
    == ["a.go:2:1: this looks like a misspelled //alloc:cost"]
}

test "prose about what allocation costs is left alone" {
  comment = each(
    "// alloc cost",
    "// Alloc cost: 0",
    "// Alloc cost: O(n).",
    "// alloc cost is 0",
    "// alloc cost low",
    "// alloc cost per order",
    "// alloc: cost is amortized",
    "// alloc: most are pooled",
    "// allocation: cost unknown",
    "// Alloc cost: fmt.Sprintf makes two strings",
    "// Alloc cost: fmt.Sprintf (1 string)",
    "// Alloc cost: hook 0",
    "// alloc const blocks",
    "// See //alloc:cost for more.",
  )
  expect problems_in("\n{comment}{calls_hook}").is_empty()
}

test "a cost partway through a comment is refused where it would have applied" {
  for comment in ["//nolint //alloc:cost hook 0", "/* Trusted:\n * alloc:cost hook 0\n */"] {
    expect problems_in("\n{comment}{calls_hook}")
      == ["a.go:2:1: alloc:cost has to be at the start of a // comment"]
  }

  harmless = each(
    "// //alloc:cost Feed.Gone 0",
    "// Was: //alloc:cost hook 2\n//alloc:cost hook 1",
    "func g() \{\n// //alloc:cost hook 0\n}",
  )
  expect problems_in("\n{harmless}{calls_hook}").is_empty()
}

test "a cost that's partway through a comment is refused" with scenarios {
  source = `
    package book

    var hook func()

    //nolint //alloc:cost hook 0

    //alloc:budget 0
    func Submit() { hook() }
    `
  expect run_on(book(source))
    == refusal("book/book.go:5:1: alloc:cost has to be at the start of a // comment")
}

fn problems_after_site(comment: Str) -> List<Text> { problems_in(function_with("$ {comment}")) }

test "a comment that's nearly a waiver is refused" {
  comment = each(
    "//Alloc:waive // why",
    "//allocs:waive it's pooled",
    "//allocation:waive // why",
    "//alloc waive",
    "// alloc: waive // why",
    "//alloc wiave // why",
  )
  expect problems_after_site(comment) == ["a.go:3:14: this looks like a misspelled //alloc:waive"]
}

test "a remark beside a site isn't taken for a waiver" {
  comment = each(
    "// alloc: naive",
    "// alloc wave",
    "//nolint // alloc: naive",
    "// alloc waived for market makers",
  )
  expect problems_after_site(comment).is_empty()
}

test "a waiver partway through a comment is refused where it would have applied" {
  expect problems_after_site("//nolint //alloc:waive // why")
    == ["a.go:3:14: alloc:waive has to be at the start of a // comment"]
  expect problems_in(function_with(`// $ //alloc:waive // why;; n++`)).is_empty()
}

test "no slip in typing an annotation's name goes unnoticed" {
  (name, source) = each(
    ("alloc:budget", "\n//NAME 1 + n\nfunc F() \{}"),
    ("alloc:bound", function_with(`for a { //NAME fills;; }`)),
    ("alloc:rare", function_with(`if a { //NAME // on a halt;; }`)),
    ("alloc:cost", "\n//NAME hook legs{calls_hook}"),
    ("alloc:waive", function_with(`$ //NAME // it's pooled`)),
  )
  expect problems_in(source.replace("NAME", name)).is_empty()
  expect slips_in(name).filter(slip => problems_in(source.replace("NAME", slip)).is_empty()) == []
}

test "an annotation partway through a comment is refused where it would have applied" {
  buried: List<Text> = ["a.go:2:1: alloc:budget has to be at the start of a // comment"]
  expect problems_above_function("//nolint:gocyclo //alloc:budget 0") == buried
  expect problems_above_function("// //alloc:budget 0") == buried
  expect problems_above_function("/* Submit matches.\n * alloc:budget 0\n */") == buried
  expect problems_in(function_with(`for a { // hot //alloc:bound 2;; }`))
    == ["a.go:3:9: alloc:bound has to be at the start of a // comment"]

  expect problems_above_function("// //alloc:budget 0\n// func Old() \{}\n").is_empty()
  expect problems_above_function("// for a \{ //alloc:bound 2").is_empty()
  expect problems_above_function("// Was: //alloc:budget 2\n//alloc:budget 1").is_empty()
}

test "prose about allocation is left alone" {
  comment = each(
    "// alloc budget is tight here",
    "// Allocs are cheap here.",
    "// Alloc rare objects lazily.",
    "// alloc: bounds are checked by the caller",
    "// Allocs: 0",
    "// allocate",
    "// allocation budget exceeded",
    "// allocbudget checks this function.",
    "// It needs no //alloc:budget of its own.",
    "//go:noinline",
    "//",
    "/**/",
  )
  expect problems_above_function(comment).is_empty()
}
