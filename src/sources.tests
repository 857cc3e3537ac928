// Which skipped files are named for having a budget.
import server/scenarios { CommandResult }
import ./main { book, refusal, run_on }

const cancel_source = "package book\n\n//alloc:budget 0\nfunc Cancel() \{}\n"

// Returns the result for a package whose only entry point that's built is Cancel.
fn passing_without(skipped: [Text]) -> CommandResult {
  var stdout = "book/book.go:4:1: Cancel: within budget\n  per order: 0\n  budget:    0\n\n"
  for name in skipped {
    stdout.add("book/{name}: skipped, so its budgets weren't checked\n")
  }

  if not skipped.is_empty() { stdout.add("\n") }
  CommandResult { stdout: stdout + "1 of 1 entry point within budget\n" }
}

test "a file that has a budget under a build tag is named" with scenarios {
  fast = "//go:build prod\n\npackage book\n\nvar last *int\n\n"
    + "//alloc:budget 0\nfunc Submit() \{ last = new(int) }\n"
  expect run_on([("book/book.go", cancel_source), ("book/fast.go", fast)])
    == passing_without(["fast.go"])
}

test "a test file or a broken draft is named too, but only if it has a budget" with scenarios {
  files: List<(Text, Text)> = [
    ("book/book.go", cancel_source),
    ("book/draft.go", "//go:build ignore\n\npackage book\n\n//alloc:budget 0\nfunc Amend( \{\n"),
    ("book/bench_test.go", "package book\n\nfunc replay() \{ //alloc:budget 0\n}\n"),
    ("book/clock_windows.go", "package book\n\nfunc now() int \{ return 0 }\n"),
  ]
  expect run_on(files) == passing_without(["bench_test.go", "draft.go"])
}

test "every budget is either checked or in a file that's named" with scenarios {
  (name, header, is_built) = each(
    ("fast.go", "", true),
    ("fast.go", "//go:build !prod", true),
    ("fast.go", "//go:build prod", false),
    ("fast.go", "//go:build cgo", false),
    ("fast.go", "// +build prod", false),
    ("fast_plan9.go", "", false),
    ("fast_wasm.go", "", false),
    ("fast_test.go", "", false),
    ("_fast.go", "", false),
    (".fast.go", "", false),
  )
  for gap in ["", " ", "\t", "  \t", "\u{c}", "\r"] {
    budget = "//{gap}alloc:budget 0\n"
    for code in ["{budget}func Submit() \{}", "func Submit() \{ {budget}}"] {
      file: (Text, Text) = ("book/{name}", "{header}\n\npackage book\n\n{code}\n")
      beside_cancel = run_on(book(cancel_source) + [file])
      if is_built {
        expect beside_cancel.stdout.ends_with("0\n\n2 of 2 entry points within budget\n")
      } else {
        expect beside_cancel == passing_without([name])

        // With nothing else to check, there's no report to name it in.
        skipped = "allocbudget: book/{name}: skipped, so its budgets weren't checked"
        expect run_on([file]) == refusal("there are no Go files to build\n{skipped}")
      }
    }
  }
}

test "skipped files are named in order, whatever the verdict or the refusal" with scenarios {
  names: List<Text> = ["_c.go", "a_plan9.go", "b_test.go", "c_plan9.go"]
  var skipped = List<(Text, Text)>()
  for name in names.reversed() + ["notes.txt", "inner_test.go/d.go"] {
    skipped.push(("book/{name}", cancel_source))
  }

  skipped.push(("book/prose_test.go", "// It has no alloc:budget of its own."))
  lines = names.map(name => "book/{name}: skipped, so its budgets weren't checked")

  over = run_on(skipped + book("package book\n//alloc:budget 0\nfunc Submit() \{ _ = new(int) }\n"))
  expect over.exit_code == 1
  expect over.stdout.ends_with("order]\n\n{lines.join("\n")}\n\n0 of 1 entry point within budget\n")

  expect run_on(skipped + book("package book\n")) == refusal(
    "no function has an //alloc:budget comment\nallocbudget: {lines.join("\nallocbudget: ")}"
  )
}
