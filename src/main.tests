// These tests run the real main, and the real Go reader, on a simulated disk. They cover its
// argument and its exit codes. Each other subject's tests are in its own file, which imports
// `run_on`.
import server/scenarios { CommandResult, run_command }

// Runs the command on a disk that has just these files, each of which is a path and its text.
pub fn run_on(files: [(Text, Text)], package: Str = "book") -> CommandResult {
  var result = CommandResult {}
  disk = files.map(((name, text)) => (name[..], text.bytes))
  scenarios.run(main, autostart: false, files: disk, () => { result = run_command(package) })
  result
}

// A package of one file.
pub fn book(source: Str) -> List<(Text, Text)> { [("book/book.go", source)] }

pub fn refusal(message: Str) -> CommandResult {
  CommandResult { exit_code: 2, stderr: "allocbudget: {message}\n" }
}

const two_files: List<(Text, Text)> = [
  ("book/a.go", "package book\n//alloc:budget 1\nfunc Submit() \{ rest() }\n"),
  ("book/b.go", "package book\nfunc rest() \{ _ = new(int) }\n"),
]

test "a package is a folder's Go files, or one file" with scenarios {
  others: List<(Text, Text)> = [
    ("book/b_test.go", "not Go"),
    ("book/_draft.go", "not Go"),
    ("book/generate.go", "//go:build ignore\n\npackage main\n"),
    ("book/inner.go/c.go", "not Go"),
    ("book/notes.txt", "not Go"),
    ("one.go", "package one\n//alloc:budget 0\nfunc Cancel() \{}\n"),
  ]
  files = two_files + others
  expected = """
    book/a.go:3:1: Submit: within budget
      per order: 1
      budget:    1

    1 of 1 entry point within budget

    """
  expect run_on(files, each("book", "book/")) == CommandResult { stdout: expected }
  expect run_on(files, "one.go").stdout.starts_with("one.go:3:1: Cancel: within budget\n")
}

test "a package that can't be analyzed exits with 2" with scenarios {
  others: List<(Text, Text)> = [
    ("bound.go", "package a\n//alloc:budget 1\nfunc F() \{\n//alloc:bound n-1\nfor \{}\n}\n"),
    ("empty/notes.txt", ""),
  ]
  files = two_files + others
  expect run_on(files, "missing") == refusal("missing: no such file or folder")
  expect run_on(files, "bound.go") == refusal("bound.go:4:1: expected `+` or `*`, but found `-`")
  expect run_on(files, "empty") == refusal("there are no Go files to build")
  expect run_on(files, "book/a.go") == refusal("book/a.go:3:17: undefined: rest")
  expect run_on(files, "book/b.go") == refusal("no function has an //alloc:budget comment")
}

test "what can't be counted is listed, and exits with 1" with scenarios {
  source = `
    package gaps

    type Feed interface{ Publish() }

    //alloc:budget 100
    func Submit(feed Feed, fills []int, isHalted bool) (all []int) {
      if isHalted { //alloc:rare
        feed.Publish()
      }
      all = make([]int, 0)
      for _, fill := range fills {
        all = append(all, fill)
      }
      return all
    }

    //alloc:budget 0
    func Cancel(feed Feed) { feed.Publish() }

    //alloc:budget 0
    func Peek() {}
    `
  expected = """
    gaps.go:6:1: Submit: unbounded
      per order: 1 + unbounded
      budget:    100
      repeats without a bound:
        gaps.go:11:3: this loop has no //alloc:bound
      sites that are repeated without a bound:
        gaps.go:12:11: append may grow a slice: append(all, fill)
      unknown costs in rare branches, not counted:
        gaps.go:8:5: a call through an interface: feed.Publish  [Feed.Publish]

    gaps.go:18:1: Cancel: unknown cost
      per order: unknown
      budget:    0
      unknown costs:
        gaps.go:18:26: a call through an interface: feed.Publish  [Feed.Publish]

    gaps.go:21:1: Peek: within budget
      per order: 0
      budget:    0

    1 of 3 entry points within budget

    """
  expect run_on([("gaps.go", source)], "gaps.go")
    == CommandResult { exit_code: 1, stdout: expected }
}

test "the sites that exceed a budget are listed, and it exits with 1" with scenarios {
  source = `
    package over

    //alloc:budget 1 + fills
    func Submit(ids []string) []any {
      events := make([]any, 0)
      for _, id := range ids { //alloc:bound fills
        events = append(events, id)
      }
      return events
    }
    `
  expected = """
    over.go:4:1: Submit: over budget
      per order: 1 + 2*fills
      budget:    1 + fills
      sites that exceed the budget:
        over.go:7:14: append may grow a slice: append(events, id)  [fills per order]
        over.go:7:29: a value is wrapped in an interface: id  [fills per order]

    0 of 1 entry point within budget

    """
  expect run_on([("over.go", source)], "over.go")
    == CommandResult { exit_code: 1, stdout: expected }
}
