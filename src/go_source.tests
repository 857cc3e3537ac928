import ./annotation
import ./helpers { problems_in, read_source }

fn budgets_in(source: Str) -> List<Text> {
  read_source(source).entry_points.map(entry => {
    "{entry.place.text()} {entry.name} {annotation.parse(entry.budget).text()}"
  })
}

test "a budget makes a function or a method an entry point" {
  source = `
    type Book struct{}
    // Submit matches an order.
    //
    //alloc:budget 1 + 2*fills // one for the order
    func (b *Book) Submit() {}

    // alloc: nothing to see here
    func helper() {}

    // alloc:budget 0
    // More words.
    func Cancel() {}

    func Amend() { //alloc:budget größe
    }
    `
  expect budgets_in(source)
    == ["a.go:5:1 Book.Submit 1 + 2*fills", "a.go:12:1 Cancel 0", "a.go:14:1 Amend größe"]
  expect budgets_in(source.replace("\n", "\r\n")) == budgets_in(source)
}

test "a formula can use Go's constants and numbers" {
  source = "const levels = 2 * 8\n//alloc:budget levels*n + 0x10 + 1_000 + 1e3\nfunc F() \{}"
  expect budgets_in(source) == ["a.go:3:1 F 2016 + 16*n"]
  expect budgets_in("const c = -1\n//alloc:budget c\nfunc F() \{}") fails InvalidPackage { .. }
}

test "a misspelled or misplaced annotation is refused" {
  misplaced: List<Text> = [
    "a.go:2:1: alloc:budget belongs once, directly above a function that has a body",
  ]
  expect problems_in("\n//alloc:budget 1\n\nfunc F() \{}") == misplaced
  expect problems_in("\n//alloc:budget 1\nvar x int") == misplaced
  expect problems_in("\n//alloc:budget 1\nfunc F()") == misplaced
  expect problems_in("\n//alloc:budget 1") == misplaced
  expect problems_in("\n//alloc:budgt 1\nfunc F() \{}")
    == ["a.go:2:1: there's no annotation named alloc:budgt"]
  expect problems_in("\n//alloc: budget 1\nfunc F() \{}")
    == ["a.go:2:1: there's no annotation named alloc: budget"]
  expect problems_in("\n/* alloc:budget 1 */\nfunc F() \{}")
    == ["a.go:2:1: an annotation has to be a // comment"]
  expect problems_in("\n//alloc:budget 1\n//alloc:budget 2\nfunc F() \{}")
    == ["a.go:3:1: alloc:budget is given twice"]
}

test "code that doesn't compile is refused" {
  expect problems_in("\nfunc F() \{ x := }")[0] == "a.go:2:17: expected operand, found '}'"
  expect problems_in("\nfunc F() \{ g() }") == ["a.go:2:12: undefined: g"]
}

test "only the standard library may be imported" {
  for path in ["example.com/feed", "./feed", "../src/fmt"] {
    problem = problems_in("import _ \"{path}\"")[0]
    expect problem.contains("a self-contained package imports only the standard library")
  }
}

test "unsafe needs no Go to be installed" {
  expect problems_in(`import "unsafe"; var _ = unsafe.String(nil, unsafe.Sizeof(0))`).is_empty()
}
