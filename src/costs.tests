// What a stated cost applies to, and how it's counted.
import server/scenarios { CommandResult }
import ./helpers { count_of, finding_of, function_with, read_source }
import ./main { book, refusal, run_on }
import ./verdict { Finding }

const declared = `
  type Feed interface{ Publish(any, ...int); Next() Feed }
  var feed Feed
  var hook func()
  var each func(func() bool)
  `

fn finding_with_costs(body: Str, costs: Str, budget: Str = "0") -> Finding {
  finding_of(body, budget, "{costs}\n{declared}")
}

// Returns the first problem with a package that calls hook, and has this from line 2 on.
fn problem_with(source: Str) -> Text {
  _ = verdict.assess(read_source("\n{source}\n{function_with("hook()")}{declared}")) catch e {
    return e.problems[0]
  }

  ""
}

test "a cost covers the callee and its callbacks, but not its receiver or arguments" {
  costs = "{declared}\n//alloc:cost Feed.Publish k\n//alloc:cost each 10"
  expect count_of(`(*new(Feed)).Publish(n, 1); each(nil)`, costs) == "13 + k"
  expect count_of(`feed.Publish(nil); each(func() bool { $; $; return a })`, costs) == "11 + k"
}

test "each call in a chain is counted and listed" {
  finding = finding_with_costs(`feed.Next().Next()`, "//alloc:cost Feed.Next 2")
  expect finding.count.text() == "4"
  expect finding.trusted.stated_calls.map(stated => copy stated.call.source)
    == ["feed.Next().Next", "feed.Next"]
}

test "a cost isn't for a range over a function, or a variable that hides the name" {
  finding = finding_with_costs(
    `each(nil); for range each {}; each := each; each(nil)`,
    "//alloc:cost each 1",
  )
  expect finding.count.text() == "1" and finding.gaps.unknown_calls.size == 2
}

test "a cost's names mean what they do at the top level" {
  costs = "{declared}\nconst k = 7\ntype T[k any] struct \{\n//alloc:cost hook k + m // why\n}"
  expect count_of(`const k, m = 1, 2; hook()`, costs) == "7 + m"
}

test "any cost but 0 is unbounded in a loop, in recursion or by a goto" {
  body = each(`for a { hook() }`, `hook(); F(a, b, n)`, `again: hook(); goto again`)
  repeated = finding_with_costs(body, "//alloc:cost hook {each("1", "k", "max(0, k)")}", "9 + 9*k")
  expect repeated.verdict() == :unbounded
  expect repeated.gaps.unbounded_sites.map(site => site.kind.name) == ["stated_cost"]

  free = finding_with_costs(body, "//alloc:cost hook {each("0", "0*k", "max(0, k*0)")}")
  expect free.passes() and free.trusted.stated_calls.size == 1
}

test "a cost of 0 isn't blamed, even if only merging exceeds the budget" {
  names = helpers.size_names(33)
  body = "hook(); {helpers.switch_over(names)}"
  culprits = finding_with_costs(body, "//alloc:cost hook 0", "max({names.join(", ")})").culprits
  expect culprits.size == 33 and culprits.all(culprit => culprit.site.kind is :new)
}

test "a cost may be anywhere outside functions, on a line of its own" {
  source = each(
    "COST\n",
    "COST\nfunc g() \{}",
    "// g does nothing.\nCOST // why\n//alloc:budget 0\nfunc g() \{}",
    "func g() \{}\n\tCOST\nfunc h() \{}",
    "type I interface \{\nCOST\nM()\n}",
    "var _ = []func()\{\nfunc() \{},\nCOST\n}",
    "var _ int // note\nCOST",
  )
  expect problem_with(source.replace("COST", "//alloc:cost hook 1")) == ""
}

test "a cost anywhere else is refused" {
  (source, place) = each(
    ("var _ int COST", "2:11"),
    ("func g() \{} COST", "2:13"),
    ("func g() \{\nCOST\n}", "3:1"),
    ("func g(\nCOST\n) \{}", "3:1"),
    ("func g() \{\n_ = func() \{}\nCOST\n}", "4:1"),
    ("var _ = func() \{\nCOST\n}", "3:1"),
  )
  expect problem_with(source.replace("COST", "//alloc:cost hook 1"))
    == "a.go:{place}: alloc:cost belongs once, on a line of its own, outside any function"
}

test "a cost needs the name of an unknown call" {
  expect problem_with("//alloc:cost") == "a.go:2:1: alloc:cost needs a callee's name and a formula"
  for name in ["F", "Hook", "each", "Feed.Publish", "a.hook"] {
    expect problem_with("//alloc:cost {name} 0")
      == "a.go:2:1: no unknown call in the package is named {name}"
  }

  expect problem_with("//alloc:cost each 0\nfunc unused() \{ each(nil) }") == ""
  expect problem_with("//alloc:cost hook 0\n//alloc:cost hook 0")
    == "a.go:3:1: the cost of hook is given twice"
}

test "a malformed cost is refused, even if no order comes to its call" {
  unused = "\nfunc unused() \{ each(nil) }"
  expect problem_with("//alloc:cost each n - 1{unused}")
    == "a.go:2:1: expected `+` or `*`, but found `-`"
  expect problem_with("//alloc:cost each{unused}").ends_with("found the end of the formula")

  terms = List.filled_by(9, index => "max(a{index}, b{index})").join(" + ")
  expect problem_with("//alloc:cost each {terms}{unused}").contains("too many alternatives")
}

test "a stated cost is counted, blamed and listed" with scenarios {
  source = `
    package book

    const Copies = 2

    type Feed interface {
    	Publish(event any)
    	Flush()
    }

    //alloc:cost Feed.Publish legs + Copies
    //alloc:cost Feed.Flush 3

    //alloc:budget 3 + 3*fills + fills*legs
    func Submit(feed Feed, prices []int) {
    	for _, price := range prices { //alloc:bound fills
    		feed.Publish(price)
    	}
    	feed.Flush()
    }

    //alloc:budget 3 + 3*fills
    func Tight(feed Feed, prices []int) {
    	Submit(feed, prices)
    }

    //alloc:budget max(3, 2 + legs)
    func Cancel(feed Feed, found bool) {
    	if found {
    		feed.Publish(nil)
    	} else {
    		feed.Flush()
    	}
    }
    `
  expected = """
    book/book.go:14:1: Submit: within budget
      per order: 3 + 3*fills + fills*legs
      budget:    3 + 3*fills + fills*legs
      unknown costs, counted as stated:
        book/book.go:16:3: a call through an interface: feed.Publish  [Feed.Publish costs 2 + legs]
        book/book.go:18:2: a call through an interface: feed.Flush  [Feed.Flush costs 3]

    book/book.go:22:1: Tight: over budget
      per order: 3 + 3*fills + fills*legs
      budget:    3 + 3*fills
      sites that exceed the budget:
        book/book.go:16:3: a call with a stated cost: feed.Publish  [2*fills + fills*legs per order]
      unknown costs, counted as stated:
        book/book.go:16:3: a call through an interface: feed.Publish  [Feed.Publish costs 2 + legs]
        book/book.go:18:2: a call through an interface: feed.Flush  [Feed.Flush costs 3]

    book/book.go:27:1: Cancel: within budget
      per order: 2 + max(1, legs)
      budget:    2 + max(1, legs)
      unknown costs, counted as stated:
        book/book.go:29:3: a call through an interface: feed.Publish  [Feed.Publish costs 2 + legs]
        book/book.go:31:3: a call through an interface: feed.Flush  [Feed.Flush costs 3]

    2 of 3 entry points within budget

    """
  expect run_on(book(source)) == CommandResult { exit_code: 1, stdout: expected }
}

test "a stated cost may be repeated without a bound only if it's 0" with scenarios {
  source = `
    package book

    const None = 0

    var tick, audit, other func()

    //alloc:cost tick None*fills
    //alloc:cost audit 1

    //alloc:budget 0
    func Spin(n int) {
    	for range n {
    		tick()
    		if n < 0 { //alloc:rare
    			audit()
    		}
    	}
    }

    //alloc:budget 100
    func Sweep(n int) {
    	for range n {
    		audit()
    	}
    }

    //alloc:budget 100
    func Amend() {
    	audit()
    	other()
    }
    `
  expected = """
    book/book.go:11:1: Spin: within budget
      per order: 0
      budget:    0
      unknown costs, counted as stated:
        book/book.go:13:3: a call of a function value: tick  [tick costs 0]
      unknown costs in rare branches, not counted:
        book/book.go:15:4: a call of a function value: audit  [audit]

    book/book.go:21:1: Sweep: unbounded
      per order: unbounded
      budget:    100
      repeats without a bound:
        book/book.go:22:2: this loop has no //alloc:bound
      sites that are repeated without a bound:
        book/book.go:23:3: a call with a stated cost: audit
      unknown costs, counted as stated:
        book/book.go:23:3: a call of a function value: audit  [audit costs 1]

    book/book.go:28:1: Amend: unknown cost
      per order: 1 + unknown
      budget:    100
      unknown costs:
        book/book.go:30:2: a call of a function value: other  [other]
      unknown costs, counted as stated:
        book/book.go:29:2: a call of a function value: audit  [audit costs 1]

    1 of 3 entry points within budget

    """
  expect run_on(book(source)) == CommandResult { exit_code: 1, stdout: expected }
}

test "a cost is refused for code that can be read, or if it's a second one" with scenarios {
  readable = "package book\n\nvar last *int\n\n//alloc:cost rest 0\n\n"
    + "func rest() \{ last = new(int) }\n\n//alloc:budget 0\nfunc Submit() \{ rest() }\n"
  expect run_on(book(readable))
    == refusal("book/book.go:5:1: no unknown call in the package is named rest")

  stated = "package book\n\nvar hook func()\n\n//alloc:cost hook 0\n\n"
    + "//alloc:budget 0\nfunc Submit() \{ hook() }\n"
  expect run_on([
    ("book/book.go", stated),
    ("book/costs.go", "package book\n\n//alloc:cost hook 1\n"),
  ]) == refusal("book/costs.go:3:1: the cost of hook is given twice")
}
