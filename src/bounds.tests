// The bounds that loops take from their headers.
import server/scenarios { CommandResult }
import ./helpers { count_of, finding_of, function_with, problems_in }
import ./main { book, run_on }

const declared = `
  const Levels = 8
  type Side [Levels]int
  type SideRef *Side
  var asks Side
  func best() *Side { _ = new(int); return &asks }
  `

// Returns the count of a function that has this body, or else the word `unbounded`.
fn counted(body: Str, declarations: Str = "") -> Text {
  finding = finding_of(body, declarations: "{declared}\n{declarations}")
  if finding.gaps.is_unbounded() { "unbounded" } else { finding.count.text() }
}

// The same for a loop that has one site, after any other statements.
fn laps(header: Str, statements: Str = "") -> Text { counted("for {header} \{ {statements}; $ }") }

test "a range over a constant whole number is bounded by it" {
  expect laps("range {each("8", "Levels", "(Levels)", "len(asks)", "uint8(8)", "min(9, 1<<3)")}")
    == "8"
  expect laps("n = range Levels - 1") == "7"
  expect laps(each("range 0", "range -1", "range Levels - 9")) == "0"
  expect laps("range ^uint64(0)") == "18446744073709551615"
}

test "a range over an array, or a pointer to one, is bounded by its length" {
  expect laps("range {each("asks", "&asks", "SideRef(nil)", "[...]int\{7: 1}")}") == "8"
  expect laps("range [0]int\{}") == "0"
  expect laps("_, n = range best()") == "9"
}

test "a range's bound holds whatever its body does to its variable" {
  expect laps(each("i := range 8", "i := range asks"), "i--") == "8"
}

test "any other range needs a written bound" {
  over = each("n", "len(asks[:])", "len(best())", "asks[:]", `[]int{1}`, `"abc"`, "(chan int)(nil)")
  expect laps("range {over}") == "unbounded"
  expect counted(`Levels := 8; for range Levels { $ }`) == "unbounded"
}

test "a range over a type parameter's value is bounded if that can only be an array" {
  generic = `func g[T LISTED](x T) { for range x { _ = new(int) } }`
  expect counted("g(asks)", generic.replace("LISTED", "~[8]int")) == "8"
  expect counted("g(&asks)", generic.replace("LISTED", "*Side | SideRef")) == "8"
  expect counted("g(asks[:])", generic.replace("LISTED", "~[]int")) == "unbounded"

  only_string = `interface{ [2][]int | string; comparable }`
  expect counted(`g("abc")`, generic.replace("LISTED", only_string)) == "unbounded"
}

test "a counter between constants is bounded by the distance" {
  first = each(-3, 0, 1, 4)
  limit = each(-3, 0, 1, 4)
  expect laps("k := {first}; k < {limit}; k++") == "{max(limit - first, 0)}"
  expect laps("k := {first}; k <= {limit}; k++") == "{max(limit - first + 1, 0)}"
  expect laps("k := {first}; k > {limit}; k--") == "{max(first - limit, 0)}"
  expect laps("k := {first}; k >= {limit}; k--") == "{max(first - limit + 1, 0)}"
}

test "a counter's limits may be any whole constants, and more tests may follow its own" {
  header = each(
    "i := Levels - 1; i >= 0; i--",
    "i := 1; i <= len(asks); i++",
    "c := 'a'; c <= 'h'; c++",
    "i := 2; i < 1e1; i++",
    "x := 0.0; x < Levels; x++",
    "i := 0; i < 8 && a && (b || n > 0); i++",
    "i := (0); (((i) < (8)) && a) && b; (i)++",
  )
  expect laps(header) == "8"
  expect laps("i := int64(-1 << 63); i < 1<<63 - 1; i++") == "18446744073709551615"
}

test "any other counter needs a written bound" {
  header = each(
    "i := n; i < 8; i++",
    "i := 0; i < n; i++",
    "x := 0.5; x < 8; x++",
    "x := 0.0; x < 7.5; x++",
    "n = 0; n < 8; n++",
    "n += 0; n < 8; n++",
    "asks[0] = 0; asks[0] < 8; asks[0]++",
    "i, j := 0, -1; j < 8 && i < 8; j++",
    "; n < 8; n++",
    "i := 0; ; i++",
    "i := 0; n < 8; i++",
    "i := 0; i != 8; i++",
    "i := 0; 8 > i; i++",
    "i := 0; i-1 < 8; i++",
    "i := 0; a && i < 8; i++",
    "i := 0; i < 8 && a || b; i++",
    "i := 0; (i < 8 || a) && b; i++",
    "i := 0; i < 8 == a; i++",
    "i := 0; i < 8;",
    "i := 0; i < 8; n++",
    "i := 0; i < 8; i += 1",
    "i := 0; i < 8; i--",
    "i := 0; i <= 8; i--",
    "i := 8; i > 0; i++",
    "i := 8; i >= 0; i++",
  )
  expect laps(header) == "unbounded"
}

test "a type parameter's value is never a constant" {
  generic = `func g[T ~int8]() { for i := T(0); i < 3; i++ { _ = new(int) } }`
  expect counted("g[int8]()", generic) == "unbounded"
}

test "a counter that would wrap round or get stuck gives no bound" {
  expect laps("i := uint(3); i > 0; i--") == "3"
  expect laps("i := uint(3); i >= 0; i--") == "unbounded"
  expect laps("x := float32(1<<24 - 3); x < 1<<24; x++") == "3"
  expect laps("x := float32(1<<24 - 3); x < 1<<24 + 2; x++") == "unbounded"

  level = "type Level uint8"
  expect counted(`for i := Level(0); i <= 254; i++ { $ }`, level) == "255"
  expect counted(`for i := Level(0); i <= 255 && a; i++ { $ }`, level) == "unbounded"
}

// Each of these can set back a counter named i.
const setbacks: List<Text> = [
  `i--`,
  `(i) = 0`,
  `i -= Level(n)`,
  `n, i = 0, 0`,
  `for i = range 2 {}`,
  `for _, i = range [1]Level{} {}`,
  `for ; a; i-- {}`,
  `select { case i = <-levels: }`,
]

// So can these, which also move it to the heap.
const indirect_setbacks: List<Text> = [
  `reset(&i)`,
  `i.Back()`,
  `back := i.Back; back()`,
  `func() { i-- }()`,
]

const for_setbacks = `
  type Level int
  func (level *Level) Back() { *level-- }
  func reset(level *Level) { *level = 0 }
  var levels chan Level
  `

test "a counter that the loop may change gives no bound" {
  setback = each(setbacks + indirect_setbacks)
  in_body = "for i := Level(0); i < 8; i++ \{ $; if a \{ {setback} } }"
  in_test = "for i := Level(0); i < 8 && func() bool \{ {setback}; return a }(); i++ \{ $ }"
  expect counted(each(in_body, in_test), for_setbacks) == "unbounded"
}

test "a counter that only a rare branch changes keeps its bound" {
  branch = each(
    `if a { //alloc:rare;; SETBACK }`,
    `if a {} else { //alloc:rare;; SETBACK }`,
    `switch { case a: //alloc:rare;; SETBACK }`,
    `select { case <-levels: //alloc:rare;; SETBACK }`,
  )
  body = "for i := Level(0); i < 8; i++ \{ $; {branch} }"
  for setback in setbacks {
    expect counted(body.replace("SETBACK", setback), for_setbacks) == "8"
  }

  // Every order pays for the counter's nine copies.
  for setback in indirect_setbacks {
    expect counted(body.replace("SETBACK", setback), for_setbacks) == "17"
  }
}

test "a change beside a rare branch, or in its test, isn't rare" {
  beside = each(
    `if i--; a { //alloc:rare;; }`,
    `if a { //alloc:rare;; } else { i-- }`,
    `switch { case a: //alloc:rare;; fallthrough; case b: i-- }`,
    `switch { case func() bool { i--; return a }(): //alloc:rare;; }`,
    `select { case <-func() chan int { i--; return nil }(): //alloc:rare;; default: }`,
  )
  expect laps("i := 0; i < 8; i++", beside) == "unbounded"
}

test "even skipping ahead can take a counter round again" {
  expect laps("i := int8(0); i < 127; i++", "i++") == "unbounded"
}

test "a counter that's only read, or hidden by another variable, keeps its bound" {
  header = "i := 0; i < 8; i++"
  harmless = each("asks[i]--", "_ = &asks[i]", "n = i", "i := i; i--", `for i := 0; a; i-- {}`)
  expect laps(header, harmless) == "8"

  // Each lap also has a closure and its own copy of the counter, and there's one copy to start
  // with.
  expect laps(header, `_ = func() int { return i }`) == "25"
}

test "a loop that never starts can't change its counter" {
  expect laps("i := 0; i < 0; i++", "i--") == "0"
}

test "a written bound wins over the header's" {
  bound = each("0", "2", "10", "k")
  header = each("range 3", "range asks", "i := 0; i < 3; i++", "i := 0; i > 0; i--")
  expect counted("for {header} \{ //alloc:bound {bound};; $ }") == bound
  expect counted("//alloc:bound {bound};; out: for {header} \{ $; continue out }") == bound
}

test "a loop's own bound doesn't excuse a faulty annotation" {
  comment = each("//alloc:bond 3", "//nolint //alloc:bound 3", ";; //alloc:bound 3")
  expect problems_in(function_with("for range 3 \{ {comment};; $ }")).size == 1
  expect count_of(`for range 3 { //alloc:bound;; $ }`) fails _
}

test "a range over a constant or an array bounds itself" with scenarios {
  source = `
    package book

    const Legs = 4

    type Book struct {
    	asks [64]int
    	bids *[32]int
    	log  []int
    }

    //alloc:budget 7
    func (b *Book) Spread() {
    	for range 3 {
    		b.log = append(b.log, 0)
    	}
    	for leg := range Legs {
    		b.log = append(b.log, leg)
    	}
    }

    //alloc:budget 96
    func (b *Book) Snapshot() {
    	for _, qty := range b.asks {
    		b.log = append(b.log, qty)
    	}
    	for _, qty := range b.bids {
    		b.log = append(b.log, qty)
    	}
    }
    `
  expected = """
    book/book.go:12:1: Book.Spread: within budget
      per order: 7
      budget:    7

    book/book.go:22:1: Book.Snapshot: within budget
      per order: 96
      budget:    96

    2 of 2 entry points within budget

    """
  expect run_on(book(source)) == CommandResult { stdout: expected }
}

test "a counter between constants bounds its loop" with scenarios {
  source = `
    package book

    const MaxLevels = 64

    var asks [MaxLevels]int
    var log []int

    //alloc:budget 63
    func Behind() {
    	for i := 1; i < len(asks); i++ {
    		log = append(log, asks[i])
    	}
    }

    //alloc:budget 5
    func Around() {
    	for tick := int64(-2); tick <= 2; tick++ {
    		log = append(log, int(tick))
    	}
    }

    //alloc:budget 64
    func Sweep(qty int) {
    	for i := MaxLevels - 1; i >= 0 && qty > 0 && asks[i] > 0; i-- {
    		qty -= asks[i]
    		log = append(log, i)
    	}
    }

    //alloc:budget 3
    func Retry() {
    	for left := 3; left > 0; left-- {
    		log = append(log, left)
    	}
    }
    `
  expected = """
    book/book.go:9:1: Behind: within budget
      per order: 63
      budget:    63

    book/book.go:16:1: Around: within budget
      per order: 5
      budget:    5

    book/book.go:23:1: Sweep: within budget
      per order: 64
      budget:    64

    book/book.go:31:1: Retry: within budget
      per order: 3
      budget:    3

    4 of 4 entry points within budget

    """
  expect run_on(book(source)) == CommandResult { stdout: expected }
}

test "a loop's own bound multiplies its tests and its inner loops" with scenarios {
  source = `
    package book

    const Depth = 8

    var levels [Depth][]int
    var fills []int
    var isOpen func() bool

    //alloc:cost isOpen 2

    //alloc:budget 18 + 7*makers
    func Match() {
    	for i := 0; i < Depth && isOpen(); i++ {
    		for _, qty := range levels[i] { //alloc:bound makers
    			fills = append(fills, qty)
    		}
    	}
    }
    `
  expected = """
    book/book.go:12:1: Match: over budget
      per order: 18 + 8*makers
      budget:    18 + 7*makers
      sites that exceed the budget:
        book/book.go:15:12: append may grow a slice: append(fills, qty)  [8*makers per order]
      unknown costs, counted as stated:
        book/book.go:13:27: a call of a function value: isOpen  [isOpen costs 2]

    0 of 1 entry point within budget

    """
  expect run_on(book(source)) == CommandResult { exit_code: 1, stdout: expected }
}

test "a written bound wins, whether it's smaller or larger" with scenarios {
  source = `
    package book

    var asks [64]int
    var log []int

    //alloc:budget 2
    func Smaller() {
    	for i := 0; i < 64 && asks[i] > 0; i++ { //alloc:bound 2
    		log = append(log, i)
    	}
    }

    //alloc:budget 10
    func Larger() {
    	for i := range 3 { //alloc:bound 10
    		log = append(log, i)
    	}
    }

    //alloc:budget crossed
    func Sized() {
    	for _, qty := range asks { //alloc:bound crossed
    		log = append(log, qty)
    		if qty == 0 {
    			break
    		}
    	}
    }
    `
  expected = """
    book/book.go:7:1: Smaller: within budget
      per order: 2
      budget:    2

    book/book.go:14:1: Larger: within budget
      per order: 10
      budget:    10

    book/book.go:21:1: Sized: within budget
      per order: crossed
      budget:    crossed

    3 of 3 entry points within budget

    """
  expect run_on(book(source)) == CommandResult { stdout: expected }
}

test "a loop of any other form is still listed as having no bound" with scenarios {
  source = `
    package book

    var depth = 8
    var log []int

    func note(n int) { log = append(log, n) }

    //alloc:budget 1000
    func Scan(prices []int, more bool) {
    	for i := range 2 {
    		note(i)
    	}
    	for i := 0; i < depth; i++ {
    		note(i)
    	}
    	for i := depth; i < 8; i++ {
    		note(i)
    	}
    	for i := 0; i < 8; i += 2 {
    		note(i)
    	}
    	for i := 0; i < 8 || more; i++ {
    		note(i)
    	}
    	for _, price := range prices {
    		note(price)
    	}
    }
    `
  expected = """
    book/book.go:9:1: Scan: unbounded
      per order: 2 + unbounded
      budget:    1000
      repeats without a bound:
        book/book.go:13:2: this loop has no //alloc:bound
        book/book.go:16:2: this loop has no //alloc:bound
        book/book.go:19:2: this loop has no //alloc:bound
        book/book.go:22:2: this loop has no //alloc:bound
        book/book.go:25:2: this loop has no //alloc:bound
      sites that are repeated without a bound:
        book/book.go:6:26: append may grow a slice: append(log, n)

    0 of 1 entry point within budget

    """
  expect run_on(book(source)) == CommandResult { exit_code: 1, stdout: expected }
}

test "a loop that never starts adds no site, but its unknown call is listed" with scenarios {
  source = `
    package book

    const Mirrors = 0

    var log []int
    var hook func()

    //alloc:budget 1
    func Record() {
    	log = append(log, 0)
    	for i := 1; i < Mirrors; i++ {
    		log = append(log, i)
    	}
    }

    //alloc:budget 0
    func Publish() {
    	for range Mirrors {
    		hook()
    	}
    }
    `
  expected = """
    book/book.go:9:1: Record: within budget
      per order: 1
      budget:    1

    book/book.go:17:1: Publish: unknown cost
      per order: unknown
      budget:    0
      unknown costs:
        book/book.go:19:3: a call of a function value: hook  [hook]

    1 of 2 entry points within budget

    """
  expect run_on(book(source)) == CommandResult { exit_code: 1, stdout: expected }
}
