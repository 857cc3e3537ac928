// The bounds that loops take from their headers.
import ./helpers { count_of, function_with, problems_in, read_source }
import ./verdict

const declared = `
  const Levels = 8
  type Side [Levels]int
  type SideRef *Side
  var asks Side
  func best() *Side { _ = new(int); return &asks }
  `

// Returns the count of a function that has this body, or else the word `unbounded`.
fn counted(body: Str, declarations: Str = "") -> Text {
  finding = verdict.assess(read_source("{function_with(body)}{declared}\n{declarations}"))[0]
  if finding.gaps.is_unbounded() { "unbounded" } else { finding.count.text() }
}

// The same for a loop that has one site, after any other statements.
fn laps(header: Str, statements: Str = "") -> Text { counted("for {header} \{ {statements}; $ }") }

test "a range over a constant whole number is bounded by it" {
  expect laps("range {each("8", "Levels", "(Levels)", "len(asks)", "uint8(8)", "min(9, 1<<3)")}")
    == "8"
  expect laps("n = range Levels - 1") == "7"
  expect laps(each("range 0", "range -1", "range Levels - 9")) == "0"
  expect laps("range ^uint64(0)") == "18446744073709551615"
}

test "a range over an array, or a pointer to one, is bounded by its length" {
  expect laps("range {each("asks", "&asks", "SideRef(nil)", "[...]int\{7: 1}")}") == "8"
  expect laps("range [0]int\{}") == "0"
  expect laps("_, n = range best()") == "9"
}

test "a range's bound holds whatever its body does to its variable" {
  expect laps(each("i := range 8", "i := range asks"), "i--") == "8"
}

test "any other range needs a written bound" {
  over = each("n", "len(asks[:])", "len(best())", "asks[:]", `[]int{1}`, `"abc"`, "(chan int)(nil)")
  expect laps("range {over}") == "unbounded"
  expect counted(`Levels := 8; for range Levels { $ }`) == "unbounded"
}

test "a range over a type parameter's value is bounded if that can only be an array" {
  generic = `func g[T LISTED](x T) { for range x { _ = new(int) } }`
  expect counted("g(asks)", generic.replace("LISTED", "~[8]int")) == "8"
  expect counted("g(&asks)", generic.replace("LISTED", "*Side | SideRef")) == "8"
  expect counted("g(asks[:])", generic.replace("LISTED", "~[]int")) == "unbounded"

  only_string = `interface{ [2][]int | string; comparable }`
  expect counted(`g("abc")`, generic.replace("LISTED", only_string)) == "unbounded"
}

test "a counter between constants is bounded by the distance" {
  first = each(-3, 0, 1, 4)
  limit = each(-3, 0, 1, 4)
  expect laps("k := {first}; k < {limit}; k++") == "{max(limit - first, 0)}"
  expect laps("k := {first}; k <= {limit}; k++") == "{max(limit - first + 1, 0)}"
  expect laps("k := {first}; k > {limit}; k--") == "{max(first - limit, 0)}"
  expect laps("k := {first}; k >= {limit}; k--") == "{max(first - limit + 1, 0)}"
}

test "a counter's limits may be any whole constants, and more tests may follow its own" {
  header = each(
    "i := Levels - 1; i >= 0; i--",
    "i := 1; i <= len(asks); i++",
    "c := 'a'; c <= 'h'; c++",
    "i := 2; i < 1e1; i++",
    "x := 0.0; x < Levels; x++",
    "i := 0; i < 8 && a && (b || n > 0); i++",
    "i := (0); (((i) < (8)) && a) && b; (i)++",
  )
  expect laps(header) == "8"
  expect laps("i := int64(-1 << 63); i < 1<<63 - 1; i++") == "18446744073709551615"
}

test "any other counter needs a written bound" {
  header = each(
    "i := n; i < 8; i++",
    "i := 0; i < n; i++",
    "x := 0.5; x < 8; x++",
    "x := 0.0; x < 7.5; x++",
    "n = 0; n < 8; n++",
    "n += 0; n < 8; n++",
    "asks[0] = 0; asks[0] < 8; asks[0]++",
    "i, j := 0, -1; j < 8 && i < 8; j++",
    "; n < 8; n++",
    "i := 0; ; i++",
    "i := 0; n < 8; i++",
    "i := 0; i != 8; i++",
    "i := 0; 8 > i; i++",
    "i := 0; i-1 < 8; i++",
    "i := 0; a && i < 8; i++",
    "i := 0; i < 8 && a || b; i++",
    "i := 0; (i < 8 || a) && b; i++",
    "i := 0; i < 8 == a; i++",
    "i := 0; i < 8;",
    "i := 0; i < 8; n++",
    "i := 0; i < 8; i += 1",
    "i := 0; i < 8; i--",
    "i := 0; i <= 8; i--",
    "i := 8; i > 0; i++",
    "i := 8; i >= 0; i++",
  )
  expect laps(header) == "unbounded"
}

test "a type parameter's value is never a constant" {
  generic = `func g[T ~int8]() { for i := T(0); i < 3; i++ { _ = new(int) } }`
  expect counted("g[int8]()", generic) == "unbounded"
}

test "a counter that would wrap round or get stuck gives no bound" {
  expect laps("i := uint(3); i > 0; i--") == "3"
  expect laps("i := uint(3); i >= 0; i--") == "unbounded"
  expect laps("x := float32(1<<24 - 3); x < 1<<24; x++") == "3"
  expect laps("x := float32(1<<24 - 3); x < 1<<24 + 2; x++") == "unbounded"

  level = "type Level uint8"
  expect counted(`for i := Level(0); i <= 254; i++ { $ }`, level) == "255"
  expect counted(`for i := Level(0); i <= 255 && a; i++ { $ }`, level) == "unbounded"
}

// Each of these can set back a counter named i.
const setbacks: List<Text> = [
  `i--`,
  `(i) = 0`,
  `i -= Level(n)`,
  `n, i = 0, 0`,
  `for i = range 2 {}`,
  `for _, i = range [1]Level{} {}`,
  `for ; a; i-- {}`,
  `select { case i = <-levels: }`,
]

// So can these, which also move it to the heap.
const indirect_setbacks: List<Text> = [
  `reset(&i)`,
  `i.Back()`,
  `back := i.Back; back()`,
  `func() { i-- }()`,
]

const for_setbacks = `
  type Level int
  func (level *Level) Back() { *level-- }
  func reset(level *Level) { *level = 0 }
  var levels chan Level
  `

test "a counter that the loop may change gives no bound" {
  setback = each(setbacks + indirect_setbacks)
  in_body = "for i := Level(0); i < 8; i++ \{ $; if a \{ {setback} } }"
  in_test = "for i := Level(0); i < 8 && func() bool \{ {setback}; return a }(); i++ \{ $ }"
  expect counted(each(in_body, in_test), for_setbacks) == "unbounded"
}

test "a counter that only a rare branch changes keeps its bound" {
  branch = each(
    `if a { //alloc:rare;; SETBACK }`,
    `if a {} else { //alloc:rare;; SETBACK }`,
    `switch { case a: //alloc:rare;; SETBACK }`,
    `select { case <-levels: //alloc:rare;; SETBACK }`,
  )
  body = "for i := Level(0); i < 8; i++ \{ $; {branch} }"
  for setback in setbacks {
    expect counted(body.replace("SETBACK", setback), for_setbacks) == "8"
  }

  // Every order pays for the counter's nine copies.
  for setback in indirect_setbacks {
    expect counted(body.replace("SETBACK", setback), for_setbacks) == "17"
  }
}

test "a change beside a rare branch, or in its test, isn't rare" {
  beside = each(
    `if i--; a { //alloc:rare;; }`,
    `if a { //alloc:rare;; } else { i-- }`,
    `switch { case a: //alloc:rare;; fallthrough; case b: i-- }`,
    `switch { case func() bool { i--; return a }(): //alloc:rare;; }`,
    `select { case <-func() chan int { i--; return nil }(): //alloc:rare;; default: }`,
  )
  expect laps("i := 0; i < 8; i++", beside) == "unbounded"
}

test "even skipping ahead can take a counter round again" {
  expect laps("i := int8(0); i < 127; i++", "i++") == "unbounded"
}

test "a counter that's only read, or hidden by another variable, keeps its bound" {
  header = "i := 0; i < 8; i++"
  harmless = each("asks[i]--", "_ = &asks[i]", "n = i", "i := i; i--", `for i := 0; a; i-- {}`)
  expect laps(header, harmless) == "8"

  // Each lap also has a closure and its own copy of the counter, and there's one copy to start
  // with.
  expect laps(header, `_ = func() int { return i }`) == "25"
}

test "a loop that never starts can't change its counter" {
  expect laps("i := 0; i < 0; i++", "i--") == "0"
}

test "a written bound wins over the header's" {
  bound = each("0", "2", "10", "k")
  header = each("range 3", "range asks", "i := 0; i < 3; i++", "i := 0; i > 0; i--")
  expect counted("for {header} \{ //alloc:bound {bound};; $ }") == bound
  expect counted("//alloc:bound {bound};; out: for {header} \{ $; continue out }") == bound
}

test "a loop's own bound doesn't excuse a faulty annotation" {
  comment = each("//alloc:bond 3", "//nolint //alloc:bound 3", ";; //alloc:bound 3")
  expect problems_in(function_with("for range 3 \{ {comment};; $ }")).size == 1
  expect count_of(`for range 3 { //alloc:bound;; $ }`) fails _
}
