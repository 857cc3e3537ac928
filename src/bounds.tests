// The bounds that loops take from their headers.
import ./helpers { count_of, function_with, problems_in, read_source }
import ./verdict

const declared = `
  const Levels = 8
  type Side [Levels]int
  type SideRef *Side
  var asks Side
  func best() *Side { _ = new(int); return &asks }
  `

// Returns the count of a function that has this body, or else the word `unbounded`.
fn counted(body: Str, declarations: Str = "") -> Text {
  finding = verdict.assess(read_source("{function_with(body)}{declared}\n{declarations}"))[0]
  if finding.gaps.is_unbounded() { "unbounded" } else { finding.count.text() }
}

// The same for a loop that has one site, after any other statements.
fn laps(header: Str, statements: Str = "") -> Text { counted("for {header} \{ {statements}; $ }") }

test "a range over a constant whole number is bounded by it" {
  expect laps("range {each("8", "Levels", "(Levels)", "len(asks)", "uint8(8)", "min(9, 1<<3)")}")
    == "8"
  expect laps("n = range Levels - 1") == "7"
  expect laps(each("range 0", "range -1", "range Levels - 9")) == "0"
  expect laps("range ^uint64(0)") == "18446744073709551615"
}

test "a range over an array, or a pointer to one, is bounded by its length" {
  expect laps("range {each("asks", "&asks", "SideRef(nil)", "[...]int\{7: 1}")}") == "8"
  expect laps("range [0]int\{}") == "0"
  expect laps("_, n = range best()") == "9"
}

test "a range's bound holds whatever its body does to its variable" {
  expect laps(each("i := range 8", "i := range asks"), "i--") == "8"
}

test "any other range needs a written bound" {
  over = each("n", "len(asks[:])", "len(best())", "asks[:]", `[]int{1}`, `"abc"`, "(chan int)(nil)")
  expect laps("range {over}") == "unbounded"
  expect counted(`Levels := 8; for range Levels { $ }`) == "unbounded"
}

test "a range over a type parameter's value is bounded if that can only be an array" {
  generic = `func g[T LISTED](x T) { for range x { _ = new(int) } }`
  expect counted("g(asks)", generic.replace("LISTED", "~[8]int")) == "8"
  expect counted("g(&asks)", generic.replace("LISTED", "*Side | SideRef")) == "8"
  expect counted("g(asks[:])", generic.replace("LISTED", "~[]int")) == "unbounded"

  only_string = `interface{ [2][]int | string; comparable }`
  expect counted(`g("abc")`, generic.replace("LISTED", only_string)) == "unbounded"
}

test "a written bound wins over a range's" {
  bound = each("0", "2", "10", "k")
  header = each("range 3", "range asks")
  expect counted("for {header} \{ //alloc:bound {bound};; $ }") == bound
  expect counted("//alloc:bound {bound};; out: for {header} \{ $; continue out }") == bound
}

test "a loop's own bound doesn't excuse a faulty annotation" {
  comment = each("//alloc:bond 3", "//nolint //alloc:bound 3", ";; //alloc:bound 3")
  expect problems_in(function_with("for range 3 \{ {comment};; $ }")).size == 1
  expect count_of(`for range 3 { //alloc:bound;; $ }`) fails _
}
