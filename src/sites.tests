// Which pieces of Go are allocation sites.
import ./helpers { function_with, read_source }

const declared = `
  type Order struct{ id int; tag any; fills [2]int }
  type Name string
  var (
    s, t string
    raw []byte
    ids []int
    byID map[int]int
    order Order
  )
  func log(format string, ids ...int) {}
  func pair() (int, int) { return 1, 2 }
  func message() (string, int) { return "", 2 }
  `

// Lists the kinds of site in a function with this body, and in the other declarations.
fn sites_in(body: Str, more: Str = "") -> Text {
  program = read_source(function_with(body) + declared + "\n" + more)
  var found = List<(Int, Int, Str)>()
  for block in program.blocks {
    for action in block.actions {
      if action is :allocate(site) {
        found.push((site.place.line, site.place.column, site.kind.name))
      }
    }
  }

  found.sorted().map(site => site.2).join(" ")
}

test "lists and maps may grow" {
  expect sites_in(`ids = append(ids, 1, 2); raw = append(raw, s...)`) == "append append"
  expect sites_in(`byID[1] = 2; byID[1]++; (byID[1]) += 2`) == "map_store map_store map_store"
  expect sites_in(`for byID[0] = range ids {}`) == "map_store"
  expect sites_in(`ids[0] = byID[1]; delete(byID, 1); ids = ids[:0]; copy(raw, s)`) == ""
}

test "joining strings is one site, however many pieces there are" {
  expect sites_in(`s = s + "-" + (t + s)`) == "concatenation"
  expect sites_in(`s += t + "x"`) == "concatenation"
  expect sites_in(`s = s + string(raw) + (t + s)[1:]`)
    == "concatenation string_conversion concatenation"
  expect sites_in(`const c = "a"; s = c + "b"; n += n + 1; a = s < t`) == ""
}

test "a conversion to or from a string copies it" {
  expect sites_in(
    each(`s = string(raw)`, `raw = []byte("a")`, `_ = []rune(s)`, `s = string(rune(n))`)
  ) == "string_conversion"
  expect sites_in(`_ = Name(s); _ = int64(n); _ = []byte(nil); _ = string('a')`) == ""
}

test "literals, make and new" {
  expect sites_in(`_ = &Order{}; ids = []int{1}; byID = map[int]int{}`) == "literal literal literal"
  expect sites_in(`_ = [2]*Order{{}, {}}`) == "literal literal"
  expect sites_in(`_ = make(chan int); _ = new(Order)`) == "make new"
  expect sites_in(`order = Order{id: 1}; ids = []int{}; _ = [2]int{1, 2}`) == ""
}

test "extra arguments need a slice" {
  expect sites_in(each(`log("", 1, 2)`, `log(message())`)) == "variadic"
  expect sites_in(`log(""); log("", ids...)`) == ""
}

test "a goroutine allocates, and so does a defer that can repeat" {
  expect sites_in(`go pair()`) == "goroutine"
  expect sites_in(`for a { defer pair() }; defer pair()`) == "repeated_defer"
  expect sites_in(`defer pair(); again: defer pair(); if a { goto again }`) == "repeated_defer"
}

test "generic code is a site if it is for any type argument" {
  expect sites_in("", `func add[T ~int | ~string](x T) T { return x + x }`) == "concatenation"
  expect sites_in("", `func add[T interface{ int | string; int }](x T) T { return x + x }`) == ""
  expect sites_in("", `func put[M ~map[int]int](m M) { m[0] = 1 }`) == "map_store"
  expect sites_in("", `func text[T string | []byte](x T) Name { return Name(x) }`)
    == "string_conversion"
}

const interfaces = `
  type Any = any
  var (
    held Any
    isOk bool
    events chan any
    all []any
    byKey map[any]any
  )
  func take(int, any) {}
  func takeAll(...any) {}
  `

test "a value is wrapped wherever it's assigned to an interface" {
  body = each(
    `held = n`,
    `var v any = s; _ = v`,
    `_ = any(order)`,
    `take(n, n)`,
    `take(pair())`,
    `n, held = pair()`,
    `held, isOk = byID[0]`,
    `events <- n`,
    `select { case held = <-chan int(nil): }`,
    `_ = byKey[s]`,
    `delete(byKey, s)`,
    `_ = Order{tag: n}`,
    `_ = Order{n, n, [2]int{}}`,
    `_ = [1]any{0: n}`,
    `for _, held = range ids {}`,
    `panic(s)`,
    `_ = func() (int, any) { return pair() }`,
  )
  expect sites_in(body, interfaces) == "boxing"
}

test "each wrapped value is a site beside the one that holds it" {
  expect sites_in(`takeAll(n, s, 1)`, interfaces) == "variadic boxing boxing"
  expect sites_in(`all = append(all, n)`, interfaces) == "append boxing"
  expect sites_in(`byKey = map[any]any{n: s}`, interfaces) == "literal boxing boxing"
  expect sites_in(`_ = []*Order{{tag: n}}`, interfaces) == "literal literal boxing"
}

test "pointers, constants, single bytes and other interfaces need no wrapping" {
  source = each("&order", "byID", "pair", "1000", "nil", "a", "n > 0", "struct\{}\{}", "error(nil)")
  expect sites_in("held = {source}", interfaces) == ""
  expect sites_in(`takeAll(all...); a = held == n; _ = order`, interfaces) == ""
}

test "a type parameter isn't an interface, but its value may need wrapping" {
  expect sites_in(`same(n)`, `func same[T any](x T) T { return x }`) == ""
  expect sites_in("", `func wrap[T any](x T) any { return x }`) == "boxing"
  expect sites_in("", `func wrap[T *int | *bool](x T) any { return x }`) == ""
  expect sites_in(`same[any](n)`, `func same[T any](x T) T { return x }`) == "boxing"
}

test "a closure is a site if it captures, and so is a variable that it shares" {
  expect sites_in(`_ = func(m int) int { k := m; return k + order.id }`) == ""
  expect sites_in(`_ = func() int { return n }`) == "closure"
  expect sites_in(`_ = func() { n++ }`) == "captured_variable closure"
  expect sites_in(`var o Order; _ = func() { _ = o }; o.fills[0] = 1`)
    == "captured_variable closure"
  expect sites_in(`var wide [17]int64; _ = func() { _ = wide }`) == "captured_variable closure"
  expect sites_in(`p := &order; _ = func() { p.id++ }`) == "closure"
  expect sites_in(`_ = func() { _ = func() { _ = n } }`) == "closure closure"
  expect sites_in("", `func g() (r int) { defer func() { _ = r }(); return 1 }`)
    == "captured_variable closure"
  expect sites_in(`switch v := order.tag.(type) { case int: _ = func() { v++ } }`)
    == "captured_variable closure"
}

const methods = `
  func (Order) Read() {}
  func (*Order) Edit() {}
  type Linked struct{ *Order }
  func id[T any](x T) T { return x }
  `

test "a method value is a closure" {
  expect sites_in(`_ = order.Read`, methods) == "method_value"
  expect sites_in(`order.Read(); (order.Edit)(); _ = Order.Read; _ = id[int]`, methods) == ""
  expect sites_in("", methods + "\n" + `func g[T any](x T) { id(x); _ = id[T]; _ = func() {} }`)
    == "closure closure"
}

test "a variable may be on the heap if its address is taken, or it's huge" {
  use = each(`_ = &o`, `_ = &o.fills[1]`, `_ = o.fills[:]`, `o.Edit()`)
  expect sites_in("var o Order; {use}", methods) == "addressed_variable"
  expect sites_in(`p := &order; p.Edit(); _ = &p.id; l := Linked{p}; l.Edit()`, methods) == ""
  expect sites_in(`xs := ids; _ = &xs[0]; _ = xs[:]`) == ""
  expect sites_in(`var fits [128 << 10]byte; var huge [128<<10 + 1]byte; _, _ = fits, huge`)
    == "large_variable"
}

const huge = `type Huge [128<<10 + 1]byte; var huge Huge; var byHugeID map[int]Huge` + "\n"

test "a variable in generic code is huge if a type argument makes it so" {
  local = huge + `func local[T any]() { var x T; _ = x }` + "\n"
  expect sites_in(`local[int](); local[Huge]()`, local) == "large_variable"
  expect sites_in(`local[int](); local[*Huge]()`, local) == ""
  expect sites_in("", huge + `func g[T any]() { var x struct{ Huge; t T }; _ = x }`)
    == "large_variable"
  expect sites_in("", huge + `func g[T int | Huge](T) {}`) == "large_variable"

  passed_on = local + `func many[T any]() { local[[1 << 14]T]() }`
  expect sites_in(`many[int64]()`, passed_on) == ""
  expect sites_in(`many[[9]byte]()`, passed_on) == "large_variable"

  pool = huge + `type Pool[T any] []T; func (p Pool[E]) Put(item E) {}; type Other[T any] []T`
  expect sites_in(`var _ Pool[Huge]`, pool) == "large_variable"
  expect sites_in(`var _ Pool[int]; var _ Other[Huge]`, pool) == ""
}

test "a value of over 1 KiB is wrapped when it's compared with an interface" {
  values = interfaces + "\nvar wide [1025]byte; var fits [1024]byte"
  body = each(
    `a = held == wide`,
    `a = wide != held`,
    `switch held { case nil, fits, wide: }`,
    `switch wide { case held: }`,
  )
  expect sites_in(body, values) == "boxing"
  expect sites_in(`switch wide { case wide, held: }`, values) == "boxing boxing"
  expect sites_in(`a = held == fits; a = wide == wide; switch wide { case wide: }`, values) == ""
}

test "a huge value needs a hidden variable if it's one of several, or is kept for a later call" {
  hidden = huge + `
    func both() (Huge, int)
    func keep(Huge, int)
    func (Huge) Keep()
    `
  body = each(
    `huge, a = byHugeID[0]`,
    `_, a = (order.tag.(Huge))`,
    `huge, n = both()`,
    `keep(both())`,
    `defer keep(huge, 1)`,
    `defer (huge.Keep)()`,
  )
  expect sites_in(body, hidden) == "large_variable"
  expect sites_in(`huge = byHugeID[0]; keep(huge, 1); n, a = byID[0]; defer log("")`, hidden) == ""
}

test "a call that's kept on the heap captures its large arguments" {
  wide = `var wide [129]byte; var fits [128]byte; func send([129]byte, [128]byte, *int, bool)`
  expect sites_in(`go send(wide, fits, nil, n > 0)`, wide) == "goroutine captured_variable"
  expect sites_in(`for a { defer send(wide, fits, nil, true) }`, wide)
    == "repeated_defer captured_variable"
  expect sites_in(`defer send(wide, fits, nil, true)`, wide) == ""
}
