// What an unknown call is named.
import ./helpers { function_with, read_source }

const declared = `
  type Early Book
  type Book struct { Alert func(); Hook; Feed; inner struct{ run func() } }
  type Late Book
  type Hook func()
  func (*Book) Fast()
  type Desk struct{ *Book }
  type Same = Book
  func (Same) Slow()

  type Wide interface { Feed; interface{ Flush() } }
  type Feed interface{ Publish() }
  type Copy Feed
  type Bare = struct{ run func() }

  type Ints = Ring[int]
  type Ring[E any] struct{ drop func(E) }
  type Sink[E any] interface{ Put(E) }
  type IntSink interface{ Sink[int] }

  func assembly()
  func each(func() bool) {}
  var (
    hook func()
    hooks []func()
    maker func() func()
    loose struct{ run func() }
    desk Desk
  )
  `

// Lists the names of the unknown calls, with a dash for each that has none.
fn names_in(body: Str, more: Str = "") -> Text {
  var names = List<Text>()
  for block in read_source(function_with(body) + declared + "\n" + more).blocks {
    for action in block.actions {
      if action is :call_unknown(call) { names.push(call.name else "-") }
    }
  }

  names.join(" ")
}

test "a top-level function or variable goes by its own name" {
  expect names_in(`hook(); (hook)(); defer hook(); go assembly()`) == "hook hook hook assembly"
}

test "a method or a field goes by the type that declares it" {
  book = each("Book\{}", "desk", "Early\{}", "Late\{}", "Same\{}")
  expect names_in("k := {book}; k.Alert(); k.Hook(); k.Publish()")
    == "Book.Alert Book.Hook Feed.Publish"
  expect names_in(`desk.Fast(); (*Book).Fast(nil); desk.Slow()`) == "Book.Fast Book.Fast Book.Slow"
  expect names_in(`Wide(nil).Publish(); Copy(nil).Publish(); Wide.Flush(nil)`)
    == "Feed.Publish Feed.Publish Wide.Flush"
  expect names_in(`type Local struct{ Book }; Local{}.Alert()`) == "Book.Alert"
  expect names_in(`Bare{}.run(); error(nil).Error()`) == "Bare.run error.Error"
}

test "a name has no type arguments" {
  expect names_in(
    `Ints{}.drop(1); Ring[bool]{}.drop(a); IntSink(nil).Put(1); Sink[bool].Put(nil, a)`
  ) == "Ring.drop Ring.drop Sink.Put Sink.Put"
  expect names_in("", `func (r *Ring[T]) Drop(item T) { r.drop(item) }`) == "Ring.drop"
  expect names_in("", `func send[T any, S Sink[T]](to S, item T) { to.Put(item) }`) == "Sink.Put"
}

test "anything else has no name, even if it's spelled like something that has" {
  body = each(
    `hooks[0]()`,
    `(*&hook)()`,
    `hook := hook; hook()`,
    `_ = func(hook func()) { hook() }`,
    `for range each {}`,
    `loose.run()`,
    `desk.inner.run()`,
    `type Book struct{ Alert func() }; Book{}.Alert()`,
    `type Feed interface{ Publish() }; Feed(nil).Publish()`,
    `interface{ Publish() }(desk).Publish()`,
  )
  expect names_in(body) == "-"
  expect names_in(`maker()()`) == "- maker"
  expect names_in("", `func send[T interface{ Publish() }](to T) { to.Publish() }`) == "-"
}
