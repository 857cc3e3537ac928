import random
import server/scenarios
import ./main { book, refusal, run_on }
import ./program { Place }

// The formula has a space between every two tokens.
fn tokens_in(text: Str) -> List<Token> {
  text.words().map(word => {
    if word[0].is_letter() { return Token.name(word) }
    if word[word.size - 1].is_digit() { Token.number(word) } else { Token.symbol(word) }
  })
}

fn parsed(text: Str) -> Text {
  place = Place { file: "a.go", line: 1, column: 2 }
  parse(Annotation { place, tokens: tokens_in(text) }).text() catch e { e.problems[0] }
}

test "products bind tighter than sums" {
  expect parsed("1 + 2 * n + 3") == "4 + 2*n"
  expect parsed("( 1 + n ) * ( 2 + m )") == "2 + m + 2*n + m*n"
  expect parsed("max ( 1 , b + 1 , a + 1 )") == "1 + max(a, b)"
  expect parsed("99999999999999999999 + 1") == "100000000000000000000"
}

test "a formula with many alternatives is never loosened" {
  expect parsed("max ( a , b , c , d , e , f , g , h , i )") == "max(a, b, c, d, e, f, g, h, i)"
}

test "anything else is refused" {
  expect parsed("")
    == "a.go:1:2: expected a whole number, a name or `(`, but found the end of the formula"
  expect parsed("n - 1") == "a.go:1:2: expected `+` or `*`, but found `-`"
  expect parsed("len ( xs )") == "a.go:1:2: expected `+` or `*`, but found `(`"
  expect parsed("1.5") == "a.go:1:2: expected a whole number, but found `1.5`"
  expect parsed("-1") == "a.go:1:2: expected a whole number, but found `-1`"
  expect parsed("( 1 2") == "a.go:1:2: expected `+`, `*` or `)`, but found `2`"
  expect parsed("max 1") == "a.go:1:2: expected `(` after max, but found `1`"
  expect parsed("max ( 1 2") == "a.go:1:2: expected `+`, `*`, `,` or `)`, but found `2`"
  expect parsed("( ".repeat(2000)) == "a.go:1:2: the formula is nested too deeply"
}

test "no tokens make the parser panic" (tokens: List<Token>) {
  _ = parse_tokens(tokens) catch _ {}
}

type Small = Int where 0 <= it <= 5

// A formula in postfix. An operator that has too few operands is skipped.
type Piece = number(Small) | p | q | plus | times | larger
type Pieces = List<Piece> where it.size <= 14

data Written { text: Text, value: Int, is_sum: Bool = false }

fn Written.as_factor(self) -> Text {
  if @is_sum { "( {@text} )" } else { copy @text }
}

fn write(pieces: [Piece], p: Int, q: Int) -> Written {
  var stack: List<Written> = [Written { text: "1", value: 1 }]
  for piece in pieces {
    match piece {
      :number(value) => stack.push(Written { text: "{value}", value })
      :p => stack.push(Written { text: "p", value: p })
      :q => stack.push(Written { text: "q", value: q })
      :plus | :times | :larger => if stack.size >= 2 {
        operands = stack.split_off(stack.size - 2)
        stack.push(combine(piece, operands[0], operands[1]))
      }
    }
  }

  stack[stack.size - 1]
}

fn combine(operator: Piece, left: Written, right: Written) -> Written {
  match operator {
    :plus => Written {
      text: "{left.text} + {right.text}",
      value: left.value + right.value,
      is_sum: true,
    }
    :times => Written {
      text: "{left.as_factor()} * {right.as_factor()}",
      value: left.value * right.value,
    }
    else => Written {
      text: "max ( {left.text} , {right.text} )",
      value: max(left.value, right.value),
    }
  }
}

// The proofs take a bound or a budget to mean whatever `parse` returns.
test "a formula has the value that arithmetic gives it" (pieces: Pieces, p: Small, q: Small) {
  written = write(pieces, p, q)
  found = parse_tokens(tokens_in(written.text))
  sizes: Map<Text, Size> = Map.of_pairs([("p", Size(p)), ("q", Size(q))])
  claim found.value(sizes) == written.value
}

fn is_refused(text: Str) -> Bool { parsed(text).starts_with("a.go:1:2: too many alternatives") }

fn names_from(first: Int, how_many: Size) -> List<Text> {
  List.filled_by(how_many, index => "n{first + index}")
}

fn max_of(parts: [Text]) -> Text { "max ( {parts.join(" , ")} )" }

// A formula that has no name twice, so that none of its alternatives fits within another.
data Spread { text: Text, alternatives: Int }

fn draw_spread(edit rng: random.Rng, names: [Text]) -> Spread {
  if names is [name] { return Spread { text: name, alternatives: 1 } }

  at = rng.between(1, names.size - 1)
  (left, right) = (draw_spread(edit rng, names[..at]), draw_spread(edit rng, names[at..]))
  if rng.chance(0.6) {
    return Spread {
      text: max_of([left.text, right.text]),
      alternatives: left.alternatives + right.alternatives,
    }
  }

  operator = if rng.chance(0.5) { "+" } else { "*" }
  Spread {
    text: "( {left.text} {operator} {right.text} )",
    alternatives: left.alternatives * right.alternatives,
  }
}

test "a formula of any shape is refused just when it has over 256 alternatives" (seed: u64) {
  var rng = random.new(seed)
  spread = draw_spread(edit rng, names_from(0, 30))
  if spread.alternatives > 256 {
    expect is_refused(spread.text)
  } else {
    expect parse_tokens(tokens_in(spread.text)).alternatives.size == spread.alternatives
  }
}

test "the limit is on each part, once the alternatives that fit within others are dropped" {
  (most, over) = (names_from(0, 256), names_from(0, 257))
  expect not is_refused(max_of(most)) and is_refused(max_of(over))
  expect is_refused("0 * {max_of(over)}")
  expect is_refused(max_of([over.join(" + "), max_of(over)]))
  expect parsed(max_of(over + [over.join(" + ")])) == parsed(over.join(" + "))

  operator = each("+", "*")
  (sixteen, seventeen) = (max_of(names_from(0, 16)), max_of(names_from(16, 17)))
  expect not is_refused("{sixteen} {operator} {max_of(names_from(16, 16))}")
  expect is_refused("{sixteen} {operator} {seventeen}")
  expect not is_refused("{seventeen} {operator} {seventeen}")
  expect not is_refused(List.filled(14, "max ( a , b )").join(" {operator} "))

  // Working out all 65,536 of these would run past the test's time limit.
  expect is_refused("{max_of(most)} {operator} {max_of(names_from(256, 256))}")
}

test "a budget or a bound that has too many alternatives is refused" with scenarios {
  terms = List.filled_by(each(9, 14), index => "max(a{index}, b{index})").join(" + ")
  budget = "package book\n//alloc:budget {terms}\nfunc F() \{ _ = new(int) }\n"
  bound = "package book\n//alloc:budget 0\nfunc F() \{\n//alloc:bound {terms}\nfor \{}\n}"
  problem = "too many alternatives: the formula or a part of it multiplies out to more than 256"
  expect run_on(book(budget)) == refusal("book/book.go:2:1: {problem}")
  expect run_on(book(bound)) == refusal("book/book.go:4:1: {problem}")
}
