import ./program { Place }

// Parses a formula that has a space between every two tokens.
fn parsed(text: Str) -> Text {
  tokens = text.words().map(word => {
    if word[0].is_letter() { return Token.name(word) }
    if word[word.size - 1].is_digit() { Token.number(word) } else { Token.symbol(word) }
  })

  place = Place { file: "a.go", line: 1, column: 2 }
  parse(Annotation { place, tokens }).text() catch e { e.problems[0] }
}

test "products bind tighter than sums" {
  expect parsed("1 + 2 * n + 3") == "4 + 2*n"
  expect parsed("( 1 + n ) * ( 2 + m )") == "2 + m + 2*n + m*n"
  expect parsed("max ( 1 , b + 1 , a + 1 )") == "1 + max(a, b)"
  expect parsed("99999999999999999999 + 1") == "100000000000000000000"
}

test "a formula with many alternatives is never loosened" {
  expect parsed("max ( a , b , c , d , e , f , g , h , i )") == "max(a, b, c, d, e, f, g, h, i)"
}

test "anything else is refused" {
  expect parsed("")
    == "a.go:1:2: expected a whole number, a name or `(`, but found the end of the formula"
  expect parsed("n - 1") == "a.go:1:2: expected `+` or `*`, but found `-`"
  expect parsed("len ( xs )") == "a.go:1:2: expected `+` or `*`, but found `(`"
  expect parsed("1.5") == "a.go:1:2: expected a whole number, but found `1.5`"
  expect parsed("-1") == "a.go:1:2: expected a whole number, but found `-1`"
  expect parsed("( 1 2") == "a.go:1:2: expected `+`, `*` or `)`, but found `2`"
  expect parsed("max 1") == "a.go:1:2: expected `(` after max, but found `1`"
  expect parsed("max ( 1 2") == "a.go:1:2: expected `+`, `*`, `,` or `)`, but found `2`"
  expect parsed("( ".repeat(2000)) == "a.go:1:2: the formula is nested too deeply"
}

test "no tokens make the parser panic" (tokens: List<Token>) {
  _ = parse_tokens(tokens) catch _ {}
}
