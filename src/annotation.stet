// Parses the formula of a budget, a bound or a cost:
//
//   sum     = product { "+" product }
//   product = factor { "*" factor }
//   factor  = number | name | "(" sum ")" | "max" "(" sum { "," sum } ")"
import big { Nat }
import ./formula { Formula, TooManyAlternatives }
import ./polynomial { Sizes }
import ./program { Annotation, InvalidPackage, Token }

type Parser { tokens: [Token], at: Size = 0 }
type Malformed { message: Text }

fn Parser.eat(edit self, symbol: Str) -> Bool {
  is_next = @tokens.get(@at) is some(:symbol(next)) and next == symbol
  if is_next { @at += 1 }
  is_next
}

fn Parser.expected(self, wanted: Str) -> Malformed {
  found = match @tokens.get(@at) {
    some(:number(word) | :name(word) | :symbol(word)) => "`{word}`"
    none => "the end of the formula"
  }

  Malformed { message: "expected {wanted}, but found {found}" }
}

fn Parser.sum(edit self) -> Formula {
  var total = @product()
  while @eat("+") { total = total.plus(@product()) }
  total
}

fn Parser.product(edit self) -> Formula {
  var total = @factor()
  while @eat("*") { total = total.times(@factor()) }
  total
}

fn Parser.factor(edit self) -> Formula {
  max_depth 1000

  match @tokens.get(@at) {
    some(:number(digits)) => {
      value = Nat.parse_decimal(digits, digits.size) else fail @expected("a whole number")
      @at += 1
      formula.number(value)
    }
    some(:name("max")) => {
      @at += 1
      if not @eat("(") { fail @expected("`(` after max") }

      var parts: List<Formula> = [@sum()]
      while @eat(",") { parts.push(@sum()) }
      if not @eat(")") { fail @expected("`+`, `*`, `,` or `)`") }

      formula.largest_among(parts)
    }
    some(:name(name)) => {
      @at += 1
      formula.named(name)
    }
    else => {
      if not @eat("(") { fail @expected("a whole number, a name or `(`") }
      inner = @sum()
      if not @eat(")") { fail @expected("`+`, `*` or `)`") }
      inner
    }
  }
}

fn parse_tokens(tokens: [Token]) -> Formula {
  var parser = Parser { tokens }
  parsed = parser.sum()
  if parser.at < tokens.size { fail parser.expected("`+` or `*`") }
  parsed
}

pub fn parse(annotation: Annotation) -> Formula {
  parse_tokens(annotation.tokens) catch e {
    message = match e {
      Malformed(malformed) => malformed.message
      TooDeep(_) => "the formula is nested too deeply"
      TooManyAlternatives(_) => "too many alternatives: the formula or a part of it "
        + "multiplies out to more than {formula.max_written_alternatives}"
    }

    fail InvalidPackage { problems: ["{annotation.place.text()}: {message}"] }
  }
}

// Returns none for a cost or a bound that's 0 at every size. No run goes through what that applies
// to, so it mustn't be blamed for one.
pub fn parse_unless_zero(annotation: Annotation) -> Formula? {
  claim if succeeds {
    parse(annotation) returns parsed and every sizes: Sizes {
      parsed.value(sizes) == if result is some(amount) { amount.value(sizes) } else { 0 }
    }
  }

  amount = parse(annotation)
  if amount.fits(formula.zero()) { none } else { amount }
}
