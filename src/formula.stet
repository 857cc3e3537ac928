// A formula is the largest of some polynomials, as in 1 + max(asks, bids). Counts, loop bounds and
// budgets are all formulas.
import big { Nat }
import ./polynomial { Polynomial, Sizes, size_named }

// No alternative fits within another.
pub type Formula { pub readonly alternatives: List<Polynomial> } where alternatives.size > 0

pub spec fn largest(alternatives: [Polynomial], sizes: Sizes) -> Int {
  claim result >= 0
  claim every alternative in alternatives { alternative.value(sizes) <= result }
  claim alternatives.size == 0
    or any alternative in alternatives { alternative.value(sizes) == result }

  last = alternatives.last() else return 0
  max(largest(alternatives[..alternatives.size - 1], sizes), last.value(sizes))
}

pub spec fn Formula.value(self, sizes: Sizes) -> Int {
  claim result >= 0

  largest(@alternatives, sizes)
}

pub fn zero() -> Formula {
  claim every sizes: Sizes { result.value(sizes) == 0 }

  Formula { alternatives: [polynomial.zero()] }
}

pub fn number(value: Nat) -> Formula {
  claim every sizes: Sizes { result.value(sizes) == value.value() }

  Formula { alternatives: [polynomial.number(value)] }
}

pub fn named(name: Text) -> Formula {
  claim every sizes: Sizes { result.value(sizes) == size_named(name, sizes) }

  Formula { alternatives: [polynomial.named(name)] }
}

// No alternative may fit within another.
pub fn largest_of(take alternatives: List<Polynomial>) -> Formula {
  claim every sizes: Sizes { result.value(sizes) == largest(old alternatives, sizes) }

  Formula { alternatives }
}

fn Formula.covers(self, count: Polynomial) -> Bool {
  claim if result {
    every sizes: Sizes { count.value(sizes) <= @value(sizes) }
  }

  @alternatives.any(alternative => count.fits(alternative))
}

// This tries every pair of alternatives, so it's only for comparing a count with its limit.
fn Formula.allows(self, count: Polynomial) -> Bool {
  claim if result {
    every sizes: Sizes { count.value(sizes) <= @value(sizes) }
  }

  if @covers(count) { return true }
  for at, first in @alternatives {
    if @alternatives[..at].any(second => count.fits_between(first, second)) { return true }
  }

  false
}

// Whether each alternative fits, term by term, within one of the limit's or between two of them.
pub fn Formula.fits(self, limit: Formula) -> Bool {
  claim if result {
    every sizes: Sizes { @value(sizes) <= limit.value(sizes) }
  }

  @alternatives.all(alternative => limit.allows(alternative))
}

// Whether this part of `total` has one of the terms in which `total` exceeds `limit`.
pub fn Formula.adds_to_excess(self, total: Formula, limit: Formula) -> Bool {
  for alternative in total.alternatives {
    if limit.allows(alternative) { continue }
    for allowed in limit.alternatives {
      excess = (copy alternative).excess_over(allowed)
      if @alternatives.any(part => part.shares_term_with(excess)) { return true }
    }
  }

  false
}

fn Formula.include(edit self, added: Polynomial) {
  claim every sizes: Sizes {
    @value(sizes) == max((old self).value(sizes), added.value(sizes))
  }

  if @covers(added) { return }
  var kept = @alternatives.filter(alternative => not alternative.fits(added))
  kept.push(added)
  @alternatives = kept
}

pub fn Formula.larger(take self, other: Formula) -> Formula {
  claim every sizes: Sizes {
    result.value(sizes) == max((old self).value(sizes), other.value(sizes))
  }

  var either = self
  for alternative in other.alternatives { either.include(alternative) }

  either
}

pub type Operator = plus | times

pub spec fn Operator.value(self, left: Int, right: Int) -> Int {
  match self {
    :plus => left + right
    :times => left * right
  }
}

fn Operator.apply(self, left: Polynomial, right: Polynomial) -> Polynomial {
  claim every sizes: Sizes {
    result.value(sizes) == @value(left.value(sizes), right.value(sizes))
  }

  match self {
    :plus => left.plus(right)
    :times => left.times(right)
  }
}

// Joins each of these alternatives with each of the other's, and drops none.
pub fn Formula.pairs(self, operator: Operator, other: Formula) -> List<Polynomial> {
  claim every sizes: Sizes {
    largest(result, sizes) == operator.value(@value(sizes), other.value(sizes))
  }

  @alternatives.flat_map(left => other.alternatives.map(right => operator.apply(left, right)))
}

pub fn Formula.shifted(self, amount: Polynomial) -> Formula {
  claim every sizes: Sizes { result.value(sizes) == @value(sizes) + amount.value(sizes) }

  Formula { alternatives: @alternatives.map(alternative => alternative.plus(amount)) }
}

pub fn Formula.plus(self, other: Formula) -> Formula {
  claim every sizes: Sizes { result.value(sizes) == @value(sizes) + other.value(sizes) }

  var sum = @shifted(other.alternatives[0])
  for at in 1..other.alternatives.size {
    invariant every sizes: Sizes {
      sum.value(sizes) == @value(sizes) + largest(other.alternatives[..at], sizes)
    }

    sum = sum.larger(@shifted(other.alternatives[at]))
  }

  sum
}

fn Formula.scaled(self, factor: Polynomial) -> Formula {
  claim every sizes: Sizes { result.value(sizes) == @value(sizes) * factor.value(sizes) }

  var product = zero()
  for done, alternative in @alternatives {
    invariant every sizes: Sizes {
      product.value(sizes) == largest(@alternatives[..done], sizes) * factor.value(sizes)
    }

    product.include(alternative.times(factor))
  }

  product
}

pub fn Formula.times(self, other: Formula) -> Formula {
  claim every sizes: Sizes { result.value(sizes) == @value(sizes) * other.value(sizes) }

  var product = zero()
  for done, alternative in other.alternatives {
    invariant every sizes: Sizes {
      product.value(sizes) == @value(sizes) * largest(other.alternatives[..done], sizes)
    }

    product = product.larger(@scaled(alternative))
  }

  product
}

// What all the alternatives have in common is written once, before the max.
pub fn Formula.text(self) -> Text {
  var common = @alternatives[0]
  if @alternatives.size == 1 { return common.text() }

  for alternative in @alternatives {
    unshared = (copy common).excess_over(alternative)
    common = common.excess_over(unshared)
  }

  rests = @alternatives.map(alternative => alternative.excess_over(common).text()).sorted()
  choice = "max({rests.join(", ")})"
  if common.is_zero() { choice } else { "{common.text()} + {choice}" }
}
