// A formula is the largest of some polynomials, as in 1 + max(asks, bids). Counts, loop bounds and
// budgets are all formulas.
import big { Nat }
import ./polynomial { Polynomial, Sizes, size_named }

// The limit for a budget, a bound or a cost. Each max that's added or multiplied in can double its
// alternatives, so a sum, a product or `largest_among` fails as soon as it finds more than this.
pub const max_written_alternatives = 256

pub data TooManyAlternatives {}

// No alternative fits within another.
pub type Formula { pub readonly alternatives: List<Polynomial> } where alternatives.size > 0

pub spec fn largest(alternatives: [Polynomial], sizes: Sizes) -> Int {
  claim result >= 0
  claim every alternative in alternatives { alternative.value(sizes) <= result }
  claim alternatives.size == 0
    or any alternative in alternatives { alternative.value(sizes) == result }

  last = alternatives.last() else return 0
  max(largest(alternatives[..alternatives.size - 1], sizes), last.value(sizes))
}

pub spec fn Formula.value(self, sizes: Sizes) -> Int {
  claim result >= 0

  largest(@alternatives, sizes)
}

pub fn zero() -> Formula {
  claim every sizes: Sizes { result.value(sizes) == 0 }

  Formula { alternatives: [polynomial.zero()] }
}

pub fn number(value: Nat) -> Formula {
  claim every sizes: Sizes { result.value(sizes) == value.value() }

  Formula { alternatives: [polynomial.number(value)] }
}

pub fn named(name: Text) -> Formula {
  claim every sizes: Sizes { result.value(sizes) == size_named(name, sizes) }

  Formula { alternatives: [polynomial.named(name)] }
}

// No alternative may fit within another.
pub fn largest_of(take alternatives: List<Polynomial>) -> Formula {
  claim every sizes: Sizes { result.value(sizes) == largest(old alternatives, sizes) }

  Formula { alternatives }
}

fn Formula.covers(self, count: Polynomial) -> Bool {
  claim if result {
    every sizes: Sizes { count.value(sizes) <= @value(sizes) }
  }

  @alternatives.any(alternative => count.fits(alternative))
}

// This tries every pair of alternatives, so it's only for comparing a count with its limit.
fn Formula.allows(self, count: Polynomial) -> Bool {
  claim if result {
    every sizes: Sizes { count.value(sizes) <= @value(sizes) }
  }

  if @covers(count) { return true }
  for at, first in @alternatives {
    if @alternatives[..at].any(second => count.fits_between(first, second)) { return true }
  }

  false
}

// Whether each alternative fits, term by term, within one of the limit's or between two of them.
pub fn Formula.fits(self, limit: Formula) -> Bool {
  claim if result {
    every sizes: Sizes { @value(sizes) <= limit.value(sizes) }
  }

  @alternatives.all(alternative => limit.allows(alternative))
}

// Whether this part of `total` has one of the terms in which `total` exceeds `limit`. There's an
// excess over each of the limit's alternatives, and one that holds all of another and more is
// disregarded.
pub fn Formula.adds_to_excess(self, total: Formula, limit: Formula) -> Bool {
  for alternative in total.alternatives {
    if limit.allows(alternative) { continue }
    excesses = limit.alternatives.map(allowed => (copy alternative).excess_over(allowed))
    for excess in excesses {
      if not @alternatives.any(part => part.shares_term_with(excess)) { continue }
      if not excesses.any(other => other.fits(excess) and not excess.fits(other)) { return true }
    }
  }

  false
}

fn Formula.include(edit self, added: Polynomial) {
  claim every sizes: Sizes {
    @value(sizes) == max((old self).value(sizes), added.value(sizes))
  }

  if @covers(added) { return }
  var kept = replace(edit @alternatives, [added])
  kept.retain(alternative => not alternative.fits(added))
  @alternatives.append(kept)
}

pub fn Formula.larger(take self, other: Formula) -> Formula {
  claim every sizes: Sizes {
    result.value(sizes) == max((old self).value(sizes), other.value(sizes))
  }

  var either = self
  for alternative in other.alternatives { either.include(alternative) }

  either
}

pub type Operator = plus | times

pub spec fn Operator.value(self, left: Int, right: Int) -> Int {
  match self {
    :plus => left + right
    :times => left * right
  }
}

fn Operator.apply(self, left: Polynomial, right: Polynomial) -> Polynomial {
  claim every sizes: Sizes {
    result.value(sizes) == @value(left.value(sizes), right.value(sizes))
  }

  match self {
    :plus => left.plus(right)
    :times => left.times(right)
  }
}

// Joins each of these alternatives with each of the other's, and drops none.
pub fn Formula.pairs(self, operator: Operator, other: Formula) -> List<Polynomial> {
  claim every sizes: Sizes {
    largest(result, sizes) == operator.value(@value(sizes), other.value(sizes))
  }

  @alternatives.flat_map(left => other.alternatives.map(right => operator.apply(left, right)))
}

pub fn Formula.shifted(self, amount: Polynomial) -> Formula {
  claim every sizes: Sizes { result.value(sizes) == @value(sizes) + amount.value(sizes) }

  Formula { alternatives: @alternatives.map(alternative => alternative.plus(amount)) }
}

// Sorts as the number does.
fn sort_key(weight: Nat) -> (Size, List<u64>) { (weight.limbs.size, weight.limbs.reversed()) }

// Alternatives have to come heaviest first. Then none can replace an earlier one, so once there are
// too many, there's no need to work out the rest.
fn Formula.include_lighter(edit self, added: Polynomial) {
  claim every sizes: Sizes {
    @value(sizes) == max((old self).value(sizes), added.value(sizes))
  }

  @include(added)
  if @alternatives.size > max_written_alternatives { fail TooManyAlternatives {} }
}

pub fn largest_among(parts: [Formula]) -> Formula {
  claim if succeeds {
    every sizes: Sizes {
      (every part in parts { part.value(sizes) <= result.value(sizes) })
        and (result.value(sizes) == 0
          or any part in parts { part.value(sizes) == result.value(sizes) })
    }
  }

  var candidates = parts.flat_map(part => copy part.alternatives)
  candidates.sort_by(candidate => sort_key(candidate.weight()))
  candidates.reverse()
  prove every part in parts {
    every alternative in part.alternatives { candidates.has(alternative) }
  }

  prove every candidate in candidates {
    any part in parts { part.alternatives.has(candidate) }
  }

  var either = zero()
  for done, candidate in candidates {
    invariant every sizes: Sizes { either.value(sizes) == largest(candidates[..done], sizes) }

    either.include_lighter(candidate)
  }

  either
}

// Returns the positions of each pair of alternatives, starting with the pair that's heaviest once
// it's joined.
fn Operator.heaviest_first(self, lefts: [Polynomial], rights: [Polynomial]) -> List<(Size, Size)> {
  claim every left in 0..lefts.size {
    every right in 0..rights.size { result.has((left, right)) }
  }

  var positions = List<(Size, Size)>()
  for left in 0..lefts.size {
    for right in 0..rights.size { positions.push((left, right)) }
  }

  left_weights = lefts.map(alternative => alternative.weight())
  right_weights = rights.map(alternative => alternative.weight())
  positions.sort_by(((left, right)) => sort_key(match self {
    :plus => left_weights[left].add(right_weights[right])
    :times => left_weights[left].mul(right_weights[right])
  }))

  positions.reversed()
}

fn Formula.joined(self, operator: Operator, other: Formula) -> Formula {
  claim if succeeds {
    every sizes: Sizes {
      result.value(sizes) == operator.value(@value(sizes), other.value(sizes))
    }
  }

  var total = zero()
  positions = operator.heaviest_first(@alternatives, other.alternatives)
  for done, (left, right) in positions {
    invariant every sizes: Sizes {
      total.value(sizes) <= operator.value(@value(sizes), other.value(sizes))
    }

    invariant every pair in positions[..done] {
      pair.0 < @alternatives.size and pair.1 < other.alternatives.size and every sizes: Sizes {
        total.value(sizes) >= operator.value(
          @alternatives[pair.0].value(sizes),
          other.alternatives[pair.1].value(sizes),
        )
      }
    }

    total.include_lighter(operator.apply(@alternatives[left], other.alternatives[right]))
  }

  total
}

pub fn Formula.plus(self, other: Formula) -> Formula {
  claim if succeeds {
    every sizes: Sizes { result.value(sizes) == @value(sizes) + other.value(sizes) }
  }

  if other.alternatives is [only] { @shifted(only) } else { @joined(:plus, other) }
}

pub fn Formula.times(self, other: Formula) -> Formula {
  claim if succeeds {
    every sizes: Sizes { result.value(sizes) == @value(sizes) * other.value(sizes) }
  }

  @joined(:times, other)
}

// What all the alternatives have in common is written once, before the max.
pub fn Formula.text(self) -> Text {
  var common = @alternatives[0]
  if @alternatives.size == 1 { return common.text() }

  for alternative in @alternatives {
    unshared = (copy common).excess_over(alternative)
    common = common.excess_over(unshared)
  }

  rests = @alternatives.map(alternative => alternative.excess_over(common).text()).sorted()
  choice = "max({rests.join(", ")})"
  if common.is_zero() { choice } else { "{common.text()} + {choice}" }
}
