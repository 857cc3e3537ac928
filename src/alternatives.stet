// Two ways to shorten a count's alternatives: dropping those that it doesn't need, and merging
// them.
import big { Nat }
import ./coefficients { Table }
import ./formula { largest }
import ./polynomial { Polynomial, Sizes }

fn sum_of_squares(alternative: Polynomial) -> Nat {
  var sum = Nat.zero()
  for term in alternative.terms { sum = sum.add(term.coefficient.mul(term.coefficient)) }
  sum
}

// In this order, an alternative that fits between two others comes after at least one of them.
fn sort_outermost_first(edit alternatives: List<Polynomial>) {
  claim alternatives.size == old alternatives.size
  claim every sizes: Sizes {
    largest(alternatives, sizes) == largest(old alternatives, sizes)
  }

  spec before = alternatives
  var measured = List<(Nat, Polynomial)>()
  for done, alternative in take replace(edit alternatives, []) {
    invariant measured.size == done and every at in 0..done { measured[at].1 == before[at] }

    measured.push((sum_of_squares(alternative), alternative))
  }

  measured.sort_with((left, right) => left.0.compare(right.0) > 0)
  spec sorted = measured

  for done, (_, alternative) in take measured {
    invariant alternatives.size == done and every at in 0..done { alternatives[at] == sorted[at].1 }

    alternatives.push(alternative)
  }

  prove every alternative in alternatives { before.has(alternative) }
}

fn is_needless(alternatives: [Polynomial], at: Size, table: Table) -> Bool {
  require at < alternatives.size

  // Whenever it's the largest, so is an earlier one.
  claim if result {
    every sizes: Sizes {
      alternatives[at].value(sizes) <= largest(alternatives[..at], sizes)
        or alternatives[at].value(sizes) < largest(alternatives, sizes)
    }
  }

  own = alternatives[at]
  table.any_pair_around(at, (first, second) => {
    if first == second { return own.fits(alternatives[first]) }
    own.fits_between(alternatives[first], alternatives[second])
  })
}

// Returns the alternatives that fit within no weighted average of two others, or none if there are
// more than `most`. The two may be ones that are dropped as well: in the sum of 3*max(a, b) and
// 2*max(c, d), no two that are kept cover 2*a + b + c + d. This reorders the list.
pub fn needed(edit alternatives: List<Polynomial>, most: Size) -> List<Polynomial>? {
  claim alternatives.size == old alternatives.size
  claim every sizes: Sizes {
    largest(alternatives, sizes) == largest(old alternatives, sizes)
  }

  claim if result is some(kept) {
    kept.size <= most
      and every sizes: Sizes { largest(kept, sizes) == largest(alternatives, sizes) }
  }

  sort_outermost_first(edit alternatives)
  table = Table.new(alternatives)
  var kept = List<Polynomial>()
  for at, alternative in alternatives {
    invariant every sizes: Sizes {
      largest(kept, sizes) <= largest(alternatives[..at], sizes)
        and (largest(kept, sizes) == largest(alternatives[..at], sizes)
          or largest(alternatives[..at], sizes) < largest(alternatives, sizes))
    }

    if is_needless(alternatives, at, table) { continue }
    if kept.size == most { return none }
    kept.push(alternative)
  }

  kept
}

// Returns one alternative that has the largest coefficient for each term.
pub fn merged(alternatives: [Polynomial]) -> Polynomial {
  claim every sizes: Sizes { result.value(sizes) >= largest(alternatives, sizes) }

  var all = polynomial.zero()
  for alternative in alternatives { all = all.plus(alternative.excess_over(all)) }

  all
}
