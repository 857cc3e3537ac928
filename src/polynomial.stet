// Polynomials over named sizes, such as 2 + 3*fills. Sizes and coefficients are whole numbers of
// any size, so nothing is negative, rounded or wrapped.
import big { Nat }

// A value for each named size. A name that's left out stands for zero.
pub type Sizes = Map<Text, Size>

// The names are sorted, and a square has the same name twice.
pub data Term { coefficient: Nat, names: List<Text> }

// No two terms have the same names, and no coefficient is zero.
pub type Polynomial { pub readonly terms: List<Term> }

pub spec fn size_named(name: Text, sizes: Sizes) -> Int { sizes.get(name) else 0 }

pub spec fn product(names: [Text], sizes: Sizes) -> Int {
  claim result >= 0

  last = names.last() else return 1
  product(names[..names.size - 1], sizes) * size_named(last, sizes)
}

pub spec fn Term.value(self, sizes: Sizes) -> Int {
  claim result >= 0

  @coefficient.value() * product(@names, sizes)
}

pub spec fn Polynomial.value(self, sizes: Sizes) -> Int {
  claim result >= 0

  @terms.sum(term => term.value(sizes))
}

pub fn zero() -> Polynomial {
  claim every sizes: Sizes { result.value(sizes) == 0 }

  Polynomial { terms: [] }
}

pub fn number(value: Nat) -> Polynomial {
  claim every sizes: Sizes { result.value(sizes) == value.value() }

  if value.is_zero() { return zero() }
  Polynomial { terms: [Term { coefficient: value, names: [] }] }
}

pub fn named(take name: Text) -> Polynomial {
  claim every sizes: Sizes { result.value(sizes) == size_named(old name, sizes) }

  Polynomial { terms: [Term { coefficient: Nat.from_u64(1), names: [name] }] }
}

pub fn Polynomial.is_zero(self) -> Bool { @terms.is_empty() }

// The sum of the coefficients. A polynomial only fits within a heavier one, or itself.
pub fn Polynomial.weight(self) -> Nat {
  var sum = Nat.zero()
  for term in @terms { sum = sum.add(term.coefficient) }
  sum
}

fn Polynomial.add_term(edit self, term: Term) {
  claim every sizes: Sizes { @value(sizes) == (old self).value(sizes) + term.value(sizes) }

  if @terms.find_where(known => known.names == term.names) is some(at) {
    @terms[at].coefficient = @terms[at].coefficient.add(term.coefficient)
  } else {
    @terms.push(term)
  }
}

pub fn Polynomial.plus(take self, other: Polynomial) -> Polynomial {
  claim every sizes: Sizes {
    result.value(sizes) == (old self).value(sizes) + other.value(sizes)
  }

  var sum = self
  for term in other.terms { sum.add_term(term) }
  sum
}

proof fn factor_goes_anywhere(names: [Text], at: Int, name: Text, sizes: Sizes) {
  require 0 <= at <= names.size
  claim product(names[..at] + [name] + names[at..], sizes)
    == product(names, sizes) * size_named(name, sizes)
}

fn insert_name(edit names: List<Text>, name: Text) {
  claim every sizes: Sizes {
    product(names, sizes) == product(old names, sizes) * size_named(name, sizes)
  }

  spec before = names
  at = names.find_where(known => known > name) else names.size
  names.insert(at, name)
  prove every sizes: Sizes {
    product(names, sizes) == product(before, sizes) * size_named(name, sizes)
  } by {
    factor_goes_anywhere(before, at, name, sizes)
  }
}

fn merge_names(left: [Text], right: [Text]) -> List<Text> {
  claim every sizes: Sizes {
    product(result, sizes) == product(left, sizes) * product(right, sizes)
  }

  var names = copy left
  for name in right { insert_name(edit names, name) }

  names
}

fn Term.times(self, other: Term) -> Term {
  claim every sizes: Sizes { result.value(sizes) == @value(sizes) * other.value(sizes) }

  Term { coefficient: @coefficient.mul(other.coefficient), names: merge_names(@names, other.names) }
}

fn Polynomial.add_multiple(edit self, factor: Term, other: Polynomial) {
  claim every sizes: Sizes {
    @value(sizes) == (old self).value(sizes) + factor.value(sizes) * other.value(sizes)
  }

  for done, term in other.terms {
    invariant every sizes: Sizes {
      @value(sizes)
        == (old self).value(sizes)
          + factor.value(sizes) * other.terms[..done].sum(added => added.value(sizes))
    }

    @add_term(factor.times(term))
  }
}

pub fn Polynomial.times(self, other: Polynomial) -> Polynomial {
  claim every sizes: Sizes { result.value(sizes) == @value(sizes) * other.value(sizes) }

  var total = zero()
  for done, term in @terms {
    invariant every sizes: Sizes {
      total.value(sizes) == @terms[..done].sum(added => added.value(sizes)) * other.value(sizes)
    }

    total.add_multiple(term, other)
  }

  total
}

fn Polynomial.take_away(edit self, term: Term) {
  claim every sizes: Sizes { @value(sizes) >= (old self).value(sizes) - term.value(sizes) }

  at = @terms.find_where(known => known.names == term.names) else return
  if @terms[at].coefficient.checked_sub(term.coefficient) is some(left) and not left.is_zero() {
    @terms[at].coefficient = left
  } else {
    _ = @terms.remove(at)
  }
}

// Returns the terms that are larger here than in `limit`, each by how much.
pub fn Polynomial.excess_over(take self, limit: Polynomial) -> Polynomial {
  claim every sizes: Sizes {
    (old self).value(sizes) <= limit.value(sizes) + result.value(sizes)
  }

  var excess = self
  for term in limit.terms { excess.take_away(term) }
  excess
}

fn Polynomial.has_room_for(self, term: Term) -> Bool {
  @terms.any(own => own.names == term.names and own.coefficient.compare(term.coefficient) >= 0)
}

// Compares term by term, so it doesn't see that n is never more than n*n.
pub fn Polynomial.fits(self, limit: Polynomial) -> Bool {
  claim if result {
    every sizes: Sizes { @value(sizes) <= limit.value(sizes) }
  }

  // Most comparisons end at the first test, which is much quicker since it copies nothing.
  @terms.all(term => limit.has_room_for(term)) and @excess_over(limit).is_zero()
}

// Whether this fits the weighted average of two limits, which is never above the larger of them.
// The first has to have some weight, so the average is below the second whenever the first is.
fn Polynomial.fits_average(
  self,
  first: Polynomial,
  first_weight: Nat,
  second: Polynomial,
  second_weight: Nat,
) -> Bool {
  claim if result {
    every sizes: Sizes {
      @value(sizes) <= first.value(sizes) or @value(sizes) < second.value(sizes)
    }
  }

  var own = zero(), total = zero()
  own.add_multiple(Term { coefficient: first_weight.add(second_weight), names: [] }, self)
  total.add_multiple(Term { coefficient: first_weight, names: [] }, first)
  total.add_multiple(Term { coefficient: second_weight, names: [] }, second)
  not first_weight.is_zero() and own.excess_over(total).is_zero()
}

// Whether two limits make up for each other's shortfalls, as 2*a and 2*b do for a + b. Each term
// that the second is short of needs some weight on the first, so those are the weights to try.
pub fn Polynomial.fits_between(self, first: Polynomial, second: Polynomial) -> Bool {
  claim if result {
    every sizes: Sizes {
      @value(sizes) <= first.value(sizes) or @value(sizes) < second.value(sizes)
    }
  }

  if not @terms.all(term => first.has_room_for(term) or second.has_room_for(term)) { return false }

  spares = (copy first).excess_over(self)
  for shortfall in @excess_over(second).terms {
    spare = spares.terms.first_where(term => term.names == shortfall.names) else continue
    if @fits_average(first, shortfall.coefficient, second, spare.coefficient) { return true }
  }

  false
}

pub fn Polynomial.shares_term_with(self, other: Polynomial) -> Bool {
  @terms.any(term => other.terms.any(other_term => other_term.names == term.names))
}

fn Term.text(self) -> Text {
  if @names.is_empty() { return @coefficient.decimal() }
  names = @names.join("*")
  if @coefficient == Nat.from_u64(1) { names } else { "{@coefficient.decimal()}*{names}" }
}

// The terms come in order of degree, and then of name.
pub fn Polynomial.text(self) -> Text {
  if @is_zero() { return "0" }
  @terms.sorted_by(term => (term.names.size, copy term.names)).map(term => term.text()).join(" + ")
}
