// What the model keeps about some runs: the most sites on any of them, each site's part in that,
// and all that any of them comes to.
import ./samples { Label, Line }

// The powers of the sizes p and r.
pub data Term { p: Int = 0, r: Int = 0 }

// A number for each term. Each term's is taken from whichever run has the most of it.
pub data Cost { by_term: Map<Term, Int> = Map() }

pub fn cost(number: Int, term: Term = Term {}) -> Cost {
  if number == 0 { Cost {} } else { Cost { by_term: Map.of_pairs([(term, number)]) } }
}

pub fn Cost.of(self, term: Term = Term {}) -> Int { @by_term.get(term) else 0 }

pub fn Cost.plus(self, other: Cost) -> Cost {
  var sum = self
  for term, number in other.by_term { sum.by_term[term] = @of(term) + number }
  sum
}

fn Cost.larger(self, other: Cost) -> Cost {
  var either = self
  for term, number in other.by_term { either.by_term[term] = max(@of(term), number) }
  either
}

// This is exact because the factor has just one term.
fn Cost.times(self, factor: Int, by: Term) -> Cost {
  var product = Cost {}
  for term, number in @by_term {
    product = product.plus(cost(number * factor, Term { p: term.p + by.p, r: term.r + by.r }))
  }

  product
}

// What a run can come to, whatever the sizes are.
pub type Fact =
  | site(Line)
  | waived(Line)
  | unknown(Line)
  | stated(Line)
  | call(Line)
  | unbounded_loop(Line)
  | recursion(Line)
  | goto_loop(among: List<Label>)
  | repeated_site(Line)

// How often a site runs, and how many sites there are on the runs that go through it.
pub data Share { times: Cost = Cost {}, through: Cost = Cost {} }

pub data Tally { sites: Cost = Cost {}, shares: Map<Line, Share> = Map(), facts: Set<Fact> = Set() }

pub fn noting(fact: Fact) -> Tally { Tally { facts: Set.of([fact]) } }

pub fn one_site(line: Line) -> Tally {
  shares = Map.of_pairs([(line, Share { times: cost(1), through: cost(1) })])
  Tally { ..noting(:site(line)), sites: cost(1), shares }
}

pub fn Tally.plus(self, other: Tally) -> Tally {
  var shares = Map<Line, Share>()
  for line, share in @shares {
    shares[line] = Share { ..share, through: share.through.plus(other.sites) }
  }

  for line, share in other.shares {
    edit both = shares.get_or_insert(line, Share {})
    both.times = both.times.plus(share.times)
    both.through = both.through.larger(@sites.plus(share.through))
  }

  Tally { sites: @sites.plus(other.sites), shares, facts: @facts.union(other.facts) }
}

pub fn Tally.larger(self, other: Tally) -> Tally {
  var shares = @shares
  for line, share in other.shares {
    edit either = shares.get_or_insert(line, Share {})
    either.times = either.times.larger(share.times)
    either.through = either.through.larger(share.through)
  }

  Tally { sites: @sites.larger(other.sites), shares, facts: @facts.union(other.facts) }
}

pub fn Tally.times(self, factor: Int, by: Term = Term {}) -> Tally {
  if factor == 0 { return Tally { facts: @facts } }  // No run goes through these sites.

  var shares = Map<Line, Share>()
  for line, share in @shares {
    shares[line] = Share {
      times: share.times.times(factor, by),
      through: share.through.times(factor, by),
    }
  }

  Tally { sites: @sites.times(factor, by), shares, facts: @facts }
}

// Notes that these runs can be repeated without a bound, which only matters if they reach a site.
pub fn Tally.repeated_by(self, cause: Fact) -> Tally {
  var facts = @facts
  for fact in @facts {
    if fact is :site(line) { facts.extend([:repeated_site(line), cause]) }
  }

  Tally { ..self, facts }
}

// The spec gives no number for an order that has one of these.
pub fn Tally.has_allocating_cycle(self) -> Bool {
  @facts.any(fact => fact is :recursion(_) | :goto_loop(_))
}
