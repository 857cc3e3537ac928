// The rules of counting: steps in sequence add, alternatives take the larger count, and loops
// multiply.
import big { Nat }
import ./alternatives
import ./formula { Formula, largest }
import ./polynomial { Polynomial, Sizes }
import ./program { Site }

// Adding two counts pairs up their alternatives, so a run of branches could double them at each
// step. They're merged when more than this many are needed.
const max_before_merging = 32

// A formula that's kept short. That can raise it, which is why a budget isn't one of these.
pub type Count {
  pub readonly formula: Formula,
  pub readonly is_merged: Bool,  // Whether it was merged, or any count that went into it was.
}

pub spec fn Count.value(self, sizes: Sizes) -> Int { @formula.value(sizes) }

// A count is never too low, and is only too high if it says that it was merged.
pub spec fn Count.stands_for(self, exact: Int, sizes: Sizes) -> Bool {
  @value(sizes) >= exact and (@is_merged or @value(sizes) == exact)
}

pub fn one() -> Count {
  claim every sizes: Sizes { result.value(sizes) == 1 }

  Count { formula: formula.number(Nat.from_u64(1)), is_merged: false }
}

fn shortened(take candidates: List<Polynomial>, is_merged: Bool) -> Count {
  claim every sizes: Sizes { result.stands_for(largest(old candidates, sizes), sizes) }
  claim if is_merged { result.is_merged }

  if candidates.size == 1 {
    return Count { formula: formula.largest_of(candidates), is_merged }
  }

  if alternatives.needed(edit candidates, max_before_merging) is some(kept) {
    return Count { formula: formula.largest_of(kept), is_merged }
  }

  Count { formula: formula.largest_of([alternatives.merged(candidates)]), is_merged: true }
}

pub fn Count.plus(self, other: Count) -> Count {
  claim every sizes: Sizes { result.stands_for(@value(sizes) + other.value(sizes), sizes) }
  claim if @is_merged or other.is_merged { result.is_merged }

  // Adding the same to every alternative leaves them all needed.
  is_merged = @is_merged or other.is_merged
  if other.formula.alternatives is [only] {
    return Count { formula: @formula.shifted(only), is_merged }
  }

  if @formula.alternatives is [only] {
    return Count { formula: other.formula.shifted(only), is_merged }
  }

  shortened(@formula.pairs(:plus, other.formula), is_merged)
}

pub fn Count.larger(self, other: Count) -> Count {
  claim every sizes: Sizes {
    result.stands_for(max(@value(sizes), other.value(sizes)), sizes)
  }

  claim if @is_merged or other.is_merged { result.is_merged }

  // It takes three alternatives for one to be between others.
  is_merged = @is_merged or other.is_merged
  either = (copy @formula).larger(other.formula)
  if either.alternatives.size < 3 { return Count { formula: either, is_merged } }
  shortened(either.alternatives, is_merged)
}

pub fn Count.times(self, bound: Formula) -> Count {
  claim every sizes: Sizes { result.stands_for(bound.value(sizes) * @value(sizes), sizes) }
  claim if @is_merged { result.is_merged }

  shortened(bound.pairs(:times, @formula), @is_merged)
}

pub fn Count.fits(self, budget: Formula) -> Bool { @formula.fits(budget) }

pub fn Count.text(self) -> Text { @formula.text() }

// A position in a list of nodes. A node only refers to earlier ones, and many may share one, as the
// callers of a function do.
pub type NodeId = Size

pub type Node =
  | nothing
  | site(Site)
  | sequence(first: NodeId, second: NodeId)
  | choice(first: NodeId, second: NodeId)
  | repeat(bound: Formula, body: NodeId)

// The most sites that a run of a node can pass through, for these sizes.
pub spec fn most_sites(nodes: [Node], id: Int, sizes: Sizes) -> Int {
  claim result >= 0
  decreases id

  if not 0 <= id < nodes.size { return 0 }
  match nodes[id] {
    :site(_) => 1
    :sequence(first, second) if first < id and second < id =>
      most_sites(nodes, first, sizes) + most_sites(nodes, second, sizes)
    :choice(first, second) if first < id and second < id =>
      max(most_sites(nodes, first, sizes), most_sites(nodes, second, sizes))
    :repeat(bound, body) if body < id => bound.value(sizes) * most_sites(nodes, body, sizes)
    else => 0
  }
}

pub spec fn are_counts_of(nodes: [Node], counts: [Count]) -> Bool {
  every id in 0..counts.size {
    every sizes: Sizes { counts[id].stands_for(most_sites(nodes, id, sizes), sizes) }
  }
}

fn count_next(nodes: [Node], counts: [Count]) -> Count {
  proved require are_counts_of(nodes, counts)
  claim every sizes: Sizes {
    result.stands_for(most_sites(nodes, counts.size, sizes), sizes)
  }

  match nodes[counts.size] {
    :nothing => Count { formula: formula.zero(), is_merged: false }
    :site(_) => one()
    :sequence(first, second) => counts[first].plus(counts[second])
    :choice(first, second) => counts[first].larger(counts[second])
    :repeat(bound, body) => counts[body].times(bound)
  }
}

// Returns a count for each node.
pub fn count_all(nodes: [Node]) -> List<Count> {
  claim result.size == nodes.size and are_counts_of(nodes, result)

  var counts = List<Count>()
  while counts.size < nodes.size { counts.push(count_next(nodes, counts)) }

  counts
}
