// The rules of counting: steps in sequence add, alternatives take the larger count, and loops
// multiply.
import big { Nat }
import ./formula { Formula }
import ./polynomial { Sizes }
import ./program { Site }

// A position in a list of nodes. A node only refers to earlier ones, and many may share one, as the
// callers of a function do.
pub type NodeId = Size

pub type Node =
  | nothing
  | site(Site)
  | sequence(first: NodeId, second: NodeId)
  | choice(first: NodeId, second: NodeId)
  | repeat(bound: Formula, body: NodeId)

// The most sites that a run of a node can pass through, for these sizes.
pub spec fn most_sites(nodes: [Node], id: Int, sizes: Sizes) -> Int {
  claim result >= 0
  decreases id

  if not 0 <= id < nodes.size { return 0 }
  match nodes[id] {
    :site(_) => 1
    :sequence(first, second) if first < id and second < id =>
      most_sites(nodes, first, sizes) + most_sites(nodes, second, sizes)
    :choice(first, second) if first < id and second < id =>
      max(most_sites(nodes, first, sizes), most_sites(nodes, second, sizes))
    :repeat(bound, body) if body < id => bound.value(sizes) * most_sites(nodes, body, sizes)
    else => 0
  }
}

pub spec fn is_cautious(nodes: [Node], counts: [Formula]) -> Bool {
  every id in 0..counts.size {
    every sizes: Sizes { most_sites(nodes, id, sizes) <= counts[id].value(sizes) }
  }
}

fn count_next(nodes: [Node], counts: [Formula]) -> Formula {
  proved require is_cautious(nodes, counts)
  claim every sizes: Sizes { most_sites(nodes, counts.size, sizes) <= result.value(sizes) }

  exact = match nodes[counts.size] {
    :nothing => formula.zero()
    :site(_) => formula.number(Nat.from_u64(1))
    :sequence(first, second) => counts[first].plus(counts[second])
    :choice(first, second) => (copy counts[first]).larger(counts[second])
    :repeat(bound, body) => bound.times(counts[body])
  }

  exact.simplified()
}

// Returns a formula for each node.
pub fn count_all(nodes: [Node]) -> List<Formula> {
  claim result.size == nodes.size and is_cautious(nodes, result)

  var counts = List<Formula>()
  while counts.size < nodes.size { counts.push(count_next(nodes, counts)) }

  counts
}
