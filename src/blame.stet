// Finds the sites that are responsible for a count exceeding its budget. A site is responsible if
// the worst run through it is over the budget, in a term that the site adds to.
import graph
import ./count { Count, Node, NodeId }
import ./formula { Formula }
import ./program { Site }

// An entry point whose count doesn't fit its budget.
pub data Overrun { start: NodeId, budget: Formula }

// `times` is the most that the site can run for one order.
pub data Culprit { site: Site, times: Count }

// One site's part in a node.
type Share {
  times: Count,
  worst_run: Count,  // The node's count, if every choice that can lead to the site does.
}

fn children(node: Node) -> List<Int> {
  match node {
    :nothing | :site(_) => []
    :sequence(first, second) | :choice(first, second) => [first, second]
    :repeat(_, body) => [body]
  }
}

fn Share.beside(self, other: Count) -> Share {
  Share { times: @times, worst_run: @worst_run.plus(other) }
}

// The node has to be the site itself or lead to it, and `shares` has those of its children that do.
fn share_in(node: Node, counts: [Count], shares: Map<Int, Share>) -> Share {
  match node {
    :nothing => panic("an empty node leads to no site")
    :site(_) => Share { times: count.one(), worst_run: count.one() }
    :sequence(first, second) => {
      if not shares.has(first) { return shares[second].beside(counts[first]) }
      if not shares.has(second) { return shares[first].beside(counts[second]) }

      through_first = shares[first].worst_run.plus(counts[second])
      Share {
        times: shares[first].times.plus(shares[second].times),
        worst_run: through_first.larger(shares[second].worst_run.plus(counts[first])),
      }
    }
    :choice(first, second) => {
      if not shares.has(first) { return shares[second] }
      if not shares.has(second) { return shares[first] }

      Share {
        times: shares[first].times.larger(shares[second].times),
        worst_run: shares[first].worst_run.larger(shares[second].worst_run),
      }
    }
    :repeat(bound, body) => Share {
      times: shares[body].times.times(bound),
      worst_run: shares[body].worst_run.times(bound),
    }
  }
}

// Returns the share of one site in each of `ancestors`, which are in order.
fn shares_of(ancestors: [Int], nodes: [Node], counts: [Count]) -> Map<Int, Share> {
  var shares = Map<Int, Share>()
  for id in ancestors { shares[id] = share_in(nodes[id], counts, shares) }
  shares
}

// Returns the responsible sites for each overrun, in the order of the source.
pub fn culprits(nodes: [Node], counts: [Count], overruns: [Overrun]) -> List<List<Culprit>> {
  downward = graph.Graph.of(nodes, (edges, node) => edges.add_all(children(node)))
  is_involved = downward.reached(overruns.map(overrun => Int(overrun.start)))
  upward = downward.filter_edges((parent, _) => is_involved[parent]).reversed()

  var responsible = List.filled(overruns.size, List<Culprit>())
  var others = List.filled(overruns.size, List<Culprit>())
  for id, node in nodes {
    :site(site) = node else continue
    if not is_involved[id] { continue }

    shares = shares_of(upward.reachable([id]).map(found => Int(found)).sorted(), nodes, counts)
    for at, overrun in overruns {
      share = shares.get(overrun.start) else continue
      culprit = Culprit { site, times: share.times }
      if share.times.formula.adds_to_excess(share.worst_run.formula, overrun.budget) {
        responsible[at].push(culprit)
      } else if responsible[at].is_empty() {
        others[at].push(culprit)
      }
    }
  }

  // Merging alternatives can put a count over its budget when no single run is. Then every site
  // has a part in it.
  for at in 0..overruns.size {
    if responsible[at].is_empty() { swap(edit responsible[at], edit others[at]) }
    responsible[at].sort_by(culprit => culprit.site.place)
  }

  responsible
}
