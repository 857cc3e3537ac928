// A graph whose searches are proved to miss nothing.
import graph { Graph }

pub type Edge = (Int, Int)

pub type Links { pub readonly graph: Graph, pub readonly edges: ProofOnly<List<Edge>> }
  claim every edge in @edges {
    0 <= edge.0 < @graph.node_count
      and 0 <= edge.1 < @graph.node_count
      and @graph.has_edge(edge.0, u32.wrap(edge.1))
  }

pub fn Links.new(node_count: Size, edges: [Edge]) -> Links {
  claim result.graph.node_count == node_count and result.edges == edges

  graph = Graph.from_edges(node_count, edges) else panic("every edge joins two of the nodes")
  Links { graph, edges: proof_only(edges) }
}

// Some nodes, both as a list and as a flag for each node.
pub type Reached { pub readonly ids: List<u32>, pub readonly flags: List<Bool> }
  claim every id in @ids { id < @flags.size }
  claim every id, flag in @flags {
    if flag {
      any found in @ids { found == id }
    }
  }

pub fn Links.reached(self, starts: [Int]) -> Reached {
  claim result.flags.size == @graph.node_count
  claim every start in starts { 0 <= start < result.flags.size and result.flags[start] }
  claim every edge in @edges {
    if result.flags[edge.0] { result.flags[edge.1] }
  }

  var flags = List.filled(@graph.node_count, false)

  // allow(slow-guard): the search visits each start anyway
  ids = @graph.mark_reached(edit flags, starts, (_, _) => true)
  Reached { ids, flags }
}
