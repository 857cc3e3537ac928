// Groups a graph's nodes into those that can all reach one another. The graph library does that,
// but has no proof of it, so the one thing that cautious counts rely on is checked here.
import ./links { Edge, Links }

pub type Components {
  pub readonly labels: List<Size>,  // The component of each node.
  pub readonly members: List<List<Size>>,
  pub readonly is_cycle: List<Bool>,
}
  claim @is_cycle.size == @members.size
  claim every label, ids in @members { @is_cycle[label] or ids.size == 1 }
  claim every id, label in @labels { label < @members.size and @members[label].has(id) }
  claim every label, ids in @members {
    every id in ids { id < @labels.size and @labels[id] == label }
  }

// An edge leads to an earlier component, or stays inside one that's marked as a cycle.
pub spec fn Components.allows(self, from: Int, to: Int) -> Bool {
  0 <= from < @labels.size
    and 0 <= to < @labels.size
    and @labels[to] <= @labels[from]
    and if @labels[to] == @labels[from] { @is_cycle[@labels[from]] }
}

fn members_of(labels: [Size], count: Size) -> List<List<Size>> {
  claim result.size == count
  claim every id, label in labels { label < count and result[label].has(id) }
  claim every label, ids in result {
    every id in ids { id < labels.size and labels[id] == label }
  }

  var members = List.filled(count, List<Size>())
  for id, label in labels { members[label].push(id) }
  members
}

pub fn Components.new(links: Links, edges: [Edge]) -> Components {
  claim result.labels.size == links.graph.node_count
  claim every edge in edges { result.allows(edge.0, edge.1) }

  found = links.graph.strongly_connected_components()
  labels = found.labels.map(label => Size(label))
  members = members_of(labels, found.count)
  var is_cycle = members.map(ids => ids.size != 1)
  for (from, to) in edges {
    if labels[to] > labels[from] { panic("a component comes after those that it leads to") }
    if labels[to] == labels[from] { is_cycle[labels[from]] = true }
  }

  Components { labels, members, is_cycle }
}
