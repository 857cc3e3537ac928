// Turns blocks into the nodes that are counted. The nodes leave out rare branches, waived sites,
// and all that has no number: unknown calls with no stated cost, loops without a bound, and
// whatever recursion or a goto repeats.
part proofs/plan

import ./annotation
import ./count { Node, NodeId }
import ./paths { Paths }
import ./polynomial { Sizes }
import ./program { Action, Block, BlockId }
import ./runs { Order, action_sites, block_sites, leads_to, sites_from, worst_of }

// Everything that can't allocate shares the first node.
const nothing: NodeId = 0

pub type Plan {
  pub readonly nodes: List<Node>,
  pub readonly starts: List<NodeId>,  // The node for each block, and all that follows it.
}
  claim @nodes.size > 0 and @nodes[nothing] is :nothing
  claim every start in @starts { start < @nodes.size }

type Joining = in_sequence | as_alternatives

pub spec fn Plan.value(self, id: Int, sizes: Sizes) -> Int { count.most_sites(@nodes, id, sizes) }

// The most sites that the plan allows for a run from each block.
pub spec fn Plan.limits(self, sizes: Sizes) -> [Int] { @starts.map(start => @value(start, sizes)) }

spec fn Plan.only_adds_nodes_to(self, before: Plan) -> Bool {
  @starts == before.starts
    and @nodes.size >= before.nodes.size
    and (every sizes: Sizes { @limits(sizes) == before.limits(sizes) })
    and every id in 0..before.nodes.size {
      every sizes: Sizes { @value(id, sizes) == before.value(id, sizes) }
    }
}

fn Plan.add(edit self, take node: Node) -> NodeId {
  claim @nodes == old @nodes + [old node] and result == @nodes.size - 1
  claim @only_adds_nodes_to(old self)

  @nodes.push(node)
  @nodes.size - 1
}

// Joins halves, so that each part is only a few nodes below the result.
fn Plan.join(edit self, parts: [NodeId], joining: Joining) -> NodeId {
  proved require every part in parts { part < @nodes.size }
  claim @only_adds_nodes_to(old self) and result < @nodes.size
  claim if joining is :in_sequence {
    every sizes: Sizes {
      @value(result, sizes) >= parts.sum(part => (old self).value(part, sizes))
    }
  }

  claim every part in parts {
    every sizes: Sizes { @value(result, sizes) >= (old self).value(part, sizes) }
  }

  if parts.size <= 1 { return parts.first() else nothing }

  // Halves that are alike share a node, so a long run of one call takes only a few sums.
  half = parts.size / 2
  first = @join(parts[..half], joining)
  second = if parts[half..] == parts[..half] { first } else { @join(parts[half..], joining) }
  if first == nothing { return second }
  if second == nothing { return first }

  match joining {
    :in_sequence => @add(:sequence(first, second))
    :as_alternatives => if first == second { first } else { @add(:choice(first, second)) }
  }
}

fn Plan.add_action(edit self, action: Action) -> NodeId {
  claim @only_adds_nodes_to(old self)
  claim if succeeds {
    result < @nodes.size and every sizes: Sizes {
      @value(result, sizes)
        >= action_sites(action, (old self).limits(sizes), Order { sizes, laps: 0 })
    }
  }

  match action {
    :allocate(site) => @add(:site(site))
    :call_stated(stated) => {
      cost = annotation.parse_unless_zero(stated.cost) else return nothing
      once = @add(:site(stated.site()))
      @add(:repeat(cost, once))
    }
    :call(_, body) | :evaluate(body) => @starts[body]
    :repeat(header, body) => {
      bound = header.bound else return nothing
      if @starts[body] == nothing { return nothing }

      iterations = annotation.parse_unless_zero(bound) else return nothing
      @add(:repeat(iterations, @starts[body]))
    }
    :waived(_) | :call_unknown(_) | :rare(_) | :jump_back(_) => nothing
  }
}

// Returns a node for going on to any one of these blocks.
fn Plan.add_choice(edit self, ids: [BlockId]) -> NodeId {
  claim @only_adds_nodes_to(old self) and result < @nodes.size
  claim every sizes: Sizes {
    @value(result, sizes) >= worst_of(ids, (old self).limits(sizes))
  }

  @join(ids.map(id => @starts[id]), :as_alternatives)
}

fn Plan.add_block(edit self, block: Block) -> NodeId {
  claim @only_adds_nodes_to(old self)
  claim if succeeds {
    result < @nodes.size and every sizes: Sizes {
      @value(result, sizes)
        >= block_sites(block, (old self).limits(sizes), Order { sizes, laps: 0 })
    }
  }

  var parts = List<NodeId>()
  for done, action in block.actions {
    invariant @only_adds_nodes_to(old self) and parts.size == done
    invariant every at, part in parts {
      part < @nodes.size and every sizes: Sizes {
        @value(part, sizes)
          >= action_sites(block.actions[at], (old self).limits(sizes), Order { sizes, laps: 0 })
      }
    }

    parts.push(@add_action(action))
  }

  parts.push(@add_choice(block.next))
  @join(parts, :in_sequence)
}

// Any block of a cycle can reach all the others, so each is counted as the worst way out of it.
fn Plan.add_cycle(edit self, blocks: [Block], members: [BlockId]) -> NodeId {
  claim @only_adds_nodes_to(old self) and result < @nodes.size
  claim every member in members {
    member < blocks.size and every sizes: Sizes {
      @value(result, sizes) >= worst_of(blocks[member].next, (old self).limits(sizes))
    }
  }

  // The members' own starts are still `nothing`.
  @add_choice(members.flat_map(member => copy blocks[member].next))
}

// A malformed bound or cost is refused even if its loop or call is never counted.
fn check_formulas(blocks: [Block]) {
  claim if succeeds { runs.has_valid_formulas(blocks) }

  for block in blocks {
    for action in block.actions {
      if action is :repeat(header, _) and header.bound is some(bound) {
        _ = annotation.parse(bound)
      }

      if action is :call_stated(stated) { _ = annotation.parse(stated.cost) }
    }
  }
}

// A block's limit has room for its actions, and for the limit of any block that can come next.
// Loops without a bound are left out, and so are the actions of a block that's on a cycle.
pub spec fn covers(limits: [Int], paths: Paths, id: Int, sizes: Sizes) -> Bool {
  if not 0 <= id < paths.blocks.size { return false }

  block = paths.blocks[id]
  sites_from(id, limits)
    >= if paths.components.is_cycle[paths.components.labels[id]] {
      worst_of(block.next, limits)
    } else {
      block_sites(block, limits, Order { sizes, laps: 0 })
    }
}

spec fn Plan.covers_components(self, paths: Paths, count: Int) -> Bool {
  @starts.size == paths.blocks.size and every id, label in paths.components.labels {
    every sizes: Sizes {
      if label < count { covers(@limits(sizes), paths, id, sizes) }
    }
  }
}

fn Plan.set_starts(edit self, ids: [BlockId], start: NodeId) {
  proved require start < @nodes.size
  claim @nodes == old @nodes and @starts.size == old @starts.size
  claim every id in 0..@starts.size {
    @starts[id] == if ids.has(id) { start } else { (old @starts)[id] }
  }

  for id in ids { @starts[id] = start }
}

fn Plan.add_component(edit self, paths: Paths, component: Size) {
  proved require @covers_components(paths, component)
  claim if succeeds { @covers_components(paths, component + 1) }

  members = paths.components.members[component]
  start = if paths.components.is_cycle[component] {
    @add_cycle(paths.blocks, members)
  } else {
    @add_block(paths.blocks[members[0]])
  }

  spec before = self
  @set_starts(members, start)
  prove every id, label in paths.components.labels {
    every sizes: Sizes {
      @limits(sizes)[id]
        == if label == component {
          before.value(start, sizes)
        } else {
          (old self).limits(sizes)[id]
        }
    }
  }

  prove every id, label in paths.components.labels {
    every sizes: Sizes {
      if label < component or (label == component and not paths.components.is_cycle[component]) {
        covers(@limits(sizes), paths, id, sizes)
      }
    }
  } by {
    still_covers((old self).limits(sizes), @limits(sizes), paths, component, id, sizes)
  }

  prove every id, label in paths.components.labels {
    every sizes: Sizes {
      if label == component and paths.components.is_cycle[component] {
        covers(@limits(sizes), paths, id, sizes)
      }
    }
  } by {
    prove every next in paths.blocks[id].next { leads_to(paths.blocks[id], next, :usual) }
    prove every next in paths.blocks[id].next {
      sites_from(next, @limits(sizes)) <= before.value(start, sizes)
    }
  }
}

pub fn Plan.new(paths: Paths) -> Plan {
  claim if succeeds { runs.has_valid_formulas(paths.blocks) }
  claim if succeeds {
    result.starts.size == paths.blocks.size and every id in 0..paths.blocks.size {
      every sizes: Sizes { covers(result.limits(sizes), paths, id, sizes) }
    }
  }

  check_formulas(paths.blocks)

  // Each component comes after those that it leads to.
  var plan = Plan { nodes: [:nothing], starts: List.filled(paths.blocks.size, nothing) }
  for component in 0..paths.components.members.size { plan.add_component(paths, component) }

  plan
}
