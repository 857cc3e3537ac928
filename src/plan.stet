// Turns blocks into the nodes that are counted. The nodes leave out rare branches, and all that
// has no number: unknown calls, loops without a bound, and whatever recursion or a goto repeats.
import ./annotation
import ./count { Node, NodeId }
import ./formula
import ./paths { Paths }
import ./program { Action, Block, BlockId }

// Everything that can't allocate shares the first node.
const nothing: NodeId = 0

pub type Plan {
  pub readonly nodes: List<Node>,
  pub readonly starts: List<NodeId>,  // The node for each block, and all that follows it.
}

type Joining = in_sequence | as_alternatives

fn Plan.add(edit self, take node: Node) -> NodeId {
  @nodes.push(node)
  @nodes.size - 1
}

// Joins halves, so that each part is only a few nodes below the result.
fn Plan.join(edit self, parts: [NodeId], joining: Joining) -> NodeId {
  if parts.size <= 1 { return parts.first() else nothing }

  first = @join(parts[..parts.size / 2], joining)
  second = @join(parts[parts.size / 2..], joining)
  if first == nothing { return second }
  if second == nothing { return first }

  match joining {
    :in_sequence => @add(:sequence(first, second))
    :as_alternatives => if first == second { first } else { @add(:choice(first, second)) }
  }
}

fn Plan.add_action(edit self, action: Action) -> NodeId {
  match action {
    :allocate(site) => @add(:site(site))
    :call(_, body) | :evaluate(body) => @starts[body]
    :repeat(header, body) => {
      bound = header.bound else return nothing
      if @starts[body] == nothing { return nothing }

      // No run goes through a loop whose bound is zero, so its sites mustn't be blamed for one.
      iterations = annotation.parse(bound)
      if iterations.fits(formula.zero()) { return nothing }

      @add(:repeat(iterations, @starts[body]))
    }
    :call_unknown(_) | :rare(_) | :jump_back(_) => nothing
  }
}

fn Plan.add_block(edit self, block: Block) -> NodeId {
  var parts = List<NodeId>()
  for action in block.actions { parts.push(@add_action(action)) }

  parts.push(@join(block.next.map(next => @starts[next]), :as_alternatives))
  @join(parts, :in_sequence)
}

// Any block of a cycle can reach all the others, so each is counted as the worst way out of it.
fn Plan.add_cycle(edit self, blocks: [Block], members: [BlockId]) -> NodeId {
  // The members' own starts are still `nothing`.
  exits = members.flat_map(member => blocks[member].next.map(next => @starts[next]))
  @join(exits, :as_alternatives)
}

// A malformed bound is refused even if its loop is never counted.
fn check_bounds(blocks: [Block]) {
  for block in blocks {
    for action in block.actions {
      if action is :repeat(header, _) and header.bound is some(bound) {
        _ = annotation.parse(bound)
      }
    }
  }
}

pub fn Plan.new(blocks: [Block], paths: Paths) -> Plan {
  check_bounds(blocks)

  // Each component comes after those that it leads to.
  var plan = Plan { nodes: [:nothing], starts: List.filled(blocks.size, nothing) }
  for component in 0..paths.components.members.size {
    members = paths.components.members[component]
    start = if paths.is_on_cycle(members[0]) {
      plan.add_cycle(blocks, members)
    } else {
      plan.add_block(blocks[members[0]])
    }

    for member in members { plan.starts[member] = start }
  }

  plan
}
