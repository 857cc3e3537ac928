// Which blocks lead to which.
import ./components { Components }
import ./links { Edge, Links, Reached }
import ./program { Action, Block, BlockId, Branches }
import ./runs { enters, leads_to, never_climbs, reaches }

// The block that an action runs, if it's among these branches.
pub fn target_of(action: Action, branches: Branches) -> BlockId? {
  claim every target: Int {
    (result is some(found) and found == target) == enters(action, target, branches)
  }

  match action {
    :call(_, body) | :evaluate(body) | :repeat(_, body) => body
    :rare(body) => if branches is :with_rare { body } else { none }
    :allocate(_) | :waived(_) | :call_unknown(_) | :call_stated(_) | :jump_back(_) => none
  }
}

spec fn has_every_step(edges: [Edge], blocks: [Block], branches: Branches) -> Bool {
  every from in 0..blocks.size {
    every to: BlockId {
      if leads_to(blocks[from], to, branches) { edges.has((from, to)) }
    }
  }
}

fn targets_of(block: Block, branches: Branches) -> List<BlockId> {
  claim every to: BlockId {
    if leads_to(block, to, branches) { result.has(to) }
  }

  block.next + block.actions.filter_map(action => target_of(action, branches))
}

fn edges_of(blocks: [Block], branches: Branches) -> List<Edge> {
  claim has_every_step(result, blocks, branches)

  var edges = List<Edge>()
  for from, block in blocks {
    edges.append(targets_of(block, branches).map(to => (from, Int(to))))
  }

  edges
}

pub type Paths {
  pub readonly blocks: [Block],
  usual: Links,
  with_rare: Links,
  backward: Links,                      // The usual edges, turned round.
  pub readonly components: Components,  // Those of `usual`. Only recursion and goto make a cycle.
}
  claim @usual.graph.node_count == @blocks.size and has_every_step(@usual.edges, @blocks, :usual)
  claim @with_rare.graph.node_count == @blocks.size
    and has_every_step(@with_rare.edges, @blocks, :with_rare)
  claim @backward.graph.node_count == @blocks.size
  claim every edge in @usual.edges { @backward.edges.has((edge.1, edge.0)) }
  claim @components.labels.size == @blocks.size
  claim every from, block in @blocks {
    every to: BlockId {
      if leads_to(block, to, :usual) { @components.allows(from, to) }
    }
  }

pub fn Paths.new(blocks: [Block]) -> Paths {
  claim result.blocks == blocks

  edges = edges_of(blocks, :usual)
  usual = Links.new(blocks.size, edges)
  Paths {
    blocks,
    components: Components.new(usual, edges),
    usual,
    with_rare: Links.new(blocks.size, edges_of(blocks, :with_rare)),
    backward: Links.new(blocks.size, edges.map(edge => (edge.1, edge.0))),
  }
}

// Returns the blocks that a run can come to from any of `starts`.
pub fn Paths.reached(self, starts: [Int], branches: Branches) -> Reached {
  claim result.flags.size == @blocks.size
  claim every start in starts {
    every id in 0..@blocks.size {
      if reaches(@blocks, start, id, branches) { result.flags[id] }
    }
  }

  found = if branches is :usual { @usual.reached(starts) } else { @with_rare.reached(starts) }
  proof runs.runs_never_climb(@blocks, found.flags.map(flag => if flag { 0 } else { 1 }), branches)
  found
}

// Returns the blocks from which an ordinary order can come to any of `goals`.
pub fn Paths.reaching(self, goals: [Int]) -> Reached {
  claim result.flags.size == @blocks.size
  claim every goal in goals {
    every id in 0..@blocks.size {
      if reaches(@blocks, id, goal, :usual) { result.flags[id] }
    }
  }

  found = @backward.reached(goals)
  proof runs.runs_never_climb(@blocks, found.flags.map(flag => if flag { 1 } else { 0 }), :usual)
  found
}

pub fn Paths.component_of(self, block: BlockId) -> Size { @components.labels[block] }

pub fn Paths.is_on_cycle(self, block: BlockId) -> Bool {
  @components.is_cycle[@component_of(block)]
}

// No run goes on to a later component, so blocks that can reach each other are in the same one.
pub proof fn Paths.cycles_are_found(self) {
  claim every from in 0..@blocks.size {
    every to in 0..@blocks.size {
      if reaches(@blocks, from, to, :usual) { @components.labels[to] <= @components.labels[from] }
    }
  }

  runs.runs_never_climb(@blocks, @components.labels, :usual)
}
