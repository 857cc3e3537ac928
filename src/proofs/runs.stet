// Lemmas about what a run can reach, and how many sites it passes through.
part of runs

// A block has no more sites if none of its parts has.
pub proof fn compare_parts(block: Block, most: [Int], order: Order, limits: [Int], other: Order) {
  require every action in block.actions {
    action_sites(action, most, order) <= action_sites(action, limits, other)
  }

  require every next in block.next { sites_from(next, most) <= sites_from(next, limits) }
  claim block_sites(block, most, order) <= block_sites(block, limits, other)
}

pub proof fn one_more_step(blocks: [Block], from: Int, next: Int, to: Int) {
  require 0 <= from < blocks.size and 0 <= next < blocks.size
  require leads_to(blocks[from], next, :usual)
  claim if reaches(blocks, next, to, :usual) { reaches(blocks, from, to, :usual) }

  prove every steps: Steps {
    if reaches_within(blocks, next, to, :usual, steps.count) { reaches(blocks, from, to, :usual) }
  } by {
    longer = Steps { count: max(steps.count, 0) + 1 }
    prove reaches_within(blocks, from, to, :usual, longer.count)
  }
}

pub proof fn reaches_itself(blocks: [Block], id: Int) {
  require 0 <= id < blocks.size
  claim reaches(blocks, id, id, :usual)
}

// A run that can't come to a site passes through none.
pub proof fn no_sites(blocks: [Block], order: Order, depth: Int, id: Int) {
  claim if not can_allocate(blocks, id) { sites_from(id, most_sites(blocks, order, depth)) == 0 }
  decreases depth

  if depth > 0 and 0 <= id < blocks.size and not can_allocate(blocks, id) {
    most = most_sites(blocks, order, depth - 1)
    reaches_itself(blocks, id)
    prove every next in 0..blocks.size {
      if leads_to(blocks[id], next, :usual) { sites_from(next, most) == 0 }
    } by {
      prove every to in 0..blocks.size {
        if reaches(blocks, next, to, :usual) { reaches(blocks, id, to, :usual) }
      } by {
        one_more_step(blocks, id, next, to)
      }

      no_sites(blocks, order, depth - 1, next)
    }

    prove every action in blocks[id].actions { action_sites(action, most, order) == 0 }
  }
}

proof fn steps_never_climb(
  blocks: [Block],
  ranks: [Int],
  branches: Branches,
  from: Int,
  to: Int,
  steps: Int,
) {
  require never_climbs(blocks, ranks, branches), reaches_within(blocks, from, to, branches, steps)
  claim 0 <= from < blocks.size and 0 <= to < blocks.size and ranks[to] <= ranks[from]
  decreases steps

  if steps > 0 {
    prove every next in 0..blocks.size {
      if reaches_within(blocks, next, to, branches, steps - 1) {
        0 <= to < blocks.size and ranks[to] <= ranks[next]
      }
    } by {
      steps_never_climb(blocks, ranks, branches, next, to, steps - 1)
    }
  }
}

// What no step does, no run does.
pub proof fn runs_never_climb(blocks: [Block], ranks: [Int], branches: Branches) {
  require never_climbs(blocks, ranks, branches)
  claim every from in 0..blocks.size {
    every to in 0..blocks.size {
      if reaches(blocks, from, to, branches) { ranks[to] <= ranks[from] }
    }
  } by {
    prove every steps: Steps {
      if reaches_within(blocks, from, to, branches, steps.count) { ranks[to] <= ranks[from] }
    } by {
      steps_never_climb(blocks, ranks, branches, from, to, steps.count)
    }
  }
}
