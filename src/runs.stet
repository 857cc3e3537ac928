// What a run of a program's blocks can do. Only claims use this, and it shares no helper with the
// code that they're about, so that one slip can't change both.
import ./program { Action, Block, Branches }

// Whether an action runs this block.
pub spec fn enters(action: Action, target: Int, branches: Branches) -> Bool {
  match action {
    :call(_, body) | :evaluate(body) | :repeat(_, body) => body == target
    :rare(body) => body == target and branches is :with_rare
    :allocate(_) | :call_unknown(_) | :jump_back(_) => false
  }
}

pub spec fn leads_to(block: Block, target: Int, branches: Branches) -> Bool {
  any next in block.next { next == target }
    or any action in block.actions { enters(action, target, branches) }
}

spec data Steps { count: Int }

spec fn reaches_within(
  blocks: [Block],
  from: Int,
  to: Int,
  branches: Branches,
  steps: Int,
) -> Bool {
  decreases steps

  if not 0 <= from < blocks.size { return false }
  if steps <= 0 { return from == to }
  any next in 0..blocks.size {
    leads_to(blocks[from], next, branches) and reaches_within(blocks, next, to, branches, steps - 1)
  }
}

// Whether a run that starts at one block can come to another, or they're the same.
pub spec fn reaches(blocks: [Block], from: Int, to: Int, branches: Branches) -> Bool {
  any steps: Steps { reaches_within(blocks, from, to, branches, steps.count) }
}

pub spec fn has_site(block: Block) -> Bool {
  any action in block.actions { action is :allocate(_) }
}

// Whether an ordinary order that starts at this block can come to a site.
pub spec fn can_allocate(blocks: [Block], from: Int) -> Bool {
  any id, block in blocks { has_site(block) and reaches(blocks, from, id, :usual) }
}

// Whether an action is a site, or runs a block that can come to one.
pub spec fn allocates(blocks: [Block], action: Action) -> Bool {
  action is :allocate(_) or any target in 0..blocks.size {
    enters(action, target, :usual) and can_allocate(blocks, target)
  }
}

// Whether an ordinary order can come back to this block, as it can by recursion or a goto.
pub spec fn can_come_back(blocks: [Block], id: Int) -> Bool {
  0 <= id < blocks.size and any next in 0..blocks.size {
    leads_to(blocks[id], next, :usual) and reaches(blocks, next, id, :usual)
  }
}

// Whether no step leads from a block to one of a higher rank.
pub spec fn never_climbs(blocks: [Block], ranks: [Int], branches: Branches) -> Bool {
  ranks.size == blocks.size and every from in 0..blocks.size {
    every to in 0..blocks.size {
      if leads_to(blocks[from], to, branches) { ranks[to] <= ranks[from] }
    }
  }
}

proof fn steps_never_climb(
  blocks: [Block],
  ranks: [Int],
  branches: Branches,
  from: Int,
  to: Int,
  steps: Int,
) {
  require never_climbs(blocks, ranks, branches), reaches_within(blocks, from, to, branches, steps)
  claim 0 <= from < blocks.size and 0 <= to < blocks.size and ranks[to] <= ranks[from]
  decreases steps

  if steps > 0 {
    prove every next in 0..blocks.size {
      if reaches_within(blocks, next, to, branches, steps - 1) {
        0 <= to < blocks.size and ranks[to] <= ranks[next]
      }
    } by {
      steps_never_climb(blocks, ranks, branches, next, to, steps - 1)
    }
  }
}

// What no step does, no run does.
pub proof fn runs_never_climb(blocks: [Block], ranks: [Int], branches: Branches) {
  require never_climbs(blocks, ranks, branches)
  claim every from in 0..blocks.size {
    every to in 0..blocks.size {
      if reaches(blocks, from, to, branches) { ranks[to] <= ranks[from] }
    }
  } by {
    prove every steps: Steps {
      if reaches_within(blocks, from, to, branches, steps.count) { ranks[to] <= ranks[from] }
    } by {
      steps_never_climb(blocks, ranks, branches, from, to, steps.count)
    }
  }
}
