// What a run of a program's blocks can do. Only claims use this. Apart from the parser of formulas,
// it shares no helper with the code that they're about, so that one slip can't change both.
part proofs/runs

import ./annotation
import ./polynomial { Sizes }
import ./program { Action, Annotation, Block, Branches, Loop }

// Whether an action runs this block.
pub spec fn enters(action: Action, target: Int, branches: Branches) -> Bool {
  match action {
    :call(_, body) | :evaluate(body) | :repeat(_, body) => body == target
    :rare(body) => body == target and branches is :with_rare
    :allocate(_) | :waived(_) | :call_unknown(_) | :call_stated(_) | :jump_back(_) => false
  }
}

pub spec fn leads_to(block: Block, target: Int, branches: Branches) -> Bool {
  any next in block.next { next == target }
    or any action in block.actions { enters(action, target, branches) }
}

pub spec data Steps { count: Int }

spec fn reaches_within(
  blocks: [Block],
  from: Int,
  to: Int,
  branches: Branches,
  steps: Int,
) -> Bool {
  decreases steps

  if not 0 <= from < blocks.size { return false }
  if steps <= 0 { return from == to }
  any next in 0..blocks.size {
    leads_to(blocks[from], next, branches) and reaches_within(blocks, next, to, branches, steps - 1)
  }
}

// Whether a run that starts at one block can come to another, or they're the same.
pub spec fn reaches(blocks: [Block], from: Int, to: Int, branches: Branches) -> Bool {
  any steps: Steps { reaches_within(blocks, from, to, branches, steps.count) }
}

// How many sites a call with this cost counts as. A package that has a malformed one is refused.
pub spec fn stated_sites(cost: Annotation, sizes: Sizes) -> Int {
  claim result >= 0

  if annotation.parse(cost) returns formula { formula.value(sizes) } else { 0 }
}

// A call with a stated cost is taken for a site, unless that cost is always 0. A waived site isn't.
pub spec fn is_site(action: Action) -> Bool {
  opaque

  match action {
    :allocate(_) => true
    :call_stated(stated) => any sizes: Sizes { stated_sites(stated.cost, sizes) > 0 }
    else => false
  }
}

pub spec fn has_site(block: Block) -> Bool {
  any action in block.actions { is_site(action) }
}

// Whether an ordinary order that starts at this block can come to a site.
pub spec fn can_allocate(blocks: [Block], from: Int) -> Bool {
  any id, block in blocks { has_site(block) and reaches(blocks, from, id, :usual) }
}

// Whether an action is a site, or runs a block that can come to one.
pub spec fn allocates(blocks: [Block], action: Action) -> Bool {
  is_site(action) or any target in 0..blocks.size {
    enters(action, target, :usual) and can_allocate(blocks, target)
  }
}

// Whether an ordinary order can come back to this block, as it can by recursion or a goto.
pub spec fn can_come_back(blocks: [Block], id: Int) -> Bool {
  0 <= id < blocks.size and any next in 0..blocks.size {
    leads_to(blocks[id], next, :usual) and reaches(blocks, next, id, :usual)
  }
}

// Whether an action of this block isn't an unknown call with no stated cost, and doesn't allocate
// without a bound.
pub spec fn has_known_cost(blocks: [Block], id: Int, action: Action) -> Bool {
  is_unbounded =
    can_come_back(blocks, id) or (action is :repeat(header, _) and header.bound is none)
  action is not :call_unknown(_) and not (is_unbounded and allocates(blocks, action))
}

// An ordinary order. A loop with a valid bound goes round that many times, and any other `laps`
// times.
pub spec data Order { sizes: Sizes, laps: Int }

pub spec fn iterations(header: Loop, order: Order) -> Int {
  claim result >= 0

  if header.bound is some(bound) and annotation.parse(bound) returns formula {
    formula.value(order.sizes)
  } else {
    max(order.laps, 0)
  }
}

pub spec fn has_valid_formulas(blocks: [Block]) -> Bool {
  every block in blocks {
    every action in block.actions {
      match action {
        :repeat(header, _) => if header.bound is some(bound) { annotation.parse(bound) succeeds }
        :call_stated(stated) => annotation.parse(stated.cost) succeeds
        else => true
      }
    }
  }
}

// In these functions, `most` has the most sites on a run from each block.
pub spec fn sites_from(id: Int, most: [Int]) -> Int { max(most.get(id) else 0, 0) }

pub spec fn action_sites(action: Action, most: [Int], order: Order) -> Int {
  claim result >= 0

  match action {
    :allocate(_) => 1
    :call_stated(stated) => stated_sites(stated.cost, order.sizes)
    :call(_, body) | :evaluate(body) => sites_from(body, most)
    :repeat(header, body) => iterations(header, order) * sites_from(body, most)
    :waived(_) | :call_unknown(_) | :rare(_) | :jump_back(_) => 0
  }
}

pub spec fn worst_of(ids: [Size], most: [Int]) -> Int {
  claim result >= 0
  claim every id in ids { sites_from(id, most) <= result }
  claim result == 0 or any id in ids { sites_from(id, most) == result }

  last = ids.last() else return 0
  max(worst_of(ids[..ids.size - 1], most), sites_from(last, most))
}

pub spec fn block_sites(block: Block, most: [Int], order: Order) -> Int {
  block.actions.sum(action => action_sites(action, most, order)) + worst_of(block.next, most)
}

// For each block, the most sites on a run from there that goes no more than `depth` blocks deep.
// Every run has some depth, however often it recurses or jumps back.
pub spec fn most_sites(blocks: [Block], order: Order, depth: Int) -> [Int] {
  claim result.size == blocks.size
  decreases depth

  if depth <= 0 { return blocks.map(_ => 0) }
  most = most_sites(blocks, order, depth - 1)
  blocks.map(block => block_sites(block, most, order))
}

// Whether no step leads from a block to one of a higher rank.
pub spec fn never_climbs(blocks: [Block], ranks: [Int], branches: Branches) -> Bool {
  ranks.size == blocks.size and every from in 0..blocks.size {
    every to in 0..blocks.size {
      if leads_to(blocks[from], to, branches) { ranks[to] <= ranks[from] }
    }
  }
}
