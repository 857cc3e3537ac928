// What the orders of one entry point can come to, for the report's lists to be drawn from. No
// larger alternative or zero bound hides anything here.
import ./paths { Paths }
import ./program { Action, Block, BlockId, Place }
import ./runs { reaches }

// These are listed wherever an order comes to them. They're few, so Reach keeps no other actions.
pub fn is_always_listed(action: Action) -> Bool {
  action is :call_unknown(_) | :call_stated(_) | :waived(_)
}

pub type Reach {
  pub readonly blocks: [Block],
  pub readonly start: BlockId,
  pub readonly usual_ids: List<u32>,      // The blocks that an ordinary order can come to.
  pub readonly usual: List<read Action>,  // Their actions that are always listed.
  pub readonly rare: List<read Action>,   // Only a rare branch leads to these.
}
  claim every id in 0..@blocks.size {
    if reaches(@blocks, @start, id, :usual) {
      any found in @usual_ids { found == id }
    }
  }
  claim every id, block in @blocks {
    every action in block.actions {
      if is_always_listed(action) {
        (if reaches(@blocks, @start, id, :usual) { @usual.has(action) })
          and if reaches(@blocks, @start, id, :with_rare) {
            @usual.has(action) or @rare.has(action)
          }
      }
    }
  }

pub fn Reach.new(paths: Paths, start: BlockId) -> Reach {
  claim result.blocks == paths.blocks and result.start == start

  usual = paths.reached([start], :usual)
  rare_ids = paths.reached([start], :with_rare).ids.filter(id => not usual.flags[id])
  Reach {
    blocks: paths.blocks,
    start,
    usual_ids: usual.ids,
    usual: actions_in(paths.blocks, usual.ids, is_always_listed),
    rare: actions_in(paths.blocks, rare_ids, is_always_listed),
  }
}

pub fn actions_in(blocks: [Block], ids: [u32], is_wanted: fn(Action) -> Bool) -> List<read Action> {
  claim every id in ids {
    id < blocks.size and every action in blocks[id].actions {
      if is_wanted(action) { result.has(action) }
    }
  }

  var actions = List<read Action>()
  for id in ids {
    for action in blocks[id].actions {
      if is_wanted(action) { actions.push(action) }
    }
  }

  actions
}

// Returns what `pick` finds among some actions, in the order of the source.
pub inline fn gather<T: Equal + Copy>(
  actions: [read Action],
  pick: fn(Action) -> T?,
  place_of: fn(T) -> read Place,
) -> List<T> {
  var found = actions.filter_map(action => pick(action))
  found.sort_by(place_of)
  found
}
