// Finds what an entry point's count takes on the engineer's word: stated costs and waivers.
import ./program { Action, Block, StatedCall, UnknownCall, Waiver }
import ./reach { Reach, gather }
import ./runs { reaches }

// Those that an ordinary order can come to, in the order of the source.
pub data Trusted { stated_calls: List<StatedCall>, waivers: List<Waiver> }

// Every call with a stated cost that a run can come to is listed. It's left to `rare_calls` only if
// no ordinary order can.
pub spec fn Trusted.has_every_stated_call(
  self,
  rare_calls: [UnknownCall],
  blocks: [Block],
  start: Int,
) -> Bool {
  opaque

  every id, block in blocks {
    every action in block.actions {
      if action is :call_stated(stated) {
        (if reaches(blocks, start, id, :usual) { @stated_calls.has(stated) })
          and if reaches(blocks, start, id, :with_rare) {
            @stated_calls.has(stated) or rare_calls.has(stated.call)
          }
      }
    }
  }
}

pub spec fn Trusted.has_every_waiver(self, blocks: [Block], start: Int) -> Bool {
  opaque

  every id, block in blocks {
    every action in block.actions {
      if action is :waived(waiver) and reaches(blocks, start, id, :usual) { @waivers.has(waiver) }
    }
  }
}

fn stated_call_of(action: Action) -> StatedCall? {
  if action is :call_stated(stated) { stated } else { none }
}

fn waiver_of(action: Action) -> Waiver? {
  if action is :waived(waiver) { waiver } else { none }
}

pub fn Trusted.within(reached: Reach) -> Trusted {
  claim every action in reached.usual {
    if action is :call_stated(stated) { result.stated_calls.has(stated) }
  }

  claim result.has_every_waiver(reached.blocks, reached.start)

  stated_calls = gather(reached.usual, stated_call_of, stated => stated.call.place)

  // Several actions may have the same waiver, as those for a loop's own variable do.
  var waivers = gather(reached.usual, waiver_of, waiver => waiver.site.place)
  waivers.dedup()
  Trusted { stated_calls, waivers }
}
