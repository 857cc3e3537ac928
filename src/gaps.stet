// Finds the costs that a formula has no number for: unknown calls, and sites that can repeat
// without a bound. It goes by what can be reached, so no larger alternative or zero bound hides
// one.
import ./links { Reached }
import ./paths { Paths, target_of }
import ./program { Action, Block, BlockId, Place, Site, UnknownCall }
import ./runs { reaches }

pub table Repeater | description: Str {
  plain_loop       | "this loop has no //alloc:bound"
  recursion        | "this call is recursive"
  goto             | "this goto makes a loop"
}

pub data Repetition { place: Place, repeater: Repeater }

// Each list is in the order of the source.
pub data Gaps {
  unknown_calls: List<UnknownCall> = [],
  rare_unknown_calls: List<UnknownCall> = [],  // Only a rare branch leads to these.
  repetitions: List<Repetition> = [],
  unbounded_sites: List<Site> = [],  // The sites that those repeat.
}

// Every unknown call that a run can come to is listed. It's only among the rare ones if no ordinary
// order can.
pub spec fn Gaps.has_every_unknown_call(self, blocks: [Block], start: Int) -> Bool {
  every id, block in blocks {
    every action in block.actions {
      if action is :call_unknown(call) {
        (if reaches(blocks, start, id, :usual) { @unknown_calls.has(call) })
          and if reaches(blocks, start, id, :with_rare) {
            @unknown_calls.has(call) or @rare_unknown_calls.has(call)
          }
      }
    }
  }
}

// What's worked out once for all of a package's entry points.
pub type Finder {
  pub readonly paths: read Paths,
  reaches_site: List<Bool>,
  cycle_allocates: List<Bool>,  // For each component, whether it's a cycle that repeats a site.
}

fn may_allocate(action: Action, reaches_site: [Bool]) -> Bool {
  action is :allocate(_) or (target_of(action, :usual) is some(target) and reaches_site[target])
}

pub fn Finder.new(paths: Paths) -> Finder {
  var with_site = List<Int>()
  for id, block in paths.blocks {
    if block.actions.any(action => action is :allocate(_)) { with_site.push(id) }
  }

  reaches_site = paths.reaching(with_site).flags
  var cycle_allocates = List.filled(paths.components.count, false)
  for id, block in paths.blocks {
    if paths.is_on_cycle(id) and block.actions.any(action => may_allocate(action, reaches_site)) {
      cycle_allocates[paths.component_of(id)] = true
    }
  }

  Finder { paths, reaches_site, cycle_allocates }
}

fn Finder.is_on_allocating_cycle(self, block: BlockId) -> Bool {
  @cycle_allocates[@paths.component_of(block)]
}

// Returns how an action in this block repeats some site without a bound, if it does.
fn Finder.repetition(self, block: BlockId, action: Action) -> Repetition? {
  match action {
    :repeat(header, body) if header.bound is none and @reaches_site[body] => Repetition {
      place: header.place,
      repeater: :plain_loop,
    }
    :call(place, body)
      if @reaches_site[body]
        and @paths.component_of(body) == @paths.component_of(block) => Repetition {
          place,
          repeater: :recursion,
        }
    :jump_back(place) if @is_on_allocating_cycle(block) => Repetition { place, repeater: :goto }
    else => none
  }
}

// Returns the blocks that an unbounded loop or a cycle runs, among those that are reached.
fn Finder.repeated_blocks(self, usual: Reached) -> Reached {
  var starts = List<Int>()
  for id in usual.ids {
    for action in @paths.blocks[id].actions {
      is_repeated = @is_on_allocating_cycle(id) or @repetition(id, action) is not none
      if is_repeated and target_of(action, :usual) is some(target) { starts.push(target) }
    }
  }

  @paths.reached(starts, :usual)
}

fn unknown_calls_in(blocks: [Block], ids: [u32]) -> List<UnknownCall> {
  claim every id in ids {
    id < blocks.size and every action in blocks[id].actions {
      if action is :call_unknown(call) { result.has(call) }
    }
  }

  var calls = List<UnknownCall>()
  for id in ids {
    for action in blocks[id].actions {
      if action is :call_unknown(call) { calls.push(call) }
    }
  }

  calls.sort_by(call => call.place)
  calls
}

pub fn Finder.gaps_from(self, start: BlockId) -> Gaps {
  claim result.has_every_unknown_call(@paths.blocks, start)

  usual = @paths.reached([start], :usual)
  rare = @paths.reached([start], :with_rare).ids.filter(id => not usual.flags[id])
  repeated = @repeated_blocks(usual)

  var repetitions = List<Repetition>(), unbounded_sites = List<Site>()
  for id in usual.ids {
    for action in @paths.blocks[id].actions {
      if @repetition(id, action) is some(repetition) { repetitions.push(repetition) }
      if action is :allocate(site) and (repeated.flags[id] or @is_on_allocating_cycle(id)) {
        unbounded_sites.push(site)
      }
    }
  }

  repetitions.sort_by(repetition => repetition.place)
  unbounded_sites.sort_by(site => site.place)
  Gaps {
    unknown_calls: unknown_calls_in(@paths.blocks, usual.ids),
    rare_unknown_calls: unknown_calls_in(@paths.blocks, rare),
    repetitions,
    unbounded_sites,
  }
}
