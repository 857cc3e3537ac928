// Finds the costs that a formula has no number for: unknown calls, and sites that can repeat
// without a bound.
import ./annotation
import ./paths { Paths, target_of }
import ./program { Action, Block, BlockId, Place, Site, UnknownCall }
import ./reach { Reach, actions_in, gather }
import ./runs { allocates, can_allocate, can_come_back, enters, has_site, is_site, reaches }

pub table Repeater | description: Str {
  plain_loop       | "this loop has no //alloc:bound"
  recursion        | "this call is recursive"
  goto             | "this goto makes a loop"
}

pub data Repetition { place: Place, repeater: Repeater }

// Each list is in the order of the source.
pub data Gaps {
  unknown_calls: List<UnknownCall> = [],
  rare_unknown_calls: List<UnknownCall> = [],  // Only a rare branch leads to these, stated or not.
  repetitions: List<Repetition> = [],
  unbounded_sites: List<Site> = [],  // The sites that those repeat.
}

// Every unknown call that a run can come to is listed. It's only among the rare ones if no ordinary
// order can.
pub spec fn Gaps.has_every_unknown_call(self, blocks: [Block], start: Int) -> Bool {
  every id, block in blocks {
    every action in block.actions {
      if action is :call_unknown(call) {
        (if reaches(blocks, start, id, :usual) { @unknown_calls.has(call) })
          and if reaches(blocks, start, id, :with_rare) {
            @unknown_calls.has(call) or @rare_unknown_calls.has(call)
          }
      }
    }
  }
}

// A cycle counts even if none of its actions says how it's made.
pub fn Gaps.is_unbounded(self) -> Bool {
  not (@repetitions.is_empty() and @unbounded_sites.is_empty())
}

// If this action of a block is a loop without a bound or a recursive call, and can come to a site,
// it's in the list.
spec fn is_listed(repetitions: [Repetition], blocks: [Block], id: Int, action: Action) -> Bool {
  match action {
    :repeat(header, body) if header.bound is none and can_allocate(blocks, body) =>
      repetitions.has(Repetition { place: header.place, repeater: :plain_loop })
    :call(place, body) if reaches(blocks, body, id, :usual) and can_allocate(blocks, body) =>
      repetitions.has(Repetition { place, repeater: :recursion })
    else => true
  }
}

// Every allocating loop without a bound that an ordinary order can come to is listed, and so is
// every allocating recursion. No other way of coming back to a site goes unnoticed either.
pub spec fn Gaps.has_every_repetition(self, blocks: [Block], start: Int) -> Bool {
  every id, block in blocks {
    every action in block.actions {
      if reaches(blocks, start, id, :usual) {
        is_listed(@repetitions, blocks, id, action)
          and if can_come_back(blocks, id) and allocates(blocks, action) { @is_unbounded() }
      }
    }
  }
}

// What's worked out once for all of a package's entry points.
pub type Finder {
  pub readonly paths: read Paths,
  reaches_site: List<Bool>,
  cycle_allocates: List<Bool>,  // For each component, whether it's a cycle that repeats a site.
}
  claim @reaches_site.size == @paths.blocks.size
  claim every id, flag in @reaches_site {
    if can_allocate(@paths.blocks, id) { flag }
  }
  claim @cycle_allocates.size == @paths.components.members.size
  claim every id, label in @paths.components.labels {
    every action in @paths.blocks[id].actions {
      if @paths.components.is_cycle[label] and allocates(@paths.blocks, action) {
        @cycle_allocates[label]
      }
    }
  }

fn site_of(action: Action) -> Site? {
  claim if is_site(action) { result is not none }

  match action {
    :allocate(site) => site
    :call_stated(stated) => {
      cost = annotation.parse_unless_zero(stated.cost) catch _ {
        panic("the plan refuses a malformed cost")
      }

      if cost is none { none } else { stated.site() }
    }
    else => none
  }
}

fn may_allocate(action: Action, reaches_site: [Bool]) -> Bool {
  site_of(action) is not none
    or (target_of(action, :usual) is some(target) and reaches_site[target])
}

fn blocks_with_sites(blocks: [Block]) -> List<Int> {
  claim every id, block in blocks {
    if has_site(block) { result.has(id) }
  }

  var ids = List<Int>()
  for id, block in blocks {
    if block.actions.any(action => site_of(action) is not none) { ids.push(id) }
  }

  ids
}

pub fn Finder.new(paths: Paths) -> Finder {
  claim identical(result.paths, paths)

  reaches_site = paths.reaching(blocks_with_sites(paths.blocks)).flags
  var cycle_allocates = List.filled(paths.components.members.size, false)
  for id, block in paths.blocks {
    if paths.is_on_cycle(id) and block.actions.any(action => may_allocate(action, reaches_site)) {
      cycle_allocates[paths.component_of(id)] = true
    }
  }

  Finder { paths, reaches_site, cycle_allocates }
}

fn Finder.is_on_allocating_cycle(self, block: BlockId) -> Bool {
  @cycle_allocates[@paths.component_of(block)]
}

// Returns how an action in this block repeats some site without a bound, if it does.
fn Finder.repetition(self, block: BlockId, action: Action) -> Repetition? {
  match action {
    :repeat(header, body) if header.bound is none and @reaches_site[body] => Repetition {
      place: header.place,
      repeater: :plain_loop,
    }
    :call(place, body)
      if @reaches_site[body]
        and @paths.component_of(body) == @paths.component_of(block) => Repetition {
          place,
          repeater: :recursion,
        }
    :jump_back(place) if @is_on_allocating_cycle(block) => Repetition { place, repeater: :goto }
    else => none
  }
}

fn Finder.repetitions_in(self, ids: [u32]) -> List<Repetition> {
  claim every id in ids {
    id < @paths.blocks.size
      and every action in @paths.blocks[id].actions { is_listed(result, @paths.blocks, id, action) }
  }

  proof @paths.cycles_are_found()
  var repetitions = List<Repetition>()
  for id in ids {
    repetitions.append(@paths.blocks[id].actions.filter_map(action => @repetition(id, action)))
  }

  repetitions.sort_by(repetition => repetition.place)
  repetitions
}

// Returns the blocks that an unbounded loop or a cycle runs, of those in these blocks.
fn Finder.repeated_bodies(self, ids: [u32]) -> List<Int> {
  claim every id in ids {
    id < @paths.blocks.size and every action in @paths.blocks[id].actions {
      every target in 0..@paths.blocks.size {
        if @is_on_allocating_cycle(id) and enters(action, target, :usual) { result.has(target) }
      }
    }
  }

  var bodies = List<Int>()
  for id in ids {
    for action in @paths.blocks[id].actions {
      is_repeated = @is_on_allocating_cycle(id) or @repetition(id, action) is not none
      if is_repeated and target_of(action, :usual) is some(target) { bodies.push(target) }
    }
  }

  bodies
}

fn sites_in(blocks: [Block], ids: [u32]) -> List<Site> {
  claim every id in ids {
    id < blocks.size and if has_site(blocks[id]) { result.size > 0 }
  }

  gather(actions_in(blocks, ids, _ => true), site_of, site => site.place)
}

// Returns the sites that are repeated without a bound by something in these blocks.
fn Finder.repeated_sites(self, ids: [u32]) -> List<Site> {
  claim every id in ids {
    id < @paths.blocks.size and every action in @paths.blocks[id].actions {
      if @paths.is_on_cycle(id) and allocates(@paths.blocks, action) { result.size > 0 }
    }
  }

  inside = @paths.reached(@repeated_bodies(ids), :usual)
  on_cycles = ids.filter(id => @is_on_allocating_cycle(id) and not inside.flags[id])
  sites_in(@paths.blocks, inside.ids + on_cycles)
}

fn unknown_call_of(action: Action) -> UnknownCall? {
  if action is :call_unknown(call) { call } else { none }
}

// An unknown call, whether or not its cost is stated.
fn unresolved_call_of(action: Action) -> UnknownCall? {
  if action is :call_stated(stated) { stated.call } else { unknown_call_of(action) }
}

pub fn Finder.gaps_within(self, reached: Reach) -> Gaps {
  proved require reached.blocks == @paths.blocks
  claim result.has_every_unknown_call(@paths.blocks, reached.start)
  claim every action in reached.rare {
    if action is :call_stated(stated) { result.rare_unknown_calls.has(stated.call) }
  }

  claim result.has_every_repetition(@paths.blocks, reached.start)

  // The plan leaves out the actions of whatever it takes for a cycle.
  claim every id, block in @paths.blocks {
    every action in block.actions {
      if reaches(@paths.blocks, reached.start, id, :usual)
          and @paths.is_on_cycle(id)
          and allocates(@paths.blocks, action) {
        result.is_unbounded()
      }
    }
  }

  proof @paths.cycles_are_found()
  Gaps {
    unknown_calls: gather(reached.usual, unknown_call_of, call => call.place),
    rare_unknown_calls: gather(reached.rare, unresolved_call_of, call => call.place),
    repetitions: @repetitions_in(reached.usual_ids),
    unbounded_sites: @repeated_sites(reached.usual_ids),
  }
}
