// Finds the costs that a formula has no number for: unknown calls, and sites that can repeat
// without a bound. It goes by what can be reached, so no larger alternative or zero bound hides
// one.
import graph { Graph }
import ./paths { Paths, usual_target }
import ./program { Action, Block, BlockId, Place, Site, UnknownCall }

pub table Repeater | description: Str {
  plain_loop       | "this loop has no //alloc:bound"
  recursion        | "this call is recursive"
  goto             | "this goto makes a loop"
}

pub data Repetition { place: Place, repeater: Repeater }

// Each list is in the order of the source.
pub data Gaps {
  unknown_calls: List<UnknownCall> = [],
  rare_unknown_calls: List<UnknownCall> = [],  // Only a rare branch leads to these.
  repetitions: List<Repetition> = [],
  unbounded_sites: List<Site> = [],  // The sites that those repeat.
}

// What's worked out once for all of a package's entry points.
pub type Finder {
  blocks: [Block],
  paths: read Paths,
  with_rare: Graph,
  reaches_site: List<Bool>,
  cycle_allocates: List<Bool>,  // For each component, whether it's a cycle that repeats a site.
}

fn may_allocate(action: Action, reaches_site: [Bool]) -> Bool {
  action is :allocate(_) or (usual_target(action) is some(target) and reaches_site[target])
}

pub fn Finder.new(blocks: [Block], paths: Paths) -> Finder {
  with_rare = Graph.filled_by(blocks.size, (edges, id) => {
    for target in paths.usual.successors(id) { edges.add(target) }
    for action in blocks[id].actions {
      if action is :rare(body) { edges.add(body) }
    }
  })

  has_site = blocks.map(block => block.actions.any(action => action is :allocate(_)))
  reaches_site = paths.usual.ancestors(has_site)
  var cycle_allocates = List.filled(paths.components.count, false)
  for id, block in blocks {
    if paths.is_on_cycle(id) and block.actions.any(action => may_allocate(action, reaches_site)) {
      cycle_allocates[paths.component_of(id)] = true
    }
  }

  Finder { blocks, paths, with_rare, reaches_site, cycle_allocates }
}

fn Finder.is_on_allocating_cycle(self, block: BlockId) -> Bool {
  @cycle_allocates[@paths.component_of(block)]
}

// Returns how an action in this block repeats some site without a bound, if it does.
fn Finder.repetition(self, block: BlockId, action: Action) -> Repetition? {
  match action {
    :repeat(header, body) if header.bound is none and @reaches_site[body] => Repetition {
      place: header.place,
      repeater: :plain_loop,
    }
    :call(place, body)
      if @reaches_site[body]
        and @paths.component_of(body) == @paths.component_of(block) => Repetition {
          place,
          repeater: :recursion,
        }
    :jump_back(place) if @is_on_allocating_cycle(block) => Repetition { place, repeater: :goto }
    else => none
  }
}

// Flags the blocks that an unbounded loop or a cycle runs, among those that are reached.
fn Finder.repeated_blocks(self, is_reached: [Bool]) -> List<Bool> {
  var starts = List<Int>()
  for id, block in @blocks {
    if not is_reached[id] { continue }
    for action in block.actions {
      is_repeated = @is_on_allocating_cycle(id) or @repetition(id, action) is not none
      if is_repeated and usual_target(action) is some(target) { starts.push(target) }
    }
  }

  @paths.usual.reached(starts)
}

pub fn Finder.gaps_from(self, start: BlockId) -> Gaps {
  is_usual = @paths.usual.reached([start])
  is_repeated = @repeated_blocks(is_usual)

  var gaps = Gaps {}
  for reached in @with_rare.reachable([start]) {
    id = BlockId(reached)
    for action in @blocks[id].actions {
      if not is_usual[id] {
        if action is :call_unknown(call) { gaps.rare_unknown_calls.push(call) }
        continue
      }

      if action is :call_unknown(call) { gaps.unknown_calls.push(call) }
      if @repetition(id, action) is some(repetition) { gaps.repetitions.push(repetition) }
      if action is :allocate(site) and (is_repeated[id] or @is_on_allocating_cycle(id)) {
        gaps.unbounded_sites.push(site)
      }
    }
  }

  gaps.unknown_calls.sort_by(call => call.place)
  gaps.rare_unknown_calls.sort_by(call => call.place)
  gaps.repetitions.sort_by(repetition => repetition.place)
  gaps.unbounded_sites.sort_by(site => site.place)
  gaps
}
