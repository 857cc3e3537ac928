// Why the blocks that have been planned stay covered as more are.
part of plan

// Giving one component's blocks a limit that covers them doesn't upset the earlier ones.
proof fn still_covers(
  before: [Int],
  after: [Int],
  paths: Paths,
  component: Int,
  id: Int,
  sizes: Sizes,
) {
  require 0 <= id < paths.blocks.size
    and before.size == paths.blocks.size
    and after.size == paths.blocks.size
  require every other, label in paths.components.labels {
    if label < component { after[other] == before[other] }
  }

  require paths.components.labels[id] < component
    or (paths.components.labels[id] == component and not paths.components.is_cycle[component])
  claim worst_of(paths.blocks[id].next, after) <= worst_of(paths.blocks[id].next, before)
  claim block_sites(paths.blocks[id], after, Order { sizes, laps: 0 })
    <= block_sites(paths.blocks[id], before, Order { sizes, laps: 0 })

  block = paths.blocks[id]
  runs.compare_parts(block, after, Order { sizes, laps: 0 }, before, Order { sizes, laps: 0 })
}
