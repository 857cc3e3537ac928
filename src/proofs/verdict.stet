// Why a plan's count holds for a whole run: what the plan leaves out, the gaps rule out.
part of verdict

// Nothing that the plan leaves out can allocate, on any ordinary order that starts at this block.
spec fn is_all_counted(paths: Paths, start: Int) -> Bool {
  every id, block in paths.blocks {
    every action in block.actions {
      if reaches(paths.blocks, start, id, :usual) and allocates(paths.blocks, action) {
        not paths.components.is_cycle[paths.components.labels[id]]
          and not (action is :repeat(header, _) and header.bound is none)
      }
    }
  }
}

proof fn limit_is_enough(paths: Paths, limits: [Int], order: Order, depth: Int, id: Int) {
  require every other in 0..paths.blocks.size { covers(limits, paths, other, order.sizes) }
  require runs.has_valid_formulas(paths.blocks), is_all_counted(paths, id)
  claim sites_from(id, most_sites(paths.blocks, order, depth)) <= sites_from(id, limits)
  decreases depth

  blocks = paths.blocks
  if depth > 0 and 0 <= id < blocks.size {
    block = blocks[id]
    most = most_sites(blocks, order, depth - 1)
    runs.reaches_itself(blocks, id)
    prove every next in 0..blocks.size {
      if leads_to(block, next, :usual) { sites_from(next, most) <= sites_from(next, limits) }
    } by {
      prove every to in 0..blocks.size {
        if reaches(blocks, next, to, :usual) { reaches(blocks, id, to, :usual) }
      } by {
        runs.one_more_step(blocks, id, next, to)
      }

      limit_is_enough(paths, limits, order, depth - 1, next)
    }

    prove every target in 0..blocks.size {
      if not can_allocate(blocks, target) { sites_from(target, most) == 0 }
    } by {
      runs.no_sites(blocks, order, depth - 1, target)
    }

    if paths.components.is_cycle[paths.components.labels[id]] {
      prove every action in block.actions { action_sites(action, most, order) == 0 }
      prove worst_of(block.next, most) <= worst_of(block.next, limits)
    } else {
      runs.compare_parts(block, most, order, limits, Order { sizes: order.sizes, laps: 0 })
    }
  }
}

proof fn count_is_enough(paths: Paths, planned: Plan, start: Int, counted: Formula) {
  require every id in 0..paths.blocks.size {
    every sizes: Sizes { covers(planned.limits(sizes), paths, id, sizes) }
  }

  require runs.has_valid_formulas(paths.blocks), is_all_counted(paths, start)
  require every sizes: Sizes {
    sites_from(start, planned.limits(sizes)) <= counted.value(sizes)
  }

  claim never_exceeds(paths.blocks, start, counted)

  prove every order: Order {
    every depth: Steps {
      sites_from(start, most_sites(paths.blocks, order, depth.count)) <= counted.value(order.sizes)
    }
  } by {
    limit_is_enough(paths, planned.limits(order.sizes), order, depth.count, start)
  }
}
