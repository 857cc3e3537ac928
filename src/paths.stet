// Which blocks lead to which.
import graph { Components, Graph }
import ./program { Action, Block, BlockId }

// The block that an action runs on an ordinary order, which is one that takes no rare branch.
pub fn usual_target(action: Action) -> BlockId? {
  match action {
    :call(_, body) | :evaluate(body) | :repeat(_, body) => body
    :allocate(_) | :call_unknown(_) | :rare(_) | :jump_back(_) => none
  }
}

pub data Paths {
  usual: Graph,            // This leaves out the rare branches.
  components: Components,  // Those of `usual`. Only recursion and goto make a cycle.
}

pub fn Paths.new(blocks: [Block]) -> Paths {
  usual = Graph.of(blocks, (edges, block) => {
    for next in block.next { edges.add(next) }
    for action in block.actions {
      if usual_target(action) is some(target) { edges.add(target) }
    }
  })

  Paths { components: usual.strongly_connected_components(), usual }
}

pub fn Paths.component_of(self, block: BlockId) -> Size { @components.labels[block] }

pub fn Paths.is_on_cycle(self, block: BlockId) -> Bool { @usual.is_on_cycle(@components, block) }
