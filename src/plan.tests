import ./program { Annotation, InvalidPackage, Loop, Place, Site, Token }

const here = Place { file: "a.go", line: 1, column: 1 }

fn site() -> Action {
  :allocate(Site { place: here, kind: :new, source: "new(int)" })
}

fn repeat(bound: Token, body: BlockId) -> Action {
  :repeat(Loop { place: here, bound: Annotation { place: here, tokens: [bound] } }, body)
}

fn first_count(blocks: [Block]) -> Text {
  plan = Plan.new(Paths.new(blocks))
  count.count_all(plan.nodes)[plan.starts[0]].text()
}

test "a block's actions are added to the worst block that can come next" {
  blocks = [
    Block { actions: [site(), :call(here, 2), repeat(:name("n"), 1)], next: [1, 2] },
    Block { actions: [site()] },
    Block { actions: [site(), site()] },
  ]
  expect first_count(blocks) == "5 + n"
}

test "a rare branch is left out" {
  expect first_count([Block { actions: [:rare(1)] }, Block { actions: [site()] }]) == "0"
}

test "what follows a cycle is counted" {
  blocks = [Block { next: [1, 2] }, Block { next: [0] }, Block { actions: [site()] }]
  expect first_count(blocks) == "1"
}

test "a malformed bound is refused, though its loop can't allocate" {
  blocks = [Block { actions: [repeat(:symbol("-"), 1)] }, Block {}]
  expect first_count(blocks) fails InvalidPackage { .. }
}
