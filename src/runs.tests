// The proofs are only as good as these definitions, so they're tried on programs counted by hand.
import ./program { Annotation, Place, Site, StatedCall, Token, UnknownCall }

const here = Place { file: "a.go", line: 1, column: 1 }

fn site() -> Action {
  :allocate(Site { place: here, kind: :new, source: "new(int)" })
}

fn bounded_by_n(body: Size) -> Action {
  bound = Annotation { place: here, tokens: [Token.name("n")] }
  :repeat(Loop { place: here, bound }, body)
}

fn unbounded(body: Size) -> Action { :repeat(Loop { place: here, bound: none }, body) }

test "steps add, alternatives take the larger and loops multiply" {
  blocks = [
    Block { actions: [site(), :call(here, 2), bounded_by_n(1), :rare(2)], next: [2, 1] },
    Block { actions: [site()] },
    Block { actions: [site(), :evaluate(1)] },
  ]
  sizes: Sizes = Map.of_pairs([("n", 10)])
  claim most_sites(blocks, Order { sizes, laps: 0 }, 3) == [15, 1, 2]
}

test "a call counts as many sites as its stated cost" {
  call = UnknownCall { place: here, callee: :function_value, source: "hook", name: "hook" }
  cost = Annotation { place: here, tokens: [Token.name("n")] }
  blocks = [
    Block { actions: [site(), :call_unknown(call), bounded_by_n(1)] },
    Block { actions: [:call_stated(StatedCall { call, cost })] },
  ]
  sizes: Sizes = Map.of_pairs([("n", 10)])
  claim most_sites(blocks, Order { sizes, laps: 0 }, 2) == [101, 10]
}

test "a loop without a bound and a cycle have no most" {
  blocks = [
    Block { actions: [unbounded(1)] },
    Block { actions: [site()] },
    Block { actions: [site()], next: [2] },
  ]
  sizes = Sizes()
  claim most_sites(blocks, Order { sizes, laps: 100 }, 7) == [100, 1, 7]
}

test "a run reaches what it calls and goes on to, and a rare branch only if it takes those" {
  blocks = [Block { actions: [:call(here, 1), :rare(3)] }, Block { next: [2] }, Block {}, Block {}]
  claim reaches_within(blocks, 0, 2, :usual, 2) and reaches_within(blocks, 0, 3, :with_rare, 1)
  claim not reaches_within(blocks, 0, 3, :usual, 1) and not reaches_within(blocks, 2, 1, :usual, 1)
}
