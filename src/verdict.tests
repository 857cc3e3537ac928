import ./helpers { finding_of, function_with, read_source }
import ./program { Block }

fn verdict_of(body: Str, budget: Str) -> Verdict {
  finding_of(body, budget, "var hook func()").verdict()
}

test "a count may equal its budget, but not exceed it" {
  expect verdict_of("", "0") == :within_budget
  expect verdict_of(`$; $`, "2") == :within_budget
  expect verdict_of(`$; $`, "1") == :over_budget
}

test "a budget has to hold for every size" {
  body = `$; for a { //alloc:bound fills;; $ }`
  expect verdict_of(body, each("1 + fills", "2 * (1 + fills)")) == :within_budget
  expect verdict_of(body, each("1000000", "2 * fills", "1 + levels")) == :over_budget
}

test "no budget covers an unbounded loop or an unknown call" {
  huge = "1000000000000000000000 + n"
  expect verdict_of(`for range n { $ }`, huge) == :unbounded
  expect verdict_of(`hook()`, huge) == :unknown
  expect verdict_of(`for a { hook() }`, huge) == :unknown
  expect verdict_of(`if a { //alloc:rare;; hook() }`, "0") == :within_budget
}

test "the most definite problem names the verdict" {
  expect verdict_of(`$; hook()`, "0") == :over_budget
  expect verdict_of(`$; hook(); for a { $ }`, "0") == :unbounded
}

test "an allocating cycle doesn't pass, even if the reader didn't mark its goto" {
  var program = read_source(function_with(`$`, "5"))
  body = program.entry_points[0].body
  program.blocks[body] = Block { ..program.blocks[body], next: [body] }
  expect assess(program)[0].verdict() == :unbounded
}

test "two steps that each take the larger side are within twice the larger side" {
  side = `if a { for { //alloc:bound asks;; $ } } else { for { //alloc:bound bids;; $ } }`
  expect verdict_of("{side}; {side}", "2*max(asks, bids)") == :within_budget
  expect verdict_of("{side}; {side}; {side}", "3*max(asks, bids)") == :within_budget
  expect verdict_of("{side}; {side}; {side}", "2*max(asks, bids)") == :over_budget
}
