// Which alternatives a count keeps, and when they're merged.
import ./helpers { count_of, finding_of, size_names, switch_over }
import ./report

// Returns a function that allocates in one of several loops, which have these bounds.
fn walker(name: Str, bounds: [Text]) -> Text {
  "func {name}(a bool) \{ {switch_over(bounds, "_ = new(int)").replace(";;", "\n")} }\n"
}

test "calls that each walk one side count as that many of the larger side" {
  calls = each(7, 8, 40, 1000)
  walk = walker("walk", ["asks", "bids"])
  finding = finding_of("walk(a);".repeat(calls), "{calls}*max(asks, bids)", walk)
  expect finding.count.text() == "max({calls}*asks, {calls}*bids)"
  expect finding.passes()
}

test "only the side that's short of budget is blamed for eight calls" {
  finding = finding_of("walk(a);".repeat(8), "8*asks + 7*bids", walker("walk", ["asks", "bids"]))
  expect finding.verdict() == :over_budget
  expect finding.culprits.map(culprit => culprit.times.text()) == ["8*bids"]
}

test "a switch over as many as 32 sizes counts as the largest" {
  names = size_names(each(9, 32))
  largest = "max({names.join(", ")})"
  finding = finding_of(switch_over(names), largest)
  expect finding.count.text() == largest
  expect finding.passes()
}

test "an alternative is dropped if it's between two others, and kept if it's beyond them" {
  body = switch_over(["3*asks", "2*asks + bids", "2*asks + 2*bids", "3*bids"])
  finding = finding_of(body, "3*max(asks, bids)")
  expect finding.count.text() == "max(2*asks + 2*bids, 3*asks, 3*bids)"
  expect finding.culprits.map(culprit => culprit.times.text()) == ["2*asks + 2*bids"]
}

test "a count is merged only if more than 32 alternatives are left" {
  expect count_of(switch_over(size_names(33))) == size_names(33).join(" + ")

  names = size_names(32)
  expect count_of("walk(a); walk(a); walk(a)", walker("walk", names))
    == "max({names.map(name => "3*{name}").join(", ")})"
}

test "an alternative is dropped even if the two that it's between are dropped as well" {
  walkers = walker("side", ["asks", "10*bids"]) + walker("kind", ["pegs", "stops"])
  budget = "3*max(asks, 10*bids) + 2*max(pegs, stops)"
  finding = finding_of("side(a); kind(a); side(a); kind(a); side(a)", budget, walkers)
  expect finding.count.text() == finding.budget.text()
}

test "a difference of one in a huge coefficient decides whether an alternative is needed" {
  (huge, twice) = ("1000000000000000000000000", "2000000000000000000000000")
  sides: List<Text> = ["{twice}*p", "{twice}*q"]
  expect count_of(switch_over(sides + ["{huge}*(p + q)"])) == "max({twice}*p, {twice}*q)"
  expect count_of(switch_over(sides + ["{huge}*(p + q) + q"])).count(",") == 2
  expect count_of(switch_over(["2*p", "p + q", "2*q"].map(rest => "{huge}*(p + q) + {rest}")))
    == "{huge}*p + {huge}*q + max(2*p, 2*q)"
}

const note = "  note: alternatives were merged, so the count may be too high"

// `dispatch` has a merged count, and `exact` has as many alternatives as a count can.
fn report_with_wide_walkers(body: Str, budget: Str) -> Text {
  declarations =
    walker("dispatch", size_names(33)) + walker("exact", size_names(32)) + "var hook func()"
  report.text([finding_of(body, budget, declarations)])
}

test "a merged count is noted after its budget, whatever the verdict" {
  sum = size_names(33).join(" + ")
  (rest, description) = each(
    ("", "within budget"),
    ("$", "over budget"),
    ("hook()", "unknown cost"),
    (`for a { $ }`, "unbounded"),
  )
  text = report_with_wide_walkers("dispatch(a); {rest}", sum)
  expect text.lines()[0] == "a.go:2:1: F: {description}"
  expect text.lines()[2] == "  budget:    {sum}" and text.lines()[3] == note
}

test "a merge is noted however it goes into the count" {
  body = each(
    `$; dispatch(a)`,
    `if b { dispatch(a) } else { $ }`,
    `if b { $ } else { dispatch(a) }`,
    `for b { //alloc:bound max(p, q);; dispatch(a) }`,
    `if b { $ } else { dispatch(a) }; exact(a)`,
  )
  expect report_with_wide_walkers(body, "0").lines()[3] == note
}

test "a merge isn't noted if it's no part of the count" {
  body = each(
    `exact(a)`,
    `if b { //alloc:rare;; dispatch(a) }`,
    `for b { //alloc:bound 0;; dispatch(a) }`,
    `for b { dispatch(a) }`,
  )
  expect not report_with_wide_walkers(body, "0").contains("merged")
}

test "a site says that its own count was merged, if its entry point doesn't" {
  names = size_names(33)
  sum = names.join(" + ")
  fill = `func fill() { _ = new(int) }`
  expect report.text([finding_of(switch_over(names, "fill()"), "0", fill)])
    .contains("[{sum} per order]")

  // One loop outweighs half of the cases, so the entry point's count never has all 33.
  (first, second) = (switch_over(names[..16], "fill()"), switch_over(names[16..], "fill()"))
  body = "if b \{ {first} } else if n > 0 \{ {second} } else \{ {switch_over([sum])} }"
  text = report.text([finding_of(body, "0", fill)])
  expect not text.contains(note) and text.contains("[{sum} per order; alternatives were merged]")
}
