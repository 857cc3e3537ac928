// Judges each of a package's entry points against its budget.
part proofs/verdict

import ./annotation
import ./blame { Culprit, Overrun }
import ./count { Count }
import ./formula { Formula }
import ./gaps { Finder, Gaps }
import ./paths { Paths }
import ./plan { Plan, covers }
import ./polynomial { Sizes }
import ./program { Block, EntryPoint, InvalidPackage, Place, Program }
import ./reach { Reach }
import ./runs {
  Order, Steps, action_sites, allocates, can_allocate, has_known_cost, leads_to, most_sites,
  reaches, sites_from, worst_of,
}
import ./trusted { Trusted }

pub table Verdict | description: Str {
  within_budget   | "within budget"
  over_budget     | "over budget"
  unbounded       | "unbounded"
  unknown         | "unknown cost"
}

pub data Finding {
  name: Text,
  place: Place,
  count: Count,  // This leaves out the gaps, but has the stated costs.
  budget: Formula,
  gaps: Gaps,
  trusted: Trusted,
  culprits: List<Culprit> = [],  // The sites that take the count over the budget.
}

pub fn Finding.verdict(self) -> Verdict {
  // No size of order takes an entry point that passes over its budget.
  claim if result is :within_budget {
    every sizes: Sizes { @count.value(sizes) <= @budget.value(sizes) }
  }

  // However large the budget is, it doesn't cover what couldn't be counted.
  claim if result is :within_budget {
    @gaps.repetitions.is_empty() and @gaps.unbounded_sites.is_empty()
  }

  claim if result is :within_budget { @gaps.unknown_calls.is_empty() }

  // Any other verdict comes with a count that holds for every ordinary order.
  claim (result is :unbounded) == @gaps.is_unbounded()

  if @gaps.is_unbounded() { return :unbounded }
  if not @count.fits(@budget) { return :over_budget }
  if @gaps.unknown_calls.is_empty() { :within_budget } else { :unknown }
}

pub fn Finding.passes(self) -> Bool { @verdict() is :within_budget }

// Whether no ordinary order that starts at this block passes through more sites than `limit`, for
// any sizes, however often it goes round the loops that have no bound and however deep it recurses.
pub spec fn never_exceeds(blocks: [Block], start: Int, limit: Formula) -> Bool {
  every order: Order {
    every depth: Steps {
      sites_from(start, most_sites(blocks, order, depth.count)) <= limit.value(order.sizes)
    }
  }
}

// The finding is about this entry point, lists all that couldn't be counted or was taken on trust,
// and counts all that has a number.
pub spec fn Finding.is_true_of(self, entry: EntryPoint, blocks: [Block]) -> Bool {
  @name == entry.name
    and @place == entry.place
    and (annotation.parse(entry.budget) returns budget and @budget == budget)
    and @gaps.has_every_unknown_call(blocks, entry.body)
    and @trusted.has_every_stated_call(@gaps.rare_unknown_calls, blocks, entry.body)
    and @trusted.has_every_waiver(blocks, entry.body)
    and @gaps.has_every_repetition(blocks, entry.body)
    and if not @gaps.is_unbounded() { never_exceeds(blocks, entry.body, @count.formula) }
}

// What a pass promises. This is about the program alone, and not about what was found in it.
pub spec fn keeps_budget(entry: EntryPoint, blocks: [Block]) -> Bool {
  (annotation.parse(entry.budget) returns budget and never_exceeds(blocks, entry.body, budget))
    and every id, block in blocks {
      every action in block.actions {
        if reaches(blocks, entry.body, id, :usual) { has_known_cost(blocks, id, action) }
      }
    }
}

// Returns a finding for each entry point, in the order of the source.
pub fn assess(program: Program) -> List<Finding> {
  claim if succeeds {
    result.size == program.entry_points.size and result.size > 0 and every at, finding in result {
      finding.is_true_of(program.entry_points[at], program.blocks)
    }
  }

  claim if succeeds {
    every at, finding in result {
      if finding.passes() { keeps_budget(program.entry_points[at], program.blocks) }
    }
  }

  // Otherwise a package whose budgets were lost would pass.
  if program.entry_points.is_empty() {
    fail InvalidPackage { problems: ["no function has an //alloc:budget comment"] }
  }

  paths = Paths.new(program.blocks)
  plan = Plan.new(paths)
  counts = count.count_all(plan.nodes)
  finder = Finder.new(paths)

  var findings = List<Finding>()
  for done, entry in program.entry_points {
    invariant findings.size == done and every at, finding in findings {
      finding.is_true_of(program.entry_points[at], program.blocks)
    }

    reached = Reach.new(paths, entry.body)
    finding = Finding {
      name: entry.name,
      place: entry.place,
      count: counts[plan.starts[entry.body]],
      budget: annotation.parse(entry.budget),
      gaps: finder.gaps_within(reached),
      trusted: Trusted.within(reached),
    }

    prove if not finding.gaps.is_unbounded() {
      never_exceeds(program.blocks, entry.body, finding.count.formula)
    } by {
      count_is_enough(paths, plan, entry.body, finding.count.formula)
    }

    findings.push(finding)
  }

  var over = List<Int>(), overruns = List<Overrun>()
  for at, finding in findings {
    if finding.count.fits(finding.budget) { continue }
    over.push(at)
    start = plan.starts[program.entry_points[at].body]
    overruns.push(Overrun { start, budget: finding.budget })
  }

  for at, culprits in take blame.culprits(plan.nodes, counts, overruns) {
    findings[over[at]].culprits = culprits
  }

  findings
}
