// Judges each of a package's entry points against its budget.
import ./annotation
import ./blame { Culprit, Overrun }
import ./count
import ./formula { Formula }
import ./gaps { Finder, Gaps }
import ./paths { Paths }
import ./plan { Plan }
import ./polynomial { Sizes }
import ./program { InvalidPackage, Place, Program }

pub table Verdict | description: Str {
  within_budget   | "within budget"
  over_budget     | "over budget"
  unbounded       | "unbounded"
  unknown         | "unknown cost"
}

pub data Finding {
  name: Text,
  place: Place,
  count: Formula,  // This leaves out the gaps.
  budget: Formula,
  gaps: Gaps,
  culprits: List<Culprit> = [],  // The sites that take the count over the budget.
}

pub fn Finding.verdict(self) -> Verdict {
  // No size of order takes an entry point that passes over its budget.
  claim if result is :within_budget {
    every sizes: Sizes { @count.value(sizes) <= @budget.value(sizes) }
  }

  // However large the budget is, it doesn't cover what couldn't be counted.
  claim if result is :within_budget {
    @gaps.repetitions.is_empty() and @gaps.unbounded_sites.is_empty()
  }

  claim if result is :within_budget { @gaps.unknown_calls.is_empty() }

  if @gaps.is_unbounded() { return :unbounded }
  if not @count.fits(@budget) { return :over_budget }
  if @gaps.unknown_calls.is_empty() { :within_budget } else { :unknown }
}

pub fn Finding.passes(self) -> Bool { @verdict() is :within_budget }

// Returns a finding for each entry point, in the order of the source.
pub fn assess(program: Program) -> List<Finding> {
  // Otherwise a package whose budgets were lost would pass.
  if program.entry_points.is_empty() {
    fail InvalidPackage { problems: ["no function has an //alloc:budget comment"] }
  }

  paths = Paths.new(program.blocks)
  plan = Plan.new(paths)
  counts = count.count_all(plan.nodes)
  finder = Finder.new(paths)

  var findings = List<Finding>()
  for entry in program.entry_points {
    findings.push(Finding {
      name: entry.name,
      place: entry.place,
      count: counts[plan.starts[entry.body]],
      budget: annotation.parse(entry.budget),
      gaps: finder.gaps_from(entry.body),
    })
  }

  var over = List<Int>(), overruns = List<Overrun>()
  for at, finding in findings {
    if finding.count.fits(finding.budget) { continue }
    over.push(at)
    start = plan.starts[program.entry_points[at].body]
    overruns.push(Overrun { start, budget: finding.budget })
  }

  for at, culprits in take blame.culprits(plan.nodes, counts, overruns) {
    findings[over[at]].culprits = culprits
  }

  findings
}
