// Compares what's found in generated Go programs with a model, which follows every run through
// their steps.
import ./gaps { Gaps, Repeater }
import ./samples { Bound, Ending, Line, Part, Sample, Step, for_each_sample, function_count }
import ./tally { Fact, Tally, Term, noting, one_site }

// A tally of the runs that end in each way.
data Runs { by_ending: Map<Ending, Tally> = Map() }

fn one_run(ending: Ending = :onward, tally: Tally = Tally {}) -> Runs {
  Runs { by_ending: Map.of_pairs([(ending, tally)]) }
}

fn Runs.add(edit self, ending: Ending, tally: Tally) {
  @by_ending[ending] = tally.larger(@by_ending.get(ending) else Tally {})
}

fn Runs.add_all(edit self, other: Runs) {
  for ending, tally in other.by_ending { @add(ending, tally) }
}

// The runs that end in this way go on as any of `rest`.
fn Runs.then(self, rest: Runs, after: Ending = :onward) -> Runs {
  var joined = Runs {}
  for ending, tally in @by_ending {
    if ending != after {
      joined.add(ending, tally)
    } else {
      for last_ending, more in rest.by_ending { joined.add(last_ending, tally.plus(more)) }
    }
  }

  joined
}

fn Runs.worst(self) -> Tally {
  var worst = Tally {}
  for _, tally in @by_ending { worst = worst.larger(tally) }
  worst
}

// `as_specified` multiplies. `as_run` follows each iteration as Go would run it, and goes round a
// loop that has no bound as often as it's told.
type Loops = as_specified | as_run(laps: Int)

data Walk {
  sample: read Sample,
  loops: Loops = :as_specified,
  takes_rare: Bool = false,
  is_counting: Bool = true,  // If not, it only gathers facts, and no cycle can overflow a count.
  has_sizes: Bool = false,  // Whether p and r are left as names.
  calls: List<Tally> = List.filled(function_count, Tally {}),  // What a call of each function does.
}

fn Walk.steps(self, steps: [Step]) -> Runs {
  var runs = one_run()
  for step in steps { runs = runs.then(@step(step)) }
  runs
}

fn Walk.step(self, step: Step) -> Runs {
  match step {
    :site(line) => one_run(tally: if @is_counting { one_site(line) } else { noting(:site(line)) })
    :unknown(line) => one_run(tally: noting(:unknown(line)))
    :waived(line) => one_run(tally: noting(:waived(line)))
    :stated(line, cost) => one_run(tally: @stated(line, cost).plus(noting(:stated(line))))
    :call(line, function) => one_run(tally: @call(line, function))
    :either(branches) => @either(branches)
    :rare(body) => if @takes_rare { @either([body, []]) } else { one_run() }
    :repeat(line, bound, body) => @repeat(line, bound, body)
    :leave(ending) => one_run(ending)
    :resume(after, body) => @steps(body).then(one_run(), after)
    :labeled(parts) => @labeled(parts)
  }
}

// The call counts as that many sites, so with a cost of 0 it isn't one at all.
fn Walk.stated(self, line: Line, cost: Bound) -> Tally {
  (number, term) = @amount(cost)
  if number == 0 { Tally {} } else { @step(:site(line)).worst().times(number, term) }
}

fn Walk.call(self, line: Line, function: Int) -> Tally {
  inside = @calls[function]
  if inside.facts.has(:call(line)) { return inside.repeated_by(:recursion(line)) }
  inside.plus(noting(:call(line)))
}

// The runs from one label to the next, or to a jump.
data Leg { start: Ending, runs: Runs }

// Adds the runs that go on through enough legs to get to any of them, and then to any other.
fn Runs.following(self, legs: [Leg]) -> Runs {
  var runs = self
  for _ in 0..2 * legs.size {
    for leg in legs { runs.add_all(runs.then(leg.runs, leg.start)) }
  }

  runs
}

fn Walk.labeled(self, parts: [Part]) -> Runs {
  var legs = List<Leg>()
  for at, part in parts {
    next: Ending = if parts.get(at + 1) is some(after) { :by_goto(after.label) } else { :onward }
    legs.push(Leg { start: :by_goto(part.label), runs: @steps(part.steps).then(one_run(next)) })
  }

  for at in 0..legs.size {
    again = legs[at].runs.following(legs).by_ending.get(legs[at].start) else continue
    facts = again.repeated_by(:goto_loop(parts.map(part => part.label))).facts
    legs[at].runs.add(legs[at].start, Tally { facts })
  }

  // A run that's still among the parts may never leave them, which is much like returning.
  var runs = legs[0].runs.following(legs)
  for leg in legs { runs = runs.then(one_run(:by_return), leg.start) }
  runs
}

fn Walk.either(self, branches: [List<Step>]) -> Runs {
  var runs = Runs {}
  for branch in branches { runs.add_all(@steps(branch)) }
  runs
}

// A loop without a bound is left out of a formula.
fn Walk.iterations(self, bound: Bound) -> Int {
  match bound {
    :missing => if @loops is :as_run(laps) { laps } else { 0 }
    :zero => 0
    :two => 2
    :p => @sample.p
    :q_and_one => @sample.q + 1
    :r => @sample.r
  }
}

fn Walk.amount(self, bound: Bound) -> (Int, Term) {
  match bound {
    :p if @has_sizes => (1, Term { p: 1 })
    :r if @has_sizes => (1, Term { r: 1 })
    else => (@iterations(bound), Term {})
  }
}

fn Walk.repeat(self, line: Line, bound: Bound, body: [Step]) -> Runs {
  once = @steps(body)
  if @loops is :as_run(_) {
    var runs = one_run()
    for _ in 0..@iterations(bound) { runs.add_all(runs.then(once)) }
    return runs
  }

  (number, term) = @amount(bound)
  counted = once.worst().times(number, term)
  all = if bound is :missing { counted.repeated_by(:unbounded_loop(line)) } else { counted }

  // Any jump out of the loop may come after its worst iterations.
  var runs = one_run(:onward, all)
  for ending in once.by_ending.keys() + jumps_in(body) { runs.add(ending, all) }
  runs
}

// Returns the jumps that are written outside rare branches, whether or not a run comes to them.
fn jumps_in(steps: [Step]) -> List<Ending> {
  steps.flat_map(step => match step {
    :leave(ending) => [ending]
    :either(branches) => branches.flat_map(jumps_in)
    :repeat(_, _, body) | :resume(_, body) => jumps_in(body)
    :labeled(parts) => parts.flat_map(part => jumps_in(part.steps))
    :site(_) | :waived(_) | :unknown(_) | :stated(_, _) | :call(_, _) | :rare(_) => List<Ending>()
  })
}

// Returns the tally of the entry point. Each round follows calls one level deeper.
fn Walk.order(take self, rounds: Int = function_count) -> Tally {
  var walk = self
  for _ in 0..rounds {
    walk.calls = walk.sample.functions.map(steps => walk.steps(steps).worst())
  }

  walk.calls[0]
}

// It takes more rounds to go round a recursion, and then pass that up.
pub fn facts_of(sample: Sample, takes_rare: Bool = false, has_sizes: Bool = false) -> Tally {
  Walk { sample, takes_rare, has_sizes, is_counting: false }.order(rounds: 2 * function_count + 1)
}

pub fn counts_of(sample: Sample, has_sizes: Bool) -> Tally { Walk { sample, has_sizes }.order() }

fn as_number(text: Str) -> Int { text.to_int() else panic("{text} isn't a number") }

test "with known sizes, the count is exactly what the spec's rules give" (seed: u64) {
  for_each_sample(seed, sample => {
    if facts_of(sample).has_allocating_cycle() { return }

    expected = Walk { sample }.order().sites.of()
    finding = sample.assess("{expected}", :all_three)
    expect finding.count.text() == "{expected}"
    expect finding.culprits.is_empty()
    if expected > 0 {
      over = sample.assess("{expected - 1}", :all_three)
      expect not over.passes() and not over.culprits.is_empty()
    }
  })
}

test "no run allocates more than the printed formula says" (seed: u64) {
  for_each_sample(seed, sample => {
    if facts_of(sample, has_sizes: true).has_allocating_cycle() { return }

    finding = sample.assess("0", :no_constants)
    printed = finding.count.text()

    // Reading the formula back as a budget works out its value.
    value = as_number(sample.assess(printed, :all_three).budget.text())
    laps = if finding.gaps.repetitions.is_empty() { 3 } else { 0 }
    as_run = Walk { sample, loops: :as_run(laps) }.order().sites.of()
    expect value >= Walk { sample }.order().sites.of() >= as_run

    pasted = sample.assess(printed, :no_constants)
    expect pasted.count.fits(pasted.budget)
  })
}

// Returns, in order, the lines that `line_of` finds among some facts.
fn lines_in(tally: Tally, line_of: fn(Fact) -> Line?) -> List<Line> {
  tally.facts.filter_map(line_of).sorted()
}

fn unresolved_calls_in(tally: Tally) -> List<Line> {
  lines_in(tally, fact => if fact is :unknown(line) | :stated(line) { line } else { none })
}

fn Gaps.lines_of(self, repeater: Repeater) -> List<Line> {
  @repetitions.filter(found => found.repeater == repeater).map(found => Line(found.place.line))
}

test "exactly the unbounded loops and unknown calls that can be reached are listed" (seed: u64) {
  for_each_sample(seed, sample => {
    usual = facts_of(sample)
    finding = sample.assess("1000000000", :all_three)
    gaps = finding.gaps

    unknown = lines_in(usual, fact => if fact is :unknown(line) { line } else { none })
    with_rare = unresolved_calls_in(facts_of(sample, takes_rare: true))
    expect gaps.unknown_calls.map(call => Line(call.place.line)) == unknown
    expect gaps.rare_unknown_calls.map(call => Line(call.place.line))
      == with_rare.filter(line => not unresolved_calls_in(usual).has(line))

    repeated = lines_in(usual, fact => if fact is :repeated_site(line) { line } else { none })
    expect gaps.unbounded_sites.map(site => Line(site.place.line)) == repeated
    expect gaps.lines_of(:plain_loop)
      == lines_in(usual, fact => if fact is :unbounded_loop(line) { line } else { none })
    expect gaps.lines_of(:recursion)
      == lines_in(usual, fact => if fact is :recursion(line) { line } else { none })

    gotos = gaps.lines_of(:goto).map(line => Text(sample.source.lines()[line - 1]))
    expect gotos.all(code => code.starts_with("goto "))
    for fact in usual.facts {
      if fact is :goto_loop(labels) { expect labels.any(label => gotos.has("goto L{label}")) }
    }

    expect gaps.repetitions.is_empty() == repeated.is_empty()
    expect finding.passes() == (repeated.is_empty() and unknown.is_empty())
  })
}

test "exactly the stated costs and waivers that an ordinary order can reach are listed" (
  seed: u64,
) {
  for_each_sample(seed, sample => {
    usual = facts_of(sample)
    trusted = sample.assess("0", :no_constants).trusted
    expect trusted.stated_calls.map(stated => Line(stated.call.place.line))
      == lines_in(usual, fact => if fact is :stated(line) { line } else { none })
    expect trusted.waivers.map(waiver => Line(waiver.site.place.line))
      == lines_in(usual, fact => if fact is :waived(line) { line } else { none })
  })
}

test "what passes with no bounds from headers passes with them, and counts the same" (seed: u64) {
  for_each_sample(seed, sample => {
    without = sample.with_variable_limits().assess("1000000000", :all_three)
    if not without.passes() { return }

    expect sample.assess("1000000000", :all_three) == without
  })
}
