// Compares what's found in generated Go programs with a model, which follows every run through
// their steps.
import ./samples { Bound, Ending, Line, Sample, Step, for_each_sample, function_count }

// What a run can come to, whatever the sizes are.
type Fact = site(Line) | unknown(Line) | unbounded_loop(Line) | repeated_site(Line)

// The most sites on any of some runs, and all that any of them comes to.
data Tally { sites: Int = 0, facts: Set<Fact> = Set() }

fn Tally.plus(self, other: Tally) -> Tally {
  Tally { sites: @sites + other.sites, facts: @facts.union(other.facts) }
}

fn Tally.larger(self, other: Tally) -> Tally {
  Tally { sites: max(@sites, other.sites), facts: @facts.union(other.facts) }
}

fn Tally.times(self, iterations: Int) -> Tally { Tally { ..self, sites: @sites * iterations } }

// Notes that these runs can be repeated without a bound, which only matters if they reach a site.
fn Tally.repeated_by(self, cause: Fact) -> Tally {
  var facts = @facts
  for fact in @facts {
    if fact is :site(line) { facts.extend([:repeated_site(line), cause]) }
  }

  Tally { ..self, facts }
}

// A tally of the runs that end in each way.
data Runs { by_ending: Map<Ending, Tally> = Map() }

fn one_run(ending: Ending = :onward, tally: Tally = Tally {}) -> Runs {
  Runs { by_ending: Map.of_pairs([(ending, tally)]) }
}

fn Runs.add(edit self, ending: Ending, tally: Tally) {
  @by_ending[ending] = tally.larger(@by_ending.get(ending) else Tally {})
}

fn Runs.add_all(edit self, other: Runs) {
  for ending, tally in other.by_ending { @add(ending, tally) }
}

// The runs that end in this way go on as any of `rest`.
fn Runs.then(self, rest: Runs, after: Ending = :onward) -> Runs {
  var joined = Runs {}
  for ending, tally in @by_ending {
    if ending != after {
      joined.add(ending, tally)
    } else {
      for last_ending, more in rest.by_ending { joined.add(last_ending, tally.plus(more)) }
    }
  }

  joined
}

fn Runs.worst(self) -> Tally {
  var worst = Tally {}
  for _, tally in @by_ending { worst = worst.larger(tally) }
  worst
}

// `as_specified` multiplies. `as_run` follows each iteration as Go would run it, and goes round a
// loop that has no bound as often as it's told.
type Loops = as_specified | as_run(laps: Int)

data Walk {
  sample: read Sample,
  loops: Loops = :as_specified,
  takes_rare: Bool = false,
  calls: List<Tally> = List.filled(function_count, Tally {}),  // What a call of each function does.
}

fn Walk.steps(self, steps: [Step]) -> Runs {
  var runs = one_run()
  for step in steps { runs = runs.then(@step(step)) }
  runs
}

fn Walk.step(self, step: Step) -> Runs {
  match step {
    :site(line) => one_run(tally: Tally { sites: 1, facts: Set.of([Fact.site(line)]) })
    :unknown(line) => one_run(tally: Tally { facts: Set.of([Fact.unknown(line)]) })
    :call(_, function) => one_run(tally: @calls[function])
    :either(branches) => @either(branches)
    :rare(body) => if @takes_rare { @either([body, []]) } else { one_run() }
    :repeat(line, bound, body) => @repeat(line, bound, body)
    :leave(ending) => one_run(ending)
    :resume(after, body) => @steps(body).then(one_run(), after)
  }
}

fn Walk.either(self, branches: [List<Step>]) -> Runs {
  var runs = Runs {}
  for branch in branches { runs.add_all(@steps(branch)) }
  runs
}

// A loop without a bound is left out of a formula.
fn Walk.iterations(self, bound: Bound) -> Int {
  match bound {
    :missing => if @loops is :as_run(laps) { laps } else { 0 }
    :zero => 0
    :two => 2
    :p => @sample.p
    :q_and_one => @sample.q + 1
    :r => @sample.r
  }
}

fn Walk.repeat(self, line: Line, bound: Bound, body: [Step]) -> Runs {
  once = @steps(body)
  if @loops is :as_run(_) {
    var runs = one_run()
    for _ in 0..@iterations(bound) { runs.add_all(runs.then(once)) }
    return runs
  }

  var all = once.worst().times(@iterations(bound))
  if bound is :missing { all = all.repeated_by(:unbounded_loop(line)) }

  // Any jump out of the loop may come after its worst iterations.
  var runs = one_run(:onward, all)
  for ending in once.by_ending.keys() + jumps_in(body) { runs.add(ending, all) }
  runs
}

// Returns the jumps that are written outside rare branches, whether or not a run comes to them.
fn jumps_in(steps: [Step]) -> List<Ending> {
  steps.flat_map(step => match step {
    :leave(ending) => [ending]
    :either(branches) => branches.flat_map(jumps_in)
    :repeat(_, _, body) | :resume(_, body) => jumps_in(body)
    :site(_) | :unknown(_) | :call(_, _) | :rare(_) => List<Ending>()
  })
}

// Returns the tally of the entry point. Each round follows calls one level deeper.
fn Walk.order(take self) -> Tally {
  var walk = self
  for _ in 0..function_count {
    walk.calls = walk.sample.functions.map(steps => walk.steps(steps).worst())
  }

  walk.calls[0]
}

fn as_number(text: Str) -> Int { text.to_int() else panic("{text} isn't a number") }

test "with known sizes, the count is exactly what the spec's rules give" (seed: u64) {
  for_each_sample(seed, sample => {
    expected = Walk { sample }.order().sites
    finding = sample.assess("{expected}", :all_three)
    expect finding.count.text() == "{expected}"
    expect finding.culprits.is_empty()
    if expected > 0 {
      over = sample.assess("{expected - 1}", :all_three)
      expect not over.passes() and not over.culprits.is_empty()
    }
  })
}

test "no run allocates more than the printed formula says" (seed: u64) {
  for_each_sample(seed, sample => {
    finding = sample.assess("0", :no_constants)
    printed = finding.count.text()

    // Reading the formula back as a budget works out its value.
    value = as_number(sample.assess(printed, :all_three).budget.text())
    laps = if finding.gaps.repetitions.is_empty() { 3 } else { 0 }
    as_run = Walk { sample, loops: :as_run(laps) }.order().sites
    expect value >= Walk { sample }.order().sites >= as_run

    pasted = sample.assess(printed, :no_constants)
    expect pasted.count.fits(pasted.budget)
  })
}

// Returns, in order, the lines that `line_of` finds among some facts.
fn lines_in(tally: Tally, line_of: fn(Fact) -> Line?) -> List<Line> {
  tally.facts.filter_map(line_of).sorted()
}

fn unknown_calls_in(tally: Tally) -> List<Line> {
  lines_in(tally, fact => if fact is :unknown(line) { line } else { none })
}

test "exactly the unbounded loops and unknown calls that can be reached are listed" (seed: u64) {
  for_each_sample(seed, sample => {
    usual = Walk { sample }.order()
    finding = sample.assess("{usual.sites}", :all_three)
    gaps = finding.gaps

    unknown = unknown_calls_in(usual)
    with_rare = unknown_calls_in(Walk { sample, takes_rare: true }.order())
    expect gaps.unknown_calls.map(call => Line(call.place.line)) == unknown
    expect gaps.rare_unknown_calls.map(call => Line(call.place.line))
      == with_rare.filter(line => not unknown.has(line))

    repeated = lines_in(usual, fact => if fact is :repeated_site(line) { line } else { none })
    expect gaps.unbounded_sites.map(site => Line(site.place.line)) == repeated
    expect gaps.repetitions.map(repetition => Line(repetition.place.line))
      == lines_in(usual, fact => if fact is :unbounded_loop(line) { line } else { none })
    expect finding.passes() == (repeated.is_empty() and unknown.is_empty())
  })
}
