import random
import server/scenarios { CommandResult }
import ./annotation
import ./helpers { finding_of, function_with, read_source, size_names, switch_over }
import ./main { book, run_on }
import ./model { counts_of, facts_of }
import ./samples { Constants, Line, Sample, for_each_sample }
import ./tally { Cost, cost }
import ./verdict

// Each site in these tests is new(T), for a type T of one letter.
fn blamed(body: Str, budget: Str, declarations: Str = "") -> Text {
  finding = finding_of(body, budget, "type (W int; X int; Y int; Z int)\n{declarations}")
  finding.culprits.map(culprit => "{culprit.site.source[4..5]} {culprit.times.text()}").join(", ")
}

test "only the branches that exceed the budget are blamed" {
  body = `_ = new(W); if a { _, _ = new(X), new(Y) } else { _ = new(Z) }`
  expect blamed(body, "3") == ""
  expect blamed(body, "2") == "W 1, X 1, Y 1"
  expect blamed(body, "1") == "W 1, X 1, Y 1, Z 1"
}

test "only the sites that add to an exceeded term are blamed" {
  body = `_ = new(W); for a { //alloc:bound k;; _, _ = new(X), new(Y) }`
  expect blamed(body, "1 + k") == "X k, Y k"
  expect blamed(body, "2 * k") == "W 1"
  expect blamed(body, "100") == "X k, Y k"
}

test "a site counts for each call in a run, and not for each alternative" {
  functions = `func buy() { fill(); fill() }; func sell() { fill() }; func fill() { _ = new(X) }`
  expect blamed(`if a { buy(); return }; sell()`, "0", functions) == "X 2"
  expect blamed(`buy(); for a { //alloc:bound k;; sell() }`, "0", functions) == "X 2 + k"
}

test "a site that never runs on an ordinary order isn't blamed" {
  body = `_ = new(W); if a { //alloc:rare;; _ = new(X) }; for a { //alloc:bound 0;; _ = new(Y) }`
  expect blamed(body, "0") == "W 1"
}

test "a budget's alternatives each excuse their own branch" {
  body =
    `if a { for { //alloc:bound p;; _ = new(X) } } else { for { //alloc:bound q;; _ = new(Y) } }`
  expect blamed(body, "max(p, q)") == ""
  expect blamed(body, "max(p, 7)") == "Y q"

  twice = "if b \{ {body}; {body} } else \{ _ = new(Z) }"
  expect blamed(twice, "2 * max(p, q)") == "Z 1"
}

test "a budget with max doesn't blame the sites that it allows for" with scenarios {
  source = `
    package book

    var s []int

    //alloc:budget max(asks, bids)
    func Submit(buy bool, n int) {
    	s = append(s, 0)
    	if buy {
    		for range n { //alloc:bound asks
    			s = append(s, 1)
    		}
    	} else {
    		for range n { //alloc:bound bids
    			s = append(s, 2)
    		}
    	}
    }

    //alloc:budget max(asks, bids)
    func Uncross(n int) {
    	for range n { //alloc:bound asks
    		s = append(s, 3)
    	}
    	for range n { //alloc:bound bids
    		s = append(s, 4)
    	}
    }
    `
  expected = """
    book/book.go:6:1: Submit: over budget
      per order: 1 + max(asks, bids)
      budget:    max(asks, bids)
      sites that exceed the budget:
        book/book.go:7:6: append may grow a slice: append(s, 0)  [1 per order]

    book/book.go:20:1: Uncross: over budget
      per order: asks + bids
      budget:    max(asks, bids)
      sites that exceed the budget:
        book/book.go:22:7: append may grow a slice: append(s, 3)  [asks per order]
        book/book.go:25:7: append may grow a slice: append(s, 4)  [bids per order]

    0 of 2 entry points within budget

    """
  expect run_on(book(source)) == CommandResult { exit_code: 1, stdout: expected }
}

test "every site is listed if only the merging of alternatives exceeds the budget" {
  names = size_names(33)
  expect blamed(switch_over(names, "_ = new(X)"), "max({names.join(", ")})").count("X") == 33
}

fn Cost.text(self) -> Text {
  terms = @by_term.map((term, number) => "{number}{"*p".repeat(term.p)}{"*r".repeat(term.r)}")
  if terms.is_empty() { "0" } else { terms.join(" + ") }
}

fn Cost.formula(self) -> Formula {
  annotation.parse(read_source(function_with("", @text())).entry_points[0].budget)
}

// Whether each term's largest coefficient in the count is this cost's.
fn Cost.is_peak_of(self, found: Count) -> Bool {
  found.fits(@formula())
    and @by_term.all((term, _) => not found.fits(@plus(cost(-1, term)).formula()))
}

// Returns a budget that's too low in some terms, by any amount, and just enough in the others.
fn Cost.cut(self, edit rng: random.Rng) -> Cost {
  var budget = Cost {}
  for term, number in @by_term {
    budget = budget.plus(cost(rng.choice([number, number - 1, rng.below(number)]) else 0, term))
  }

  budget
}

fn is_responsible(share: tally.Share, budget: Cost) -> Bool {
  share.times.by_term.any((term, _) => share.through.of(term) > budget.of(term))
}

// Each line has at most one site or stated call, which this turns into something that doesn't
// allocate.
fn Sample.without_sites(self, lines: [Line]) -> Sample {
  var code = @source.lines().map(line => Text(line))
  for line in lines {
    code[line - 1] = code[line - 1].replace("new(int)", "(*int)(nil)").replace("*new(bool)", "a")
    if code[line] == "_ = &v" { code[line] = "_ = v" }
    if code[line - 1].starts_with("costs_") { code[line - 1] = "costs_zero()" }
  }

  Sample { ..self, source: code.join("\n") }
}

test "exactly the responsible sites are listed, and without them the budget is met" (seed: u64) {
  var rng = random.new(seed)
  for_each_sample(seed, sample => {
    has_sizes = rng.chance(0.5)
    if facts_of(sample, has_sizes: has_sizes).has_allocating_cycle() { return }

    constants: Constants = if has_sizes { :only_q } else { :all_three }
    counts = counts_of(sample, has_sizes)
    budget = counts.sites.cut(edit rng)
    finding = sample.assess(budget.text(), constants)
    expect counts.sites.is_peak_of(finding.count)

    listed = finding.culprits.map(culprit => Line(culprit.site.place.line))
    expect listed
      == counts.shares.filter((_, share) => is_responsible(share, budget)).keys().sorted()
    for culprit in finding.culprits {
      expect counts.shares[culprit.site.place.line].times.is_peak_of(culprit.times)
    }

    expect listed.is_empty() == finding.count.fits(finding.budget)
    mended = sample.without_sites(listed).assess(budget.text(), constants)
    expect mended.count.fits(mended.budget)
  })
}

test "a run doesn't go through a site that it only reaches in a loop whose bound is 0" {
  body = `if a { for { //alloc:bound 0;; fill() }; _, _ = new(Y), new(Z) } else { fill() }`
  expect blamed(body, "1", `func fill() { _ = new(X) }`) == "Y 1, Z 1"
}

test "a site that's called twice is blamed if the worst run through either call is over" {
  functions = `
    func pick(a bool) { if a { fill() } else { _, _ = new(Y), new(Z) } }
    func fill() { _ = new(X) }
    `
  expect blamed(each("pick(a); fill()", "fill(); pick(a)"), "2", functions) == "Y 1, Z 1, X 2"
}

const drawn_terms: List<Text> = ["1", "p", "q", "p*q"]

// A number for each of those terms.
data Amounts { numbers: List<Int> }

fn draw_amounts(edit rng: random.Rng, most: Int) -> Amounts {
  Amounts { numbers: drawn_terms.map(_ => rng.between(0, most)) }
}

fn Amounts.text(self) -> Text {
  List.filled_by(drawn_terms.size, at => "{@numbers[at]}*{drawn_terms[at]}").join(" + ")
}

fn Amounts.over(self, limit: Amounts) -> Amounts {
  Amounts {
    numbers: List.filled_by(drawn_terms.size, at => max(@numbers[at] - limit.numbers[at], 0)),
  }
}

fn Amounts.holds_more_than(self, other: Amounts) -> Bool {
  self != other and other.over(self).numbers.sum() == 0
}

fn max_of(budget: [Amounts]) -> Text { "max({budget.map(limit => limit.text()).join(", ")})" }

// A site that runs `times` times a term, either in one branch of an if or before it.
type Side = both | first | second
data Spender { source: Text, side: Side, term: Int, times: Int }

fn finding_for(spenders: [Spender], budget: [Amounts]) -> verdict.Finding {
  code = Side.all.map(side => {
    spenders
      .filter(site => site.side == side)
      .map(
        site => "for \{ //alloc:bound {site.times}*{drawn_terms[site.term]};; _ = {site.source} };;"
      )
      .join("")
  })

  body = "{code[0]} if a \{ {code[1]} } else \{ {code[2]} }"
  finding_of(body, max_of(budget))
}

test "under a max, just the sites that add to one of a run's least excesses are blamed" (
  seed: u64,
) {
  var rng = random.new(seed)
  for _ in 0..10 {
    budget = List.filled_by(rng.between(2, 4), _ => draw_amounts(edit rng, 3))
    var spenders = List<Spender>()
    for side in Side.all {
      for term, times in draw_amounts(edit rng, 2).numbers {
        source = "new([{spenders.size}]int)"
        if times > 0 { spenders.push(Spender { source, side, term, times }) }
      }
    }

    var expected = Set<Text>()
    for left_out in [Side.first, Side.second] {
      run = spenders.filter(site => site.side != left_out)
      if finding_for(run, budget).passes() { continue }

      var total = Amounts { numbers: List.filled(drawn_terms.size, 0) }
      for site in run { total.numbers[site.term] += site.times }
      excesses = budget.map(limit => total.over(limit))
      for excess in excesses {
        if excesses.any(other => excess.holds_more_than(other)) { continue }
        expected.extend(
          run.filter(site => excess.numbers[site.term] > 0).map(site => copy site.source)
        )
      }
    }

    finding = finding_for(spenders, budget)
    listed = Set.of(finding.culprits.map(culprit => copy culprit.site.source))
    expect listed == expected
    expect listed.is_empty() == finding.passes()
    expect finding_for(spenders.filter(site => not listed.has(site.source)), budget).passes()
  }
}

test "an entry point that's over a budget with max always lists a site" (seed: u64) {
  var rng = random.new(seed)
  for_each_sample(seed, sample => {
    budget = List.filled_by(rng.between(2, 4), _ => draw_amounts(edit rng, 4))
    finding = sample.assess(max_of(budget), :no_constants)
    expect finding.culprits.is_empty() == finding.count.fits(finding.budget)
  })
}

test "equal excesses don't excuse each other" {
  body = `_ = new(W); for a { //alloc:bound k;; _ = new(X) }`
  expect blamed(body, "k + max(p, q)") == "W 1"
}
