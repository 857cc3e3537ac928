// Generates Go programs, and compares what's found in them with a model that walks their statements
// with plain numbers.
import ./helpers { read_source }
import ./verdict { Finding }

table Bound | comment: Str {
  missing   | ""
  zero      | "//alloc:bound 0"
  two       | "//alloc:bound 2"
  p         | "//alloc:bound p"
  q_and_one | "//alloc:bound q + 1"
}

type Statement =
  | allocate
  | allocate_twice
  | call_helper
  | call_unknown
  | branch(then: List<Statement>, otherwise: List<Statement>)
  | rare_branch(List<Statement>)
  | repeat(Bound, List<Statement>)
  | leave(Exit)

// A break or a continue is only written inside a loop, and is a return anywhere else.
type Exit = by_return | by_break | by_continue
type Small = Int where 0 <= it <= 3

fn code(statements: [Statement], helper: Str, is_in_loop: Bool = false) -> Text {
  var text = ""
  for statement in statements {
    text += match statement {
      :allocate => "_ = new(int)"
      :allocate_twice => "_, _ = new(int), new(int)"
      :call_helper => helper
      :call_unknown => "hook()"
      :branch(then, otherwise) =>
        "if a \{\n{code(then, helper, is_in_loop)}} else \{\n{code(otherwise, helper, is_in_loop)}}"
      :rare_branch(body) => "if a \{ //alloc:rare\n{code(body, helper, is_in_loop)}}"
      :repeat(bound, body) => "for a \{ {bound.comment}\n{code(body, helper, true)}}"
      :leave(:by_break) if is_in_loop => "break"
      :leave(:by_continue) if is_in_loop => "continue"
      :leave(_) => "return"
    }

    text += "\n"
  }

  text
}

data Sample { main: List<Statement>, helper: List<Statement>, p: Small, q: Small }

// With `has_constants`, p and q are Go constants, so a formula comes out as a number.
fn Sample.assess(self, budget: Str, has_constants: Bool) -> Finding {
  source = """
    var a bool; var hook func()
    {if has_constants { "const p, q = {@p}, {@q}" } else { "" }}
    func F() \{ //alloc:budget {budget}
    {code(@main, "helper()")}}
    func helper() \{
    {code(@helper, "")}}
    """
  verdict.assess(read_source(source))[0]
}

// A loop without a bound is left out of a formula.
fn Sample.iterations(self, bound: Bound) -> Int {
  match bound {
    :missing | :zero => 0
    :two => 2
    :p => @p
    :q_and_one => @q + 1
  }
}

// The most sites on any run that ends in each way, or none if no run does.
data Worst {
  by_end: Int? = none,
  by_return: Int? = none,
  by_break: Int? = none,
  by_continue: Int? = none,
}

fn larger(first: Int?, second: Int?) -> Int? {
  if first is some(a) and second is some(b) { max(a, b) } else { first else second }
}

fn Worst.either(self, other: Worst) -> Worst {
  Worst {
    by_end: larger(@by_end, other.by_end),
    by_return: larger(@by_return, other.by_return),
    by_break: larger(@by_break, other.by_break),
    by_continue: larger(@by_continue, other.by_continue),
  }
}

fn Worst.overall(self) -> Int {
  larger(larger(@by_end, @by_return), larger(@by_break, @by_continue)) else panic("every run ends")
}

// `as_run` follows each iteration as Go would run it. `as_specified` multiplies.
type Loops = as_run | as_specified

data Walk { sample: Sample, loops: Loops, helper_cost: Int, is_in_loop: Bool = false }

fn Walk.statements(self, statements: [Statement], start: Int) -> Worst {
  var worst = Worst { by_end: start }
  for statement in statements {
    so_far = worst.by_end else break
    worst = Worst { ..worst, by_end: none }.either(@statement(statement, so_far))
  }

  worst
}

fn Walk.statement(self, statement: Statement, so_far: Int) -> Worst {
  match statement {
    :allocate => Worst { by_end: so_far + 1 }
    :allocate_twice => Worst { by_end: so_far + 2 }
    :call_helper => Worst { by_end: so_far + @helper_cost }
    :call_unknown | :rare_branch(_) => Worst { by_end: so_far }
    :branch(then, otherwise) => @statements(then, so_far).either(@statements(otherwise, so_far))
    :repeat(bound, body) => @repeat(@sample.iterations(bound), body, so_far)
    :leave(:by_break) if @is_in_loop => Worst { by_break: so_far }
    :leave(:by_continue) if @is_in_loop => Worst { by_continue: so_far }
    :leave(_) => Worst { by_return: so_far }
  }
}

fn Walk.repeat(self, iterations: Int, body: [Statement], so_far: Int) -> Worst {
  once = Walk { ..self, is_in_loop: true }.statements(body, 0)
  if @loops is :as_specified {
    return Worst { by_end: so_far + iterations * once.overall() }
  }

  var worst = Worst { by_end: so_far }, at_top = so_far
  for _ in 0..iterations {
    again = larger(once.by_end, once.by_continue)
    worst = worst.either(Worst {
      by_end: larger(again, once.by_break).map(cost => at_top + cost),
      by_return: once.by_return.map(cost => at_top + cost),
    })

    at_top += again else break
  }

  worst
}

fn Sample.worst(self, loops: Loops) -> Int {
  helper_cost = Walk { sample: self, loops, helper_cost: 0 }.statements(@helper, 0).overall()
  Walk { sample: self, loops, helper_cost }.statements(@main, 0).overall()
}

fn as_number(text: Str) -> Int { text.to_int() else panic("{text} isn't a number") }

test "with known sizes, the count is exactly what the spec's rules give" (sample: Sample) {
  expected = sample.worst(:as_specified)
  finding = sample.assess("{expected}", true)
  expect finding.count.text() == "{expected}"
  expect finding.culprits.is_empty()
  if expected > 0 {
    over = sample.assess("{expected - 1}", true)
    expect not over.passes() and not over.culprits.is_empty()
  }
}

test "no run allocates more than the printed formula says" (sample: Sample) {
  printed = sample.assess("0", false).count.text()

  // Reading the formula back as a budget works out its value.
  value = as_number(sample.assess(printed, true).budget.text())
  expect value >= sample.worst(:as_specified) >= sample.worst(:as_run)

  pasted = sample.assess(printed, false)
  expect pasted.count.fits(pasted.budget)
}

// What a run can come to, whatever the sizes are.
data Seen {
  site: Bool = false,
  unbounded: Bool = false,
  unknown: Bool = false,
  rare_unknown: Bool = false,
}

// Returns whether a run can get past these statements.
fn Seen.look(edit self, statements: [Statement], helper: [Statement], is_rare: Bool) -> Bool {
  for statement in statements {
    match statement {
      :allocate | :allocate_twice => @site = @site or not is_rare
      :call_unknown => if is_rare { @rare_unknown = true } else { @unknown = true }
      :call_helper => _ = @look(helper, [], is_rare)
      :rare_branch(body) => _ = @look(body, helper, true)
      :branch(then, otherwise) => {
        passes_first = @look(then, helper, is_rare)
        if not @look(otherwise, helper, is_rare) and not passes_first { return false }
      }
      :repeat(bound, body) => {
        had_site = replace(edit @site, false)
        _ = @look(body, helper, is_rare)
        @unbounded = @unbounded or (@site and bound is :missing)
        @site = @site or had_site
      }
      :leave(_) => return false
    }
  }

  true
}

test "unbounded loops and unknown calls are always found" (sample: Sample) {
  var seen = Seen {}
  _ = seen.look(sample.main, sample.helper, false)

  finding = sample.assess("{sample.worst(:as_specified)}", true)
  gaps = finding.gaps
  expect gaps.repetitions.is_empty() == not seen.unbounded
  expect gaps.unbounded_sites.is_empty() == not seen.unbounded
  expect gaps.unknown_calls.is_empty() == not seen.unknown
  expect (gaps.unknown_calls.size + gaps.rare_unknown_calls.size > 0)
    == (seen.unknown or seen.rare_unknown)
  expect finding.passes() == not (seen.unbounded or seen.unknown)
}
