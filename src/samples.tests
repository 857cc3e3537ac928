// Writes random Go programs. Each comes with the steps that its statements stand for, which is what
// model.tests works from.
import random
import ./helpers { finding_in }
import ./verdict { Finding }

pub table Bound | comment: Str {
  missing       | ""
  zero          | "//alloc:bound 0"
  two           | "//alloc:bound 2"
  p             | "//alloc:bound p"
  q_and_one     | "//alloc:bound q + 1"
  r             | "//alloc:bound r"
}

// Each of these is also the stated cost of a function variable, such as costs_two.
const costs: List<Bound> = [:zero, :two, :p, :q_and_one, :r]

// A header can set these by itself, with a constant such as limit_two or an array such as legs_two.
const limits: List<(Bound, Int)> = [(:zero, 0), (:two, 2)]

// LIMIT stands for the name of one of those, and TEST for a condition.
table Header | code: Str                                     | is_limited: Bool {
  condition  | "TEST"                                        | false
  channel    | "range c"                                     | false
  number     | "range limit_LIMIT"                           | true
  array      | "range legs_LIMIT"                            | true
  up         | "i := 0; i < limit_LIMIT && TEST; i++"        | true
  up_to      | "i := 1; i <= limit_LIMIT; i++"               | true
  down       | "i := limit_LIMIT; i > 0; i--"                | true
  down_to    | "i := limit_LIMIT - 1; i >= 0 && TEST; i--"   | true
  either     | "i := 0; i < limit_LIMIT || TEST; i++"        | false
  wrapping   | "i := uint(limit_LIMIT); i >= 0 && TEST; i--" | false
}

// A site, a call or a loop is known by its line of the source.
pub type Line = Int

pub type Label = Int
pub type Ending = onward | by_return | by_break(Label) | by_continue(Label) | by_goto(Label)

pub type Step =
  | site(Line)
  | waived(Line)
  | unknown(Line)
  | stated(line: Line, cost: Bound)
  | call(line: Line, function: Int)
  | either(List<List<Step>>)
  | rare(List<Step>)
  | repeat(line: Line, bound: Bound, body: List<Step>)
  | leave(Ending)
  | resume(after: Ending, body: List<Step>)  // A run that leaves the body in this way goes on.
  | labeled(List<Part>)                      // Each part leads to the next, unless it jumps.

pub data Part { label: Label, steps: List<Step> }

pub const function_count = 3

// The first function is the entry point.
pub data Sample { source: Text, functions: List<List<Step>>, p: Int, q: Int, r: Int }

table Kind    | weight: F64 {
  site        | 3.0
  two_sites   | 1.0
  waived      | 1.0
  unknown     | 1.0
  stated      | 1.5
  call        | 3.0
  branch      | 3.0
  rare_branch | 1.0
  repeat      | 3.0
  choose      | 3.0
  labeled     | 1.0
  leave       | 0.3
}

table Chooser | header: Str          | can_fall_through: Bool {
  switch      | "switch \{"          | true
  type_switch | "switch x.(type) \{" | false
  select      | "select \{"          | false
}

// The labels that a statement can jump to. Its loops and switches are listed from the outermost in.
data Surroundings {
  function: Int,
  loops: List<Label> = [],
  breakable: List<Label> = [],
  targets: List<Label> = [],
}

// Each program has its own mix of statements. With one mix for all, few would have enough jumps or
// calls for one to change what another does.
type Writer {
  rng: random.Rng,
  weights: List<F64>,
  leaving: F64,       // The chance that a block ends by leaving.
  may_go_back: Bool,  // Whether to write recursion, and gotos that go back.
  statements_left: Int = 0,
  label_count: Int = 0,
  lines: List<Text> = [],
}

fn Writer.new(seed: u64) -> Writer {
  var rng = random.new(seed)
  weights = Kind.all.map(kind => if kind is :site or rng.chance(0.6) { kind.weight } else { 0.0 })
  leaving = rng.float() * 0.8
  may_go_back = rng.chance(0.5)
  Writer { rng, weights, leaving, may_go_back }
}

fn Writer.write(edit self, text: Str) -> ignorable Line {
  @lines.push(text)
  @lines.size
}

fn Writer.new_label(edit self) -> Label {
  @label_count += 1
  @label_count
}

// Go refuses a label that isn't used, so each of those becomes an empty statement.
fn Writer.source(self) -> Text {
  var source = @lines.join("\n")
  for label in 1..=@label_count {
    if not source.contains(" L{label}\n") { source = source.replace("L{label}:", ";") }
  }

  source
}

fn Writer.pick<T: Copy>(edit self, items: [T]) -> T { items[@rng.below(items.size)] }

fn Writer.statements(edit self, around: Surroundings) -> List<Step> {
  var steps = List<Step>()
  while @statements_left > 0 and @rng.chance(0.5) { steps += @statement(around) }
  if @rng.chance(@leaving) { steps += @leave(around) }
  steps
}

fn Writer.statement(edit self, around: Surroundings) -> List<Step> {
  @statements_left -= 1
  drawn = @rng.weighted(@weights) else panic("a site always has some weight")
  match Kind.all[drawn] {
    :site => [:site(@write("_ = new(int)"))]
    :two_sites => [:site(@write("_, _ = new(int),")), :site(@write("new(int)"))]
    :unknown => [:unknown(@write("hook()"))]
    :waived => [:waived(@write("_ = new(int) //alloc:waive // why"))]
    :stated => {
      cost = @pick(costs)
      [:stated(@write("costs_{cost.name}()"), cost)]
    }
    :call => @call(around)
    :branch => @branch(around)
    :rare_branch => {
      @write("if a \{ //alloc:rare")
      body = @statements(around)
      @write("}")
      [:rare(body)]
    }
    :repeat => @repeat(around)
    :choose => @choose(around)
    :labeled => @labeled(around)
    :leave => @leave(around)
  }
}

fn Writer.call(edit self, around: Surroundings) -> List<Step> {
  first = if @may_go_back and @rng.chance(0.3) { 0 } else { around.function + 1 }
  if first == function_count { return [] }

  function = @rng.between(first, function_count - 1)
  [:call(@write("f{function}()"), function)]
}

fn Writer.branch(edit self, around: Surroundings) -> List<Step> {
  @write("if a \{")
  then = @statements(around)
  @write("} else \{")
  otherwise = @statements(around)
  @write("}")
  [:either([then, otherwise])]
}

fn Writer.repeat(edit self, around: Surroundings) -> List<Step> {
  written: Bound = if @rng.chance(0.3) { :missing } else { @pick(Bound.all) }
  form = @pick(Header.all)
  (limit, _) = @pick(limits)
  bound = if written is :missing and form.is_limited { limit } else { written }

  test = if @rng.chance(0.4) { "*new(bool)" } else { "a" }
  header = form.code.replace("LIMIT", limit.name).replace("TEST", test)
  condition_allocates = header.contains("new")

  label = @new_label()
  @write("L{label}:")
  line = @write("for {header} \{ {written.comment}")
  inside = Surroundings {
    ..around,
    loops: around.loops + [label],
    breakable: around.breakable + [label],
  }

  body = @statements(inside)
  @write("}")

  condition: List<Step> = if condition_allocates { [:site(line)] } else { [] }
  iteration = condition + [Step.resume(:by_continue(label), body)]
  condition + [Step.resume(:by_break(label), [:repeat(line, bound, iteration)])]
}

fn Writer.choose(edit self, around: Surroundings) -> List<Step> {
  chooser = @pick(Chooser.all)
  case_count = @rng.between(1, 3)
  default_at = @rng.below(2 * case_count)

  label = @new_label()
  @write("L{label}:")
  @write(chooser.header)
  inside = Surroundings { ..around, breakable: around.breakable + [label] }

  var tests = List<Step>(), cases = List<Case>()
  for at in 0..case_count {
    must_be_usual = cases.last() is some(last) and last.falls_through and not last.is_rare
    is_rare = not must_be_usual and @rng.chance(0.2)
    (opening, timing) = if at == default_at {
      ("default:", :no_site)
    } else {
      @opening(chooser, at)
    }

    (test, statement) = opening.cut_last(':')
    line = @write("{test}: {if is_rare { "//alloc:rare" } else { "" }}")
    if statement is some(code) and not code.is_empty() { @write(code.trim()) }
    if timing is :before_choice { tests.push(:site(line)) }

    var body: List<Step> = if timing is :once_chosen { [:site(line)] } else { [] }
    body += @statements(inside)
    falls_through = chooser.can_fall_through and at < case_count - 1 and @rng.chance(0.5)
    if falls_through { @write("fallthrough") }
    cases.push(Case { body, is_rare, falls_through })
  }

  @write("}")
  var branches = List.filled_by(case_count, at => steps_from(cases[at..]))
  if default_at >= case_count and chooser is not :select { branches.push([]) }
  tests + [Step.resume(:by_break(label), [:either(branches)])]
}

// When the site on a case's first line runs.
type Timing = no_site | before_choice | once_chosen

const switch_openings: List<(Text, Timing)> = [
  ("case a:", :no_site),
  ("case a:", :no_site),
  ("case *new(bool):", :before_choice),
]

const select_openings: List<(Text, Timing)> = [
  ("case <-c:", :no_site),
  ("case v := <-c: _ = v", :no_site),
  ("case x, a = <-c:", :no_site),
  ("case c <- new(int):", :before_choice),
  ("case <-queues[*new(int)]:", :before_choice),
  ("case v := (<-queues[*new(int)]): _ = v", :before_choice),
  ("case v := <-c: _ = &v", :once_chosen),
  ("case _, v := <-c: _ = &v", :once_chosen),
  ("case *new(int) = <-queues[0]:", :once_chosen),
]

fn Writer.opening(edit self, chooser: Chooser, at: Int) -> (Text, Timing) {
  match chooser {
    :switch => @pick(switch_openings)
    :type_switch => ("case [{at}]int:", :no_site)
    :select => @pick(select_openings)
  }
}

data Case { body: List<Step>, is_rare: Bool, falls_through: Bool }

// Returns what's run if the first of these cases is chosen.
fn steps_from(cases: [Case]) -> List<Step> {
  first = cases[0]
  steps = if first.falls_through { first.body + steps_from(cases[1..]) } else { copy first.body }
  if first.is_rare { [:rare(steps)] } else { steps }
}

fn Writer.labeled(edit self, around: Surroundings) -> List<Step> {
  labels = [@new_label(), @new_label(), @new_label()]
  var parts = List<Part>()
  for at, label in labels {
    @write("L{label}:")
    first = if @may_go_back { 0 } else { at + 1 }
    targets = around.targets + labels[first..]
    parts.push(Part { label, steps: @statements(Surroundings { ..around, targets }) })
  }

  @write(";")
  [:labeled(parts)]
}

fn Writer.leave(edit self, around: Surroundings) -> List<Step> {
  var endings: List<Ending> = [:by_return]
  for label in around.breakable { endings.push(:by_break(label)) }
  for label in around.loops { endings.push(:by_continue(label)) }
  for label in around.targets { endings.push(:by_goto(label)) }

  ending = @pick(endings)
  is_plain = @rng.chance(0.5)
  code: Text = match ending {
    :onward => panic("that isn't a way to leave")
    :by_return => if is_plain { "return" } else { "panic(0)" }
    :by_break(label) if is_plain and around.breakable.last() == label => "break"
    :by_break(label) => "break L{label}"
    :by_continue(label) if is_plain and around.loops.last() == label => "continue"
    :by_continue(label) => "continue L{label}"
    :by_goto(label) => "goto L{label}"
  }

  @write(code)
  [:leave(ending)]
}

// The entry point's budget is left as the word BUDGET.
fn draw(edit rng: random.Rng, most_statements: Int) -> Sample {
  var writer = Writer.new(rng.next())
  writer.write("var (a bool; c chan *int; queues []chan int; x any; hook func())")
  for cost in costs {
    writer.write("var costs_{cost.name} func(); func _() \{ costs_{cost.name}() }")
    writer.write(cost.comment.replace("bound", "cost costs_{cost.name}"))
  }

  for (limit, number) in limits {
    writer.write("const limit_{limit.name} = {number}")
    writer.write("var legs_{limit.name} [{number}]int")
  }

  var functions = List<List<Step>>()
  for function in 0..function_count {
    writer.write("func f{function}() \{ {if function == 0 { "//alloc:budget BUDGET" } else { "" }}")
    writer.statements_left = if function == 0 { most_statements } else { most_statements / 3 }

    var steps = List<Step>()
    while writer.statements_left > 0 { steps += writer.statement(Surroundings { function }) }
    functions.push(steps)
    writer.write("}")
  }

  Sample { source: writer.source(), functions, p: rng.below(4), q: rng.below(4), r: rng.below(4) }
}

// The small ones come first, so that the first to fail is easy to read. Each is printed, and a test
// that fails shows what it printed last.
pub fn for_each_sample(seed: u64, check: fn(Sample)) {
  var rng = random.new(seed)
  for most_statements in 3..24 {
    sample = draw(edit rng, most_statements)
    Console.print(sample.source)
    check(sample)
  }
}

// Which of p, q and r are Go constants. If all are, a formula comes out as a number.
pub type Constants = all_three | only_q | no_constants

pub fn Sample.assess(self, budget: Str, constants: Constants) -> Finding {
  declaration = match constants {
    :all_three => "const p, q, r = {@p}, {@q}, {@r}"
    :only_q => "const q = {@q}"
    :no_constants => ""
  }

  finding_in("{@source.replace("BUDGET", budget)}\n{declaration}")
}

// Returns the same program with variables and slices for limits, so that no loop bounds itself.
pub fn Sample.with_variable_limits(self) -> Sample {
  var source = @source.replace("const limit_", "var limit_")
  for (limit, number) in limits {
    source = source.replace("legs_{limit.name} [{number}]", "legs_{limit.name} []")
  }

  Sample { ..self, source }
}
