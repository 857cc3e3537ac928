// Writes random Go programs. Each comes with the steps that its statements stand for, which is what
// model.tests works from.
import random
import ./helpers { read_source }
import ./verdict { Finding }

pub table Bound | comment: Str {
  missing       | ""
  zero          | "//alloc:bound 0"
  two           | "//alloc:bound 2"
  p             | "//alloc:bound p"
  q_and_one     | "//alloc:bound q + 1"
  r             | "//alloc:bound r"
}

// A site, a call or a loop is known by its line of the source.
pub type Line = Int

pub type Ending = onward | by_return | by_break(Line) | by_continue(Line)

pub type Step =
  | site(Line)
  | unknown(Line)
  | call(line: Line, function: Int)
  | either(List<List<Step>>)
  | rare(List<Step>)
  | repeat(line: Line, bound: Bound, body: List<Step>)
  | leave(Ending)
  | resume(after: Ending, body: List<Step>)  // A run that leaves the body in this way goes on.

pub const function_count = 3

// The first function is the entry point.
pub data Sample { source: Text, functions: List<List<Step>>, p: Int, q: Int, r: Int }

type Kind = site | two_sites | unknown | call | branch | rare_branch | repeat | leave

// What a statement is inside.
data Surroundings { function: Int, loops: List<Line> = [] }

type Writer { rng: random.Rng, statements_left: Int = 0, lines: List<Text> = [] }

fn Writer.write(edit self, text: Str) -> ignorable Line {
  @lines.push(text)
  @lines.size
}

fn Writer.pick<T: Copy>(edit self, items: [T]) -> T { items[@rng.below(items.size)] }

fn Writer.statements(edit self, around: Surroundings) -> List<Step> {
  var steps = List<Step>()
  while @statements_left > 0 and @rng.chance(0.65) { steps += @statement(around) }
  steps
}

fn Writer.statement(edit self, around: Surroundings) -> List<Step> {
  @statements_left -= 1
  match @pick(Kind.all) {
    :site => [:site(@write("_ = new(int)"))]
    :two_sites => [:site(@write("_, _ = new(int),")), :site(@write("new(int)"))]
    :unknown => [:unknown(@write("hook()"))]
    :call => @call(around)
    :branch => @branch(around)
    :rare_branch => {
      @write("if a \{ //alloc:rare")
      body = @statements(around)
      @write("}")
      [:rare(body)]
    }
    :repeat => @repeat(around)
    :leave => [:leave(@leave(around))]
  }
}

fn Writer.call(edit self, around: Surroundings) -> List<Step> {
  first = around.function + 1
  if first == function_count { return [] }

  function = @rng.between(first, function_count - 1)
  [:call(@write("f{function}()"), function)]
}

fn Writer.branch(edit self, around: Surroundings) -> List<Step> {
  @write("if a \{")
  then = @statements(around)
  @write("} else \{")
  otherwise = @statements(around)
  @write("}")
  [:either([then, otherwise])]
}

fn Writer.repeat(edit self, around: Surroundings) -> List<Step> {
  bound = @pick(Bound.all)
  line = @write("for a \{ {bound.comment}")
  body = @statements(Surroundings { ..around, loops: around.loops + [line] })
  @write("}")
  [:resume(:by_break(line), [:repeat(line, bound, [:resume(:by_continue(line), body)])])]
}

fn Writer.leave(edit self, around: Surroundings) -> Ending {
  var ways: List<(Text, Ending)> = [("return", :by_return)]
  if around.loops.last() is some(line) {
    ways += [("break", :by_break(line)), ("continue", :by_continue(line))]
  }

  (code, ending) = @pick(ways)
  @write(code)
  ending
}

// The entry point's budget is left as the word BUDGET.
fn draw(edit rng: random.Rng, most_statements: Int) -> Sample {
  var writer = Writer { rng: random.new(rng.next()) }
  writer.write("var a bool; var hook func()")

  var functions = List<List<Step>>()
  for function in 0..function_count {
    writer.write("func f{function}() \{ {if function == 0 { "//alloc:budget BUDGET" } else { "" }}")
    writer.statements_left = if function == 0 { most_statements } else { most_statements / 3 }

    var steps = List<Step>()
    while writer.statements_left > 0 { steps += writer.statement(Surroundings { function }) }
    functions.push(steps)
    writer.write("}")
  }

  source = writer.lines.join("\n")
  Sample { source, functions, p: rng.below(4), q: rng.below(4), r: rng.below(4) }
}

// The small ones come first, so that the first to fail is easy to read. Each is printed, and a test
// that fails shows what it printed last.
pub fn for_each_sample(seed: u64, check: fn(Sample)) {
  var rng = random.new(seed)
  for most_statements in 2..20 {
    sample = draw(edit rng, most_statements)
    Console.print(sample.source)
    check(sample)
  }
}

// Which of p, q and r are Go constants. If all are, a formula comes out as a number.
pub type Constants = all_three | no_constants

pub fn Sample.assess(self, budget: Str, constants: Constants) -> Finding {
  declaration = match constants {
    :all_three => "const p, q, r = {@p}, {@q}, {@r}"
    :no_constants => ""
  }

  verdict.assess(read_source("{@source.replace("BUDGET", budget)}\n{declaration}"))[0]
}
