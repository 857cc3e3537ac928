import ./count
import ./paths { Paths }
import ./plan { Plan }
import ./go_source { File, Go }
import ./program { Program }
import ./verdict { Finding }

// Reads a package of one file, a.go, whose first line is the first line of `source`.
pub fn read_source(source: Str) -> Program {
  Go.read_package([File { name: "a.go", contents: concat(["package a; ", source, "\n"]) }])
}

// Returns what's wrong with a package, which is nothing if it can be read.
pub fn problems_in(source: Str) -> List<Text> {
  _ = read_source(source) catch e { return e.problems }
  []
}

// Returns the source of a function F that has this body, which starts on line 3. It has two flags,
// a and b, and a number, n. To keep tests short, `$` stands for an allocation, and `;;` for a new
// line.
pub fn function_with(body: Str, budget: Str = "0") -> Text {
  code = body.replace("$", "_ = new(int)").replace(";;", "\n")
  "\nfunc F(a, b bool, n int) \{ //alloc:budget {budget}\n{code}\n}\n"
}

// Judges the first entry point of a package.
pub fn finding_in(source: Str) -> Finding { verdict.assess(read_source(source))[0] }

// Judges a function that has this body, in a package with these other declarations.
pub fn finding_of(body: Str, budget: Str = "0", declarations: Str = "") -> Finding {
  finding_in(function_with(body, budget) + declarations)
}

// Returns the formula for a function that has this body, in a package with these other
// declarations.
pub fn count_of(body: Str, declarations: Str = "") -> Text {
  program = read_source(function_with(body) + declarations)
  plan = Plan.new(Paths.new(program.blocks))
  count.count_all(plan.nodes)[plan.starts[program.entry_points[0].body]].text()
}

// Returns a switch that has a case for each bound, with a loop of that bound around `body`.
pub fn switch_over(bounds: [Text], body: Str = "$") -> Text {
  cases = bounds.map(bound => "case a: for \{ //alloc:bound {bound};; {body} }")
  "switch \{ {cases.join("; ")} }"
}

// Returns n01, n02 and so on, which is the order that they're printed in.
pub fn size_names(how_many: Size, letter: Str = "n") -> List<Text> {
  List.filled_by(how_many, index => "{letter}{(index + 1).zero_pad(2)}")
}
