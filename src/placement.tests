// What an annotation applies to, and what its names mean there.
import random
import server/scenarios { CommandResult }
import ./helpers { count_of, finding_in, function_with, problems_in, read_source }
import ./main { book, refusal, run_on }
import ./samples { Sample, for_each_sample }

test "a budget applies to the next line's code, even if a comment starts that line" {
  source = "\n//alloc:budget 0\n/* hot */ func F() \{}\nfunc G() \{}"
  expect read_source(source).entry_points.map(entry => copy entry.name) == ["F"]
}

// Moves some annotations from the end of their line to above it, and adds ordinary comments
// wherever they're allowed.
fn Sample.rearranged(self, edit rng: random.Rng) -> Sample {
  inline_notes: List<Text> = ["", "", "/* note */ ", "/* a\nnote */ "]
  note_lines: List<Text> = ["", "", "// note\n", "/* note */\n"]

  var lines = List<Text>()
  for line in @source.lines() {
    (code, some(annotation)) = line.cut_text("//alloc:") else {
      lines.push(line)
      continue
    }

    note = inline_notes[rng.below(inline_notes.size)]
    between = note_lines[rng.below(note_lines.size)]

    may_be_parted = annotation.starts_with("budget") or annotation.starts_with("cost")
    last_note = if may_be_parted { copy note } else { note.replace("\n", " ") }
    lines.push(
      if rng.chance(0.5) {
        "{note}{code}{last_note}//alloc:{annotation}\n{between}"
      } else if may_be_parted {
        "//alloc:{annotation}\n{between}{note}{code}"
      } else {
        "{between}{note}//alloc:{annotation}\n{code}"
      }
    )
  }

  line_end = if rng.chance(0.5) { "\r\n" } else { "\n" }
  Sample { ..self, source: lines.join("\n").replace("\n", line_end) }
}

fn Sample.summary(self) -> Text {
  finding = @assess("1 + p", :no_constants)
  gaps = finding.gaps
  listed = [gaps.unknown_calls.size, gaps.rare_unknown_calls.size, gaps.repetitions.size]
  trusted = [finding.trusted.stated_calls.size, finding.trusted.waivers.size]
  "{finding.name}: {finding.count.text()}, {listed}, {trusted}"
}

test "an annotation means the same in either place, whatever comments are around it" (seed: u64) {
  var rng = random.new(seed)
  for_each_sample(seed, sample => {
    expect sample.rearranged(edit rng).summary() == sample.summary()
  })
}

// The last two start the line of the code.
const remarks: List<Text> = [
  "// note\n",
  "//\n",
  "// if a \{ return }\n",
  "//nolint:all\n",
  "// alloc: nothing to see here\n",
  "// for a \{ //alloc:bound 2\n",
  "/* note */\n",
  "/* note */ ",
  "/* a\nnote */ ",
]

fn is_misplaced(source: Str, line: Int, word: Str) -> Bool {
  problems_in(source).any(problem => {
    problem.starts_with("a.go:{line}:") and problem.contains("alloc:{word} belongs once")
  })
}

test "no waiver, bound or rare mark reaches past a comment that isn't an annotation" (seed: u64) {
  var rng = random.new(seed)
  for_each_sample(seed, sample => {
    lines = sample.source.lines().map(line => Text(line))
    for at, line in lines {
      (code, some(annotation)) = line.cut_text("//alloc:") else continue
      word = annotation.cut(' ').0
      if word is "budget" | "cost" { continue }

      var parted = copy lines
      parted[at] = if rng.chance(0.9) {
        "//alloc:{annotation}\n{remarks[rng.below(remarks.size)]}{code}"
      } else {
        "{code}/* a\nnote */ //alloc:{annotation}"
      }

      own_line = if parted[at].starts_with("//") { at + 1 } else { at + 2 }
      line_end = if rng.chance(0.5) { "\r\n" } else { "\n" }
      expect is_misplaced(parted.join("\n").replace("\n", line_end), own_line, word)
    }
  })
}

test "only other annotations may come between, even after a loop's label" {
  (body, word) = each(
    (`//alloc:bound 2;;GAP//alloc:waive // why;;for *new(bool) { $ }`, "bound"),
    (`//alloc:rare;;//alloc:waive // why;;GAPif *new(bool) { $ }`, "rare"),
    (`//alloc:bound 2;;again:;;GAPfor a { $; continue again }`, "bound"),
  )
  source = function_with(body.replace("$", ";;$"))
  expect problems_in(source.replace("GAP", "")).is_empty()
  expect is_misplaced(source.replace("GAP", each(remarks)), 3, word)
}

test "a rare mark isn't handed on when its if is commented out" with scenarios {
  source = `
    package book

    var s []int

    //alloc:budget 0
    func Submit(qty int) {
    	//alloc:rare
    	// if halted { return }
    	if qty > 0 {
    		s = append(s, 1)
    	}
    }
    `
  expect run_on(book(source)) == refusal(
    "book/book.go:7:2: alloc:rare belongs once, directly above an if or a case, or after the \{ "
      + "or : that opens a branch"
  )
}

test "a bound isn't handed on when its loop is commented out" with scenarios {
  source = `
    package book

    var log []int

    //alloc:budget 2
    func Sweep(n int) {
    	//alloc:bound 2
    	// for range 2 {
    	for range n {
    		log = append(log, n)
    	}
    }
    `
  expect run_on(book(source)) == refusal(
    "book/book.go:7:2: alloc:bound belongs once, directly above a for loop or after its \{"
  )
}

test "annotations may be stacked, and a budget may be anywhere in its function's comment"
    with scenarios {
  source = `
    package book

    var s []int

    //alloc:budget unknownLegs
    // Submit books each leg.
    func Submit(n int) {
    	// A spread has few legs.
    	//alloc:bound unknownLegs
    	//alloc:waive // stays on the stack
    	for range make([]int, n) {
    		s = append(s, 1)
    	}
    }
    `
  expected = """
    book/book.go:7:1: Submit: within budget
      per order: unknownLegs
      budget:    unknownLegs
      waived sites:
        book/book.go:11:12: make allocates: make([]int, n)  [stays on the stack]

    1 of 1 entry point within budget

    """
  expect run_on(book(source)) == CommandResult { stdout: expected }
}

test "an annotation that's commented out with its line is left alone" {
  expect count_of(`// //alloc:rare;; // if b { return };; if a { $ }`) == "1"
  expect count_of(`// //alloc:waive // why;; // $;; $`) == "1"
}

test "a rare mark at the end of a case isn't taken for the next one's" {
  body = "switch \{\ncase a:\n\t//alloc:rare\ncase b:\n\t$\n}"
  expect problems_in(function_with(body))
    == ["a.go:5:2: alloc:rare is indented as part of the case before, so put it after its case's :"]
}

test "a rare mark inside a branch is refused, and one that's level with a case marks that case" {
  (first, second) = each(
    ("switch \{\ncase a:", "case b:"),
    ("switch \{\ndefault:", "case b: /* usual */"),
    ("switch any(nil).(type) \{\ncase int:", "default:"),
    ("select \{\ncase <-chan int(nil):", "default:"),
  )
  (margin, indent) = each(("", "\t"), ("\t", "\t"), ("  ", "  "))
  code = each("", "INDENTprintln()\n", "INDENT// note\n")
  body = "{first}\n{code}MARK\n{second}\nINDENT$\n}"
    .replace("\n", "\n{margin}")
    .replace("INDENT", indent)

  expect problems_in(function_with(body.replace("MARK", "{indent}//alloc:rare"))).size == 1
  expect count_of(body.replace("MARK", "//alloc:rare")) == "0"
  expect count_of(body.replace("MARK", "")) == "1"
}

test "a bound that names the loop's own variable doesn't mean a constant that it hides" {
  body = `//alloc:bound fills;; for i, fills := 0, n; i < fills; i++ { $ }`
  expect count_of(body, "const fills = 0") == "fills"
}

// Returns the formula of a package's one annotation that has the name k in it.
fn meaning_of_k(source: Str) -> Text {
  finding = finding_in("const k = 7; type T int\n{source.replace("$", "_ = new(int)")}")
  finding.count.formula.plus(finding.budget).text()
}

test "in either place, a budget's name means what it does as the function's body starts" {
  (header, meaning) = each(
    ("func F()", "7"),
    ("func F(k int)", "k"),
    ("func F() (k int)", "k"),
    ("func (k T) F()", "k"),
    ("func F[k any]()", "k"),
  )
  budget = each("//alloc:budget k\n{header} \{", "{header} \{ //alloc:budget k")
  expect meaning_of_k("{budget}\npanic(0)\n}") == meaning
}

test "in either place, a bound's name means what it does as the loop's body starts" {
  (header, inside, meaning) = each(
    ("for", "", "7"),
    ("for", "const k = 2", "7"),
    ("for k := 0; k < 1;", "", "k"),
    ("for k := range 1", "_ = k", "k"),
    ("again: for _, k := range \"\"", "_ = k; continue again", "k"),
  )
  bound = each("//alloc:bound k\n{header} \{", "{header} \{ //alloc:bound k")
  expect meaning_of_k("func F() \{ //alloc:budget 0\n{bound}\n$; {inside}\n}\n}") == meaning
}
