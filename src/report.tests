import ./helpers { function_with, problems_in, read_source }
import ./samples { for_each_sample }

// Returns the places that a report lists under a title.
fn places_under(title: Str, report: Str) -> List<Text> {
  var places = List<Text>(), is_inside = false
  for line in report.lines() {
    if not line.starts_with("    ") {
      is_inside = line == "  {title}:"
    } else if is_inside {
      places.push(line.trim().cut_text(": ").0)
    }
  }

  places
}

test "everything that's found is printed, under its own title" (seed: u64) {
  for_each_sample(seed, sample => {
    finding = sample.assess("1 + p", :only_q)
    gaps = finding.gaps
    trusted = finding.trusted
    report = text([finding])
    expect places_under("sites that exceed the budget", report)
      == finding.culprits.map(culprit => culprit.site.place.text())
    expect places_under("repeats without a bound", report)
      == gaps.repetitions.map(repetition => repetition.place.text())
    expect places_under("sites that are repeated without a bound", report)
      == gaps.unbounded_sites.map(site => site.place.text())
    expect places_under("unknown costs", report)
      == gaps.unknown_calls.map(call => call.place.text())
    expect places_under("unknown costs, counted as stated", report)
      == trusted.stated_calls.map(stated => stated.call.place.text())
    expect places_under("waived sites", report)
      == trusted.waivers.map(waiver => waiver.site.place.text())
    expect places_under("unknown costs in rare branches, not counted", report)
      == gaps.rare_unknown_calls.map(call => call.place.text())
    expect report.contains("f0: within budget\n") == finding.passes()
  })
}

// Returns the words in the count of an order that has each kind of gap, and no size.
fn words_for_gaps() -> List<Text> {
  body = `var hook func(); hook(); for a { $ }; F(a, b, n); again: $; goto again`
  count_text(verdict.assess(read_source(function_with(body)))[0])
    .words()
    .filter(word => word[0].is_letter())
    .map(word => Text(word))
}

test "no formula may have a word that a count uses for a gap, though a longer name is fine" {
  word = each(words_for_gaps())
  formula = each("NAME", "1 + 0*NAME", "max(k, (NAME))")
  annotated = each(
    function_with("", formula),
    function_with("for a \{ //alloc:bound {formula};; }"),
    "\nvar hook func(); func unused() \{ hook() }\n//alloc:cost hook {formula}\n",
  )
  source = annotated + each("", "const NAME = 3", "var NAME int")
  expect problems_in(source.replace("NAME", word)) is [problem] and problem.contains(word)

  for name in ["{word}Legs", "{word}2", "_{word}", word.upper_ascii()] {
    expect problems_in(source.replace("NAME", name)).is_empty()
  }
}

test "a callee or a reason may have such a word" {
  word = each(words_for_gaps())
  source = function_with("{word}()", "1 // {word}") + "var {word} func()\n//alloc:cost {word} 1"
  expect verdict.assess(read_source(source))[0].passes()
}
