import ./samples { for_each_sample }

// Returns the places that a report lists under a title.
fn places_under(title: Str, report: Str) -> List<Text> {
  var places = List<Text>(), is_inside = false
  for line in report.lines() {
    if not line.starts_with("    ") {
      is_inside = line == "  {title}:"
    } else if is_inside {
      places.push(line.trim().cut_text(": ").0)
    }
  }

  places
}

test "everything that's found is printed, under its own title" (seed: u64) {
  for_each_sample(seed, sample => {
    finding = sample.assess("1 + p", :only_q)
    gaps = finding.gaps
    report = text([finding])
    expect places_under("sites that exceed the budget", report)
      == finding.culprits.map(culprit => culprit.site.place.text())
    expect places_under("repeats without a bound", report)
      == gaps.repetitions.map(repetition => repetition.place.text())
    expect places_under("sites that are repeated without a bound", report)
      == gaps.unbounded_sites.map(site => site.place.text())
    expect places_under("unknown costs", report)
      == gaps.unknown_calls.map(call => call.place.text())
    expect places_under("unknown costs, counted as stated", report)
      == gaps.stated_calls.map(stated => stated.call.place.text())
    expect places_under("waived sites", report)
      == gaps.waivers.map(waiver => waiver.site.place.text())
    expect places_under("unknown costs in rare branches, not counted", report)
      == gaps.rare_unknown_calls.map(call => call.place.text())
    expect report.contains("f0: within budget\n") == finding.passes()
  })
}
