// Words the findings for the user.
import printf
import ./annotation
import ./blame { Culprit }
import ./program { Place, Site, StatedCall, UnknownCall, Waiver }
import ./verdict { Finding }

const merged_note = "  note: alternatives were merged, so the count may be too high\n"

// Source text may have characters that a terminal would act on.
fn line_at(place: Place, message: Str) -> Text {
  printf.replace_control_chars("{place.text()}: {message}")
}

fn site_line(site: Site) -> Text {
  line_at(site.place, "{site.kind.description}: {site.source}")
}

// A site's own count can be merged though its entry point's isn't, and then there's no note.
fn culprit_line(culprit: Culprit, has_note: Bool) -> Text {
  remark = if culprit.times.is_merged and not has_note { "; alternatives were merged" } else { "" }
  "{site_line(culprit.site)}  [{culprit.times.text()} per order{remark}]"
}

fn call_line(call: UnknownCall, after_name: Str = "") -> Text {
  label = if call.name is some(name) { "  [{name}{after_name}]" } else { "" }
  line_at(call.place, "{call.callee.description}: {call.source}{label}")
}

fn stated_line(stated: StatedCall) -> Text {
  call_line(stated.call, " costs {annotation.parse(stated.cost).text()}")
}

fn waiver_line(waiver: Waiver) -> Text {
  "{site_line(waiver.site)}  [{printf.replace_control_chars(waiver.reason)}]"
}

fn section(title: Str, lines: [Text]) -> Text {
  var text = if lines.is_empty() { "" } else { "  {title}:\n" }
  for line in lines { text.add("    {line}\n") }
  text
}

fn count_text(finding: Finding) -> Text {
  var gaps = List<Text>()
  if finding.gaps.is_unbounded() { gaps.push("unbounded") }
  if not finding.gaps.unknown_calls.is_empty() { gaps.push("unknown") }

  counted = finding.count.text()
  if counted != "0" or gaps.is_empty() { gaps.insert(0, counted) }
  gaps.join(" + ")
}

fn finding_text(finding: Finding) -> Text {
  gaps = finding.gaps
  trusted = finding.trusted
  culprits = finding.culprits.map(culprit => culprit_line(culprit, finding.count.is_merged))
  repetitions = gaps.repetitions.map(found => line_at(found.place, found.repeater.description))
  parts: List<Text> = [
    line_at(finding.place, "{finding.name}: {finding.verdict().description}"),
    "\n  per order: {count_text(finding)}\n",
    "  budget:    {finding.budget.text()}\n",
    if finding.count.is_merged { merged_note } else { "" },
    section("sites that exceed the budget", culprits),
    section("repeats without a bound", repetitions),
    section("sites that are repeated without a bound", gaps.unbounded_sites.map(site_line)),
    section("unknown costs", gaps.unknown_calls.map(call => call_line(call))),
    section("unknown costs, counted as stated", trusted.stated_calls.map(stated_line)),
    section("waived sites", trusted.waivers.map(waiver_line)),
    section(
      "unknown costs in rare branches, not counted",
      gaps.rare_unknown_calls.map(call => call_line(call)),
    ),
  ]
  parts.join("")
}

pub fn skipped_line(file: Text) -> Text { "{file}: skipped, so its budgets weren't checked" }

pub fn text(findings: [Finding], unchecked: [Text] = []) -> Text {
  var report = ""
  for finding in findings { report.add("{finding_text(finding)}\n") }
  for file in unchecked { report.add("{skipped_line(file)}\n") }
  if not unchecked.is_empty() { report.add("\n") }

  passed = findings.count(finding => finding.passes())
  report + "{passed} of {findings.size.with_noun("entry point", "entry points")} within budget\n"
}
