import ./helpers { function_with, read_source }
import ./verdict

// Each site in these tests is new(T), for a type T of one letter.
fn blamed(body: Str, budget: Str, declarations: Str = "") -> Text {
  source = function_with(body, budget) + "type (W int; X int; Y int; Z int)\n" + declarations
  finding = verdict.assess(read_source(source))[0]
  finding.culprits.map(culprit => "{culprit.site.source[4..5]} {culprit.times.text()}").join(", ")
}

test "only the branches that exceed the budget are blamed" {
  body = `_ = new(W); if a { _, _ = new(X), new(Y) } else { _ = new(Z) }`
  expect blamed(body, "3") == ""
  expect blamed(body, "2") == "W 1, X 1, Y 1"
  expect blamed(body, "1") == "W 1, X 1, Y 1, Z 1"
}

test "only the sites that add to an exceeded term are blamed" {
  body = `_ = new(W); for a { //alloc:bound k;; _, _ = new(X), new(Y) }`
  expect blamed(body, "1 + k") == "X k, Y k"
  expect blamed(body, "2 * k") == "W 1"
  expect blamed(body, "100") == "X k, Y k"
}

test "a site counts for each call in a run, and not for each alternative" {
  functions = `func buy() { fill(); fill() }; func sell() { fill() }; func fill() { _ = new(X) }`
  expect blamed(`if a { buy(); return }; sell()`, "0", functions) == "X 2"
  expect blamed(`buy(); for a { //alloc:bound k;; sell() }`, "0", functions) == "X 2 + k"
}

test "a site that never runs on an ordinary order isn't blamed" {
  body = `_ = new(W); if a { //alloc:rare;; _ = new(X) }; for a { //alloc:bound 0;; _ = new(Y) }`
  expect blamed(body, "0") == "W 1"
}

test "a budget's alternatives each excuse their own branch" {
  body =
    `if a { for { //alloc:bound p;; _ = new(X) } } else { for { //alloc:bound q;; _ = new(Y) } }`
  expect blamed(body, "max(p, q)") == ""
  expect blamed(body, "max(p, 7)") == "Y q"
}

test "every site is listed if only the merging of alternatives exceeds the budget" {
  names = List.filled_by(9, index => "k{index}")
  cases = names.map(name => "case a: for \{ //alloc:bound {name};; _ = new(X) }")
  expect blamed("switch \{ {cases.join("; ")} }", "max({names.join(", ")})").count("X") == 9
}
