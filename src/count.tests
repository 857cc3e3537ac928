import ./program { Place }

fn site() -> Node {
  :site(Site { place: Place { file: "a.go", line: 1, column: 1 }, kind: :new, source: "new(int)" })
}

fn counts_of(nodes: [Node]) -> List<Text> { count_all(nodes).map(count => count.text()) }

test "sequences add, choices take the larger and loops multiply" {
  nodes: List<Node> = [
    :nothing,
    site(),
    :sequence(1, 1),
    :choice(1, 2),
    :repeat(formula.named("n"), 3),
    :repeat(formula.named("m"), 4),
    :choice(4, 1),
    :repeat(formula.named("n"), 0),
  ]
  expect counts_of(nodes) == ["0", "1", "2", "2", "2*n", "2*m*n", "max(1, 2*n)", "0"]
}

test "shared nodes are counted once, however often they run" {
  var nodes: List<Node> = [site()]
  for id in 0..100 { nodes.push(:sequence(id, id)) }
  expect counts_of(nodes)[100] == "1267650600228229401496703205376"
}

test "a long run of unlike choices stays short" {
  var nodes: List<Node> = [site(), :nothing]
  for index in 0..60 {
    so_far = nodes.size - 1
    nodes.push(:repeat(formula.named("a{index}"), 0))
    nodes.push(:repeat(formula.named("b{index}"), 0))
    nodes.push(:choice(so_far + 1, so_far + 2))
    nodes.push(:sequence(so_far, so_far + 3))
  }

  expect counts_of(nodes)[nodes.size - 1].split('+').count() == 120
}
