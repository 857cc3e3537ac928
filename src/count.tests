import random
import ./program { Place }

fn site() -> Node {
  :site(Site { place: Place { file: "a.go", line: 1, column: 1 }, kind: :new, source: "new(int)" })
}

fn counts_of(nodes: [Node]) -> List<Text> { count_all(nodes).map(count => count.text()) }

test "sequences add, choices take the larger and loops multiply" {
  nodes: List<Node> = [
    :nothing,
    site(),
    :sequence(1, 1),
    :choice(1, 2),
    :repeat(formula.named("n"), 3),
    :repeat(formula.named("m"), 4),
    :choice(4, 1),
    :repeat(formula.named("n"), 0),
  ]
  expect counts_of(nodes) == ["0", "1", "2", "2", "2*n", "2*m*n", "max(1, 2*n)", "0"]
}

test "shared nodes are counted once, however often they run" {
  var nodes: List<Node> = [site()]
  for id in 0..100 { nodes.push(:sequence(id, id)) }
  expect counts_of(nodes)[100] == "1267650600228229401496703205376"
}

test "a long run of unlike choices stays short" {
  var nodes: List<Node> = [site(), :nothing]
  for index in 0..60 {
    so_far = nodes.size - 1
    nodes.push(:repeat(formula.named("a{index}"), 0))
    nodes.push(:repeat(formula.named("b{index}"), 0))
    nodes.push(:choice(so_far + 1, so_far + 2))
    nodes.push(:sequence(so_far, so_far + 3))
  }

  expect counts_of(nodes)[nodes.size - 1].split('+').count() == 120
}

// A slow model of a count. Each alternative is its coefficients of 1, a, b and c.
type Point = [Int; 4]

fn formula_of(points: [Point]) -> Formula {
  one = formula.number(Nat.from_u64(1))
  terms = [one, formula.named("a"), formula.named("b"), formula.named("c")]
  var either = formula.zero()
  for point in points {
    var sum = formula.zero()
    for at, term in terms {
      sum = sum.plus(term.times(formula.number(Nat.from_u64(u64(point[at])))))
    }

    either = either.larger(sum)
  }

  either
}

fn pointwise(first: Point, second: Point, join: fn(Int, Int) -> Int) -> Point {
  var joined = first
  for at in 0..4 { joined[at] = join(first[at], second[at]) }
  joined
}

fn is_under(point: Point, first: Point, weight: Int, second: Point, other_weight: Int) -> Bool {
  weight + other_weight > 0 and [0, 1, 2, 3].all(at => {
    (weight + other_weight) * point[at] <= weight * first[at] + other_weight * second[at]
  })
}

// If any weights will do, so will some that leave nothing to spare in one of the terms.
fn is_between(point: Point, first: Point, second: Point) -> Bool {
  [0, 1, 2, 3].any(at => {
    is_under(point, first, (second[at] - point[at]).abs(), second, (first[at] - point[at]).abs())
  })
}

fn needed(points: [Point]) -> List<Point> {
  distinct = Set.of(points).keys()
  tops = distinct.filter(point => distinct.count(other => is_under(point, other, 1, other, 0)) == 1)
  tops.filter(point => {
    others = tops.filter(other => other != point)
    not others.any(first => others.any(second => is_between(point, first, second)))
  })
}

// Adds a choice among a few loops as the last node, and returns its alternatives.
fn add_loops(edit nodes: List<Node>, edit rng: random.Rng) -> List<Point> {
  var points = List<Point>()
  for done in 0..rng.between(2, 3) {
    point: Point = [rng.below(4), rng.below(4), rng.below(4), rng.below(4)]
    nodes.push(:repeat(formula_of([point]), 0))
    if done > 0 { nodes.push(:choice(nodes.size - 2, nodes.size - 1)) }
    points = needed(points + [point])
  }

  points
}

test "a count has just the alternatives that it needs, unless they're over 32" (seed: u64) {
  var rng = random.new(seed), nodes: List<Node> = [site()]
  var points = add_loops(edit nodes, edit rng), is_merged = false
  for _ in 0..rng.between(1, 8) {
    so_far = nodes.size - 1
    more = if points.size <= 12 and rng.chance(0.3) {
      copy points
    } else {
      add_loops(edit nodes, edit rng)
    }

    if rng.chance(0.8) {
      nodes.push(:sequence(so_far, nodes.size - 1))
      points =
        points.flat_map(first => more.map(second => pointwise(first, second, (x, y) => x + y)))
    } else {
      nodes.push(:choice(so_far, nodes.size - 1))
      points += more
    }

    points = needed(points)
    if points.size > 32 {
      var peak = points[0]
      for point in points { peak = pointwise(peak, point, (x, y) => max(x, y)) }
      points = [peak]
      is_merged = true
    }
  }

  expect counts_of(nodes)[nodes.size - 1] == formula_of(points).text()
  expect count_all(nodes)[nodes.size - 1].is_merged == is_merged

  // Nothing changes when the coefficients are too large for a machine word.
  huge = formula.number(Nat.from_u64(3).pow(rng.between(30, 50)))
  for edit node in nodes {
    if node is :repeat(bound, body) { node = :repeat(bound.times(huge), body) }
  }

  expect counts_of(nodes)[nodes.size - 1] == formula_of(points).times(huge).text()
}
