fn whole(value: u64) -> Formula { number(Nat.from_u64(value)) }

fn either(first: Str, second: Str) -> Formula { named(first).larger(named(second)) }

test "an alternative that's never the larger is dropped" {
  expect whole(2).larger(whole(3)).text() == "3"
  expect named("a").plus(whole(1)).larger(named("a")).text() == "1 + a"
  expect either("a", "b").times(whole(0)).text() == "0"
}

test "alternatives that depend on the sizes are kept" {
  expect either("bids", "asks").plus(whole(1)).text() == "1 + max(asks, bids)"
  expect either("a", "b").plus(either("a", "b")).text() == "max(2*a, 2*b, a + b)"
  expect either("a", "b").times(named("n")).text() == "max(a*n, b*n)"
}

test "a count fits a limit only if each alternative does" {
  expect either("a", "b").fits(either("b", "a"))
  expect either("a", "b").fits(named("a").plus(named("b")))
  expect not named("a").plus(named("b")).fits(either("a", "b"))
  expect not either("a", "b").fits(named("a"))
  expect not named("a").fits(whole(1_000_000))
}

type Coefficient = u64 where it <= 4

data Linear { a: Coefficient, b: Coefficient, c: Coefficient }

fn Linear.formula(self) -> Formula {
  whole(@a).times(named("a")).plus(whole(@b).times(named("b"))).plus(whole(@c).times(named("c")))
}

fn Linear.at(self, a: Int, b: Int, c: Int) -> Int { Int(@a) * a + Int(@b) * b + Int(@c) * c }

// With coefficients this small, a count that's ever over is over for some sizes up to 8.
fn is_ever_over(count: Linear, first: Linear, second: Linear) -> Bool {
  for a in 0..=8 {
    for b in 0..=8 {
      for c in 0..=8 {
        if count.at(a, b, c) > max(first.at(a, b, c), second.at(a, b, c)) { return true }
      }
    }
  }

  false
}

test "a count fits the larger of two sums unless some sizes take it over" (
  first: Linear,
  second: Linear,
) {
  limit = first.formula().larger(second.formula())
  for number in 0..125 {
    count = Linear { a: u64(number % 5), b: u64(number / 5 % 5), c: u64(number / 25) }
    expect count.formula().fits(limit) == not is_ever_over(count, first, second)
  }
}
