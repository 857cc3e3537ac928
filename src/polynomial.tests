fn whole(value: u64) -> Polynomial { number(Nat.from_u64(value)) }

test "like terms are collected, whatever order their names came in" {
  both = named("b").plus(named("a"))
  expect both.times(both).plus(whole(3)).text() == "3 + a*a + 2*a*b + b*b"
}

test "zero leaves no terms behind" {
  expect named("a").times(whole(0)).is_zero()
  expect whole(0).plus(named("a")).text() == "a"
  expect zero().text() == "0"
}

test "coefficients grow past 64 bits" {
  expect whole(1 << 40).times(whole(1 << 40)).text() == "1208925819614629174706176"
}

test "the excess is found term by term" {
  count = whole(1).plus(whole(3).times(named("a"))).plus(named("b"))
  limit = whole(5).plus(named("a")).plus(named("b"))
  expect count.excess_over(limit).text() == "2*a"
  expect count.fits(count) and count.fits(count.plus(limit))
  expect not count.fits(limit) and not limit.fits(count)
}
