fn rate(runs: Size, faced: Size, conceded: Size, bowled: Size) -> NetRate? {
  NetRate.of(Tally { runs, balls: faced }, Tally { runs: conceded, balls: bowled })
}

test "27 runs from 4.3 overs is six an over" {
  expect rate_text(rate(27, 27, 0, 6)) == "+6.000"
  expect rate_text(rate(0, 6, 27, 27)) == "-6.000"
}

test "a rate is rounded once, to three places, with halves away from zero" {
  expect rate_text(rate(1, 96, 0, 6)) == "+0.063"
  expect rate_text(rate(0, 6, 1, 96)) == "-0.063"
  expect rate_text(rate(2, 18, 1, 18)) == "+0.333"  // and not 0.667 less 0.333
}

test "a rate that rounds to zero has no sign" {
  expect rate_text(each(rate(6, 6, 6, 6), rate(1, 12_001, 0, 6), rate(0, 6, 1, 12_001))) == "0.000"
}

test "there's no rate if either part has nothing to divide by" {
  expect rate_text(each(rate(1, 0, 0, 6), rate(1, 6, 1, 0))) == "-"
}

test "rates that print alike are still told apart, however long the season" {
  balls = each(100_000, 1_000_000_000_000)
  higher = rate(balls + 1, balls, balls, balls) else panic("there are balls")
  lower = rate(balls + 2, balls + 1, balls, balls) else panic("there are balls")
  expect rate_text(higher) == rate_text(lower)
  expect higher.is_above(lower) and lower.is_above(NetRate.zero())
  expect not lower.is_above(higher) and not higher.is_above(higher)
}
