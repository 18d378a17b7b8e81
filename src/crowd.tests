test "with enough places, the number who stay is exactly binomial" {
  scale = Scale(6)
  staying = stayers(scale, 10, Set.of([3, 1]))
  expect staying[1] == Map.of_pairs([(0, scale.weight(10)), (1, scale.weight(90))])

  binomial: List<Percent> = [0.1, 2.7, 24.3, 72.9]
  for count, percent in binomial { expect staying[3][count] == scale.weight(percent) }
}

type SmallCrowd = Size where it <= 20

// Returns true if a weight of 12 places is at most an exact one of 120, and close to it.
fn is_just_below(rounded: Weight, exact: Weight) -> Bool {
  unit = Nat.from_u64(10).pow(108)
  shortfall = exact.checked_sub(rounded.mul(unit)) else return false
  shortfall.compare(unit.mul(Nat.from_u64(1000))) < 0
}

test "rounding never adds to the chance of any number staying" (size: SmallCrowd, odds: Percent) {
  rounded = stayers_among(Scale(12), odds, size)
  for count, exact in stayers_among(Scale(120), odds, size) {
    expect is_just_below(rounded.get(count) else Nat.zero(), exact)
  }
}

test "rounding never adds to the chance of either answer" (size: SmallCrowd, odds: Percent) {
  rounded = Answers(Scale(12), odds, size)
  exact = Answers(Scale(120), odds, size)
  expect is_just_below(rounded.of_crowd(size).all_decline, exact.of_crowd(size).all_decline)
  expect is_just_below(rounded.of_crowd(size).one_accepts, exact.of_crowd(size).one_accepts)
}

test "a home gets past a crowd only if they all decline" {
  scale = Scale(6)
  answers = Answers(scale, 20, 1_000_000)
  expect answers.of_crowd(0) == Answer { all_decline: scale.whole, one_accepts: Nat.zero() }
  expect answers.of_crowd(2)
    == Answer { all_decline: scale.weight(4), one_accepts: scale.weight(96) }
  expect answers.of_crowd(1_000_000).all_decline.is_zero()
}
