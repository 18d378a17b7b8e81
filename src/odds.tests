fn parse(pairs: List<(Text, Percent)>) -> Odds { Odds.parse(Map.of_pairs(pairs)) }

test "counts may come in any order, and those at 0% are impossible" {
  odds = parse([("3", 10), ("9", 0), ("1", 60.5), ("0", 0), ("2", 29.5)])
  expect odds.outcomes.map(outcome => outcome.count) == [1, 2, 3]
  expect odds.fewest() == 1
  expect odds.most() == 3
  expect odds.highest_entered == 9
}

test "odds have to add up to exactly 100" {
  expect parse([]) fails BadOdds.bad_total(0)
  expect parse([("0", 0.5), ("1", 0.5)]) fails BadOdds.bad_total(1)
  expect parse([("0", 50), ("1", 50.0001)]) fails BadOdds.bad_total(100.0001)
}

test "a count is a whole number" {
  expect parse([(each("", "-1", "1.5", "two", "4294967296"), 100)]) fails BadOdds.bad_count(_)
}

test "a count is given once, even at 0%" {
  expect parse([("1", 100), ("01", 0)]) fails BadOdds.repeated_count(1)
}
