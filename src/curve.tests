fn rising() -> Curve { Curve([0, 9.9, 10, 50, 50, 89.9]) }

test "a range runs from one chance in ten to the first month that reaches the confidence" {
  expect rising().range(50) == Range { first: 3, last: 4 }
  expect rising().range(50.1) == Range { first: 3, last: 6 }
}

test "a confidence below one in ten gives a single month" {
  expect rising().range(5) == Range { first: 2, last: 2 }
}

test "a near miss gives no date" {
  expect rising().range(90) is none
  expect Curve([0]).range(0.1) is none
  expect Curve([99.9]).range(100) is none
}

test "the even-chance month is the first at 50% or more, whatever confidence is reached" {
  confidence: Confidence = each(0.1, 10, 50, 89.9)
  expect rising().even_chance(confidence) == :by_month(4)
  expect Curve([49.9, 90]).even_chance(confidence) == :by_month(2)
  expect Curve([100]).even_chance(confidence) == :by_month(1)
}

test "there's no even-chance month unless both 50% and the confidence are reached" {
  expect Curve([10, 49.9]).even_chance(10) is :not_reached
  expect rising().even_chance(90) is :reached_without_date
  expect Curve([10, 49.9]).even_chance(90) is :not_reached
}
