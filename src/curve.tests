fn rising() -> Curve { Curve([0, 9.9, 10, 50, 50, 89.9]) }

test "a range runs from one chance in ten to the first month that reaches the confidence" {
  expect rising().range(50) == Range { first: 3, last: 4 }
  expect rising().range(50.1) == Range { first: 3, last: 6 }
}

test "a confidence below one in ten gives a single month" {
  expect rising().range(5) == Range { first: 2, last: 2 }
}

test "a near miss gives no date" {
  expect rising().range(90) is none
  expect Curve([0]).range(0.1) is none
  expect Curve([99.9]).range(100) is none
}
