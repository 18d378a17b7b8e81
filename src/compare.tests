fn curves() -> List<Curve> {
  [Curve([40, 60, 70]), Curve([0, 90, 95]), Curve([0, 90, 99])]
}

test "the quickest list depends on the confidence, and a tie names both" {
  expect quickest(curves(), 40) == [0]
  expect quickest(curves(), 70) == [1, 2]
  expect quickest(curves(), 99) == [2]
  expect quickest(curves(), 99.1).is_empty()
}

test "the likeliest list depends on the month" {
  expect likeliest(curves(), 1) == [0]
  expect likeliest(curves(), 2) == [1, 2]
}

test "a list that only draws level isn't better" { expect sometimes_better(curves(), [2]) == [0] }
