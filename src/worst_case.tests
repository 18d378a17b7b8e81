import ./housing { Promotion }
import ./samples { odds_of, two_bands }

test "with a home every month, the wait is at most the place in the queue" {
  expect month_at_worst(two_bands(urgent: 3, position: 12), 15) == 15
  expect month_at_worst(two_bands(urgent: 3, position: 12), 14) is none
}

test "nothing is certain if there may be no homes, or as many urgent arrivals" {
  first = two_bands(urgent: 0, position: 1)
  expect month_at_worst(HousingList { ..first, vacancies: odds_of([1, 99]) }, 500) is none
  expect month_at_worst(two_bands(urgent: 0, position: 1, arrivals: [99, 1]), 500) is none
}

test "people who all withdraw or all decline are never in the way" {
  list = two_bands(urgent: 3, position: 12)
  expect month_at_worst(HousingList { ..list, withdrawal: 100 }, 60) == 1
  expect month_at_worst(HousingList { ..list, decline: 100 }, 60) == 1
  expect month_at_worst(HousingList { ..list, withdrawal: 99.9, decline: 99.9 }, 60) == 15
}

test "urgent people who decline may still be ahead after a promotion" {
  list = HousingList {
    ..two_bands(urgent: 3, position: 12),
    promotions: [Promotion { after_months: 3, to: 0, passes: :lower_bands }],
  }

  expect month_at_worst(list, 60) == 4
  expect month_at_worst(HousingList { ..list, decline: 10 }, 60) == 7
}
