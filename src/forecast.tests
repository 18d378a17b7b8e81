import ./housing { Promotion }
import ./odds { Odds, Outcome }
import ./samples { odds_of, two_bands }

test "first in the queue, with an even chance of a home each month" {
  list = HousingList { ..two_bands(urgent: 0, position: 1), vacancies: odds_of([50, 50]) }
  expect forecast(list, 4).chances == [50, 75, 87.5, 93.7]
  expect forecast(list, 500).by_month(500) == 99.9
}

test "an urgent arrival takes that month's home" {
  expect forecast(two_bands(urgent: 0, position: 1, arrivals: [70, 30]), 2).chances == [70, 91]
}

test "a home reaches the household if the person ahead withdraws or declines" {
  list = HousingList { ..two_bands(urgent: 0, position: 2), withdrawal: 10, decline: 20 }
  expect forecast(list, 2).chances == [28, 100]
}

test "a promotion ends a wait that urgent arrivals would never let end" {
  list = two_bands(urgent: 1, position: 2, arrivals: [0, 100])
  expect forecast(list, 5).chances == [0, 0, 0, 0, 0]

  promoted = housing.Passes.all.map(passes => {
    promotion = Promotion { after_months: 2, to: 0, passes }
    forecast(HousingList { ..list, promotions: [promotion] }, 5).chances
  })

  expect promoted[0] == [0, 0, 0, 0, 100]
  expect promoted[1] == [0, 0, 0, 100, 100]
  expect promoted[2] == [0, 0, 100, 100, 100]
}

test "a chance that exactly meets the confidence reaches it" {
  // Twelve or more heads in 23 tosses is exactly even, and takes 23 places to show.
  list = HousingList { ..two_bands(urgent: 0, position: 12), vacancies: odds_of([50, 50]) }
  expect forecast_to_scale(list, 23, Scale(18)) is none
  expect forecast(list, 23).month_reaching(50) == 23
}

test "a block with a home for everyone" {
  block = Odds([Outcome { count: 0, percent: 90 }, Outcome { count: 4_000_000_000, percent: 10 }])
  list = HousingList { ..two_bands(urgent: 3, position: 5), vacancies: block, withdrawal: 1 }
  expect forecast(list, 4).chances == [10, 19, 27.1, 34.3]
}
