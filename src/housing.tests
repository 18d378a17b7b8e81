// The household is twelfth in C, behind 3 people in A and 20 in B.
fn list_with(promotions: List<Promotion>) -> HousingList {
  bands = [3, 20, 50, 400].map(waiting => {
    Band { name: "", waiting: u32(waiting), arrivals: Odds.always(1) }
  })

  HousingList { name: "", bands, band: 2, position: 12, promotions, vacancies: Odds.always(1) }
}

test "those ahead are the more urgent bands, and the front of the household's own" {
  expect list_with([]).ahead_today() == [34]
  expect list_with([]).arrivals_ahead(1).map(arrivals => arrivals.band) == [0, 1]
}

test "a promotion after 6 months starts in month 7" {
  list = list_with([Promotion { after_months: 6, to: 1, passes: each(Passes.all) }])
  expect (list.groups_in(6), list.arrivals_ahead(6).size) == (2, 2)
  expect (list.groups_in(7), list.arrivals_ahead(7).size) == (1, 1)
}

test "people are grouped by the promotion that passes them" {
  to_b = Promotion { after_months: 6, to: 1, passes: :lower_bands_and_newcomers }
  to_a = Promotion { after_months: 9, to: 0, passes: :lower_bands }
  expect list_with([Promotion { ..to_b, passes: :nobody }]).ahead_today() == [34, 0]
  expect list_with([to_b]).ahead_today() == [23, 11]
  expect list_with([to_a]).ahead_today() == [3, 31]
  expect list_with([to_b, to_a]).ahead_today() == [3, 20, 11]
  expect list_with([to_b, to_a]).arrivals_ahead(1).map(arrivals => arrivals.group) == [0, 2]
}

test "promotions go up, in order of time" {
  to_b = Promotion { after_months: 6, to: 1, passes: :nobody }
  expect not climbs_from(1, [to_b])
  expect not climbs_from(2, [to_b, Promotion { ..to_b, to: 0 }])
  expect not climbs_from(2, [to_b, Promotion { ..to_b, after_months: 7 }])
}
