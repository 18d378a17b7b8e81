// Odds and lists for the tests to start from.
import ./housing { Band, HousingList }
import ./odds { Count, Odds, Outcome, Percent }

// Returns odds from the percentages for none, one, two and so on.
pub fn odds_of(percents: List<Percent>) -> Odds {
  Odds(List.filled_by(percents.size, at => Outcome { count: u32(at), percent: percents[at] }))
}

// Returns odds of two counts, from the percentage for the first.
pub fn either(high: u32, percent: Percent, low: u32) -> Odds {
  if high == low { return Odds.always(low) }
  Odds([Outcome { count: high, percent }, Outcome { count: low, percent: 100 - percent }])
}

// The household is in the lower of two bands, and one home comes up every month.
pub fn two_bands(urgent: Count, position: Count, arrivals: List<Percent> = [100]) -> HousingList {
  bands: List<Band> = [
    Band { name: "A", waiting: urgent, arrivals: odds_of(arrivals) },
    Band { name: "B", waiting: position, arrivals: Odds.always(0) },
  ]

  HousingList { name: "Town", bands, band: 1, position, vacancies: Odds.always(1) }
}
