// Works out the exact chance of an offer by each month, rounded down to a tenth of a percent.
//
// The exact fractions gain a few digits for every person in every month, which is too slow for a
// real list. So this finds a lower and an upper bound with far fewer places, and accepts a figure
// only if both give it. Otherwise it starts again with more places. That ends, since with enough of
// them both bounds are the exact chance.
import big { Nat }
import ./certainty
import ./curve { Chance, Curve }
import ./housing { HousingList }
import ./outlook { Outlook }
import ./weights { Places, Scale, Weight }

pub type Horizon = Size where it >= 1

// The answer doesn't depend on `first_places`. The default is nearly always enough.
pub fn forecast(list: HousingList, horizon: Horizon, first_places: Places = 18) -> Curve {
  claim result.chances.size == horizon

  var places = first_places
  loop {
    if forecast_to_scale(list, horizon, Scale(places)) is some(curve) { return curve }
    places *= 2
  }
}

// Returns none if the scale is too coarse to settle some month's figure.
fn forecast_to_scale(list: HousingList, horizon: Horizon, scale: Scale) -> Curve? {
  claim if result is some(curve) { curve.chances.size == horizon }

  certain_from = certainty.month_at_worst(list, horizon)
  var outlook = Outlook(list, scale), offered = Nat.zero(), chances = List<Chance>()
  while chances.size < horizon {
    month = chances.size + 1
    if certain_from == month { break }

    offered = offered.add(outlook.advance(list, month))
    chances.push(try settle(offered, outlook.still_waiting(), scale.whole))
  }

  chances.grow_to(horizon, 100)
  Curve(chances)
}

// Returns the figure for an offer that isn't certain, unless it depends on the weight that rounding
// has lost, which may belong to either side.
fn settle(offered: Weight, waiting: Weight, whole: Weight) -> Chance? {
  lost = whole.checked_sub(offered.add(waiting)) else panic("the chances add up to over 100%")
  at_least = thousandths(offered, whole)
  at_most = min(thousandths(offered.add(lost), whole), 999)
  if at_least > at_most { panic("an offer is certain before the worst case has one") }
  if at_least == at_most { Chance.units(at_least) } else { none }
}

fn thousandths(part: Weight, whole: Weight) -> Int {
  division = part.mul(Nat.from_u64(1000)).div_rem(whole) else panic("the whole isn't zero")
  Int(division.quotient.to_u64() else panic("a part is at most the whole"))
}
