// Works out the exact chance of an offer by each month, rounded down to a tenth of a percent.
//
// The exact fractions gain a few digits for every person in every month, which is too slow for a
// real list. So this finds a lower and an upper bound with far fewer places, and accepts a figure
// only if both give it. Otherwise it starts again with more places. That ends, since with enough of
// them both bounds are the exact chance.
import ./bounds { OutlookBounds, WorstBound }
import ./curve { Chance, Curve }
import ./exact
import ./housing { HousingList }
import ./weights { Places, Scale }
import ./worst_case

// A thousand years is far past any wait, and the table for it still fits in memory.
pub type Horizon = Int where 1 <= it <= 12_000

// The answer doesn't depend on `first_places`. The default is nearly always enough.
pub fn forecast(list: HousingList, horizon: Horizon, first_places: Places = 18) -> Curve {
  claim result.chances.size == horizon

  // Every figure is the exact chance, rounded down.
  claim every at, chance in result.chances { chance.units == exact.figure(list, at + 1) }

  // It's 100% just when no way that things could go leaves the household without an offer.
  claim every at, chance in result.chances {
    (chance == 100) == exact.is_certain(list, at + 1)
  } by {
    exact.full_marks_are_certain(list, at + 1)
  }

  // Each promotion multiplies the work from month 1 on, by splitting those ahead into more groups.
  in_view = list.promoted_by(horizon)
  prove every month in 1..=horizon {
    exact.figure(list, month) == exact.figure(in_view, month)
  } by {
    exact.a_promotion_alters_nothing_sooner(list, in_view, month)
  }

  var places = first_places
  loop {
    if forecast_to_scale(in_view, horizon, Scale(places)) is some(curve) { return curve }
    places *= 2
  }
}

// Returns none if the scale is too coarse to settle some month's figure.
fn forecast_to_scale(list: HousingList, horizon: Horizon, scale: Scale) -> Curve? {
  claim if result is some(curve) { curve.chances.size == horizon }
  claim if result is some(curve) {
    every at, chance in curve.chances { chance.units == exact.figure(list, at + 1) }
  }

  certain_from = worst_case.month_at_worst(list, horizon)
  var outlook = OutlookBounds(list, scale), worst = WorstBound(list, scale)
  var chances = List<Chance>()
  while chances.size < horizon {
    invariant every at in 1..chances.size { chances[at - 1] <= chances[at] }
    invariant if chances.last() is some(last) {
      outlook.has_reached(last.units) or worst.has_reached(last.units)
    }

    // The figures so far are exact.
    invariant every at, chance in chances { chance.units == exact.figure(list, at + 1) }

    // Each bound is sound for the months that it has played out.
    invariant outlook.is_sound(list) and outlook.months == chances.size

    // The worst case may be some months behind the outlook.
    invariant worst.is_sound(list) and worst.months <= chances.size

    month = chances.size + 1
    if certain_from == month { break }

    outlook.advance(list)
    at_most = outlook.at_most()

    // When arrivals and vacancies alone decide, as with a 10% chance of a home for everyone, the
    // outlook needs thousands of places to get from 9.99…% to 10%. The worst case needs fewer, so
    // it's brought up to date whenever the outlook leaves a figure open.
    if outlook.at_least() < at_most { worst.catch_up(list, month) }

    at_least = max(outlook.at_least(), worst.at_least())
    proof {
      outlook.bounds_figure(list, at_least, at_most)
      worst.bounds_figure(list, month, at_least)
    }

    if at_least > at_most { panic("the bounds on a chance have crossed") }
    if at_least < at_most { return none }
    chances.push(Chance.units(at_least))
  }

  // An offer is certain in any months that are left.
  prove every month in chances.size + 1..=horizon { exact.figure(list, month) == 1000 }
  chances.grow_to(horizon, 100)
  Curve(chances)
}
