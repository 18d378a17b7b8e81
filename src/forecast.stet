// Works out the exact chance of an offer by each month, rounded down to a tenth of a percent.
//
// The exact fractions gain a few digits for every person in every month, which is too slow for a
// real list. So this finds a lower and an upper bound with far fewer places, and accepts a figure
// only if both give it. Otherwise it starts again with more places. That ends, since with enough of
// them both bounds are the exact chance.
part proofs/forecast

import big { Nat }
import ./curve { Chance, Curve }
import ./exact { Bet }
import ./housing { HousingList }
import ./outlook { Outlook }
import ./weights { Places, Scale, Weight }
import ./worst_case { WorstCase }

// A thousand years is far past any wait, and the table for it still fits in memory.
pub type Horizon = Int where 1 <= it <= 12_000

// The answer doesn't depend on `first_places`. The default is nearly always enough.
pub fn forecast(list: HousingList, horizon: Horizon, first_places: Places = 18) -> Curve {
  claim result.chances.size == horizon

  // Every figure is the exact chance, rounded down.
  claim every at, chance in result.chances { chance.units == exact.figure(list, at + 1) }

  // It's 100% just when no way that things could go leaves the household without an offer.
  claim every at, chance in result.chances {
    (chance == 100) == exact.is_certain(list, at + 1)
  } by {
    full_marks_are_certain(list, at + 1)
  }

  // Each promotion multiplies the work from month 1 on, by splitting those ahead into more groups.
  in_view = list.promoted_by(horizon)
  prove every month in 1..=horizon {
    exact.figure(list, month) == exact.figure(in_view, month)
  } by {
    exact.a_promotion_alters_nothing_sooner(list, in_view, month)
  }

  var places = first_places
  loop {
    if forecast_to_scale(in_view, horizon, Scale(places)) is some(curve) { return curve }
    places *= 2
  }
}

// Returns none if the scale is too coarse to settle some month's figure.
fn forecast_to_scale(list: HousingList, horizon: Horizon, scale: Scale) -> Curve? {
  claim if result is some(curve) { curve.chances.size == horizon }
  claim if result is some(curve) {
    every at, chance in curve.chances { chance.units == exact.figure(list, at + 1) }
  }

  certain_from = worst_case.month_at_worst(list, horizon)
  var outlook = Outlook(list, scale), offered = Nat.zero()

  // The worst case settles a round chance only if it hasn't rounded anything, and each month's odds
  // add a few places. They cost it far less than they would the outlook.
  fine = Scale(8 * scale.places)
  var worst = WorstCase(list, fine), offered_at_worst = Nat.zero(), worst_months = 0
  var chances = List<Chance>()
  while chances.size < horizon {
    invariant every at in 1..chances.size { chances[at - 1] <= chances[at] }
    invariant if chances.last() is some(last) {
      last.units * scale.whole.value() <= 1000 * offered.value()
        or last.units * fine.whole.value() <= 1000 * offered_at_worst.value()
    }

    // The figures so far are exact, and each bound is sound for the months that it has played out.
    invariant every at, chance in chances { chance.units == exact.figure(list, at + 1) }
    invariant if certain_from is some(certain) { chances.size < certain }
    invariant outlook_is_sound(outlook, offered, list, chances.size)

    // The worst case may be some months behind the outlook.
    invariant worst_is_sound(worst, offered_at_worst, list, worst_months)

    month = chances.size + 1
    if certain_from == month { break }

    offered = offered.add(outlook.advance(list, month))
    waiting = outlook.still_waiting()
    at_most = upper_bound(waiting, scale.whole)

    // When arrivals and vacancies alone decide, as with a 10% chance of a home for everyone, the
    // outlook needs thousands of places to get from 9.99…% to 10%. The worst case needs fewer, so
    // it's brought up to date whenever the outlook leaves a figure open.
    if thousandths(offered, scale.whole) < at_most {
      catch_up(edit worst, edit offered_at_worst, list, worst_months, month)
      worst_months = month
    }

    at_least = max(thousandths(offered, scale.whole), thousandths(offered_at_worst, fine.whole))
    proof {
      outlook_bounds_figure(outlook, offered, waiting, list, month, at_least, at_most)
      worst_bounds_figure(worst, offered_at_worst, list, worst_months, month, at_least)
    }

    if at_least > at_most { panic("the bounds on a chance have crossed") }
    if at_least < at_most { return none }
    chances.push(Chance.units(at_least))
  }

  // An offer is certain in any months that are left.
  prove every month in chances.size + 1..=horizon { exact.figure(list, month) == 1000 }
  chances.grow_to(horizon, 100)
  Curve(chances)
}

// Plays out the worst case's months after those that are done, up to the last.
fn catch_up(
  edit worst: WorstCase,
  edit offered: Weight,
  list: HousingList,
  done: Size,
  last: Size,
) {
  proved require done <= last, worst_is_sound(worst, offered, list, done)
  claim worst_is_sound(worst, offered, list, last)
  claim worst.scale == old worst.scale and offered.value() >= (old offered).value()

  for months_gone in done..last {
    // It stays a lower bound, a month at a time.
    invariant worst_is_sound(worst, offered, list, months_gone)

    offered = offered.add(worst.advance(list, months_gone + 1))
  }
}

// Returns the most thousandths that the chance of an offer could have, given that it isn't certain.
fn upper_bound(waiting: Weight, whole: Weight) -> Int {
  claim result == 999 or 1000 * (whole.value() - waiting.value()) < (result + 1) * whole.value()

  rest = whole.checked_sub(waiting) else panic("the chances add up to over 100%")
  min(thousandths(rest, whole), 999)
}

fn thousandths(part: Weight, whole: Weight) -> Int {
  claim result * whole.value() <= 1000 * part.value() < (result + 1) * whole.value()

  division = part.mul(Nat.from_u64(1000)).div_rem(whole) else panic("the whole isn't zero")
  Int(division.quotient.to_u64() else panic("a part is at most the whole"))
}
