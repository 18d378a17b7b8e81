// What the household can count on, even if other people always do what helps it least. Rounded
// arithmetic can't tell certain from nearly certain, and this can.
part proofs/worst_case, proofs/floor, proofs/possible

import big { Nat }
import ./exact { Bet, Counted, Future, Plan }
import ./housing { Ahead, HousingList }
import ./odds { Count, Odds, Outcome, Percent }
import ./rules
import ./proofs/stakes { scaled, staked, tallied }
import ./weights { Scale, Tally, Weight, Weights }

// Returns the month of the offer with the most arrivals and the fewest homes too, or none if that's
// past the horizon.
pub fn month_at_worst(list: HousingList, horizon: Size) -> Int? {
  // An offer is certain from that month on, and not before.
  claim if result is some(month) { 1 <= month <= horizon }
  claim every last in 1..=horizon {
    exact.is_certain(list, last) == (result is some(month) and month <= last)
  }

  var ahead = list.ahead_today()
  for month in 1..=horizon {
    invariant every last in month..=horizon {
      bet = deciding_bet(list, last)
      worst_until(list, exact.today(list), 1, last, bet)
        == worst_until(list, ahead, month, last, bet)
    }

    after = after_worst_month(list, month, ahead)
    prove every last in month..=horizon {
      if after is none { exact.is_certain(list, last) }
    } by {
      worst_case_decides(list, last)
    }

    prove if after is not none { not exact.is_certain(list, month) } by {
      worst_case_decides(list, month)
    }

    ahead = after else return month
  }

  none
}

// Returns who is still ahead after a month with the worst luck, or none if there's been an offer.
fn after_worst_month(list: HousingList, month: Int, take ahead: Ahead) -> Ahead? {
  claim every last: Int, bet: Bet {
    if last >= month {
      worst_until(list, ahead, month, last, bet)
        == if result is some(after) {
          worst_until(list, after, month + 1, last, bet)
        } else {
          bet.on_offer()
        }
    }
  }

  ahead = after_worst_arrivals(list, month, ahead)
  after_worst_lots(ahead, list.homes_in(month), list.decline_in(month))
}

// The futures without an offer yet, when only the arrivals and vacancies are left to chance.
pub type WorstCase { pub readonly scale: Scale, waiting: Weights<Ahead> }

pub fn WorstCase.new(list: HousingList, scale: Scale) -> WorstCase {
  claim result.scale == scale
  claim every last: Int, bet: Bet {
    result.stake(exact.months(list, 1, last), bet)
      <= scale.whole.value() * exact.from_today(list, last).worth(bet)
  } by {
    worst_case_is_a_floor(list, last, :by_chance, bet)
  }

  today = list.ahead_today()
  prove today == exact.today(list)
  WorstCase { scale, waiting: Map.of_pairs([(today, scale.whole)]) }
}

// Plays out a month, and returns the chance that the first offer comes in it.
pub fn WorstCase.advance(edit self, list: HousingList, month: Int) -> Weight {
  claim every then: Plan, bet: Bet {
    @stake(then, bet) + result.value() * bet.on_offer() <= (old self).stake(
      exact.before_vacancies(list, month, exact.vacancies(list, month, then)),
      bet,
    )
  }

  @withdraw(list, month)
  spec withdrawn = self
  for band, arrivals in list.arrivals_ahead(month) {
    invariant every then: Plan, bet: Bet {
      @stake(exact.arrivals(list, month, band, then), bet)
        <= withdrawn.stake(exact.arrivals(list, month, 0, then), bet)
    }

    _ = @draw(arrivals.odds, :arrivals(arrivals.group))
  }

  prove every then: Plan, bet: Bet {
    @stake(then, bet) <= (old self).stake(exact.before_vacancies(list, month, then), bet)
  }

  @let_lots(list.homes_in(month), list.decline_in(month))
}

// Lets the month's homes, and returns the chance that the household is offered one.
fn WorstCase.let_lots(edit self, lots: [Odds], decline: Percent) -> Weight {
  claim every then: Plan, bet: Bet {
    @stake(then, bet) + result.value() * bet.on_offer()
      <= (old self).stake(exact.lettings(lots, decline, then), bet)
  }

  var offered = Nat.zero()
  for at, lot in lots {
    invariant every then: Plan, bet: Bet {
      @stake(exact.lettings(lots[at..], decline, then), bet) + offered.value() * bet.on_offer()
        <= (old self).stake(exact.lettings(lots, decline, then), bet)
    }

    offered = offered.add(@draw(lot, :homes(decline)))
  }

  offered
}

// Plays out a month's promotion and withdrawals.
fn WorstCase.withdraw(edit self, list: HousingList, month: Int) {
  claim every then: Plan, bet: Bet {
    @stake(then, bet) <= (old self).stake(before_arrivals(list, month, then), bet)
  }

  var next = Tally<Ahead>()
  for ahead, weight in @waiting {
    invariant every then: Plan, bet: Bet {
      whole = @scale.whole.value()
      plan = before_arrivals(list, month, then)
      tallied(:at_worst, next, then, bet) + scaled(:at_worst, _rest.entry_list(), whole, plan, bet)
        <= scaled(:at_worst, @waiting.entry_list(), whole, plan, bet)
    }

    next.add(after_worst_withdrawals(list, month, ahead), weight, @scale.whole)
  }

  @waiting = next.weights(@scale)
}

// What some odds are the odds of.
type Event =
  | arrivals(Size)  // People who join this group.
  | homes(Percent)  // Vacancies, with the chance that each offer is declined.

// Draws a number of arrivals or homes, and returns the chance that it brings the first offer.
fn WorstCase.draw(edit self, odds: Odds, event: Event) -> Weight {
  claim every then: Plan, bet: Bet {
    @stake(then, bet) + result.value() * bet.on_offer()
      <= (old self).stake(:draw(odds.outcomes, event.counted(), then), bet)
  }

  var next = Tally<Ahead>(), offered = Nat.zero()
  for ahead, weight in @waiting {
    invariant every then: Plan, bet: Bet {
      whole = @scale.whole.value()
      plan: Plan = :draw(odds.outcomes, event.counted(), then)
      tallied(:at_worst, next, then, bet)
          + whole * offered.value() * bet.on_offer()
          + scaled(:at_worst, _rest.entry_list(), whole, plan, bet)
        <= scaled(:at_worst, @waiting.entry_list(), whole, plan, bet)
    }

    offered = offered.add(add_outcomes(odds, event, @scale, ahead, weight, edit next))
  }

  @waiting = next.weights(@scale)
  offered
}

// Counts each outcome that leaves the household waiting, and returns the chance of the others.
fn add_outcomes(
  odds: Odds,
  event: Event,
  scale: Scale,
  ahead: Ahead,
  weight: Weight,
  edit next: Tally<Ahead>,
) -> Weight {
  claim every then: Plan, bet: Bet {
    whole = scale.whole.value()
    tallied(:at_worst, next, then, bet) + whole * result.value() * bet.on_offer()
      <= tallied(:at_worst, old next, then, bet)
        + whole * weight.value()
          * at_worst(ahead, :draw(odds.outcomes, event.counted(), then), :by_chance, bet)
  } by {
    draw_adds_nothing(ahead, weight, scale, odds, event.counted(), then, bet)
  }

  var offered = Nat.zero()
  for at, outcome in odds.outcomes {
    invariant every then: Plan, bet: Bet {
      tallied(:at_worst, next, then, bet) + scale.whole.value() * offered.value() * bet.on_offer()
        <= tallied(:at_worst, old next, then, bet)
          + drawn(ahead, weight, scale, odds.outcomes[..at], event.counted(), then, bet)
    }

    chance = scale.weight(outcome.percent)
    match after_worst_event(copy ahead, outcome.count, event) {
      some(after) => next.add(after, weight, chance)
      none => offered = offered.add(scale.both(weight, chance))
    }
  }

  offered
}

// Returns who is ahead after a month's promotion and withdrawals.
fn after_worst_withdrawals(list: HousingList, month: Int, take ahead: Ahead) -> Ahead {
  claim every then: Plan, luck: Luck, bet: Bet {
    at_worst(result, then, luck, bet)
      == at_worst(ahead, before_arrivals(list, month, then), luck, bet)
  }

  groups = list.groups_in(month)
  withdrawal = list.withdrawal_in(month)
  ahead.truncate(groups)
  spec promoted = ahead
  if withdrawal == 100 { ahead = List.filled(ahead.size, 0) }
  prove every then: Plan, luck: Luck, bet: Bet {
    at_worst(promoted, exact.withdrawals(0, groups, withdrawal, then), luck, bet)
      == at_worst(ahead, then, luck, bet)
  } by {
    all_withdraw_or_none(promoted, 0, groups, withdrawal, ahead, then, luck, bet)
  }

  ahead
}

// Returns who is ahead after those, and the most arrivals that there could be.
fn after_worst_arrivals(list: HousingList, month: Int, take ahead: Ahead) -> Ahead {
  claim every then: Plan, bet: Bet {
    at_worst(result, then, :worst, bet)
      == at_worst(ahead, exact.before_vacancies(list, month, then), :worst, bet)
  }

  ahead = after_worst_withdrawals(list, month, ahead)
  for band, arrivals in list.arrivals_ahead(month) {
    invariant every then: Plan, bet: Bet {
      at_worst(ahead, exact.arrivals(list, month, band, then), :worst, bet)
        == at_worst(old ahead, exact.before_vacancies(list, month, then), :worst, bet)
    }

    ahead[arrivals.group] += arrivals.odds.most()
  }

  ahead
}

// Returns who is ahead after the fewest homes of each lot, or none if there's been an offer.
fn after_worst_lots(take ahead: Ahead, lots: [Odds], decline: Percent) -> Ahead? {
  claim every then: Plan, bet: Bet {
    at_worst(ahead, exact.lettings(lots, decline, then), :worst, bet)
      == if result is some(after) { at_worst(after, then, :worst, bet) } else { bet.on_offer() }
  }

  for at, lot in lots {
    invariant every then: Plan, bet: Bet {
      at_worst(ahead, exact.lettings(lots[at..], decline, then), :worst, bet)
        == at_worst(old ahead, exact.lettings(lots, decline, then), :worst, bet)
    }

    ahead = try after_worst_homes(ahead, lot.fewest(), decline)
  }

  ahead
}

// Returns who is ahead after some arrivals or homes, or none if the household has had an offer.
fn after_worst_event(take ahead: Ahead, count: Count, event: Event) -> Ahead? {
  claim every then: Plan, luck: Luck, bet: Bet {
    worst_outcome(ahead, count, event.counted(), then, luck, bet)
      == if result is some(after) { at_worst(after, then, luck, bet) } else { bet.on_offer() }
  }

  match event {
    :arrivals(group) => {
      ahead[group] += count
      ahead
    }
    :homes(decline) => after_worst_homes(ahead, count, decline)
  }
}

// Returns who is still ahead once some homes are let, or none if the household has had an offer.
fn after_worst_homes(take ahead: Ahead, homes: Count, decline: Percent) -> Ahead? {
  claim every then: Plan, luck: Luck, bet: Bet {
    worst_homes(ahead, homes, decline, then, luck, bet)
      == if result is some(after) { at_worst(after, then, luck, bet) } else { bet.on_offer() }
  }

  for done in 0..homes {
    invariant every then: Plan, luck: Luck, bet: Bet {
      worst_homes(ahead, homes - done, decline, then, luck, bet)
        == worst_homes(old ahead, homes, decline, then, luck, bet)
    }

    group = try worst_taker(ahead, decline)
    ahead[group] -= 1
  }

  ahead
}

// Returns the group that it helps least to house someone from, or none if nobody ahead could
// accept.
fn worst_taker(ahead: Ahead, decline: Percent) -> Int? {
  claim result == taker(ahead, decline)

  if decline == 100 { return none }
  if decline == 0 { return ahead.find_where(people => people > 0) }

  // The home may get as far as the people whom the household would have passed soonest anyway.
  ahead.find_last_where(people => people > 0)
}
