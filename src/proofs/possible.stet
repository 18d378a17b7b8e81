// Why the worst case could really happen, so that an offer isn't certain until it has one.
part of worst_case

spec data Trial { ahead: [Int], prize: Int } where prize > 0

spec fn Trial.backing(self, on: exact.Ending) -> Bet { Bet { on, prize: @prize } }

spec fn Trial.may_go_as_badly(self, plan: Plan) -> Bool {
  not is_counts(@ahead)
    or at_worst(@ahead, plan, :worst, @backing(:offer)) > 0
    or exact.worth(@ahead, plan, @backing(:no_offer)) > 0
}

// True if this plan may end without an offer, whenever its worst case does.
spec fn is_possible(plan: Plan) -> Bool {
  opaque

  every trial: Trial { trial.may_go_as_badly(plan) }
}

proof fn possible_for(plan: Plan, ahead: [Int], prize: Int) {
  require is_possible(plan), is_counts(ahead), prize > 0
  claim at_worst(ahead, plan, :worst, Bet { on: :offer, prize }) > 0
    or exact.worth(ahead, plan, Bet { on: :no_offer, prize }) > 0

  prove Trial { ahead, prize }.may_go_as_badly(plan)
}

proof fn possible_months(list: HousingList, first: Int, last: Int) {
  decreases last + 1 - first
  claim is_possible(exact.months(list, first, last))

  if first > last { return }

  later = exact.months(list, first + 1, last)
  possible_months(list, first + 1, last)
  possible_lettings(rules.homes_in(list, first), rules.decline_in(list, first), later)
  possible_arrivals(list, first, 0, exact.vacancies(list, first, later))
  from_arrivals = exact.arrivals(list, first, 0, exact.vacancies(list, first, later))
  possible_withdrawals(
    0,
    rules.groups_in(list, first),
    rules.withdrawal_in(list, first),
    from_arrivals,
  )
  possible_promotion(
    rules.groups_in(list, first),
    exact.withdrawals(
      0,
      rules.groups_in(list, first),
      rules.withdrawal_in(list, first),
      from_arrivals,
    ),
  )
}

proof fn possible_promotion(groups: Int, then: Plan) {
  require is_possible(then)
  claim is_possible(:promotion(groups, then))

  prove every trial: Trial { trial.may_go_as_badly(:promotion(groups, then)) } by {
    possible_for(then, exact.first_groups(trial.ahead, groups), trial.prize)
  }
}

proof fn possible_withdrawals(group: Int, groups: Int, withdrawal: Percent, then: Plan) {
  plan = exact.withdrawals(group, groups, withdrawal, then)

  require is_possible(then)
  decreases groups - group

  claim is_possible(plan)

  if group >= groups { return }
  others = exact.withdrawals(group + 1, groups, withdrawal, then)
  possible_withdrawals(group + 1, groups, withdrawal, then)
  prove every trial: Trial { trial.may_go_as_badly(plan) } by {
    Trial { ahead, prize } = trial
    people = exact.people_in(ahead, group)
    if withdrawal == 100 {
      group_withdraws(ahead, group, people, others, trial.backing(:no_offer))
      possible_for(others, exact.with_people(ahead, group, 0), prize)
    } else {
      all_may_stay(ahead, group, withdrawal, people, 0, others, trial.backing(:no_offer))
    }
  }
}

proof fn all_may_stay(
  ahead: [Int],
  group: Int,
  withdrawal: Percent,
  undecided: Int,
  staying: Int,
  then: Plan,
  bet: Bet,
) {
  require withdrawal < 100, undecided >= 0
  require exact.worth(exact.with_people(ahead, group, undecided + staying), then, bet) > 0
  decreases undecided
  claim exact.deciding(ahead, group, withdrawal, undecided, staying, then).worth(bet) > 0

  if undecided > 0 {
    all_may_stay(ahead, group, withdrawal, undecided - 1, staying + 1, then, bet)
  }
}

proof fn possible_arrivals(list: HousingList, month: Int, band: Int, then: Plan) {
  require is_possible(then)
  decreases list.band - band
  claim is_possible(exact.arrivals(list, month, band, then))

  if not rules.is_above(list, band, month) { return }
  group = rules.group_of(list.promotions, band, :newcomers)
  possible_arrivals(list, month, band + 1, then)
  possible_newcomers(
    rules.arrivals_in(list, band, month),
    group,
    exact.arrivals(list, month, band + 1, then),
  )
}

proof fn possible_newcomers(odds: Odds, group: Int, then: Plan) {
  outcomes = odds.outcomes
  plan = Plan.draw(outcomes, :arrivals(group), then)

  require is_possible(then)

  claim is_possible(plan)

  prove every trial: Trial { trial.may_go_as_badly(plan) } by {
    possible_for(
      then,
      with_more(trial.ahead, group, outcomes[outcomes.size - 1].count),
      trial.prize,
    )
    may_be_drawn(
      trial.ahead,
      outcomes,
      outcomes.size - 1,
      :arrivals(group),
      then,
      trial.backing(:no_offer),
    )
  }
}

proof fn may_be_drawn(
  ahead: [Int],
  outcomes: [Outcome],
  at: Int,
  counted: Counted,
  then: Plan,
  bet: Bet,
) {
  require 0 <= at < outcomes.size, every outcome in outcomes { outcome.percent > 0 }
  require exact.happening(ahead, outcomes[at].count, counted, then).worth(bet) > 0
  claim exact.drawing(ahead, outcomes, counted, then).worth(bet) > 0

  if at > 0 {
    may_be_drawn(ahead, outcomes[1..], at - 1, counted, then, bet)
  }
}

proof fn possible_lettings(lots: [Odds], decline: Percent, then: Plan) {
  require is_possible(then)
  claim is_possible(exact.lettings(lots, decline, then))

  first = lots.first() else return
  possible_lettings(lots[1..], decline, then)
  possible_vacancies(first, decline, exact.lettings(lots[1..], decline, then))
}

proof fn possible_vacancies(odds: Odds, decline: Percent, then: Plan) {
  outcomes = odds.outcomes
  plan = Plan.draw(outcomes, :homes(decline), then)

  require is_possible(then)

  claim is_possible(plan)

  prove every trial: Trial { trial.may_go_as_badly(plan) } by {
    possible_homes(trial, outcomes[0].count, decline, then)
  }
}

proof fn possible_homes(trial: Trial, homes: Int, decline: Percent, then: Plan) {
  require is_possible(then), is_counts(trial.ahead), homes >= 0
  require worst_homes(trial.ahead, homes, decline, then, :worst, trial.backing(:offer)) == 0
  decreases homes
  claim exact.happening(trial.ahead, homes, :homes(decline), then).worth(trial.backing(:no_offer))
    > 0

  if homes > 0 and taker(trial.ahead, decline) is some(group) {
    possible_homes(
      Trial { ..trial, ahead: with_more(trial.ahead, group, -1) },
      homes - 1,
      decline,
      then,
    )
    may_be_housed(trial.ahead, 0, group, decline, homes, then, trial.backing(:no_offer))
  }
}

// A home that has got as far as one group may go on to the worst taker.
proof fn may_be_housed(
  ahead: [Int],
  group: Int,
  housed: Int,
  decline: Percent,
  homes: Int,
  then: Plan,
  bet: Bet,
) {
  require taker(ahead, decline) == housed, 0 <= group <= housed, homes > 0
  require exact.happening(with_more(ahead, housed, -1), homes - 1, :homes(decline), then).worth(bet)
    > 0
  decreases housed - group
  claim exact.offering(ahead, group, decline, homes, then).worth(bet) > 0

  passed_on = exact.offering(ahead, group + 1, decline, homes, then)
  taken = exact.happening(with_more(ahead, group, -1), homes - 1, :homes(decline), then)
  if group < housed {
    may_be_housed(ahead, group + 1, housed, decline, homes, then, bet)
    all_may_decline(ahead[group], decline, passed_on, taken, bet)
  }
}

proof fn all_may_decline(
  people: Int,
  decline: Percent,
  all_decline: Future,
  accepted: Future,
  bet: Bet,
) {
  require people <= 0 or decline > 0, all_decline.worth(bet) > 0
  claim exact.asking(people, decline, all_decline, accepted).worth(bet) > 0

  if people > 0 {
    all_may_decline(people - 1, decline, all_decline, accepted, bet)
  }
}
