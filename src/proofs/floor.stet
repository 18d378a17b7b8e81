// Why no future that could happen is worse for the household than the worst case.
part of worst_case

// How many people are in the first few groups, which are all that's ahead after some promotion.
spec fn in_front(ahead: [Int], groups: Int) -> Int {
  if groups <= 0 {
    0
  } else {
    in_front(ahead, groups - 1) + exact.people_in(ahead, groups - 1)
  }
}

// True if `real` has no more people ahead than `worst`, both now and after each promotion.
spec fn is_no_worse(real: [Int], worst: [Int]) -> Bool {
  opaque

  real.size == worst.size
    and is_counts(real)
    and is_counts(worst)
    and every groups in 0..=real.size { in_front(real, groups) <= in_front(worst, groups) }
}

proof fn front_after_change(ahead: [Int], group: Int, people: Int, groups: Int) {
  claim in_front(exact.with_people(ahead, group, people), groups)
    == in_front(ahead, groups)
      + if 0 <= group < min(groups, ahead.size) { people - ahead[group] } else { 0 }

  if groups > 0 { front_after_change(ahead, group, people, groups - 1) }
}

proof fn front_grows(ahead: [Int], fewer: Int, more: Int) {
  require is_counts(ahead), 0 <= fewer <= more <= ahead.size
  claim in_front(ahead, fewer) <= in_front(ahead, more)
  claim (in_front(ahead, fewer) == in_front(ahead, more))
    == every group in fewer..more { ahead[group] == 0 }

  if fewer < more { front_grows(ahead, fewer, more - 1) }
}

// Changes one group in both, by no more in `real` than in `worst`.
proof fn still_no_worse(real: [Int], worst: [Int], group: Int, in_real: Int, in_worst: Int) {
  require is_no_worse(real, worst), in_real >= 0, in_worst >= 0
  require in_real - exact.people_in(real, group) <= in_worst - exact.people_in(worst, group)
  claim is_no_worse(
    exact.with_people(real, group, in_real),
    exact.with_people(worst, group, in_worst),
  )

  real_after = exact.with_people(real, group, in_real)
  worst_after = exact.with_people(worst, group, in_worst)
  prove every groups in 0..=real.size {
    in_front(real_after, groups) <= in_front(worst_after, groups)
  } by {
    front_after_change(real, group, in_real, groups)
  }
}

// Housing anyone who could accept leaves no more people ahead than housing the worst taker does.
proof fn no_worse_after_a_home(
  real: [Int],
  worst: [Int],
  decline: Percent,
  group: Int,
  worst_group: Int,
) {
  require is_no_worse(real, worst), taker(worst, decline) == worst_group
  require 0 <= group < real.size, real[group] > 0
  require decline > 0 or every earlier in 0..group { real[earlier] == 0 }
  claim is_no_worse(with_more(real, group, -1), with_more(worst, worst_group, -1))

  real_after = with_more(real, group, -1)
  worst_after = with_more(worst, worst_group, -1)
  prove every groups in 0..=real.size {
    in_front(real_after, groups) <= in_front(worst_after, groups)
  } by {
    front_after_change(real, group, real[group] - 1, groups)
    front_after_change(worst, worst_group, worst[worst_group] - 1, groups)
    if worst_group < groups <= group {
      front_grows(real, groups, real.size)
      front_grows(worst, groups, real.size)
    }
  }
}

spec data Queues { real: [Int], worst: [Int], luck: Luck, bet: Bet }

spec fn Queues.are_in_order(self, plan: Plan) -> Bool {
  not is_no_worse(@real, @worst)
    or at_worst(@worst, plan, @luck, @bet) <= exact.worth(@real, plan, @bet)
}

// True if a bet is worth at least its worst case, whenever this plan is to come.
spec fn is_floor(plan: Plan) -> Bool {
  opaque

  every queues: Queues { queues.are_in_order(plan) }
}

proof fn floor_for(plan: Plan, real: [Int], worst: [Int], luck: Luck, bet: Bet) {
  require is_floor(plan), is_no_worse(real, worst)
  claim at_worst(worst, plan, luck, bet) <= exact.worth(real, plan, bet)

  prove Queues { real, worst, luck, bet }.are_in_order(plan)
}

pub proof fn worst_case_is_a_floor(list: HousingList, last: Int, luck: Luck, bet: Bet) {
  today = exact.today(list)
  claim at_worst(today, exact.months(list, 1, last), luck, bet)
    <= exact.from_today(list, last).worth(bet)

  floor_of_months(list, 1, last)
  floor_for(exact.months(list, 1, last), today, today, luck, bet)
}

proof fn floor_of_months(list: HousingList, first: Int, last: Int) {
  decreases last + 1 - first
  claim is_floor(exact.months(list, first, last))

  if first > last { return }

  later = exact.months(list, first + 1, last)
  floor_of_months(list, first + 1, last)
  floor_of_lettings(rules.homes_in(list, first), rules.decline_in(list, first), later)
  floor_of_arrivals(list, first, 0, exact.vacancies(list, first, later))
  floor_of_promotion(
    rules.groups_in(list, first),
    rules.withdrawal_in(list, first),
    exact.arrivals(list, first, 0, exact.vacancies(list, first, later)),
  )
}

proof fn floor_of_promotion(groups: Int, withdrawal: Percent, then: Plan) {
  leaving = exact.withdrawals(0, groups, withdrawal, then)

  require groups >= 0, is_floor(then)

  claim is_floor(:promotion(groups, leaving))

  prove every queues: Queues { queues.are_in_order(:promotion(groups, leaving)) } by {
    real = exact.first_groups(queues.real, groups)
    worst = exact.first_groups(queues.worst, groups)
    no_worse_after_promotion(queues.real, queues.worst, groups)
    if withdrawal < 100 {
      floor_of_withdrawals(0, groups, withdrawal, then)
    } else {
      nobody = nobody_in(real.size)
      all_withdraw(real, 0, groups, nobody, then, queues.bet)
      all_withdraw_or_none(worst, 0, groups, withdrawal, nobody, then, queues.luck, queues.bet)
      floor_for(then, nobody, nobody, queues.luck, queues.bet)
    }
  }
}

proof fn no_worse_after_promotion(real: [Int], worst: [Int], kept: Int) {
  real_after = exact.first_groups(real, kept)
  worst_after = exact.first_groups(worst, kept)

  require is_no_worse(real, worst)

  claim is_no_worse(real_after, worst_after) and real_after.size == worst_after.size
}

proof fn floor_of_withdrawals(group: Int, groups: Int, withdrawal: Percent, then: Plan) {
  plan = exact.withdrawals(group, groups, withdrawal, then)

  require withdrawal < 100, is_floor(then)
  decreases groups - group

  claim is_floor(plan)

  if group >= groups { return }
  others = exact.withdrawals(group + 1, groups, withdrawal, then)
  floor_of_withdrawals(group + 1, groups, withdrawal, then)
  prove every queues: Queues { queues.are_in_order(plan) } by {
    floor_of_deciding(queues, group, withdrawal, exact.people_in(queues.real, group), 0, others)
  }
}

proof fn floor_of_deciding(
  queues: Queues,
  group: Int,
  withdrawal: Percent,
  undecided: Int,
  staying: Int,
  then: Plan,
) {
  (real, worst, luck, bet) = (queues.real, queues.worst, queues.luck, queues.bet)

  require is_floor(then), is_no_worse(real, worst)
  require undecided >= 0, staying >= 0, undecided + staying <= exact.people_in(real, group)
  decreases undecided

  claim at_worst(worst, then, luck, bet)
    <= exact.deciding(real, group, withdrawal, undecided, staying, then).worth(bet)

  if undecided > 0 {
    floor_of_deciding(queues, group, withdrawal, undecided - 1, staying, then)
    floor_of_deciding(queues, group, withdrawal, undecided - 1, staying + 1, then)
  } else {
    floor_for(then, exact.with_people(real, group, staying), worst, luck, bet)
  }
}

proof fn floor_of_arrivals(list: HousingList, month: Int, band: Int, then: Plan) {
  require is_floor(then)
  decreases list.band - band
  claim is_floor(exact.arrivals(list, month, band, then))

  if not rules.is_above(list, band, month) { return }
  group = rules.group_of(list.promotions, band, :newcomers)
  floor_of_arrivals(list, month, band + 1, then)
  floor_of_draw(
    rules.arrivals_in(list, band, month),
    :arrivals(group),
    exact.arrivals(list, month, band + 1, then),
  )
}

proof fn floor_of_lettings(lots: [Odds], decline: Percent, then: Plan) {
  require is_floor(then)
  claim is_floor(exact.lettings(lots, decline, then))

  first = lots.first() else return
  floor_of_lettings(lots[1..], decline, then)
  floor_of_draw(first, :homes(decline), exact.lettings(lots[1..], decline, then))
}

proof fn floor_of_draw(odds: Odds, counted: Counted, then: Plan) {
  outcomes = odds.outcomes
  plan = Plan.draw(outcomes, counted, then)

  require is_floor(then)

  claim is_floor(plan)

  fewest = outcomes[0].count
  most = outcomes[outcomes.size - 1].count
  prove every queues: Queues { queues.are_in_order(plan) } by {
    Queues { real, worst, luck, bet } = queues
    if luck is :by_chance {
      floor_of_outcomes(queues, outcomes, counted, then)
    } else {
      prove every outcome in outcomes {
        at_worst(worst, plan, luck, bet)
          <= exact.happening(real, outcome.count, counted, then).worth(bet)
      } by {
        if counted is :homes(decline) {
          floor_of_homes(queues, outcome.count, fewest, decline, then)
        }

        if counted is :arrivals(group) {
          floor_of_newcomers(queues, outcome.count, most, group, then)
        }
      }

      exact.at_least_every_outcome(
        real,
        outcomes,
        counted,
        then,
        bet,
        at_worst(worst, plan, luck, bet),
      )
    }
  }
}

proof fn floor_of_newcomers(queues: Queues, count: Int, most: Int, group: Int, then: Plan) {
  (real, worst, luck, bet) = (queues.real, queues.worst, queues.luck, queues.bet)

  require is_floor(then), is_no_worse(real, worst), 0 <= count <= most

  claim at_worst(with_more(worst, group, most), then, luck, bet)
    <= exact.happening(real, count, :arrivals(group), then).worth(bet)

  still_no_worse(
    real,
    worst,
    group,
    exact.people_in(real, group) + count,
    exact.people_in(worst, group) + most,
  )
  floor_for(then, with_more(real, group, count), with_more(worst, group, most), luck, bet)
}

proof fn floor_of_outcomes(queues: Queues, outcomes: [Outcome], counted: Counted, then: Plan) {
  (real, worst, luck, bet) = (queues.real, queues.worst, queues.luck, queues.bet)

  require is_floor(then), is_no_worse(real, worst)

  claim worst_draw(worst, outcomes, counted, then, luck, bet)
    <= exact.drawing(real, outcomes, counted, then).worth(bet)

  first = outcomes.first() else return
  others = outcomes[1..]
  match counted {
    :arrivals(group) => floor_of_newcomers(queues, first.count, first.count, group, then)
    :homes(decline) => floor_of_homes(queues, first.count, first.count, decline, then)
  }

  floor_of_outcomes(queues, others, counted, then)
  exact.mean_rises(
    first.percent.units,
    others.sum(other => other.percent.units),
    worst_outcome(worst, first.count, counted, then, luck, bet),
    worst_draw(worst, others, counted, then, luck, bet),
    exact.happening(real, first.count, counted, then).worth(bet),
    exact.drawing(real, others, counted, then).worth(bet),
  )
}

proof fn floor_of_homes(queues: Queues, homes: Int, fewer: Int, decline: Percent, then: Plan) {
  (real, worst, luck, bet) = (queues.real, queues.worst, queues.luck, queues.bet)

  require is_floor(then), is_no_worse(real, worst), 0 <= fewer <= homes
  decreases (homes, real.size + 1)

  claim worst_homes(worst, fewer, decline, then, luck, bet)
    <= exact.happening(real, homes, :homes(decline), then).worth(bet)

  if homes > 0 { floor_of_offering(queues, 0, homes, fewer, decline, then) }
}

proof fn floor_of_offering(
  queues: Queues,
  group: Int,
  homes: Int,
  fewer: Int,
  decline: Percent,
  then: Plan,
) {
  (real, worst, luck, bet) = (queues.real, queues.worst, queues.luck, queues.bet)

  require is_floor(then), is_no_worse(real, worst), 0 <= fewer <= homes, homes > 0
  require 0 <= group <= real.size, decline > 0 or every earlier in 0..group { real[earlier] == 0 }
  decreases (homes, real.size - group)

  claim worst_homes(worst, fewer, decline, then, luck, bet)
    <= exact.offering(real, group, decline, homes, then).worth(bet)

  if group == real.size { return }
  after = with_more(real, group, -1)
  if decline > 0 or real[group] == 0 {
    floor_of_offering(queues, group + 1, homes, fewer, decline, then)
  }

  if decline < 100 and real[group] > 0 {
    if fewer == 0 {
      floor_of_homes(Queues { ..queues, real: after }, homes - 1, 0, decline, then)
    } else if taker(worst, decline) is some(worst_group) {
      no_worse_after_a_home(real, worst, decline, group, worst_group)
      floor_of_homes(
        Queues { ..queues, real: after, worst: with_more(worst, worst_group, -1) },
        homes - 1,
        fewer - 1,
        decline,
        then,
      )
    }
  }

  exact.at_least_either_answer(
    real[group],
    decline,
    exact.offering(real, group + 1, decline, homes, then),
    exact.happening(after, homes - 1, :homes(decline), then),
    bet,
    worst_homes(worst, fewer, decline, then, luck, bet),
  )
}
