// Why extra homes never make the chances worse. A home takes one person from ahead of the household
// or brings an offer, and having fewer people ahead does no harm at any later step.
part of exact

// Two queues, with no more people in any group of the first, and the prize for an offer.
spec data Queues { shorter: [Int], longer: [Int], prize: Int } where prize >= 0

spec fn Queues.bet(self) -> Bet { Bet { on: :offer, prize: @prize } }

spec fn Queues.are_in_order(self) -> Bool {
  @shorter.size == @longer.size
    and every group, people in @shorter { 0 <= people <= @longer[group] }
}

spec fn Queues.favor(self, better: Plan, worse: Plan) -> Bool {
  not @are_in_order() or worth(@longer, worse, @bet()) <= worth(@shorter, better, @bet())
}

spec fn Queues.with_group(self, group: Int, in_shorter: Int, in_longer: Int) -> Queues {
  Queues {
    shorter: with_people(@shorter, group, in_shorter),
    longer: with_people(@longer, group, in_longer),
    prize: @prize,
  }
}

// True if an offer is at least as likely by the first plan, from a queue that's no longer.
spec fn is_better(better: Plan, worse: Plan) -> Bool {
  opaque

  every queues: Queues { queues.favor(better, worse) }
}

proof fn better_for(queues: Queues, better: Plan, worse: Plan) {
  require is_better(better, worse), queues.are_in_order()
  claim worth(queues.longer, worse, queues.bet()) <= worth(queues.shorter, better, queues.bet())
}

proof fn better_figure(changed: HousingList, list: HousingList, month: Int) {
  require today(changed) == today(list),
    is_better(months(changed, 1, month), months(list, 1, month))
  claim figure(changed, month) >= figure(list, month)

  better = from_today(changed, month)
  worse = from_today(list, month)
  queues = Queues {
    shorter: today(changed),
    longer: today(list),
    prize: better.ways() * worse.ways(),
  }

  worth_is_exact(better, queues.bet(), worse.ways())
  worth_is_exact(worse, queues.bet(), better.ways())
  rounding_keeps_order(worse.ways_to(:offer), worse.ways(), better.ways_to(:offer), better.ways())
}

proof fn rounding_keeps_order(a: Int, out_of_a: Int, b: Int, out_of_b: Int) {
  require a >= 0, b >= 0, out_of_a > 0, out_of_b > 0, out_of_b * a <= out_of_a * b
  claim 1000 * a / out_of_a <= 1000 * b / out_of_b

  low = 1000 * a / out_of_a
  prove out_of_b * (low * out_of_a) <= out_of_b * (1000 * a)
}

proof fn better_months(changed: HousingList, list: HousingList, at: Int, first: Int, last: Int) {
  require lacks_extra_homes(list, changed, at)
  decreases last + 1 - first
  claim is_better(months(changed, first, last), months(list, first, last))

  if first > last { return }
  better_later = months(changed, first + 1, last)
  later = months(list, first + 1, last)
  better_months(changed, list, at, first + 1, last)
  better_vacancies(changed, list, at, first, better_later, later)
  only_homes_differ(changed, list, at, first)

  better = vacancies(changed, first, better_later)
  worse = vacancies(list, first, later)

  // Up to its homes, the month is the same in both lists.
  prove before_vacancies(changed, first, better) == before_vacancies(list, first, better) by {
    same_arrivals_by_band(changed, list, first, 0, better)
  }

  better_before_vacancies(list, first, better, worse)
}

// The changes in force in a month that come before one of them in the file, and after it.
spec fn earlier_in_force(list: HousingList, at: Int, month: Int) -> [Change] {
  require 0 <= at < list.changes.size

  list.changes[..at].filter(change => rules.applies_in(change, month))
}

spec fn later_in_force(list: HousingList, at: Int, month: Int) -> [Change] {
  require 0 <= at < list.changes.size

  list.changes[at + 1..].filter(change => rules.applies_in(change, month))
}

proof fn in_force_around(list: HousingList, at: Int, month: Int) {
  require 0 <= at < list.changes.size
  claim identical(
    rules.changes_in(list, month),
    list.changes[..at].filter(change => rules.applies_in(change, month))
      + (if rules.applies_in(list.changes[at], month) { [list.changes[at]] } else { [] })
      + list.changes[at + 1..].filter(change => rules.applies_in(change, month)),
  )
}

proof fn in_force_without_homes(changed: HousingList, list: HousingList, at: Int, month: Int) {
  require lacks_extra_homes(list, changed, at)

  change = changed.changes[at]
  earlier = earlier_in_force(changed, at, month)
  later = later_in_force(changed, at, month)
  claim if rules.applies_in(change, month) {
    identical(rules.changes_in(changed, month), earlier + [change] + later)
  }

  claim if rules.applies_in(change, month) {
    identical(
      rules.changes_in(list, month),
      earlier + [Change { ..change, extra_homes: none }] + later,
    ) or (identical(rules.changes_in(list, month), earlier + later) and replaces_nothing(change))
  }

  claim if not rules.applies_in(change, month) {
    identical(rules.changes_in(list, month), rules.changes_in(changed, month))
  }

  in_force_around(changed, at, month)
}

proof fn only_homes_differ(changed: HousingList, list: HousingList, at: Int, month: Int) {
  require lacks_extra_homes(list, changed, at)
  claim rules.vacancies_in(changed, month) == rules.vacancies_in(list, month)
  claim rules.withdrawal_in(changed, month) == rules.withdrawal_in(list, month)
  claim rules.decline_in(changed, month) == rules.decline_in(list, month)
  claim every band in 0..list.band {
    rules.arrivals_in(changed, band, month) == rules.arrivals_in(list, band, month)
  }

  same_replacements(changed, list, at, month, change => change.vacancies)
  same_replacements(changed, list, at, month, change => change.withdrawal)
  same_replacements(changed, list, at, month, change => change.decline)
  prove every band in 0..list.band {
    rules.arrivals_in(changed, band, month) == rules.arrivals_in(list, band, month)
  } by {
    same_replacements(changed, list, at, month, change => change.arrivals.get(band))
  }
}

proof fn same_replacements<T: Exact>(
  changed: HousingList,
  list: HousingList,
  at: Int,
  month: Int,
  given: fn(Change) -> T?,
) {
  require lacks_extra_homes(list, changed, at)

  change = changed.changes[at]

  require identical(given(change), given(Change { ..change, extra_homes: none }))
  require not replaces_nothing(change) or given(change) is none

  claim identical(
    rules.changes_in(changed, month).filter_map(given),
    rules.changes_in(list, month).filter_map(given),
  )

  in_force_without_homes(changed, list, at, month)
}

proof fn better_vacancies(
  changed: HousingList,
  list: HousingList,
  at: Int,
  month: Int,
  better: Plan,
  worse: Plan,
) {
  require lacks_extra_homes(list, changed, at), is_better(better, worse)
  claim is_better(vacancies(changed, month, better), vacancies(list, month, worse))

  in_force_without_homes(changed, list, at, month)
  only_homes_differ(changed, list, at, month)
  decline = rules.decline_in(list, month)
  if rules.applies_in(changed.changes[at], month)
      and changed.changes[at].extra_homes is some(extra) {
    earlier = [rules.vacancies_in(list, month)]
      + earlier_in_force(changed, at, month).filter_map(change => change.extra_homes)
    later = later_in_force(changed, at, month).filter_map(change => change.extra_homes)
    prove rules.homes_in(changed, month) == earlier + [extra] + later
    prove rules.homes_in(list, month) == earlier + later
    better_with_a_lot(earlier, extra, later, decline, better, worse)
  } else {
    prove rules.homes_in(changed, month) == rules.homes_in(list, month)
    better_lettings(rules.homes_in(list, month), decline, better, worse)
  }
}

proof fn better_before_vacancies(list: HousingList, month: Int, better: Plan, worse: Plan) {
  require is_better(better, worse)
  claim is_better(before_vacancies(list, month, better), before_vacancies(list, month, worse))

  groups = rules.groups_in(list, month)
  withdrawal = rules.withdrawal_in(list, month)
  better_next = arrivals(list, month, 0, better)
  worse_next = arrivals(list, month, 0, worse)
  better_arrivals(list, month, 0, better, worse)
  better_withdrawals(0, groups, withdrawal, better_next, worse_next)
  better_promotion(
    groups,
    withdrawals(0, groups, withdrawal, better_next),
    withdrawals(0, groups, withdrawal, worse_next),
  )
}

proof fn better_promotion(groups: Int, better: Plan, worse: Plan) {
  require is_better(better, worse)
  claim is_better(:promotion(groups, better), :promotion(groups, worse))

  prove every queues: Queues {
    queues.favor(:promotion(groups, better), :promotion(groups, worse))
  } by {
    if queues.are_in_order() {
      shorter = first_groups(queues.shorter, groups)
      longer = first_groups(queues.longer, groups)
      better_for(Queues { ..queues, shorter, longer }, better, worse)
    }
  }
}

proof fn better_withdrawals(
  group: Int,
  groups: Int,
  withdrawal: Percent,
  better: Plan,
  worse: Plan,
) {
  better_plan = withdrawals(group, groups, withdrawal, better)
  worse_plan = withdrawals(group, groups, withdrawal, worse)

  require is_better(better, worse)
  decreases groups - group

  claim is_better(better_plan, worse_plan)

  if group >= groups { return }
  better_withdrawals(group + 1, groups, withdrawal, better, worse)
  prove every queues: Queues { queues.favor(better_plan, worse_plan) } by {
    if queues.are_in_order() {
      better_deciding(
        queues,
        group,
        withdrawal,
        (people_in(queues.shorter, group), people_in(queues.longer, group)),
        (0, 0),
        withdrawals(group + 1, groups, withdrawal, better),
        withdrawals(group + 1, groups, withdrawal, worse),
      )
    }
  }
}

// Each pair has the number in the shorter queue, and then in the longer.
proof fn better_deciding(
  queues: Queues,
  group: Int,
  withdrawal: Percent,
  undecided: (Int, Int),
  staying: (Int, Int),
  better: Plan,
  worse: Plan,
) {
  (shorter, longer, bet) = (queues.shorter, queues.longer, queues.bet())

  require is_better(better, worse), queues.are_in_order()
  require 0 <= undecided.0 <= undecided.1, 0 <= staying.0 <= staying.1
  decreases undecided.1

  claim deciding(longer, group, withdrawal, undecided.1, staying.1, worse).worth(bet)
    <= deciding(shorter, group, withdrawal, undecided.0, staying.0, better).worth(bet)

  if undecided.1 == 0 {
    better_for(queues.with_group(group, staying.0, staying.1), better, worse)
  } else if undecided.0 < undecided.1 {
    rest = (undecided.0, undecided.1 - 1)
    better_deciding(queues, group, withdrawal, rest, staying, better, worse)
    better_deciding(queues, group, withdrawal, rest, (staying.0, staying.1 + 1), better, worse)
  } else {
    rest = undecided.0 - 1
    one_more = (staying.0 + 1, staying.1 + 1)
    better_deciding(queues, group, withdrawal, (rest, rest), staying, better, worse)
    better_deciding(queues, group, withdrawal, (rest, rest), one_more, better, worse)
    mean_rises(
      withdrawal.units,
      1_000_000 - withdrawal.units,
      deciding(longer, group, withdrawal, rest, staying.1, worse).worth(bet),
      deciding(longer, group, withdrawal, rest, one_more.1, worse).worth(bet),
      deciding(shorter, group, withdrawal, rest, staying.0, better).worth(bet),
      deciding(shorter, group, withdrawal, rest, one_more.0, better).worth(bet),
    )
  }
}

proof fn better_arrivals(list: HousingList, month: Int, band: Int, better: Plan, worse: Plan) {
  require is_better(better, worse)
  decreases list.band - band
  claim is_better(arrivals(list, month, band, better), arrivals(list, month, band, worse))

  if not rules.is_above(list, band, month) { return }
  better_arrivals(list, month, band + 1, better, worse)
  better_draw(
    rules.arrivals_in(list, band, month),
    :arrivals(rules.group_of(list.promotions, band, :newcomers)),
    arrivals(list, month, band + 1, better),
    arrivals(list, month, band + 1, worse),
  )
}

proof fn better_lettings(lots: [Odds], decline: Percent, better: Plan, worse: Plan) {
  require is_better(better, worse)
  claim is_better(lettings(lots, decline, better), lettings(lots, decline, worse))

  first = lots.first() else return
  others = lots[1..]
  better_lettings(others, decline, better, worse)
  better_draw(
    first,
    :homes(decline),
    lettings(others, decline, better),
    lettings(others, decline, worse),
  )
}

proof fn lettings_join(first: [Odds], second: [Odds], decline: Percent, then: Plan) {
  claim lettings(first + second, decline, then)
    == lettings(first, decline, lettings(second, decline, then))

  if first.size > 0 { lettings_join(first[1..], second, decline, then) }
}

proof fn better_with_a_lot(
  earlier: [Odds],
  extra: Odds,
  later: [Odds],
  decline: Percent,
  better: Plan,
  worse: Plan,
) {
  require is_better(better, worse)
  claim is_better(
    lettings(earlier + [extra] + later, decline, better),
    lettings(earlier + later, decline, worse),
  )

  better_next = lettings(later, decline, better)
  worse_next = lettings(later, decline, worse)
  with_extra = Plan.draw(extra.outcomes, :homes(decline), better_next)

  // Work back from the end: the later lots, then the extra one, and then the earlier ones.
  better_lettings(later, decline, better, worse)
  better_with_homes(extra, decline, better_next, worse_next)
  better_lettings(earlier, decline, with_extra, worse_next)
  lettings_join(earlier, [extra], decline, better_next)
}

proof fn better_with_homes(extra: Odds, decline: Percent, better: Plan, worse: Plan) {
  plan = Plan.draw(extra.outcomes, :homes(decline), better)

  require is_better(better, worse)

  claim is_better(plan, worse)

  prove every queues: Queues { queues.favor(plan, worse) } by {
    if queues.are_in_order() {
      without = worth(queues.longer, worse, queues.bet())
      prove every outcome in extra.outcomes {
        without
          <= happening(queues.shorter, outcome.count, :homes(decline), better).worth(queues.bet())
      } by {
        better_homes(queues, outcome.count, 0, decline, better, worse)
      }

      at_least_every_outcome(
        queues.shorter,
        extra.outcomes,
        :homes(decline),
        better,
        queues.bet(),
        without,
      )
    }
  }
}

proof fn better_draw(odds: Odds, counted: Counted, better: Plan, worse: Plan) {
  better_plan = Plan.draw(odds.outcomes, counted, better)
  worse_plan = Plan.draw(odds.outcomes, counted, worse)

  require is_better(better, worse)

  claim is_better(better_plan, worse_plan)

  prove every queues: Queues { queues.favor(better_plan, worse_plan) } by {
    if queues.are_in_order() {
      better_outcomes(queues, odds.outcomes, counted, better, worse)
    }
  }
}

proof fn better_outcomes(
  queues: Queues,
  outcomes: [Outcome],
  counted: Counted,
  better: Plan,
  worse: Plan,
) {
  (shorter, longer, bet) = (queues.shorter, queues.longer, queues.bet())

  require is_better(better, worse), queues.are_in_order()

  claim drawing(longer, outcomes, counted, worse).worth(bet)
    <= drawing(shorter, outcomes, counted, better).worth(bet)

  first = outcomes.first() else return
  others = outcomes[1..]
  match counted {
    :arrivals(group) => better_for(
      queues.with_group(
        group,
        people_in(shorter, group) + first.count,
        people_in(longer, group) + first.count,
      ),
      better,
      worse,
    )
    :homes(decline) => better_homes(queues, first.count, first.count, decline, better, worse)
  }

  better_outcomes(queues, others, counted, better, worse)
  mean_rises(
    first.percent.units,
    others.sum(other => other.percent.units),
    happening(longer, first.count, counted, worse).worth(bet),
    drawing(longer, others, counted, worse).worth(bet),
    happening(shorter, first.count, counted, better).worth(bet),
    drawing(shorter, others, counted, better).worth(bet),
  )
}

// The shorter queue gets some homes, and the longer gets no more.
proof fn better_homes(
  queues: Queues,
  homes: Int,
  fewer: Int,
  decline: Percent,
  better: Plan,
  worse: Plan,
) {
  require is_better(better, worse), queues.are_in_order(), 0 <= fewer <= homes
  decreases (homes, 2, 0)
  claim happening(queues.longer, fewer, :homes(decline), worse).worth(queues.bet())
    <= happening(queues.shorter, homes, :homes(decline), better).worth(queues.bet())

  if homes == 0 { return }
  if fewer < homes {
    better_spare_home(queues, 0, homes, fewer, decline, better, worse)
  } else {
    better_offering(queues, 0, homes, decline, better, worse)
  }
}

// Whoever takes a home that only the shorter queue gets, that queue is still no longer.
proof fn better_spare_home(
  queues: Queues,
  group: Int,
  homes: Int,
  fewer: Int,
  decline: Percent,
  better: Plan,
  worse: Plan,
) {
  (shorter, bet) = (queues.shorter, queues.bet())
  without = happening(queues.longer, fewer, :homes(decline), worse).worth(bet)

  require is_better(better, worse), queues.are_in_order()
  require 0 <= fewer < homes, 0 <= group <= shorter.size
  decreases (homes, 0, shorter.size - group)

  claim without <= offering(shorter, group, decline, homes, better).worth(bet)

  if group == shorter.size { return }
  after = with_people(shorter, group, shorter[group] - 1)
  better_spare_home(queues, group + 1, homes, fewer, decline, better, worse)
  if shorter[group] > 0 {
    better_homes(Queues { ..queues, shorter: after }, homes - 1, fewer, decline, better, worse)
  }

  at_least_either_answer(
    shorter[group],
    decline,
    offering(shorter, group + 1, decline, homes, better),
    happening(after, homes - 1, :homes(decline), better),
    bet,
    without,
  )
}

// If someone who's only in the longer queue takes the home, the shorter has one to spare.
proof fn better_offering(
  queues: Queues,
  group: Int,
  homes: Int,
  decline: Percent,
  better: Plan,
  worse: Plan,
) {
  (shorter, longer, bet) = (queues.shorter, queues.longer, queues.bet())

  require is_better(better, worse), queues.are_in_order(), homes > 0, 0 <= group <= shorter.size
  decreases (homes, 1, shorter.size - group)

  claim offering(longer, group, decline, homes, worse).worth(bet)
    <= offering(shorter, group, decline, homes, better).worth(bet)

  if group == shorter.size { return }
  after = queues.with_group(group, shorter[group] - 1, longer[group] - 1)
  better_offering(queues, group + 1, homes, decline, better, worse)
  if shorter[group] > 0 {
    better_homes(after, homes - 1, homes - 1, decline, better, worse)
  }

  if shorter[group] < longer[group] {
    better_spare_home(
      Queues { ..queues, longer: after.longer },
      group,
      homes,
      homes - 1,
      decline,
      better,
      worse,
    )
  }

  better_asking(
    (shorter[group], longer[group]),
    decline,
    (
      offering(shorter, group + 1, decline, homes, better),
      offering(longer, group + 1, decline, homes, worse),
    ),
    (
      happening(after.shorter, homes - 1, :homes(decline), better),
      happening(after.longer, homes - 1, :homes(decline), worse),
    ),
    bet,
  )
}

proof fn better_asking(
  people: (Int, Int),
  decline: Percent,
  all_decline: (Future, Future),
  accepted: (Future, Future),
  bet: Bet,
) {
  in_shorter = asking(people.0, decline, all_decline.0, accepted.0).worth(bet)

  require 0 <= people.0 <= people.1, all_decline.1.worth(bet) <= all_decline.0.worth(bet)
  require people.0 == 0 or accepted.1.worth(bet) <= accepted.0.worth(bet)
  require people.0 == people.1 or accepted.1.worth(bet) <= in_shorter
  decreases people.1

  claim asking(people.1, decline, all_decline.1, accepted.1).worth(bet) <= in_shorter

  if people.0 < people.1 {
    better_asking((people.0, people.1 - 1), decline, all_decline, accepted, bet)
  } else if people.0 > 0 {
    others = people.0 - 1
    better_asking((others, others), decline, all_decline, accepted, bet)
    mean_rises(
      decline.units,
      1_000_000 - decline.units,
      asking(others, decline, all_decline.1, accepted.1).worth(bet),
      accepted.1.worth(bet),
      asking(others, decline, all_decline.0, accepted.0).worth(bet),
      accepted.0.worth(bet),
    )
  }
}
