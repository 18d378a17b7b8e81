// What the worst case is. floor.stet and possible.stet show that it's the real worst.
part of worst_case

// The numbers of arrivals and homes are either the worst that they could be, or drawn by their
// odds.
pub spec type Luck = worst | by_chance

// What a bet on an offer is worth if other people always do what helps the household least.
pub spec fn at_worst(ahead: [Int], plan: Plan, luck: Luck, bet: Bet) -> Int {
  decreases (plan.length(), 0, 0)
  claim 0 <= result <= bet.on_offer()

  match plan {
    :horizon => 0
    :promotion(groups, then) => at_worst(exact.first_groups(ahead, groups), then, luck, bet)
    :withdrawals(group, withdrawal, then) => at_worst(
      if withdrawal == 100 { exact.with_people(ahead, group, 0) } else { ahead },
      then,
      luck,
      bet,
    )
    :draw(outcomes, counted, then) if luck is :by_chance =>
      worst_draw(ahead, outcomes, counted, then, luck, bet)
    :draw(outcomes, :arrivals(group), then) =>
      at_worst(with_more(ahead, group, outcomes.last()?.count else 0), then, luck, bet)
    :draw(outcomes, :homes(decline), then) =>
      worst_homes(ahead, outcomes.first()?.count else 0, decline, then, luck, bet)
    :exactly(_, _, _) => 0  // A month's plan has none of these.
  }
}

// The same over some months, with the worst luck in each.
spec fn worst_until(list: HousingList, ahead: [Int], first: Int, last: Int, bet: Bet) -> Int {
  opaque

  claim if first > last { result == 0 }

  at_worst(ahead, exact.months(list, first, last), :worst, bet)
}

spec fn worst_draw(
  ahead: [Int],
  outcomes: [Outcome],
  counted: Counted,
  then: Plan,
  luck: Luck,
  bet: Bet,
) -> Int {
  decreases (then.length(), 3, outcomes.size)
  claim 0 <= result <= bet.on_offer()

  first = outcomes.first() else return 0
  exact.mean(
    first.percent.units,
    worst_outcome(ahead, first.count, counted, then, luck, bet),
    outcomes[1..].sum(other => other.percent.units),
    worst_draw(ahead, outcomes[1..], counted, then, luck, bet),
  )
}

spec fn worst_outcome(
  ahead: [Int],
  count: Int,
  counted: Counted,
  then: Plan,
  luck: Luck,
  bet: Bet,
) -> Int {
  decreases (then.length(), 2, 0)
  claim 0 <= result <= bet.on_offer()

  match counted {
    :arrivals(group) => at_worst(with_more(ahead, group, count), then, luck, bet)
    :homes(decline) => worst_homes(ahead, count, decline, then, luck, bet)
  }
}

spec fn worst_homes(
  ahead: [Int],
  homes: Int,
  decline: Percent,
  then: Plan,
  luck: Luck,
  bet: Bet,
) -> Int {
  decreases (then.length(), 1, max(homes, 0))
  claim 0 <= result <= bet.on_offer()

  if homes <= 0 { return at_worst(ahead, then, luck, bet) }
  group = taker(ahead, decline) else return bet.on_offer()
  worst_homes(with_more(ahead, group, -1), homes - 1, decline, then, luck, bet)
}

spec fn taker(ahead: [Int], decline: Percent) -> Int? {
  claim (result is none) == (decline == 100 or every people in ahead { people <= 0 })
  claim if result is some(group) {
    0 <= group < ahead.size and ahead[group] > 0 and every other, people in ahead {
      people <= 0 or if decline == 0 { group <= other } else { other <= group }
    }
  }

  if decline == 100 { return none }
  if decline == 0 {
    ahead.find_where(people => people > 0)
  } else {
    ahead.find_last_where(people => people > 0)
  }
}

spec fn with_more(ahead: [Int], group: Int, more: Int) -> [Int] {
  exact.with_people(ahead, group, exact.people_in(ahead, group) + more)
}

spec fn before_arrivals(list: HousingList, month: Int, then: Plan) -> Plan {
  groups = rules.groups_in(list, month)
  :promotion(groups, exact.withdrawals(0, groups, rules.withdrawal_in(list, month), then))
}

spec fn Event.counted(self) -> Counted {
  match self {
    :arrivals(group) => :arrivals(group)
    :homes(decline) => :homes(decline)
  }
}

proof fn all_withdraw_or_none(
  ahead: [Int],
  group: Int,
  groups: Int,
  withdrawal: Percent,
  after: [Int],
  then: Plan,
  luck: Luck,
  bet: Bet,
) {
  require 0 <= group, after.size == ahead.size <= groups
  require every at, people in after {
    people == if withdrawal == 100 and at >= group { 0 } else { ahead[at] }
  }

  decreases groups - group
  claim at_worst(ahead, exact.withdrawals(group, groups, withdrawal, then), luck, bet)
    == at_worst(after, then, luck, bet)

  if group < groups {
    next = if withdrawal == 100 { exact.with_people(ahead, group, 0) } else { ahead }
    all_withdraw_or_none(next, group + 1, groups, withdrawal, after, then, luck, bet)
  }
}

// With a withdrawal rate of 100%, the only future is the one in which everybody leaves.
proof fn all_withdraw(ahead: [Int], group: Int, groups: Int, after: [Int], then: Plan, bet: Bet) {
  require 0 <= group, after.size == ahead.size <= groups
  require every at, people in after {
    people == if at >= group { 0 } else { ahead[at] }
  }

  decreases groups - group
  claim exact.worth(ahead, exact.withdrawals(group, groups, 100, then), bet)
    == exact.worth(after, then, bet)

  if group < groups {
    others = exact.withdrawals(group + 1, groups, 100, then)
    group_withdraws(ahead, group, exact.people_in(ahead, group), others, bet)
    all_withdraw(exact.with_people(ahead, group, 0), group + 1, groups, after, then, bet)
  }
}

proof fn group_withdraws(ahead: [Int], group: Int, undecided: Int, then: Plan, bet: Bet) {
  claim exact.deciding(ahead, group, 100, undecided, 0, then).worth(bet)
    == exact.worth(exact.with_people(ahead, group, 0), then, bet)

  if undecided > 0 { group_withdraws(ahead, group, undecided - 1, then, bet) }
}

spec fn nobody_in(groups: Int) -> [Int] {
  claim result.size == max(groups, 0) and every people in result { people == 0 }

  range_list(0, groups).map(_ => 0)
}

spec fn is_counts(ahead: [Int]) -> Bool {
  every people in ahead { people >= 0 }
}

spec fn deciding_bet(list: HousingList, last: Int) -> Bet {
  exact.from_today(list, last).counting_bet(:offer)
}

proof fn worst_case_decides(list: HousingList, last: Int) {
  all = exact.from_today(list, last)
  worst = worst_until(list, exact.today(list), 1, last, deciding_bet(list, last))
  claim if worst == deciding_bet(list, last).on_offer() { exact.is_certain(list, last) }
  claim if worst == 0 { not exact.is_certain(list, last) }

  worst_case_is_a_floor(list, last, :worst, deciding_bet(list, last))
  exact.worth_is_exact(all, deciding_bet(list, last), 1)
  exact.worth_is_exact(all, all.counting_bet(:no_offer), 1)
  exact.every_way_has_an_ending(all)
  possible_months(list, 1, last)
  possible_for(exact.months(list, 1, last), exact.today(list), all.ways())
}

// What a bet is worth at worst over all the futures without an offer yet, by weight.
pub spec fn WorstCase.stake(self, then: Plan, bet: Bet) -> Int {
  staked(:at_worst, @waiting.entry_list(), then, bet)
}

// What a bet is worth at worst after each of some numbers of arrivals or homes, times its weight.
spec fn drawn(
  ahead: Ahead,
  weight: Weight,
  scale: Scale,
  outcomes: [Outcome],
  counted: Counted,
  then: Plan,
  bet: Bet,
) -> Int {
  outcomes.sum(outcome => {
    weight.value() * (outcome.percent.units * scale.percent_unit.value())
      * worst_outcome(ahead, outcome.count, counted, then, :by_chance, bet)
  })
}

proof fn draw_adds_nothing(
  ahead: Ahead,
  weight: Weight,
  scale: Scale,
  odds: Odds,
  counted: Counted,
  then: Plan,
  bet: Bet,
) {
  claim drawn(ahead, weight, scale, odds.outcomes, counted, then, bet)
    <= scale.whole.value() * weight.value()
      * worst_draw(ahead, odds.outcomes, counted, then, :by_chance, bet)

  outcomes_add_nothing(ahead, weight, scale, odds.outcomes, counted, then, bet)
}

proof fn outcomes_add_nothing(
  ahead: Ahead,
  weight: Weight,
  scale: Scale,
  outcomes: [Outcome],
  counted: Counted,
  then: Plan,
  bet: Bet,
) {
  factor = weight.value() * scale.percent_unit.value()
  mean = worst_draw(ahead, outcomes, counted, then, :by_chance, bet)
  claim drawn(ahead, weight, scale, outcomes, counted, then, bet)
    <= factor * outcomes.sum(outcome => outcome.percent.units) * mean

  first = outcomes.first() else return
  outcomes_add_nothing(ahead, weight, scale, outcomes[1..], counted, then, bet)
  a = first.percent.units
  b = outcomes[1..].sum(outcome => outcome.percent.units)
  x = worst_outcome(ahead, first.count, counted, then, :by_chance, bet)
  y = worst_draw(ahead, outcomes[1..], counted, then, :by_chance, bet)
  prove factor * (a * x + b * y) <= factor * ((a + b) * mean)
}
