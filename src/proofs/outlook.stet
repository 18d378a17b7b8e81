// Why no step of an Outlook raises what a bet is worth.
part of outlook

// What a bet is worth over all the futures without an offer yet, by weight, if a plan is to come.
pub spec fn Outlook.stake(self, then: Plan, bet: Bet) -> Int {
  staked(:actual, @waiting.entry_list(), then, bet)
}

spec fn weight_of(entries: [MapEntry<Ahead, Nat>]) -> Int {
  entries.sum(entry => entry.value.value())
}

pub spec fn Outlook.weight_waiting(self) -> Int { weight_of(@waiting.entry_list()) }

// With nothing more to come, a bet against an offer wins in every future that's still waiting.
pub proof fn Outlook.stake_at_the_horizon(self, then: Plan, bet: Bet) {
  require then is :horizon, bet.on is :no_offer
  claim @stake(then, bet) == @weight_waiting() * bet.prize

  sum_scaled(
    @waiting.entry_list(),
    bet.prize,
    entry => entry.value.value(),
    entry => entry.value.value() * exact.worth(entry.key, then, bet),
  )
}

spec fn stayers_stake(
  ahead: Ahead,
  weight: Weight,
  group: Int,
  chances: [MapEntry<Size, Weight>],
  then: Plan,
  bet: Bet,
) -> Int {
  chances.sum(
    entry => weight.value() * entry.value.value()
      * exact.worth(exact.with_people(ahead, group, entry.key), then, bet)
  )
}

proof fn stayers_add_nothing(
  ahead: Ahead,
  weight: Weight,
  group: Int,
  chances: Weights<Size>,
  scale: Scale,
  withdrawal: Percent,
) {
  require 0 <= group < ahead.size, crowd.bounds_stayers(chances, scale, withdrawal, ahead[group])
  claim every then: Plan, bet: Bet {
    stayers_stake(ahead, weight, group, chances.entry_list(), then, bet)
      <= scale.whole.value() * weight.value()
        * exact.worth(ahead, :withdrawals(group, withdrawal, then), bet)
  } by {
    people = Crowd { ahead, group, withdrawal, undecided: 0, staying: 0, then, bet }
    crowd.with_others_staying(chances, scale, ahead[group], people, 0)
    crowd.paired_is_a_product(people, 0, weight, chances.entry_list())
    prove people.paired(0, weight, chances.entry_list())
      == stayers_stake(ahead, weight, group, chances.entry_list(), then, bet)
    prove people.worth(ahead[group], 0)
      == exact.worth(ahead, :withdrawals(group, withdrawal, then), bet)
  }
}

// The stake after each of some outcomes, times that outcome's weight.
spec fn Outlook.drawn(self, outcomes: [Outcome], counted: Counted, then: Plan, bet: Bet) -> Int {
  outcomes.sum(outcome => {
    scaled(
      :actual,
      @waiting.entry_list(),
      outcome.percent.units * @scale.percent_unit.value(),
      :exactly(outcome.count, counted, then),
      bet,
    )
  })
}

proof fn draw_adds_nothing(outlook: Outlook, odds: Odds, counted: Counted) {
  claim every then: Plan, bet: Bet {
    outlook.drawn(odds.outcomes, counted, then, bet)
      <= outlook.scale.whole.value() * outlook.stake(:draw(odds.outcomes, counted, then), bet)
  } by {
    entries_drawn(
      outlook.waiting.entry_list(),
      outlook.scale.percent_unit.value(),
      odds.outcomes,
      counted,
      then,
      bet,
    )
  }
}

proof fn entries_drawn(
  entries: [MapEntry<Ahead, Nat>],
  unit: Int,
  outcomes: List<Outcome>,
  counted: Counted,
  then: Plan,
  bet: Bet,
) {
  require unit >= 0
  claim outcomes.sum(
    outcome => scaled(
      :actual,
      entries,
      outcome.percent.units * unit,
      :exactly(outcome.count, counted, then),
      bet,
    )
  )
    <= outcomes.sum(outcome => outcome.percent.units) * unit
      * staked(:actual, entries, :draw(outcomes, counted, then), bet)

  first = outcomes.first() else return
  others = outcomes[1..]
  a = first.percent.units
  b = others.sum(outcome => outcome.percent.units)
  entries_drawn(entries, unit, others, counted, then, bet)
  entries_forked(
    entries,
    a,
    :exactly(first.count, counted, then),
    b,
    :draw(others, counted, then),
    :draw(outcomes, counted, then),
    bet,
  )
}

proof fn entries_forked(
  entries: [MapEntry<Ahead, Nat>],
  a: Int,
  first: Plan,
  b: Int,
  second: Plan,
  either: Plan,
  bet: Bet,
) {
  require every entry in entries {
    a * exact.worth(entry.key, first, bet) + b * exact.worth(entry.key, second, bet)
      <= (a + b) * exact.worth(entry.key, either, bet)
  }

  claim a * staked(:actual, entries, first, bet) + b * staked(:actual, entries, second, bet)
    <= (a + b) * staked(:actual, entries, either, bet)

  last = entries.last() else return
  entries_forked(entries[..entries.size - 1], a, first, b, second, either, bet)
  prove last.value.value()
      * (a * exact.worth(last.key, first, bet) + b * exact.worth(last.key, second, bet))
    <= last.value.value() * ((a + b) * exact.worth(last.key, either, bet))
}

// What follows a home: some more of them, and then the rest of the plan.
spec data Sequel { homes: Int, then: Plan, bet: Bet } where homes >= 0

spec fn Sequel.plan(self, decline: Percent, homes_first: Int) -> Plan {
  :exactly(homes_first + @homes, :homes(decline), @then)
}

// What the bet is worth once the groups in front of this one have declined the home.
spec fn Sequel.from_group(self, ahead: [Int], group: Int, decline: Percent) -> Int {
  require 0 <= group <= ahead.size

  exact.offering(ahead, group, decline, @homes + 1, @then).worth(@bet)
}

// True if no bet gains by using `after` and `offered` in place of letting some homes from `before`.
spec fn has_let(
  before: Outlook,
  homes: Int,
  decline: Percent,
  after: Outlook,
  offered: Int,
) -> Bool {
  opaque

  every rest: Sequel {
    after.stake(rest.plan(decline, 0), rest.bet) + offered * rest.bet.on_offer()
      <= before.stake(rest.plan(decline, homes), rest.bet)
  }
}

proof fn has_let_for(
  before: Outlook,
  homes: Int,
  decline: Percent,
  after: Outlook,
  offered: Int,
  rest: Sequel,
) {
  require has_let(before, homes, decline, after, offered)
  claim after.stake(rest.plan(decline, 0), rest.bet) + offered * rest.bet.on_offer()
    <= before.stake(rest.plan(decline, homes), rest.bet)
}

proof fn one_more_home(
  start: Outlook,
  homes: Int,
  decline: Percent,
  before: Outlook,
  so_far: Int,
  after: Outlook,
  offered: Int,
) {
  require has_let(start, homes, decline, before, so_far),
    has_let(before, 1, decline, after, offered)
  claim has_let(start, homes + 1, decline, after, so_far + offered)

  prove every rest: Sequel {
    after.stake(rest.plan(decline, 0), rest.bet) + (so_far + offered) * rest.bet.on_offer()
      <= start.stake(rest.plan(decline, homes + 1), rest.bet)
  } by {
    has_let_for(start, homes, decline, before, so_far, Sequel { ..rest, homes: rest.homes + 1 })
  }
}

proof fn no_homes_change_nothing(
  entries: [MapEntry<Ahead, Nat>],
  decline: Percent,
  then: Plan,
  bet: Bet,
) {
  claim staked(:actual, entries, :exactly(0, :homes(decline), then), bet)
    == staked(:actual, entries, then, bet)

  prove every entry in entries {
    exact.worth(entry.key, :exactly(0, :homes(decline), then), bet)
      == exact.worth(entry.key, then, bet)
  }
}

// Letting stops short of an outcome's count only when no future is left without an offer.
proof fn outcome_adds_nothing(
  start: Outlook,
  homes: Int,
  decline: Percent,
  after: Outlook,
  offered: Int,
  count: Int,
  chance: Int,
  share: Int,
) {
  whole = after.scale.whole.value()

  require has_let(start, homes, decline, after, offered)
  require homes == count or (homes < count and after.waiting.is_empty())
  require chance >= 0, whole * share <= offered * chance

  claim every then: Plan, bet: Bet {
    scaled(:actual, after.waiting.entry_list(), chance, then, bet) + whole * share * bet.on_offer()
      <= scaled(
        :actual,
        start.waiting.entry_list(),
        chance,
        :exactly(count, :homes(decline), then),
        bet,
      )
  } by {
    has_let_for(start, homes, decline, after, offered, Sequel { homes: count - homes, then, bet })
    if homes == count {
      no_homes_change_nothing(after.waiting.entry_list(), decline, then, bet)
    }

    prove after.stake(then, bet) + offered * bet.on_offer()
      <= start.stake(:exactly(count, :homes(decline), then), bet)
  }
}

proof fn group_adds_nothing(
  scale: Scale,
  answer: Answer,
  decline: Percent,
  ahead: Ahead,
  group: Int,
  after: Ahead,
  vacant: Int,
  declined: Int,
) {
  whole = scale.whole.value()

  require 0 <= group < ahead.size, after == exact.with_people(ahead, group, ahead[group] - 1)
  require crowd.bounds_answer(answer, scale, decline, ahead[group])
  require vacant >= 0, whole * declined <= vacant * answer.all_decline.value()

  claim every rest: Sequel {
    vacant * answer.one_accepts.value() * exact.worth(after, rest.plan(decline, 0), rest.bet)
        + whole * declined * rest.from_group(ahead, group + 1, decline)
      <= whole * vacant * rest.from_group(ahead, group, decline)
  } by {
    passed_on = exact.offering(ahead, group + 1, decline, rest.homes + 1, rest.then)
    taken = exact.future(after, rest.plan(decline, 0))
    crowd.answer_adds_nothing(answer, scale, decline, ahead[group], passed_on, taken, rest.bet)
    prove whole * declined * passed_on.worth(rest.bet)
      <= vacant * answer.all_decline.value() * passed_on.worth(rest.bet)
  }
}
