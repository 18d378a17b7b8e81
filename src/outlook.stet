// Follows the chance of each number of people being ahead, from one month to the next.
//
// Each step claims that no bet is worth more after it than it was before, with that step still to
// come. So it counts no future twice, and gives none more than its exact chance (proofs/bets.stet).
part proofs/outlook

import big { Nat }
import ./crowd { Answer, Answers, Crowd }
import ./exact { Bet, Counted, Plan }
import ./housing { Ahead, Arrivals, HousingList }
import ./odds { Odds, Outcome, Percent }
import ./proofs/stakes { scaled, staked, tallied }
import ./weights { Scale, Tally, Weight, Weights }

// The futures in which the household hasn't had an offer yet.
pub type Outlook { pub readonly scale: Scale, waiting: Weights<Ahead> }

pub fn Outlook.new(list: HousingList, scale: Scale) -> Outlook {
  claim result.scale == scale
  claim every then: Plan, bet: Bet {
    result.stake(then, bet) == scale.whole.value() * exact.worth(exact.today(list), then, bet)
  }

  today = list.ahead_today()
  prove today == exact.today(list)
  Outlook { scale, waiting: Map.of_pairs([(today, scale.whole)]) }
}

pub fn Outlook.still_waiting(self) -> Weight {
  claim result.value() == @weight_waiting()

  var total = Nat.zero()
  for _, weight in @waiting { total = total.add(weight) }

  total
}

// Plays out a month, and returns the chance that the first offer comes in it.
pub fn Outlook.advance(edit self, list: HousingList, month: Int) -> Weight {
  claim every then: Plan, bet: Bet {
    @stake(then, bet) + result.value() * bet.on_offer() <= (old self).stake(
      exact.before_vacancies(list, month, exact.vacancies(list, month, then)),
      bet,
    )
  }

  groups = list.groups_in(month)
  withdrawal = list.withdrawal_in(month)
  @keep_groups(groups)
  spec promoted = self
  for group in 0..groups {
    invariant every then: Plan, bet: Bet {
      @stake(exact.withdrawals(group, groups, withdrawal, then), bet)
        <= promoted.stake(exact.withdrawals(0, groups, withdrawal, then), bet)
    }

    @withdraw(group, withdrawal)
  }

  spec withdrawn = self
  for band, arrivals in list.arrivals_ahead(month) {
    invariant every then: Plan, bet: Bet {
      @stake(exact.arrivals(list, month, band, then), bet)
        <= withdrawn.stake(exact.arrivals(list, month, 0, then), bet)
    }

    @arrive(arrivals)
  }

  prove every then: Plan, bet: Bet {
    @stake(then, bet) <= withdrawn.stake(exact.arrivals(list, month, 0, then), bet)
  }

  prove every then: Plan, bet: Bet {
    @stake(then, bet) <= (old self).stake(exact.before_vacancies(list, month, then), bet)
  }

  @let_lots(list.homes_in(month), list.decline_in(month))
}

// Drops the people whom a promotion has passed.
fn Outlook.keep_groups(edit self, groups: Size) {
  claim every then: Plan, bet: Bet {
    @stake(then, bet) <= (old self).stake(:promotion(groups, then), bet)
  }

  var next = Tally<Ahead>()
  for ahead, weight in @waiting {
    invariant every then: Plan, bet: Bet {
      whole = @scale.whole.value()
      plan: Plan = :promotion(groups, then)
      tallied(:actual, next, then, bet) + scaled(:actual, _rest.entry_list(), whole, plan, bet)
        <= scaled(:actual, @waiting.entry_list(), whole, plan, bet)
    }

    after = copy ahead[..groups]

    // Without this step, the invariant takes a long search.
    prove every then: Plan, bet: Bet {
      exact.worth(ahead, :promotion(groups, then), bet) == exact.worth(after, then, bet)
    }

    next.add(after, weight, @scale.whole)
  }

  @waiting = next.weights(@scale)
}

fn Outlook.withdraw(edit self, group: Size, withdrawal: Percent) {
  claim every then: Plan, bet: Bet {
    @stake(then, bet) <= (old self).stake(:withdrawals(group, withdrawal, then), bet)
  }

  stayers = crowd.stayers(@scale, withdrawal, Set.of(@waiting.map((ahead, _) => ahead[group])))
  var next = Tally<Ahead>()
  for ahead, weight in @waiting {
    invariant every then: Plan, bet: Bet {
      plan: Plan = :withdrawals(group, withdrawal, then)
      tallied(:actual, next, then, bet)
          + scaled(:actual, _rest.entry_list(), @scale.whole.value(), plan, bet)
        <= scaled(:actual, @waiting.entry_list(), @scale.whole.value(), plan, bet)
    }

    chances = stayers[ahead[group]]
    add_stayers(edit next, ahead, weight, group, chances)
    proof stayers_add_nothing(ahead, weight, group, chances, @scale, withdrawal)
  }

  @waiting = next.weights(@scale)
}

fn add_stayers(
  edit next: Tally<Ahead>,
  ahead: Ahead,
  weight: Weight,
  group: Size,
  chances: Weights<Size>,
) {
  claim every then: Plan, bet: Bet {
    tallied(:actual, next, then, bet)
      == tallied(:actual, old next, then, bet)
        + stayers_stake(ahead, weight, group, chances.entry_list(), then, bet)
  }

  var after = copy ahead
  for staying, chance in chances {
    invariant after.size == ahead.size
      and every other in 0..ahead.size { other == group or after[other] == ahead[other] }
    invariant every then: Plan, bet: Bet {
      tallied(:actual, next, then, bet)
          + stayers_stake(ahead, weight, group, _rest.entry_list(), then, bet)
        == tallied(:actual, old next, then, bet)
          + stayers_stake(ahead, weight, group, chances.entry_list(), then, bet)
    }

    after[group] = staying
    prove after == exact.with_people(ahead, group, staying)
    next.add(after, weight, chance)
  }
}

fn Outlook.arrive(edit self, arrivals: Arrivals) {
  claim every then: Plan, bet: Bet {
    @stake(then, bet)
      <= (old self).stake(:draw(arrivals.odds.outcomes, :arrivals(arrivals.group), then), bet)
  }

  var next = Tally<Ahead>()
  for at, outcome in arrivals.odds.outcomes {
    invariant every then: Plan, bet: Bet {
      tallied(:actual, next, then, bet)
        <= @drawn(arrivals.odds.outcomes[..at], :arrivals(arrivals.group), then, bet)
    }

    @add_arrivals(edit next, @scale.weight(outcome.percent), arrivals.group, outcome.count)
  }

  proof draw_adds_nothing(self, arrivals.odds, :arrivals(arrivals.group))
  @waiting = next.weights(@scale)
}

// Counts each future, times a chance, with some more people in one group.
fn Outlook.add_arrivals(self, edit next: Tally<Ahead>, chance: Weight, group: Size, more: Size) {
  claim every then: Plan, bet: Bet {
    plan: Plan = :exactly(more, :arrivals(group), then)
    tallied(:actual, next, then, bet)
      == tallied(:actual, old next, then, bet)
        + scaled(:actual, @waiting.entry_list(), chance.value(), plan, bet)
  }

  for ahead, weight in @waiting {
    invariant every then: Plan, bet: Bet {
      plan: Plan = :exactly(more, :arrivals(group), then)
      tallied(:actual, next, then, bet)
          + scaled(:actual, _rest.entry_list(), chance.value(), plan, bet)
        == tallied(:actual, old next, then, bet)
          + scaled(:actual, @waiting.entry_list(), chance.value(), plan, bet)
    }

    var after = copy ahead
    after[group] += more
    prove after == exact.with_people(ahead, group, ahead[group] + more)
    prove every then: Plan, bet: Bet {
      exact.worth(ahead, :exactly(more, :arrivals(group), then), bet)
        == exact.worth(after, then, bet)
    }

    next.add(after, weight, chance)
  }
}

// Lets the month's homes, and returns the chance that the household is offered one.
fn Outlook.let_lots(edit self, lots: [Odds], decline: Percent) -> Weight {
  claim every then: Plan, bet: Bet {
    @stake(then, bet) + result.value() * bet.on_offer()
      <= (old self).stake(exact.lettings(lots, decline, then), bet)
  }

  var offered = Nat.zero()
  for at, lot in lots {
    invariant every then: Plan, bet: Bet {
      @stake(exact.lettings(lots[at..], decline, then), bet) + offered.value() * bet.on_offer()
        <= (old self).stake(exact.lettings(lots, decline, then), bet)
    }

    offered = offered.add(@let_homes(lot, decline))
  }

  offered
}

// Does the same for one lot of homes.
fn Outlook.let_homes(edit self, vacancies: Odds, decline: Percent) -> Weight {
  claim every then: Plan, bet: Bet {
    @stake(then, bet) + result.value() * bet.on_offer()
      <= (old self).stake(:draw(vacancies.outcomes, :homes(decline), then), bet)
  }

  most_ahead = @waiting.map((ahead, _) => ahead.sum()).max() else return Nat.zero()
  answers = Answers(@scale, decline, most_ahead)
  var next = Tally<Ahead>(), offered = Nat.zero()

  // The outcomes are in rising order, so each carries on from the homes that the last one let.
  var homes = 0, offered_so_far = Nat.zero()
  for at, outcome in vacancies.outcomes {
    invariant has_let(old self, homes, decline, self, offered_so_far.value())
    invariant every then: Plan, bet: Bet {
      tallied(:actual, next, then, bet) + @scale.whole.value() * offered.value() * bet.on_offer()
        <= (old self).drawn(vacancies.outcomes[..at], :homes(decline), then, bet)
    }

    while homes < outcome.count and not @waiting.is_empty() {
      invariant 0 <= homes <= outcome.count

      // The futures are those after this many homes.
      invariant has_let(old self, homes, decline, self, offered_so_far.value())

      spec before = self
      offer = @let_one_home(answers, proof_only(decline))
      proof one_more_home(
        old self,
        homes,
        decline,
        before,
        offered_so_far.value(),
        self,
        offer.value(),
      )
      offered_so_far = offered_so_far.add(offer)
      homes += 1
    }

    chance = @scale.weight(outcome.percent)
    share = @scale.both(offered_so_far, chance)
    proof outcome_adds_nothing(
      old self,
      homes,
      decline,
      self,
      offered_so_far.value(),
      outcome.count,
      chance.value(),
      share.value(),
    )
    offered = offered.add(share)
    @add_unchanged(edit next, chance)
  }

  proof draw_adds_nothing(old self, vacancies, :homes(decline))
  @waiting = next.weights(@scale)
  offered
}

// Counts each future, times a chance.
fn Outlook.add_unchanged(self, edit next: Tally<Ahead>, chance: Weight) {
  claim every then: Plan, bet: Bet {
    tallied(:actual, next, then, bet)
      == tallied(:actual, old next, then, bet)
        + scaled(:actual, @waiting.entry_list(), chance.value(), then, bet)
  }

  for ahead, weight in @waiting {
    invariant every then: Plan, bet: Bet {
      tallied(:actual, next, then, bet)
          + scaled(:actual, _rest.entry_list(), chance.value(), then, bet)
        == tallied(:actual, old next, then, bet)
          + scaled(:actual, @waiting.entry_list(), chance.value(), then, bet)
    }

    next.add(ahead, weight, chance)
  }
}

// Offers a home down the queue, and returns the chance that it reaches the household.
fn Outlook.let_one_home(edit self, answers: Answers, decline: ProofOnly<Percent>) -> Weight {
  proved require answers.are_for(@scale, decline)
  claim has_let(old self, 1, decline, self, result.value())

  var next = Tally<Ahead>(), offered = Nat.zero()
  for ahead, weight in @waiting {
    invariant every rest: Sequel {
      whole = @scale.whole.value()
      tallied(:actual, next, rest.plan(decline, 0), rest.bet)
          + whole * offered.value() * rest.bet.on_offer()
          + scaled(:actual, _rest.entry_list(), whole, rest.plan(decline, 1), rest.bet)
        <= scaled(:actual, @waiting.entry_list(), whole, rest.plan(decline, 1), rest.bet)
    }

    offered = offered.add(offer_to_all(@scale, answers, decline, ahead, weight, edit next))
  }

  @waiting = next.weights(@scale)
  proof unfold has_let(old self, 1, decline, self, offered.value())
  offered
}

// Counts each group that could take a home, and returns the chance that none of them does.
fn offer_to_all(
  scale: Scale,
  answers: Answers,
  decline: ProofOnly<Percent>,
  ahead: Ahead,
  weight: Weight,
  edit next: Tally<Ahead>,
) -> Weight {
  proved require answers.are_for(scale, decline)
  claim every rest: Sequel {
    whole = scale.whole.value()
    tallied(:actual, next, rest.plan(decline, 0), rest.bet)
        + whole * result.value() * rest.bet.on_offer()
      <= tallied(:actual, old next, rest.plan(decline, 0), rest.bet)
        + whole * weight.value() * exact.worth(ahead, rest.plan(decline, 1), rest.bet)
  }

  var still_vacant = weight
  for group, people in ahead {
    invariant every rest: Sequel {
      whole = scale.whole.value()
      tallied(:actual, next, rest.plan(decline, 0), rest.bet)
          + whole * still_vacant.value() * rest.from_group(ahead, group, decline)
        <= tallied(:actual, old next, rest.plan(decline, 0), rest.bet)
          + whole * weight.value() * rest.from_group(ahead, 0, decline)
    }

    if people == 0 { continue }
    answer = answers.of_crowd(people)
    var after = copy ahead
    after[group] = people - 1
    next.add(after, still_vacant, answer.one_accepts)
    declined = scale.both(still_vacant, answer.all_decline)
    proof group_adds_nothing(
      scale,
      answer,
      decline,
      ahead,
      group,
      after,
      still_vacant.value(),
      declined.value(),
    )
    still_vacant = declined
  }

  still_vacant
}
