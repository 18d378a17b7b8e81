// Follows the chance of each number of people being ahead, from one month to the next.
import big { Nat }
import ./crowd { Answers }
import ./housing { Ahead, Arrivals, HousingList }
import ./odds { Odds, Percent }
import ./weights { Scale, Tally, Weight, Weights }

// The futures in which the household hasn't had an offer yet.
pub type Outlook { scale: Scale, waiting: Weights<Ahead> }

pub fn Outlook.new(list: HousingList, scale: Scale) -> Outlook {
  Outlook { scale, waiting: Map.of_pairs([(list.ahead_today(), scale.whole)]) }
}

pub fn Outlook.still_waiting(self) -> Weight {
  var total = Nat.zero()
  for _, weight in @waiting { total = total.add(weight) }
  total
}

// Plays out a month, and returns the chance that the first offer comes in it.
pub fn Outlook.advance(edit self, list: HousingList, month: Int) -> Weight {
  groups = list.groups_in(month)
  @keep_groups(groups)
  for group in 0..groups { @withdraw(group, list.withdrawal) }
  for arrivals in list.arrivals_ahead(month) { @arrive(arrivals) }
  @let_homes(list.vacancies, list.decline)
}

// Drops the people whom a promotion has passed.
fn Outlook.keep_groups(edit self, groups: Size) {
  var next = Tally<Ahead>()
  for ahead, weight in @waiting { next.add(copy ahead[..groups], weight, @scale.whole) }
  @waiting = next.weights(@scale)
}

fn Outlook.withdraw(edit self, group: Size, withdrawal: Percent) {
  stayers = crowd.stayers(@scale, withdrawal, Set.of(@waiting.map((ahead, _) => ahead[group])))
  var next = Tally<Ahead>()
  for ahead, weight in @waiting {
    var after = copy ahead
    for staying, chance in stayers[ahead[group]] {
      after[group] = staying
      next.add(after, weight, chance)
    }
  }

  @waiting = next.weights(@scale)
}

fn Outlook.arrive(edit self, arrivals: Arrivals) {
  var next = Tally<Ahead>()
  for ahead, weight in @waiting {
    var after = copy ahead
    for outcome in arrivals.odds.outcomes {
      after[arrivals.group] = ahead[arrivals.group] + outcome.count
      next.add(after, weight, @scale.weight(outcome.percent))
    }
  }

  @waiting = next.weights(@scale)
}

// Lets the month's homes, and returns the chance that the household is offered one.
fn Outlook.let_homes(edit self, vacancies: Odds, decline: Percent) -> Weight {
  most_ahead = @waiting.map((ahead, _) => ahead.sum()).max() else return Nat.zero()
  answers = Answers(@scale, decline, most_ahead)
  var next = Tally<Ahead>(), offered = Nat.zero()

  // The outcomes are in rising order, so each carries on from the homes that the last one let.
  var homes = 0, offered_so_far = Nat.zero()
  for outcome in vacancies.outcomes {
    while homes < outcome.count and not @waiting.is_empty() {
      offered_so_far = offered_so_far.add(@let_one_home(answers))
      homes += 1
    }

    chance = @scale.weight(outcome.percent)
    offered = offered.add(@scale.both(offered_so_far, chance))
    for ahead, weight in @waiting { next.add(ahead, weight, chance) }
  }

  @waiting = next.weights(@scale)
  offered
}

// Offers a home down the queue, and returns the chance that it reaches the household.
fn Outlook.let_one_home(edit self, answers: Answers) -> Weight {
  var next = Tally<Ahead>(), offered = Nat.zero()
  for ahead, weight in @waiting {
    var still_vacant = weight
    for group, people in ahead {
      if people == 0 { continue }
      answer = answers.of_crowd(people)
      var after = copy ahead
      after[group] = people - 1
      next.add(after, still_vacant, answer.one_accepts)
      still_vacant = @scale.both(still_vacant, answer.all_decline)
    }

    offered = offered.add(still_vacant)
  }

  @waiting = next.weights(@scale)
  offered
}
