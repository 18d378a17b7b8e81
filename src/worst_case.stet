// What the household can count on, even if other people always do what helps it least. Rounded
// arithmetic can't tell certain from nearly certain, and this can.
import big { Nat }
import ./housing { Ahead, HousingList }
import ./odds { Count }
import ./weights { Scale, Tally, Weight, Weights }

// Returns the month of the offer with the fewest homes too, or none if that's past the horizon.
pub fn month_at_worst(list: HousingList, horizon: Size) -> Int? {
  var ahead = list.ahead_today()
  for month in 1..=horizon {
    ahead = after_worst_month(list, month, ahead, list.vacancies.fewest()) else return month
  }

  none
}

// The futures without an offer yet, when only the vacancies are left to chance.
pub type WorstCase { scale: Scale, waiting: Weights<Ahead> }

pub fn WorstCase.new(list: HousingList, scale: Scale) -> WorstCase {
  WorstCase { scale, waiting: Map.of_pairs([(list.ahead_today(), scale.whole)]) }
}

// Plays out a month, and returns the chance that the first offer comes in it.
pub fn WorstCase.advance(edit self, list: HousingList, month: Int) -> Weight {
  var next = Tally<Ahead>(), offered = Nat.zero()
  for outcome in list.vacancies.outcomes {
    chance = @scale.weight(outcome.percent)
    for ahead, weight in @waiting {
      match after_worst_month(list, month, ahead, outcome.count) {
        some(after) => next.add(after, weight, chance)
        none => offered = offered.add(@scale.both(weight, chance))
      }
    }
  }

  @waiting = next.weights(@scale)
  offered
}

// Returns who is still ahead at the end of the month, or none if the household has had an offer.
fn after_worst_month(list: HousingList, month: Int, take ahead: Ahead, homes: Count) -> Ahead? {
  ahead.truncate(list.groups_in(month))
  if list.withdrawal == 100 { ahead = List.filled(ahead.size, 0) }
  for arrivals in list.arrivals_ahead(month) { ahead[arrivals.group] += arrivals.odds.most() }
  for _ in 0..homes {
    group = try worst_taker(list, ahead)
    ahead[group] -= 1
  }

  ahead
}

// Returns the group that it helps least to house someone from, or none if nobody ahead could
// accept.
fn worst_taker(list: HousingList, ahead: Ahead) -> Int? {
  if list.decline == 100 { return none }
  if list.decline == 0 { return ahead.find_where(people => people > 0) }

  // The home may get as far as the people whom the household would have passed soonest anyway.
  ahead.find_last_where(people => people > 0)
}
