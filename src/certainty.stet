// When an offer is certain. Rounded arithmetic can't tell that from nearly certain, so this follows
// the one future in which everything goes against the household.
import ./housing { Ahead, HousingList }

// Returns the month of the offer with the worst possible luck, or none if that's past the horizon.
pub fn month_at_worst(list: HousingList, horizon: Size) -> Int? {
  var ahead = list.ahead_today()
  for month in 1..=horizon {
    ahead.truncate(list.groups_in(month))
    if list.withdrawal == 100 { ahead = List.filled(ahead.size, 0) }
    for arrivals in list.arrivals_ahead(month) { ahead[arrivals.group] += arrivals.odds.most() }
    for _ in 0..list.vacancies.fewest() {
      group = worst_taker(list, ahead) else return month
      ahead[group] -= 1
    }
  }

  none
}

// Returns the group that it helps least to house someone from, or none if nobody ahead could
// accept.
fn worst_taker(list: HousingList, ahead: Ahead) -> Int? {
  if list.decline == 100 { return none }
  if list.decline == 0 { return ahead.find_where(people => people > 0) }

  // The home may get as far as the people whom the household would have passed soonest anyway.
  ahead.find_last_where(people => people > 0)
}
