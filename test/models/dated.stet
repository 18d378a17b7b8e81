// How the tests' own forecasts follow a list's changes. It shares no rules with the program.
import /src/housing { Change, HousingList }
import /src/odds { Odds }

fn applies(change: Change, month: Int) -> Bool {
  if month < change.from { return false }
  last = change.until else return true
  month <= last
}

// Returns the list with the odds that it has in one month.
pub fn as_in(list: HousingList, month: Int) -> HousingList {
  var now = copy list
  for change in list.changes {
    if not applies(change, month) { continue }
    if change.vacancies is some(odds) { now.vacancies = odds }
    if change.withdrawal is some(percent) { now.withdrawal = percent }
    if change.decline is some(percent) { now.decline = percent }
    for rank, odds in change.arrivals { now.bands[rank].arrivals = odds }
  }

  now
}

pub fn extra_homes(list: HousingList, month: Int) -> List<Odds> {
  var extras = List<Odds>()
  for change in list.changes {
    if applies(change, month) and change.extra_homes is some(odds) { extras.push(odds) }
  }

  extras
}
