// Works out a month's odds from the list's own and the changes that are in force.
part of housing

fn Change.applies_in(self, month: Int) -> Bool { @from <= month <= (@until else month) }

fn HousingList.changes_in(self, month: Int) -> List<Change> {
  claim identical(result, rules.changes_in(self, month))

  @changes.filter(change => change.applies_in(month))
}

// Returns the odds of each lot of homes in a month. Each is drawn independently.
pub fn HousingList.homes_in(self, month: Int) -> List<Odds> {
  claim result == rules.homes_in(self, month)

  changes = @changes_in(month)
  vacancies = changes.filter_map(change => change.vacancies).first() else @vacancies
  [vacancies] + changes.filter_map(change => change.extra_homes)
}

pub fn HousingList.withdrawal_in(self, month: Int) -> Percent {
  claim result == rules.withdrawal_in(self, month)

  @changes_in(month).filter_map(change => change.withdrawal).first() else @withdrawal
}

pub fn HousingList.decline_in(self, month: Int) -> Percent {
  claim result == rules.decline_in(self, month)

  @changes_in(month).filter_map(change => change.decline).first() else @decline
}

fn HousingList.arrivals_in(self, band: Rank, month: Int) -> Odds {
  require band < @bands.size
  claim result == rules.arrivals_in(self, band, month)

  @changes_in(month).filter_map(change => change.arrivals.get(band)).first()
    else @bands[band].arrivals
}
