// A housing list as it stands today, and the rules for who is ahead of the household.
import json { Json }
import ./odds { Count, Odds, Percent }
import ./rules

// A band's index in its list. A lower rank is more urgent.
pub type Rank = Size

pub data Band { name: Text, waiting: Count, arrivals: Odds }

// Whom the household overtakes when it's promoted.
pub type Passes =
  | nobody                     // Those ahead have waited longer, so they've moved up too.
  | lower_bands                // It moves up alone, to the back of its new band.
  | lower_bands_and_newcomers  // It keeps its date, so it also passes that band's later arrivals.

pub Passes is Json

pub data Promotion { after_months: Count, to: Rank, passes: Passes }

// Something that's known to be coming, such as a lettings freeze or a new block. In its months, its
// extra homes are added to the vacancies, and whatever else it gives replaces the list's own.
pub data Change {
  name: Text,
  from: Int,           // Its first month. The coming month is 1, so those under 1 are past.
  until: Int? = none,  // Its last month, unless it's for good.
  vacancies: Odds? = none,
  withdrawal: Percent? = none,
  decline: Percent? = none,
  arrivals: Map<Rank, Odds> = Map(),
  extra_homes: Odds? = none,
} where from <= (until else from)

pub data HousingList {
  name: Text,
  bands: List<Band>,
  band: Rank,       // The household's band today.
  position: Count,  // Its place in that band, where 1 is first.
  promotions: List<Promotion> = [],
  vacancies: Odds,
  withdrawal: Percent = 0,  // The chance that each person leaves in a month.
  decline: Percent = 0,     // The chance that each offer is declined.
  changes: List<Change> = [],
} where band < bands.size and 1 <= position <= bands[band].waiting and climbs_from(band, promotions)

// Returns true if each promotion is later than the last one, and to a more urgent band.
pub fn climbs_from(band: Rank, promotions: [Promotion]) -> Bool {
  every at, promotion in promotions {
    promotion.to < band and promotions[..at].all(earlier => {
      earlier.after_months < promotion.after_months and promotion.to < earlier.to
    })
  }
}

// The number of people ahead of the household, in groups from the front of the queue. It never
// passes the first group. Each promotion that's still to come has a group of the people that it
// will pass, and the next promotion's is last.
pub type Ahead = List<Size>

// Whether someone is on the list today, or joins it later.
pub type Cohort = waiting | newcomers

fn Promotion.overtakes(self, band: Rank, cohort: Cohort) -> Bool {
  match @passes {
    :nobody => false
    :lower_bands => band > @to
    :lower_bands_and_newcomers => band > @to or (band == @to and cohort is :newcomers)
  }
}

fn HousingList.group_of(self, band: Rank, cohort: Cohort) -> Size {
  claim result == rules.group_of(@promotions, band, cohort)

  // Someone's group stays ahead until the month when a promotion passes them, and no longer.
  claim every month: Int {
    (result >= @groups_in(month)) == any promotion in @promotions {
      promotion.after_months < month and rules.overtakes(promotion, band, cohort)
    }
  }

  passed_by = @promotions.find_where(promotion => promotion.overtakes(band, cohort)) else return 0
  @promotions.size - passed_by
}

pub fn HousingList.ahead_today(self) -> Ahead {
  // Everyone in a more urgent band is counted, and so is everyone earlier in the household's own.
  claim result.sum() == @bands[..@band].sum(band => band.waiting) + @position - 1

  // Each of them is counted in their own group.
  claim result.size == @promotions.size + 1
  claim every group, people in result { people == rules.ahead_in(self, group) }

  var ahead = List<Size>.filled(@promotions.size + 1, 0)
  for rank in 0..@band {
    invariant every group, people in ahead { people == rules.waiting_above(self, rank, group) }

    ahead[@group_of(rank, :waiting)] += @bands[rank].waiting
  }

  ahead[@group_of(@band, :waiting)] += @position - 1
  ahead
}

// Returns the list with just the promotions that have started by a month.
pub fn HousingList.promoted_by(self, month: Int) -> HousingList {
  started =
    @promotions.find_where(promotion => promotion.after_months >= month) else @promotions.size
  HousingList { ..self, promotions: @promotions[..started] }
}

// Returns how many groups are still ahead in a month. The coming month is month 1.
pub fn HousingList.groups_in(self, month: Int) -> Size {
  claim result == rules.groups_in(self, month)

  1 + @promotions.count(promotion => promotion.after_months >= month)
}

fn HousingList.band_in(self, month: Int) -> Rank {
  @promotions.last_where(promotion => promotion.after_months < month)?.to else @band
}

fn Change.applies_in(self, month: Int) -> Bool { @from <= month <= (@until else month) }

// The things that a change can replace.
pub type Replaced = vacancies | withdrawal | decline | arrivals(Rank)

// Returns something that both changes replace in the same month, if there's anything.
pub fn Change.clash(self, other: Change) -> Replaced? {
  claim (result is not none) == rules.clashes(self, other)

  both_begun = max(@from, other.from)
  if not (@applies_in(both_begun) and other.applies_in(both_begun)) { return none }
  prove rules.applies_in(self, both_begun) and rules.applies_in(other, both_begun)
  if @vacancies is not none and other.vacancies is not none { return :vacancies }
  if @withdrawal is not none and other.withdrawal is not none { return :withdrawal }
  if @decline is not none and other.decline is not none { return :decline }
  for band, _ in @arrivals {
    if other.arrivals.has(band) { return :arrivals(band) }
  }

  none
}

fn HousingList.changes_in(self, month: Int) -> List<Change> {
  claim identical(result, rules.changes_in(self, month))

  @changes.filter(change => change.applies_in(month))
}

// Returns the odds of each lot of homes in a month. Each is drawn independently.
pub fn HousingList.homes_in(self, month: Int) -> List<Odds> {
  claim result == rules.homes_in(self, month)

  changes = @changes_in(month)
  vacancies = changes.filter_map(change => change.vacancies).first() else @vacancies
  [vacancies] + changes.filter_map(change => change.extra_homes)
}

pub fn HousingList.withdrawal_in(self, month: Int) -> Percent {
  claim result == rules.withdrawal_in(self, month)

  @changes_in(month).filter_map(change => change.withdrawal).first() else @withdrawal
}

pub fn HousingList.decline_in(self, month: Int) -> Percent {
  claim result == rules.decline_in(self, month)

  @changes_in(month).filter_map(change => change.decline).first() else @decline
}

fn HousingList.arrivals_in(self, band: Rank, month: Int) -> Odds {
  require band < @bands.size
  claim result == rules.arrivals_in(self, band, month)

  @changes_in(month).filter_map(change => change.arrivals.get(band)).first()
    else @bands[band].arrivals
}

// The people who may join one band in a month, and the group of `Ahead` that they'd be in.
pub data Arrivals { band: Rank, group: Size, odds: Odds }

// Returns the arrivals that go ahead of the household in a month.
pub fn HousingList.arrivals_ahead(self, month: Int) -> List<Arrivals> {
  // Nobody goes ahead by joining the household's band or a lower one, even after a promotion.
  claim every arrivals in result {
    arrivals.band < @band and every promotion in @promotions {
      if promotion.after_months < month { arrivals.band < promotion.to }
    }
  }

  // No band that's more urgent than all of those is left out.
  claim result.size == @band or any promotion in @promotions {
    promotion.after_months < month and result.size == promotion.to
  }

  claim every rank, arrivals in result {
    arrivals.band == rank and arrivals.odds == rules.arrivals_in(self, rank, month)
  }

  // They join the group that they belong to, which the household hasn't passed yet.
  claim every arrivals in result {
    arrivals.group == rules.group_of(@promotions, arrivals.band, :newcomers)
      and arrivals.group < @groups_in(month)
  }

  List.filled_by(@band_in(month), band => {
    Arrivals { band, group: @group_of(band, :newcomers), odds: @arrivals_in(band, month) }
  })
}
