// A housing list as it stands today, and the rules for who is ahead of the household.
import json { Json }
import ./odds { Count, Odds, Percent }

// A band's index in its list. A lower rank is more urgent.
pub type Rank = Size

pub data Band { name: Text, waiting: Count, arrivals: Odds }

// Whom the household overtakes when it's promoted.
pub type Passes =
  | nobody                     // Those ahead have waited longer, so they've moved up too.
  | lower_bands                // It moves up alone, to the back of its new band.
  | lower_bands_and_newcomers  // It keeps its date, so it also passes that band's later arrivals.

pub Passes is Json

pub data Promotion { after_months: Count, to: Rank, passes: Passes }

pub data HousingList {
  name: Text,
  bands: List<Band>,
  band: Rank,       // The household's band today.
  position: Count,  // Its place in that band, where 1 is first.
  promotions: List<Promotion> = [],
  vacancies: Odds,
  withdrawal: Percent = 0,  // The chance that each person leaves in a month.
  decline: Percent = 0,     // The chance that each offer is declined.
} where band < bands.size and 1 <= position <= bands[band].waiting and climbs_from(band, promotions)

// Returns true if each promotion is later than the last one, and to a more urgent band.
pub fn climbs_from(band: Rank, promotions: [Promotion]) -> Bool {
  every at, promotion in promotions {
    promotion.to < band and promotions[..at].all(earlier => {
      earlier.after_months < promotion.after_months and promotion.to < earlier.to
    })
  }
}

// The number of people ahead of the household, in groups from the front of the queue. It never
// passes the first group. Each promotion that's still to come has a group of the people that it
// will pass, and the next promotion's is last.
pub type Ahead = List<Size>

// Whether someone is on the list today, or joins it later.
type Cohort = waiting | newcomers

fn Promotion.overtakes(self, band: Rank, cohort: Cohort) -> Bool {
  match @passes {
    :nobody => false
    :lower_bands => band > @to
    :lower_bands_and_newcomers => band > @to or (band == @to and cohort is :newcomers)
  }
}

fn HousingList.group_of(self, band: Rank, cohort: Cohort) -> Size {
  passed_by = @promotions.find_where(promotion => promotion.overtakes(band, cohort)) else return 0
  @promotions.size - passed_by
}

pub fn HousingList.ahead_today(self) -> Ahead {
  // Everyone in a more urgent band is counted, and so is everyone earlier in the household's own.
  claim result.sum() == @bands[..@band].sum(band => band.waiting) + @position - 1

  var ahead = List<Size>.filled(@promotions.size + 1, 0)
  for rank in 0..@band { ahead[@group_of(rank, :waiting)] += @bands[rank].waiting }
  ahead[@group_of(@band, :waiting)] += @position - 1
  ahead
}

// Returns how many groups are still ahead in a month. The coming month is month 1.
pub fn HousingList.groups_in(self, month: Int) -> Size {
  1 + @promotions.count(promotion => promotion.after_months >= month)
}

fn HousingList.band_in(self, month: Int) -> Rank {
  @promotions.last_where(promotion => promotion.after_months < month)?.to else @band
}

// The people who may join one band in a month, and the group of `Ahead` that they'd be in.
pub data Arrivals { band: Rank, group: Size, odds: Odds }

// Returns the arrivals that go ahead of the household in a month.
pub fn HousingList.arrivals_ahead(self, month: Int) -> List<Arrivals> {
  // Nobody goes ahead by joining the household's band or a lower one, even after a promotion.
  claim every arrivals in result {
    arrivals.band < @band and every promotion in @promotions {
      if promotion.after_months < month { arrivals.band < promotion.to }
    }
  }

  // No band that's more urgent than all of those is left out.
  claim result.size == @band or any promotion in @promotions {
    promotion.after_months < month and result.size == promotion.to
  }

  claim every rank, arrivals in result {
    arrivals.band == rank and arrivals.odds == @bands[rank].arrivals
  }

  List.filled_by(@band_in(month), band => {
    Arrivals { band, group: @group_of(band, :newcomers), odds: @bands[band].arrivals }
  })
}
