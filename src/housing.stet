// A housing list as it stands today. The parts have the code that works things out from one, and
// their claims say that it agrees with the definitions in rules.stet.
part housing/clashes, housing/monthly_odds, housing/queue

import json { Json }
import ./odds { Count, Odds, Percent }
import ./rules

// A band's index in its list. A lower rank is more urgent.
pub type Rank = Size

pub data Band { name: Text, waiting: Count, arrivals: Odds }

// Whom the household overtakes when it's promoted.
pub type Passes =
  | nobody                     // Those ahead have waited longer, so they've moved up too.
  | lower_bands                // It moves up alone, to the back of its new band.
  | lower_bands_and_newcomers  // It keeps its date, so it also passes that band's later arrivals.

pub Passes is Json

pub data Promotion { after_months: Count, to: Rank, passes: Passes }

// Something that's known to be coming, such as a lettings freeze or a new block. In its months, its
// extra homes are added to the vacancies, and whatever else it gives replaces the list's own.
pub data Change {
  name: Text,
  from: Int,           // Its first month. The coming month is 1, so those under 1 are past.
  until: Int? = none,  // Its last month, unless it's for good.
  vacancies: Odds? = none,
  withdrawal: Percent? = none,
  decline: Percent? = none,
  arrivals: Map<Rank, Odds> = Map(),
  extra_homes: Odds? = none,
} where from <= (until else from)

pub data HousingList {
  name: Text,
  bands: List<Band>,
  band: Rank,       // The household's band today.
  position: Count,  // Its place in that band, where 1 is first.
  promotions: List<Promotion> = [],
  vacancies: Odds,
  withdrawal: Percent = 0,  // The chance that each person leaves in a month.
  decline: Percent = 0,     // The chance that each offer is declined.
  changes: List<Change> = [],
} where band < bands.size and 1 <= position <= bands[band].waiting and climbs_from(band, promotions)

// Returns true if each promotion is later than the last one, and to a more urgent band.
pub fn climbs_from(band: Rank, promotions: [Promotion]) -> Bool {
  every at, promotion in promotions {
    promotion.to < band and promotions[..at].all(earlier => {
      earlier.after_months < promotion.after_months and promotion.to < earlier.to
    })
  }
}

// Whether someone is on the list today, or joins it later.
pub type Cohort = waiting | newcomers
