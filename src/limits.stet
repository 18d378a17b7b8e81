// Which of a list's counts matter to the work of a forecast, and how high they may be. The limits
// and the large-list warning both go by these.
import ./housing { Change, HousingList, Rank }
import ./odds { Count, Odds }
import ./rules

// A larger number is taken for a slip, since its forecast could hang or run out of memory.
pub const max_ahead = 100_000
pub const max_count = 10_000

const large_above = 500

// What a set of odds is the odds of.
pub type OddsKind = vacancies | extra_homes | arrivals(Rank)

pub fn OddsKind.matters(self, household_band: Rank) -> Bool {
  match self {
    :vacancies | :extra_homes => true
    :arrivals(band) => band < household_band
  }
}

// The highest count that was entered in a set of odds, even at 0%.
pub data Highest {
  count: Count,
  kind: OddsKind,
  change: Int?,  // The index of the change that has those odds, unless they're the list's own.
}

// They're in the order in which they're checked, which decides the mistake that's reported.
pub fn counts_that_matter(list: HousingList) -> List<Highest> {
  // Checking these is as good as checking every count that README.md's limit covers.
  claim (every highest in result { highest.count <= 10_000 }) == rules.has_counts_within_limit(list)

  var counts = own_counts(list)
  spec own_are_allowed = are_allowed(counts, list.band)
  for at, change in list.changes {
    invariant are_allowed(counts, list.band)
      == (own_are_allowed
        and every done in list.changes[..at] { rules.is_change_within_limits(done, list.band) })

    add_counts(edit counts, change, at)
  }

  counts.retain(highest => highest.kind.matters(list.band))
  counts
}

fn own_counts(list: HousingList) -> List<Highest> {
  arrivals =
    List.filled_by(list.bands.size, rank => highest_in(list.bands[rank].arrivals, :arrivals(rank)))
  arrivals + [highest_in(list.vacancies, :vacancies)]
}

fn add_counts(edit counts: List<Highest>, change: Change, at: Int) {
  claim every band: Rank {
    are_allowed(counts, band)
      == (are_allowed(old counts, band) and rules.is_change_within_limits(change, band))
  }

  if change.vacancies is some(odds) { counts.push(highest_in(odds, :vacancies, at)) }
  if change.extra_homes is some(odds) { counts.push(highest_in(odds, :extra_homes, at)) }
  for rank, odds in change.arrivals { counts.push(highest_in(odds, :arrivals(rank), at)) }
}

spec fn are_allowed(counts: [Highest], household_band: Rank) -> Bool {
  every highest in counts {
    not highest.kind.matters(household_band) or highest.count <= 10_000
  }
}

fn highest_in(odds: Odds, kind: OddsKind, change: Int? = none) -> Highest {
  Highest { count: odds.highest_entered, kind, change }
}

// Returns true if the caseworker should be told that a forecast may take minutes.
pub fn is_large(list: HousingList) -> Bool {
  overtakes = list.promotions.any(promotion => promotion.passes is not :nobody)
  (overtakes and list.ahead_today().sum() > large_above)
    or counts_that_matter(list).any(highest => highest.count > large_above)
}
