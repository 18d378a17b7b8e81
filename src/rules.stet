// README.md's rules for a list, as definitions: who is ahead, each month's odds, clashes and
// limits. exact.stet builds the exact chance on them.
//
// None of this runs. The code that does is in housing/ and limits.stet, and is proved to agree, as
// `list.homes_in(month)` is with `rules.homes_in(list, month)`. However alike the two look, keep
// them apart. If they were one, a slip in the code would also change what it's checked against.
import ./housing { Change, Cohort, HousingList, Promotion }
import ./odds { Odds, Percent }

// README.md's table of whom a promotion passes.
pub spec fn overtakes(promotion: Promotion, band: Int, cohort: Cohort) -> Bool {
  if band < promotion.to { return false }
  if band == promotion.to {
    return promotion.passes is :lower_bands_and_newcomers and cohort is :newcomers
  }

  promotion.passes is not :nobody
}

// Someone's group is that of the first promotion to pass them, and the last promotion's is 1.
pub spec fn group_of(promotions: [Promotion], band: Int, cohort: Cohort) -> Int {
  claim 0 <= result <= promotions.size

  first = promotions.first() else return 0
  if overtakes(first, band, cohort) { return promotions.size }
  group_of(promotions[1..], band, cohort)
}

// How many of a group are waiting today in the bands above this one.
pub spec fn waiting_above(list: HousingList, band: Int, group: Int) -> Int {
  require band <= list.bands.size
  claim result >= 0

  if band <= 0 { return 0 }
  is_in_group = group_of(list.promotions, band - 1, :waiting) == group
  waiting_above(list, band - 1, group)
    + if is_in_group { Int(list.bands[band - 1].waiting) } else { 0 }
}

// How many of a group are ahead of the household today.
pub spec fn ahead_in(list: HousingList, group: Int) -> Int {
  is_own_group = group_of(list.promotions, list.band, :waiting) == group
  waiting_above(list, list.band, group) + if is_own_group { list.position - 1 } else { 0 }
}

// The first group is ahead in every month, and each other until its promotion.
pub spec fn groups_in(list: HousingList, month: Int) -> Int {
  list.promotions.size + 1 - list.promotions.count(promotion => promotion.after_months < month)
}

// True if a band is more urgent than the household's, given its promotions before this month.
pub spec fn is_above(list: HousingList, band: Int, month: Int) -> Bool {
  0 <= band < list.band and every promotion in list.promotions {
    if promotion.after_months < month { band < promotion.to }
  }
}

pub spec fn applies_in(change: Change, month: Int) -> Bool {
  change.from <= month and if change.until is some(last) { month <= last } else { true }
}

pub spec fn changes_in(list: HousingList, month: Int) -> [Change] {
  list.changes.filter(change => applies_in(change, month))
}

// A month has the odds that a change gives it, or else the list's own. A file in which two changes
// give it the same thing is refused.
pub spec fn vacancies_in(list: HousingList, month: Int) -> Odds {
  changes_in(list, month).filter_map(change => change.vacancies).first() else list.vacancies
}

// A month's homes are its vacancies, and then the extra homes of every change that's in force.
pub spec fn homes_in(list: HousingList, month: Int) -> [Odds] {
  [vacancies_in(list, month)] + changes_in(list, month).filter_map(change => change.extra_homes)
}

pub spec fn withdrawal_in(list: HousingList, month: Int) -> Percent {
  changes_in(list, month).filter_map(change => change.withdrawal).first() else list.withdrawal
}

pub spec fn decline_in(list: HousingList, month: Int) -> Percent {
  changes_in(list, month).filter_map(change => change.decline).first() else list.decline
}

pub spec fn arrivals_in(list: HousingList, band: Int, month: Int) -> Odds {
  require 0 <= band < list.bands.size

  changes_in(list, month).filter_map(change => change.arrivals.get(band)).first()
    else list.bands[band].arrivals
}

// True if two changes replace the same thing in some month, even one that's past.
pub spec fn clashes(change: Change, other: Change) -> Bool {
  opaque

  (any month: Int { applies_in(change, month) and applies_in(other, month) })
    and ((change.vacancies is not none and other.vacancies is not none)
      or (change.withdrawal is not none and other.withdrawal is not none)
      or (change.decline is not none and other.decline is not none)
      or any band, _ in change.arrivals { other.arrivals.has(band) })
}

pub spec fn has_clash(changes: [Change]) -> Bool {
  any later in 0..changes.size {
    any earlier in 0..later { clashes(changes[later], changes[earlier]) }
  }
}

// README.md's limits. They leave out all that's behind the household, which costs a forecast
// nothing.
pub spec fn is_within_limits(list: HousingList) -> Bool {
  list.bands[..list.band].sum(band => band.waiting) + list.position - 1 <= 100_000
    and has_counts_within_limit(list)
}

pub spec fn has_counts_within_limit(list: HousingList) -> Bool {
  list.vacancies.highest_entered <= 10_000
    and every band in list.bands[..list.band] { band.arrivals.highest_entered <= 10_000 }
    and every change in list.changes { is_change_within_limits(change, list.band) }
}

// They cover a change whatever its months, and each of its sets of odds alone.
pub spec fn is_change_within_limits(change: Change, household_band: Int) -> Bool {
  (change.vacancies?.highest_entered else 0) <= 10_000
    and (change.extra_homes?.highest_entered else 0) <= 10_000
    and every band, odds in change.arrivals {
      band >= household_band or odds.highest_entered <= 10_000
    }
}
