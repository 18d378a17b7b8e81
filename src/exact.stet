// What "the exact chance of an offer" means. This is the definition that the forecast is proved
// against, so read it to see what that proof says. None of it runs, and it shares no code with the
// forecast: it lists every way that the months could go, one person's choice at a time.
// The rules for a list are in rules.stet, and what's proved to follow is in theorems.stet.
part theorems
part proofs/bets, proofs/extra_homes, proofs/fairness, proofs/later_changes, proofs/later_promotions

import ./housing { Change, Cohort, HousingList, Promotion }
import ./odds { Odds, Outcome, Percent }
import ./rules

// All the ways that things could go from some point on.
pub spec type Future =
  | offer
  | no_offer
  | fork(Int, Future, Int, Future)  // One or the other, with the odds on each.

// The chance of an offer by the end of a month, in tenths of a percent, rounded down.
pub spec fn figure(list: HousingList, month: Int) -> Int {
  all = from_today(list, month)
  1000 * all.ways_to(:offer) / all.ways()
}

// True if there's no way for the end of a month to come without an offer.
pub spec fn is_certain(list: HousingList, month: Int) -> Bool {
  from_today(list, month).ways_to(:no_offer) == 0
}

// Every way that the months could go, up to the last.
pub spec fn from_today(list: HousingList, last: Int) -> Future {
  future(today(list), months(list, 1, last))
}

// How many people are ahead in each group.
pub spec fn today(list: HousingList) -> [Int] {
  claim every people in result { people >= 0 }

  range_list(0, list.promotions.size + 1).map(group => rules.ahead_in(list, group))
}

// The things that are still to happen, each followed by the rest.
pub spec type Plan =
  | horizon
  | promotion(Int, Plan)                // Only this many groups are still ahead.
  | withdrawals(Int, Percent, Plan)     // Each person in this group may leave.
  | draw(List<Outcome>, Counted, Plan)  // A number of things happen, by these odds.
  | exactly(Int, Counted, Plan)         // This many do.

pub spec type Counted =
  | arrivals(Int)   // People who join this group.
  | homes(Percent)  // Vacancies, with the chance that each offer is declined.

pub spec fn months(list: HousingList, first: Int, last: Int) -> Plan {
  decreases last + 1 - first

  if first > last { return :horizon }
  before_vacancies(list, first, vacancies(list, first, months(list, first + 1, last)))
}

pub spec fn before_vacancies(list: HousingList, month: Int, then: Plan) -> Plan {
  groups = rules.groups_in(list, month)
  withdrawal = rules.withdrawal_in(list, month)
  :promotion(groups, withdrawals(0, groups, withdrawal, arrivals(list, month, 0, then)))
}

pub spec fn withdrawals(group: Int, groups: Int, withdrawal: Percent, then: Plan) -> Plan {
  decreases groups - group

  if group >= groups { return then }
  :withdrawals(group, withdrawal, withdrawals(group + 1, groups, withdrawal, then))
}

// People join the queue ahead of the household only in the bands above its own.
pub spec fn arrivals(list: HousingList, month: Int, band: Int, then: Plan) -> Plan {
  decreases list.band - band

  if not rules.is_above(list, band, month) { return then }
  group = rules.group_of(list.promotions, band, :newcomers)
  odds = rules.arrivals_in(list, band, month)
  :draw(odds.outcomes, :arrivals(group), arrivals(list, month, band + 1, then))
}

pub spec fn vacancies(list: HousingList, month: Int, then: Plan) -> Plan {
  lettings(rules.homes_in(list, month), rules.decline_in(list, month), then)
}

// Each lot of homes is drawn by its own odds, and offered like any other.
pub spec fn lettings(lots: [Odds], decline: Percent, then: Plan) -> Plan {
  first = lots.first() else return then
  :draw(first.outcomes, :homes(decline), lettings(lots[1..], decline, then))
}

// Plays out a plan, with this many people ahead in each group.
pub spec fn future(ahead: [Int], plan: Plan) -> Future {
  decreases (plan.length(), 0, 0, 0)

  match plan {
    :horizon => :no_offer
    :promotion(groups, then) => future(first_groups(ahead, groups), then)
    :withdrawals(group, withdrawal, then) =>
      deciding(ahead, group, withdrawal, people_in(ahead, group), 0, then)
    :draw(outcomes, counted, then) => drawing(ahead, outcomes, counted, then)
    :exactly(count, counted, then) => happening(ahead, count, counted, then)
  }
}

// Each undecided person in a group leaves, or joins those who are staying.
pub spec fn deciding(
  ahead: [Int],
  group: Int,
  withdrawal: Percent,
  undecided: Int,
  staying: Int,
  then: Plan,
) -> Future {
  decreases (then.length(), 1, max(undecided, 0), 0)

  if undecided <= 0 { return future(with_people(ahead, group, staying), then) }
  by_chance(
    withdrawal,
    deciding(ahead, group, withdrawal, undecided - 1, staying, then),
    deciding(ahead, group, withdrawal, undecided - 1, staying + 1, then),
  )
}

// Either the first outcome is drawn, or one of the others.
pub spec fn drawing(ahead: [Int], outcomes: [Outcome], counted: Counted, then: Plan) -> Future {
  decreases (then.length(), 2, outcomes.size, 0)

  first = outcomes.first() else return :no_offer
  :fork(
    first.percent.units,
    happening(ahead, first.count, counted, then),
    outcomes[1..].sum(other => other.percent.units),
    drawing(ahead, outcomes[1..], counted, then),
  )
}

pub spec fn happening(ahead: [Int], count: Int, counted: Counted, then: Plan) -> Future {
  decreases (then.length(), 1, max(count, 0), ahead.size + 1)

  match counted {
    :arrivals(group) => future(with_people(ahead, group, people_in(ahead, group) + count), then)
    :homes(_) if count <= 0 => future(ahead, then)
    :homes(decline) => offering(ahead, 0, decline, count, then)
  }
}

// The first of some homes has been declined by the groups in front of this one.
pub spec fn offering(ahead: [Int], group: Int, decline: Percent, homes: Int, then: Plan) -> Future {
  require 0 <= group <= ahead.size, homes > 0
  decreases (then.length(), 1, homes, ahead.size - group)

  if group == ahead.size { return :offer }
  asking(
    ahead[group],
    decline,
    offering(ahead, group + 1, decline, homes, then),
    happening(with_people(ahead, group, ahead[group] - 1), homes - 1, :homes(decline), then),
  )
}

// Some people are offered a home in turn, until one of them accepts.
pub spec fn asking(people: Int, decline: Percent, all_decline: Future, accepted: Future) -> Future {
  if people <= 0 { return all_decline }
  by_chance(decline, asking(people - 1, decline, all_decline, accepted), accepted)
}

pub spec fn by_chance(percent: Percent, if_so: Future, if_not: Future) -> Future {
  :fork(percent.units, if_so, 1_000_000 - percent.units, if_not)
}

pub spec fn people_in(ahead: [Int], group: Int) -> Int { ahead.get(group) else 0 }

pub spec fn with_people(ahead: [Int], group: Int, people: Int) -> [Int] {
  if 0 <= group < ahead.size { ahead.with_item_at(group, people) } else { ahead }
}

pub spec fn first_groups(ahead: [Int], groups: Int) -> [Int] {
  if 0 <= groups < ahead.size { ahead[..groups] } else { ahead }
}

pub spec fn Plan.length(self) -> Int {
  claim result >= 0

  match self {
    :horizon => 0
    :promotion(_, then) | :withdrawals(_, _, then) => 1 + then.length()
    :draw(_, _, then) | :exactly(_, _, then) => 1 + then.length()
  }
}

// A chance is the fraction `ways_to(ending) / ways()`, where all the ways are equally likely.
pub spec type Ending = offer | no_offer

pub spec fn Future.ways(self) -> Int {
  claim result > 0

  :fork(a, first, b, second) = self else return 1
  if a <= 0 { return second.ways() }
  if b <= 0 { return first.ways() }
  (a + b) * first.ways() * second.ways()
}

pub spec fn Future.ways_to(self, ending: Ending) -> Int {
  claim result >= 0

  match self {
    :offer => if ending is :offer { 1 } else { 0 }
    :no_offer => if ending is :no_offer { 1 } else { 0 }
    :fork(a, _, _, second) if a <= 0 => second.ways_to(ending)
    :fork(_, first, b, _) if b <= 0 => first.ways_to(ending)
    :fork(a, first, b, second) =>
      a * first.ways_to(ending) * second.ways() + b * second.ways_to(ending) * first.ways()
  }
}
