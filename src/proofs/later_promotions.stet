// Why a promotion makes no difference to the months before it starts. Until then, the last one only
// splits the front group in two, and each person has the same choices in the same order.
part of exact

spec fn is_split(ahead: [Int]) -> Bool {
  ahead.size >= 2 and every people in ahead { people >= 0 }
}

// The same queue, with its first two groups as one.
spec fn joined(ahead: [Int]) -> [Int] {
  require ahead.size >= 2
  claim result.size == ahead.size - 1 and result[0] == ahead[0] + ahead[1]
  claim every group in 1..result.size { result[group] == ahead[group + 1] }

  [ahead[0] + ahead[1]] + ahead[2..]
}

spec fn joined_group(group: Int) -> Int { max(group - 1, 0) }

spec fn Counted.joined(self) -> Counted {
  if self is :arrivals(group) { :arrivals(joined_group(group)) } else { self }
}

spec data Queue { ahead: [Int] }

spec fn Queue.fares_alike(self, split: Plan, whole: Plan) -> Bool {
  not is_split(@ahead) or future(@ahead, split) == future(joined(@ahead), whole)
}

// True if any queue has the same future by the first plan as it has, once joined, by the second.
spec fn is_alike(split: Plan, whole: Plan) -> Bool {
  opaque

  every queue: Queue { queue.fares_alike(split, whole) }
}

proof fn alike_for(ahead: [Int], other: [Int], split: Plan, whole: Plan) {
  require is_alike(split, whole), is_split(ahead), other == joined(ahead)
  claim future(ahead, split) == future(other, whole)
}

// Takes away the late promotions one at a time, from the last.
proof fn same_futures(promoted: HousingList, list: HousingList, month: Int) {
  require lacks_later_promotions(list, promoted, month)
  decreases promoted.promotions.size
  claim from_today(promoted, month) == from_today(list, month)

  if promoted.promotions.size == list.promotions.size { return }

  fewer = HousingList {
    ..promoted,
    promotions: promoted.promotions[..promoted.promotions.size - 1],
  }

  same_futures(fewer, list, month)
  joined_today(promoted, fewer, month)
  alike_months(promoted, fewer, 1, month)
  alike_for(today(promoted), today(fewer), months(promoted, 1, month), months(fewer, 1, month))
}

spec fn lacks_last_promotion(list: HousingList, promoted: HousingList, month: Int) -> Bool {
  lacks_later_promotions(list, promoted, month)
    and list.promotions == promoted.promotions[..promoted.promotions.size - 1]
}

proof fn joined_among(promotions: [Promotion], fewer: [Promotion], band: Int, cohort: Cohort) {
  require promotions.size > 0, fewer == promotions[..promotions.size - 1]
  claim rules.group_of(fewer, band, cohort)
    == joined_group(rules.group_of(promotions, band, cohort))

  if fewer.size > 0 { joined_among(promotions[1..], fewer[1..], band, cohort) }
}

proof fn joined_today(promoted: HousingList, list: HousingList, month: Int) {
  require lacks_last_promotion(list, promoted, month)
  claim today(list) == joined(today(promoted))

  joined_above(promoted, list, month, list.band)
  joined_among(promoted.promotions, list.promotions, list.band, :waiting)
}

proof fn joined_above(promoted: HousingList, list: HousingList, month: Int, band: Int) {
  require lacks_last_promotion(list, promoted, month), 0 <= band <= list.band
  claim rules.waiting_above(list, band, 0)
    == rules.waiting_above(promoted, band, 0) + rules.waiting_above(promoted, band, 1)
  claim every group in 1..=list.promotions.size {
    rules.waiting_above(list, band, group) == rules.waiting_above(promoted, band, group + 1)
  }

  if band == 0 { return }
  joined_above(promoted, list, month, band - 1)
  joined_among(promoted.promotions, list.promotions, band - 1, :waiting)
}

proof fn alike_months(promoted: HousingList, list: HousingList, first: Int, last: Int) {
  require lacks_last_promotion(list, promoted, last)
  decreases last + 1 - first
  claim is_alike(months(promoted, first, last), months(list, first, last))

  if first > last { return }
  split = months(promoted, first + 1, last)
  whole = months(list, first + 1, last)
  alike_months(promoted, list, first + 1, last)
  alike_lettings(rules.homes_in(list, first), rules.decline_in(list, first), split, whole)
  alike_before_vacancies(
    promoted,
    list,
    first,
    vacancies(promoted, first, split),
    vacancies(list, first, whole),
  )
}

proof fn alike_before_vacancies(
  promoted: HousingList,
  list: HousingList,
  month: Int,
  split: Plan,
  whole: Plan,
) {
  require lacks_last_promotion(list, promoted, month), is_alike(split, whole)
  claim is_alike(before_vacancies(promoted, month, split), before_vacancies(list, month, whole))

  groups = rules.groups_in(list, month)
  withdrawal = rules.withdrawal_in(list, month)
  split_next = arrivals(promoted, month, 0, split)
  whole_next = arrivals(list, month, 0, whole)
  prove rules.groups_in(promoted, month) == groups + 1
  alike_arrivals(promoted, list, month, 0, split, whole)
  alike_withdrawals(1, groups, withdrawal, split_next, whole_next)
  alike_front_withdrawals(
    withdrawal,
    withdrawals(2, groups + 1, withdrawal, split_next),
    withdrawals(1, groups, withdrawal, whole_next),
  )
  alike_promotion(
    groups,
    withdrawals(0, groups + 1, withdrawal, split_next),
    withdrawals(0, groups, withdrawal, whole_next),
  )
}

proof fn alike_promotion(groups: Int, split: Plan, whole: Plan) {
  require is_alike(split, whole), groups >= 1
  claim is_alike(:promotion(groups + 1, split), :promotion(groups, whole))
}

// The groups behind the first two only have other numbers.
proof fn alike_withdrawals(group: Int, groups: Int, withdrawal: Percent, split: Plan, whole: Plan) {
  split_plan = withdrawals(group + 1, groups + 1, withdrawal, split)
  whole_plan = withdrawals(group, groups, withdrawal, whole)

  require is_alike(split, whole), group >= 1
  decreases groups - group

  claim is_alike(split_plan, whole_plan)

  if group >= groups { return }
  alike_withdrawals(group + 1, groups, withdrawal, split, whole)
  prove every queue: Queue { queue.fares_alike(split_plan, whole_plan) } by {
    ahead = queue.ahead
    if is_split(ahead) {
      alike_deciding(
        ahead,
        group,
        withdrawal,
        people_in(ahead, group + 1),
        0,
        withdrawals(group + 2, groups + 1, withdrawal, split),
        withdrawals(group + 1, groups, withdrawal, whole),
      )
    }
  }
}

proof fn alike_deciding(
  ahead: [Int],
  group: Int,
  withdrawal: Percent,
  undecided: Int,
  staying: Int,
  split: Plan,
  whole: Plan,
) {
  require is_alike(split, whole), is_split(ahead), group >= 1, staying >= 0
  decreases undecided
  claim deciding(ahead, group + 1, withdrawal, undecided, staying, split)
    == deciding(joined(ahead), group, withdrawal, undecided, staying, whole)

  if undecided > 0 {
    alike_deciding(ahead, group, withdrawal, undecided - 1, staying, split, whole)
    alike_deciding(ahead, group, withdrawal, undecided - 1, staying + 1, split, whole)
  }
}

// The first two groups decide one after the other, just as they would if they were one.
proof fn alike_front_withdrawals(withdrawal: Percent, split: Plan, whole: Plan) {
  split_plan = Plan.withdrawals(0, withdrawal, :withdrawals(1, withdrawal, split))
  whole_plan = Plan.withdrawals(0, withdrawal, whole)

  require is_alike(split, whole)

  claim is_alike(split_plan, whole_plan)

  prove every queue: Queue { queue.fares_alike(split_plan, whole_plan) } by {
    ahead = queue.ahead
    if is_split(ahead) { first_deciding(ahead, withdrawal, ahead[0], 0, split, whole) }
  }
}

proof fn first_deciding(
  ahead: [Int],
  withdrawal: Percent,
  undecided: Int,
  staying: Int,
  split: Plan,
  whole: Plan,
) {
  require is_alike(split, whole), is_split(ahead), undecided >= 0, staying >= 0
  decreases undecided
  claim deciding(ahead, 0, withdrawal, undecided, staying, :withdrawals(1, withdrawal, split))
    == deciding(joined(ahead), 0, withdrawal, undecided + ahead[1], staying, whole)

  if undecided == 0 {
    second_deciding(ahead, staying, withdrawal, ahead[1], 0, split, whole)
  } else {
    first_deciding(ahead, withdrawal, undecided - 1, staying, split, whole)
    first_deciding(ahead, withdrawal, undecided - 1, staying + 1, split, whole)
  }
}

proof fn second_deciding(
  ahead: [Int],
  stayed: Int,
  withdrawal: Percent,
  undecided: Int,
  staying: Int,
  split: Plan,
  whole: Plan,
) {
  after = with_people(ahead, 0, stayed)

  require is_alike(split, whole), is_split(ahead), stayed >= 0, staying >= 0
  decreases undecided

  claim deciding(after, 1, withdrawal, undecided, staying, split)
    == deciding(joined(ahead), 0, withdrawal, undecided, stayed + staying, whole)

  if undecided > 0 {
    second_deciding(ahead, stayed, withdrawal, undecided - 1, staying, split, whole)
    second_deciding(ahead, stayed, withdrawal, undecided - 1, staying + 1, split, whole)
  }
}

proof fn alike_arrivals(
  promoted: HousingList,
  list: HousingList,
  month: Int,
  band: Int,
  split: Plan,
  whole: Plan,
) {
  require lacks_last_promotion(list, promoted, month), is_alike(split, whole)
  decreases list.band - band
  claim is_alike(arrivals(promoted, month, band, split), arrivals(list, month, band, whole))

  if not rules.is_above(list, band, month) { return }
  alike_arrivals(promoted, list, month, band + 1, split, whole)
  joined_among(promoted.promotions, list.promotions, band, :newcomers)
  alike_draw(
    rules.arrivals_in(list, band, month),
    :arrivals(rules.group_of(promoted.promotions, band, :newcomers)),
    arrivals(promoted, month, band + 1, split),
    arrivals(list, month, band + 1, whole),
  )
}

proof fn alike_lettings(lots: [Odds], decline: Percent, split: Plan, whole: Plan) {
  require is_alike(split, whole)
  claim is_alike(lettings(lots, decline, split), lettings(lots, decline, whole))

  first = lots.first() else return
  others = lots[1..]
  alike_lettings(others, decline, split, whole)
  alike_draw(
    first,
    :homes(decline),
    lettings(others, decline, split),
    lettings(others, decline, whole),
  )
}

proof fn alike_draw(odds: Odds, counted: Counted, split: Plan, whole: Plan) {
  split_plan = Plan.draw(odds.outcomes, counted, split)
  whole_plan = Plan.draw(odds.outcomes, counted.joined(), whole)

  require is_alike(split, whole), if counted is :arrivals(group) { group >= 0 }

  claim is_alike(split_plan, whole_plan)

  prove every queue: Queue { queue.fares_alike(split_plan, whole_plan) } by {
    ahead = queue.ahead
    if is_split(ahead) { alike_outcomes(ahead, odds.outcomes, counted, split, whole) }
  }
}

proof fn alike_outcomes(
  ahead: [Int],
  outcomes: [Outcome],
  counted: Counted,
  split: Plan,
  whole: Plan,
) {
  require is_alike(split, whole), is_split(ahead), if counted is :arrivals(group) { group >= 0 }
  claim drawing(ahead, outcomes, counted, split)
    == drawing(joined(ahead), outcomes, counted.joined(), whole)

  first = outcomes.first() else return
  alike_outcomes(ahead, outcomes[1..], counted, split, whole)
  match counted {
    :arrivals(group) => alike_for(
      with_people(ahead, group, people_in(ahead, group) + first.count),
      with_people(
        joined(ahead),
        joined_group(group),
        people_in(joined(ahead), joined_group(group)) + first.count,
      ),
      split,
      whole,
    )
    :homes(decline) => alike_homes(ahead, first.count, decline, split, whole)
  }
}

// Whichever of the first two groups takes a home, the joined group has one person fewer.
proof fn alike_homes(ahead: [Int], homes: Int, decline: Percent, split: Plan, whole: Plan) {
  require is_alike(split, whole), is_split(ahead), homes >= 0
  decreases (homes, 2, 0)
  claim happening(ahead, homes, :homes(decline), split)
    == happening(joined(ahead), homes, :homes(decline), whole)

  if homes == 0 { return }

  alike_offering(ahead, 1, homes, decline, split, whole)
  if ahead[0] > 0 { alike_accepted(ahead, 0, homes, decline, split, whole) }
  if ahead[1] > 0 { alike_accepted(ahead, 1, homes, decline, split, whole) }
  asked_as_one(
    (ahead[0], ahead[1]),
    decline,
    offering(ahead, 2, decline, homes, split),
    (
      once_accepted(ahead, 0, homes, decline, split),
      once_accepted(ahead, 1, homes, decline, split),
    ),
    once_accepted(joined(ahead), 0, homes, decline, whole),
  )
}

proof fn alike_offering(
  ahead: [Int],
  group: Int,
  homes: Int,
  decline: Percent,
  split: Plan,
  whole: Plan,
) {
  require is_alike(split, whole), is_split(ahead), homes > 0, 1 <= group < ahead.size
  decreases (homes, 1, ahead.size - group)
  claim offering(ahead, group + 1, decline, homes, split)
    == offering(joined(ahead), group, decline, homes, whole)

  if group + 1 == ahead.size { return }
  alike_offering(ahead, group + 1, homes, decline, split, whole)
  if ahead[group + 1] > 0 {
    alike_accepted(ahead, group + 1, homes, decline, split, whole)
  }
}

// What follows when someone in a group accepts the first of some homes.
spec fn once_accepted(
  ahead: [Int],
  group: Int,
  homes: Int,
  decline: Percent,
  then: Plan,
) -> Future {
  happening(
    with_people(ahead, group, people_in(ahead, group) - 1),
    homes - 1,
    :homes(decline),
    then,
  )
}

proof fn alike_accepted(
  ahead: [Int],
  group: Int,
  homes: Int,
  decline: Percent,
  split: Plan,
  whole: Plan,
) {
  require is_alike(split, whole), is_split(ahead), homes > 0, people_in(ahead, group) > 0
  decreases (homes, 0, 0)
  claim once_accepted(ahead, group, homes, decline, split)
    == once_accepted(joined(ahead), joined_group(group), homes, decline, whole)

  after = with_people(ahead, group, ahead[group] - 1)
  alike_homes(after, homes - 1, decline, split, whole)
}

proof fn asked_as_one(
  people: (Int, Int),
  decline: Percent,
  all_decline: Future,
  accepted: (Future, Future),
  either: Future,
) {
  require people.0 >= 0, people.1 >= 0
  require people.0 == 0 or accepted.0 == either, people.1 == 0 or accepted.1 == either
  decreases people.0
  claim asking(people.0, decline, asking(people.1, decline, all_decline, accepted.1), accepted.0)
    == asking(people.0 + people.1, decline, all_decline, either)

  if people.0 > 0 {
    asked_as_one((people.0 - 1, people.1), decline, all_decline, accepted, either)
  }
}
