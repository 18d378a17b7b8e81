// What's proved of the exact chance, and so of every figure. Where a theorem compares two lists, a
// condition further down says how they differ. The reasoning is in proofs/.
part of exact

// A figure is 100% just when an offer is certain.
pub proof fn full_marks_are_certain(list: HousingList, month: Int) {
  claim (figure(list, month) == 1000) == is_certain(list, month)

  every_way_has_an_ending(from_today(list, month))
}

// The groups are in the queue's order, so offering a home group by group lets nobody jump it.
pub proof fn groups_follow_the_queue(promotions: [Promotion], higher: Int, lower: Int) {
  require higher < lower

  claim rules.group_of(promotions, higher, :waiting)
    <= rules.group_of(promotions, higher, :newcomers)
  claim rules.group_of(promotions, higher, :newcomers)
    <= rules.group_of(promotions, lower, :waiting)
}

// However many people join the household's band or a lower one, or wait behind it today, its
// chances are the same.
pub proof fn those_behind_change_nothing(list: HousingList, other: HousingList, month: Int) {
  require differ_only_behind(list, other)
  claim figure(list, month) == figure(other, month)

  same_months(list, other, 1, month)

  prove today(list) == today(other)
}

// A change never alters the chance for any month before it begins.
pub proof fn a_change_alters_nothing_sooner(
  changed: HousingList,
  list: HousingList,
  at: Int,
  month: Int,
) {
  require lacks_change(list, changed, at), month < changed.changes[at].from
  claim figure(changed, month) == figure(list, month)

  same_months_before(changed, list, at, 1, month)
}

// A promotion never alters the chance for any month before it starts.
pub proof fn a_promotion_alters_nothing_sooner(
  promoted: HousingList,
  list: HousingList,
  month: Int,
) {
  require lacks_later_promotions(list, promoted, month)
  claim figure(promoted, month) == figure(list, month)

  same_futures(promoted, list, month)
}

// Extra homes never make the chances worse.
pub proof fn extra_homes_never_hurt(changed: HousingList, list: HousingList, at: Int, month: Int) {
  require lacks_extra_homes(list, changed, at)
  claim figure(changed, month) >= figure(list, month)

  better_months(changed, list, at, 1, month)
  better_figure(changed, list, month)
}

pub spec fn differ_only_behind(list: HousingList, other: HousingList) -> Bool {
  (list.band, list.position, list.promotions) == (other.band, other.position, other.promotions)
    and (list.vacancies, list.withdrawal, list.decline)
      == (other.vacancies, other.withdrawal, other.decline)
    and every band in 0..list.band { list.bands[band] == other.bands[band] }
    and all_agree_above(list.band, list.changes, other.changes)
}

pub spec fn all_agree_above(band: Int, changes: [Change], others: [Change]) -> Bool {
  changes.size == others.size
    and every at, change in changes { agree_above(band, change, others[at]) }
}

// True if two changes differ only in their names, and in the arrivals in a band or lower ones.
pub spec fn agree_above(band: Int, change: Change, other: Change) -> Bool {
  (change.from, change.until) == (other.from, other.until)
    and (change.vacancies, change.withdrawal, change.decline)
      == (other.vacancies, other.withdrawal, other.decline)
    and change.extra_homes == other.extra_homes
    and every above in 0..band { change.arrivals.get(above) == other.arrivals.get(above) }
}

// True if a list is the promoted one, but without some last promotions that start after a month.
pub spec fn lacks_later_promotions(list: HousingList, promoted: HousingList, month: Int) -> Bool {
  kept = list.promotions.size
  (list.band, list.position, list.bands) == (promoted.band, promoted.position, promoted.bands)
    and (list.vacancies, list.withdrawal, list.decline)
      == (promoted.vacancies, promoted.withdrawal, promoted.decline)
    and identical(list.changes, promoted.changes)
    and kept <= promoted.promotions.size
    and every at, promotion in promoted.promotions {
      if at < kept { promotion == list.promotions[at] } else { promotion.after_months >= month }
    }
}

// True if a list is the changed one, but without one change's extra homes. If that change gives
// nothing else, it may be left out altogether.
pub spec fn lacks_extra_homes(list: HousingList, changed: HousingList, at: Int) -> Bool {
  change = changed.changes.get(at) else return false
  rest = Change { ..change, extra_homes: none }
  (differ_only_in_changes(list, changed)
      and identical(list.changes, changed.changes.with_item_at(at, rest)))
    or (lacks_change(list, changed, at) and replaces_nothing(change))
}

pub spec fn replaces_nothing(change: Change) -> Bool {
  change.vacancies is none
    and change.withdrawal is none
    and change.decline is none
    and change.arrivals.is_empty()
}

// True if a list is the changed one, but without one of its changes.
pub spec fn lacks_change(list: HousingList, changed: HousingList, at: Int) -> Bool {
  differ_only_in_changes(list, changed)
    and 0 <= at < changed.changes.size
    and identical(list.changes, changed.changes[..at] + changed.changes[at + 1..])
}

pub spec fn differ_only_in_changes(list: HousingList, other: HousingList) -> Bool {
  (list.band, list.position, list.promotions) == (other.band, other.position, other.promotions)
    and (list.bands, list.vacancies, list.withdrawal, list.decline)
      == (other.bands, other.vacancies, other.withdrawal, other.decline)
}
