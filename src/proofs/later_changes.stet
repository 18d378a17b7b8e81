// Why a change makes no difference to the months before it begins.
part of exact

proof fn same_months_before(
  changed: HousingList,
  list: HousingList,
  at: Int,
  first: Int,
  last: Int,
) {
  require lacks_change(list, changed, at), last < changed.changes[at].from
  decreases last + 1 - first
  claim months(changed, first, last) == months(list, first, last)

  if first > last { return }
  same_months_before(changed, list, at, first + 1, last)
  prove identical(rules.changes_in(changed, first), rules.changes_in(list, first))

  // The same changes are in force, so each band has the same arrivals.
  same_arrivals_by_band(
    changed,
    list,
    first,
    0,
    vacancies(list, first, months(list, first + 1, last)),
  )
}

proof fn same_arrivals_by_band(
  list: HousingList,
  other: HousingList,
  month: Int,
  band: Int,
  then: Plan,
) {
  require differ_only_in_changes(list, other)
  require every above in 0..list.band {
    rules.arrivals_in(list, above, month) == rules.arrivals_in(other, above, month)
  }

  decreases list.band - band
  claim arrivals(list, month, band, then) == arrivals(other, month, band, then)

  if rules.is_above(list, band, month) { same_arrivals_by_band(list, other, month, band + 1, then) }
}
