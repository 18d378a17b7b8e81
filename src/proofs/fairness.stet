// Why the people behind the household make no difference to its chances.
part of exact

proof fn same_months(list: HousingList, other: HousingList, first: Int, last: Int) {
  require differ_only_behind(list, other)
  decreases last + 1 - first
  claim months(list, first, last) == months(other, first, last)

  if first > last { return }
  same_months(list, other, first + 1, last)
  same_in_force(list.changes, other.changes, list.band, first)
  same_odds(rules.changes_in(list, first), rules.changes_in(other, first), list.band)
  same_arrivals(list, other, first, 0, vacancies(list, first, months(list, first + 1, last)))
}

proof fn same_arrivals(list: HousingList, other: HousingList, month: Int, band: Int, then: Plan) {
  require differ_only_behind(list, other)
  decreases list.band - band
  claim arrivals(list, month, band, then) == arrivals(other, month, band, then)

  if not rules.is_above(list, band, month) { return }
  same_arrivals(list, other, month, band + 1, then)
  same_in_force(list.changes, other.changes, list.band, month)
  same_newcomers(rules.changes_in(list, month), rules.changes_in(other, month), list.band, band)
}

proof fn same_in_force(changes: [Change], others: [Change], band: Int, month: Int) {
  require all_agree_above(band, changes, others)
  claim all_agree_above(
    band,
    changes.filter(change => rules.applies_in(change, month)),
    others.filter(change => rules.applies_in(change, month)),
  )

  if changes.size > 0 {
    same_in_force(changes[..changes.size - 1], others[..others.size - 1], band, month)
  }
}

proof fn same_odds(changes: [Change], others: [Change], band: Int) {
  require all_agree_above(band, changes, others)
  claim changes.filter_map(each => each.vacancies) == others.filter_map(each => each.vacancies)
  claim changes.filter_map(each => each.extra_homes) == others.filter_map(each => each.extra_homes)
  claim changes.filter_map(each => each.withdrawal) == others.filter_map(each => each.withdrawal)
  claim changes.filter_map(each => each.decline) == others.filter_map(each => each.decline)

  if changes.size > 0 {
    same_odds(changes[..changes.size - 1], others[..others.size - 1], band)
  }
}

proof fn same_newcomers(changes: [Change], others: [Change], band: Int, above: Int) {
  require all_agree_above(band, changes, others), 0 <= above < band
  claim changes.filter_map(each => each.arrivals.get(above))
    == others.filter_map(each => each.arrivals.get(above))

  if changes.size > 0 {
    same_newcomers(changes[..changes.size - 1], others[..others.size - 1], band, above)
  }
}
