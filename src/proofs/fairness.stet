// Why the people behind the household make no difference to its chances.
part of exact

proof fn same_months(list: HousingList, other: HousingList, first: Int, last: Int) {
  require differ_only_behind(list, other)
  decreases last + 1 - first
  claim months(list, first, last) == months(other, first, last)

  if first > last { return }
  same_months(list, other, first + 1, last)
  same_arrivals(list, other, first, 0, vacancies(list, first, months(list, first + 1, last)))
}

proof fn same_arrivals(list: HousingList, other: HousingList, month: Int, band: Int, then: Plan) {
  require differ_only_behind(list, other)
  decreases list.band - band
  claim arrivals(list, month, band, then) == arrivals(other, month, band, then)

  if list.is_above(band, month) { same_arrivals(list, other, month, band + 1, then) }
}
