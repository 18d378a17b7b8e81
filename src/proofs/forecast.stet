// How bounds on what two bets are worth settle a month's figure.
part of forecast

// True if, after some months, no bet on those or more is worth more than it is exactly.
spec fn outlook_is_sound(outlook: Outlook, offered: Weight, list: HousingList, done: Int) -> Bool {
  every last: Int, bet: Bet {
    last < done
      or outlook.stake(exact.months(list, done + 1, last), bet) + offered.value() * bet.on_offer()
        <= outlook.scale.whole.value() * exact.from_today(list, last).worth(bet)
  }
}

spec fn worst_is_sound(worst: WorstCase, offered: Weight, list: HousingList, done: Int) -> Bool {
  every last: Int, bet: Bet {
    last < done
      or worst.stake(exact.months(list, done + 1, last), bet) + offered.value() * bet.on_offer()
        <= worst.scale.whole.value() * exact.from_today(list, last).worth(bet)
  }
}

proof fn outlook_bounds_figure(
  outlook: Outlook,
  offered: Weight,
  waiting: Weight,
  list: HousingList,
  month: Size,
  at_least: Int,
  at_most: Int,
) {
  whole = outlook.scale.whole.value()

  require outlook_is_sound(outlook, offered, list, month), not exact.is_certain(list, month)
  require waiting.value() == outlook.weight_waiting()
  require at_most == 999 or 1000 * (whole - waiting.value()) < (at_most + 1) * whole

  claim if at_least * whole <= 1000 * offered.value() { at_least <= exact.figure(list, month) }
  claim exact.figure(list, month) <= at_most

  against = exact.from_today(list, month).counting_bet(:no_offer)
  if at_least * whole <= 1000 * offered.value() {
    figure_is_at_least(list, month, offered.value(), whole, at_least)
  }

  outlook.stake_at_the_horizon(exact.months(list, month + 1, month), against)
  figure_is_at_most(list, month, waiting.value(), whole, at_most)
}

proof fn worst_bounds_figure(
  worst: WorstCase,
  offered: Weight,
  list: HousingList,
  done: Size,
  month: Size,
  at_least: Int,
) {
  whole = worst.scale.whole.value()

  require worst_is_sound(worst, offered, list, done), done <= month

  claim if at_least * whole <= 1000 * offered.value() { at_least <= exact.figure(list, month) }

  if at_least * whole <= 1000 * offered.value() {
    figure_is_at_least(list, month, offered.value(), whole, at_least)
  }
}

proof fn figure_is_at_least(list: HousingList, month: Int, offered: Int, whole: Int, bound: Int) {
  all = exact.from_today(list, month)

  require whole > 0, bound * whole <= 1000 * offered
  require offered * all.ways() <= whole * all.worth(all.counting_bet(:offer))

  claim bound <= exact.figure(list, month)

  exact.worth_is_exact(all, all.counting_bet(:offer), 1)
  prove bound * all.ways() <= 1000 * all.ways_to(:offer)
}

proof fn figure_is_at_most(list: HousingList, month: Int, waiting: Int, whole: Int, bound: Int) {
  all = exact.from_today(list, month)

  require whole > 0, not exact.is_certain(list, month)
  require bound == 999 or 1000 * (whole - waiting) < (bound + 1) * whole
  require waiting * all.ways() <= whole * all.worth(all.counting_bet(:no_offer))

  claim exact.figure(list, month) <= bound

  exact.worth_is_exact(all, all.counting_bet(:no_offer), 1)
  exact.every_way_has_an_ending(all)
  if bound != 999 {
    prove whole * (1000 * all.ways_to(:offer)) < whole * ((bound + 1) * all.ways())
  }
}

proof fn full_marks_are_certain(list: HousingList, month: Int) {
  claim (exact.figure(list, month) == 1000) == exact.is_certain(list, month)

  exact.every_way_has_an_ending(exact.from_today(list, month))
}
