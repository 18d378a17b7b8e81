// How bounds on what two bets are worth settle a month's figure.
part of bounds

// True if no bet on the months that are played out, or on more, is worth more than it is exactly.
pub spec fn OutlookBounds.is_sound(self, list: HousingList) -> Bool {
  every last: Int, bet: Bet {
    last < @months
      or @outlook.stake(exact.months(list, @months + 1, last), bet)
          + @offered.value() * bet.on_offer()
        <= @outlook.scale.whole.value() * exact.from_today(list, last).worth(bet)
  }
}

pub spec fn WorstBound.is_sound(self, list: HousingList) -> Bool {
  every last: Int, bet: Bet {
    last < @months
      or @worst.stake(exact.months(list, @months + 1, last), bet)
          + @offered.value() * bet.on_offer()
        <= @worst.scale.whole.value() * exact.from_today(list, last).worth(bet)
  }
}

// True if the offers so far come to at least this many thousandths.
pub spec fn OutlookBounds.has_reached(self, bound: Int) -> Bool {
  bound * @outlook.scale.whole.value() <= 1000 * @offered.value()
}

pub spec fn WorstBound.has_reached(self, bound: Int) -> Bool {
  bound * @worst.scale.whole.value() <= 1000 * @offered.value()
}

// True if the futures that are still waiting leave fewer than this many thousandths for an offer.
pub spec fn OutlookBounds.rules_out(self, bound: Int) -> Bool {
  whole = @outlook.scale.whole.value()
  1000 * (whole - @outlook.weight_waiting()) < bound * whole
}

pub proof fn OutlookBounds.bounds_figure(self, list: HousingList, at_least: Int, at_most: Int) {
  require @is_sound(list), not exact.is_certain(list, @months)
  require at_most == 999 or @rules_out(at_most + 1)

  claim if @has_reached(at_least) { at_least <= exact.figure(list, @months) }
  claim exact.figure(list, @months) <= at_most

  whole = @outlook.scale.whole.value()
  against = exact.from_today(list, @months).counting_bet(:no_offer)
  if @has_reached(at_least) {
    figure_is_at_least(list, @months, @offered.value(), whole, at_least)
  }

  @outlook.stake_at_the_horizon(exact.months(list, @months + 1, @months), against)
  figure_is_at_most(list, @months, @outlook.weight_waiting(), whole, at_most)
}

pub proof fn WorstBound.bounds_figure(self, list: HousingList, month: Size, at_least: Int) {
  require @is_sound(list), @months <= month
  claim if @has_reached(at_least) { at_least <= exact.figure(list, month) }

  if @has_reached(at_least) {
    figure_is_at_least(list, month, @offered.value(), @worst.scale.whole.value(), at_least)
  }
}

proof fn figure_is_at_least(list: HousingList, month: Int, offered: Int, whole: Int, bound: Int) {
  all = exact.from_today(list, month)

  require whole > 0, bound * whole <= 1000 * offered
  require offered * all.ways() <= whole * all.worth(all.counting_bet(:offer))

  claim bound <= exact.figure(list, month)

  exact.worth_is_exact(all, all.counting_bet(:offer), 1)
  prove bound * all.ways() <= 1000 * all.ways_to(:offer)
}

proof fn figure_is_at_most(list: HousingList, month: Int, waiting: Int, whole: Int, bound: Int) {
  all = exact.from_today(list, month)

  require whole > 0, not exact.is_certain(list, month)
  require bound == 999 or 1000 * (whole - waiting) < (bound + 1) * whole
  require waiting * all.ways() <= whole * all.worth(all.counting_bet(:no_offer))

  claim exact.figure(list, month) <= bound

  exact.worth_is_exact(all, all.counting_bet(:no_offer), 1)
  exact.every_way_has_an_ending(all)
  if bound != 999 {
    prove whole * (1000 * all.ways_to(:offer)) < whole * ((bound + 1) * all.ways())
  }
}
