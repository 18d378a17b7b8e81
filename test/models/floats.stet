// A second forecast, in floats, that's quick enough for a list of any real size. It shares no
// arithmetic or rules with the program's, and leaves out promotions that overtake people.
import /src/curve { Chance }
import /src/housing { HousingList }
import /src/odds { Odds, Percent }
import ./dated

// The chance of each number of people being ahead, with no offer yet.
type Spread = List<F64>

const negligible = 1e-20

fn fraction(percent: Percent) -> F64 { F64(percent.units) / 1e6 }

fn after_withdrawals(spread: Spread, leaves: F64) -> Spread {
  if leaves == 0.0 { return spread }
  if leaves == 1.0 { return [spread.sum()] }

  var log_factorials: List<F64> = [0.0]
  for n in 1..spread.size { log_factorials.push(log_factorials[n - 1] + F64(n).ln()) }

  var after = List.filled(spread.size, 0.0)
  for people, chance in spread {
    if chance < negligible { continue }
    for gone in 0..=people {
      log_ways = log_factorials[people] - log_factorials[gone] - log_factorials[people - gone]
      binomial =
        (log_ways + F64(gone) * leaves.ln() + F64(people - gone) * (1.0 - leaves).ln()).exp()
      after[people - gone] += chance * binomial
      if binomial < negligible and F64(gone) > F64(people) * leaves { break }
    }
  }

  after
}

fn after_arrivals(spread: Spread, arrivals: Odds) -> Spread {
  var after = List<F64>()
  for outcome in arrivals.outcomes {
    after.grow_to(spread.size + outcome.count, 0.0)
    for people, chance in spread {
      after[people + outcome.count] += chance * fraction(outcome.percent)
    }
  }

  after
}

fn after_vacancies(spread: Spread, vacancies: Odds, declines: F64) -> Spread {
  one_accepts = List.filled_by(spread.size, people => 1.0 - declines.powi(people))
  var after = List.filled(spread.size, 0.0)
  for outcome in vacancies.outcomes {
    var rest = copy spread
    for _ in 0..outcome.count {
      rest.remove(0)
      for people, edit chance in rest { chance *= one_accepts[people + 1] }
      if rest.is_empty() { break }
    }

    for people, chance in rest { after[people] += chance * fraction(outcome.percent) }
  }

  after
}

pub fn chances(list: HousingList, horizon: Size) -> List<F64> {
  require list.promotions.all(promotion => promotion.passes is :nobody)

  var spread = List.filled(list.bands[..list.band].sum(band => band.waiting) + list.position, 0.0)
  spread[spread.size - 1] = 1.0

  var rank = list.band, by_month = List<F64>()
  for months_gone in 0..horizon {
    for promotion in list.promotions {
      if promotion.after_months == months_gone { rank = promotion.to }
    }

    now = dated.as_in(list, months_gone + 1)
    spread = after_withdrawals(spread, fraction(now.withdrawal))
    for band in now.bands[..rank] { spread = after_arrivals(spread, band.arrivals) }
    spread = after_vacancies(spread, now.vacancies, fraction(now.decline))
    for extra in dated.extra_homes(list, months_gone + 1) {
      spread = after_vacancies(spread, extra, fraction(now.decline))
    }

    by_month.push(1.0 - spread.sum())
  }

  by_month
}

// Floats can't settle the figure for a chance that's this near a whole tenth of a percent.
const rounding_error = 1e-8

pub fn rounds_down_to(chance: F64, figure: Chance) -> Bool {
  F64(figure.units) / 1000.0 - rounding_error
    <= chance
    < F64(figure.units + 1) / 1000.0 + rounding_error
}
