// Plays out a list's future at random, with every person who's on it. It's only accurate to about a
// percent, but unlike the exact model it can follow a long list with any promotions for years.
import random { Rng }
import /src/housing { HousingList, Promotion }
import /src/odds { Odds, Percent }
import ./dated

// Someone who's ahead of the household. Nobody behind it ever matters.
data Person { band: Int, is_newcomer: Bool }

fn happens(edit rng: Rng, percent: Percent) -> Bool { rng.below(1_000_000) < percent.units }

fn draw(edit rng: Rng, odds: Odds) -> Int {
  var roll = rng.below(1_000_000)
  for outcome in odds.outcomes {
    roll -= outcome.percent.units
    if roll < 0 { return outcome.count }
  }

  panic("odds add up to 100%")
}

fn promote(edit queue: List<Person>, promotion: Promotion) {
  match promotion.passes {
    :nobody => for edit person in queue { person.band = min(person.band, promotion.to) }
    :lower_bands => queue.retain(person => person.band <= promotion.to)
    :lower_bands_and_newcomers =>
      queue.retain(person => (person.band, person.is_newcomer) <= (promotion.to, false))
  }
}

// Returns how many months go by without an offer, given the list's odds in each up to the horizon.
fn play(edit rng: Rng, list: HousingList, months: [HousingList]) -> Size {
  var queue = List<Person>(), own_band = list.band
  for band in 0..=own_band {
    people = if band == own_band { list.position - 1 } else { list.bands[band].waiting }
    queue.grow_by(people, Person { band, is_newcomer: false })
  }

  for months_gone, now in months {
    for promotion in list.promotions {
      if promotion.after_months != months_gone { continue }
      promote(edit queue, promotion)
      own_band = promotion.to
    }

    queue.retain(_ => not happens(edit rng, now.withdrawal))
    for band in 0..own_band {
      back = queue.partition_point(person => person.band <= band)
      for _ in 0..draw(edit rng, now.bands[band].arrivals) {
        queue.insert(back, Person { band, is_newcomer: true })
      }
    }

    var homes = draw(edit rng, now.vacancies)
    for extra in dated.extra_homes(list, months_gone + 1) { homes += draw(edit rng, extra) }
    for _ in 0..homes {
      var at = 0
      while at < queue.size and happens(edit rng, now.decline) { at += 1 }
      if at == queue.size { return months_gone }
      queue.remove(at)
    }
  }

  months.size
}

// Returns the share of the runs that had an offer by each month. The same call gives the same.
pub fn chances(list: HousingList, horizon: Size, runs: Size) -> List<F64> {
  months = List.filled_by(horizon, at => dated.as_in(list, at + 1))
  var rng = random.new(1), waits = List<Size>()
  for _ in 0..runs { waits.push(play(edit rng, list, months)) }
  List.filled_by(horizon, at => F64(waits.count(wait => wait <= at)) / F64(runs))
}
