// The odds that a caseworker enters.

pub type PercentTotal = Decimal(4)
pub type Percent = PercentTotal where 0 <= it <= 100

// A number of people, homes or months.
pub type Count = u32

pub data Outcome { count: Count, percent: Percent }

// How many times something happens in a month. It lists each possible count once.
pub type Odds {
  pub readonly outcomes: List<Outcome>,
  pub readonly highest_entered: Count,  // It may have been given 0%, and so be above `most()`.
}
  claim @outcomes.sum(outcome => outcome.percent) == 100
  // Whether an offer is certain depends on the first and the last being the real extremes.
  claim every outcome in @outcomes { outcome.percent > 0 }
  claim every later in 0..@outcomes.size {
    every earlier in 0..later { @outcomes[earlier].count < @outcomes[later].count }
  }

pub type BadOdds = bad_count(Text) | repeated_count(Count) | bad_total(PercentTotal)

pub BadOdds is Shown {
  fn text(self) -> Text {
    match self {
      :bad_count(key) => "\"{key}\" isn't a count, such as \"0\" or \"2\""
      :repeated_count(count) => "the count {count} appears twice"
      :bad_total(total) =>
        "the percentages add up to {total.text().without_trailing_zeros()}, not 100"
    }
  }
}

pub fn Odds.new(outcomes: [Outcome]) -> Odds {
  // Odds are accepted just when they add up and no count is given twice.
  claim succeeds
    == (outcomes.sum(outcome => outcome.percent) == 100
      and outcomes.all_distinct(outcome => outcome.count))

  // Each count keeps the chance that it was given.
  claim if succeeds {
    is_permutation(result.outcomes, outcomes.filter(outcome => outcome.percent > 0))
  }

  // The highest count is remembered, whatever its chance.
  claim if succeeds {
    outcomes.any(outcome => outcome.count == result.highest_entered)
      and outcomes.all(outcome => outcome.count <= result.highest_entered)
  }

  var seen = Set<Count>()
  for outcome in outcomes {
    if not seen.add(outcome.count) { fail BadOdds.repeated_count(outcome.count) }
  }

  possible = outcomes.filter(outcome => outcome.percent > 0).sorted_by(outcome => outcome.count)
  total = possible.sum(outcome => outcome.percent)
  if total != 100 { fail BadOdds.bad_total(total) }
  highest = outcomes.map(outcome => outcome.count).max() else panic("odds that add up have a count")
  Odds { outcomes: possible, highest_entered: highest }
}

pub fn Odds.always(count: Count) -> Odds {
  Odds { outcomes: [Outcome { count, percent: 100 }], highest_entered: count }
}

// Reads odds as they're entered, where {"0": 40, "2": 60} is a 60% chance of two and otherwise
// none.
pub fn Odds.parse(percents: Map<Text, Percent>) -> Odds {
  Odds(percents.map((key, percent) => {
    number = key.parse_digits(10) else fail BadOdds.bad_count(key)
    Outcome { count: Count.of(number) else fail BadOdds.bad_count(key), percent }
  }))
}

pub fn Odds.fewest(self) -> Count { @outcomes[0].count }

pub fn Odds.most(self) -> Count { @outcomes[@outcomes.size - 1].count }
