// Lists and changes for a test to take as parameters, so that it's run on many of them.
import ./housing { Band, Change, HousingList, Passes, Promotion }
import ./odds { Odds, Percent }
import ./samples { either }

// The round rates give exact ties, and the awkward one needs rounding.
pub table Rate | percent: Percent {
  zero         | 0
  tenth        | 10
  half         | 50
  awkward      | 73.1917
  total        | 100
}

pub type Few = u32 where it <= 2
pub type Dozens = u32 where it <= 40
pub type Several = u32 where it <= 6
pub type LowRate = Percent where it <= 10

// Lists that are small enough for the model of every person.
pub data SmallList {
  bands: [(Few, Rate); 3],  // How many others are waiting, and the chance of an arrival.
  bands_below: Few,
  others_behind: Few,
  promotions: [Passes?; 2],
  first_promotion: Few,
  vacancies: (Few, Rate, Few),
  withdrawal: Rate,
  decline: Rate,
}

pub fn SmallList.build(self) -> HousingList {
  band = 2 - Int(@bands_below)
  var bands = @bands.map(((waiting, rate)) => Band {
    name: "",
    waiting,
    arrivals: either(1, rate.percent, 0),
  })

  bands[band].waiting += 1

  var promotions = List<Promotion>()
  for to in reverse 0..band {
    passes = @promotions[to] else continue
    promotions.push(Promotion { after_months: @first_promotion + u32(promotions.size), to, passes })
  }

  HousingList {
    name: "",
    bands,
    band,
    position: bands[band].waiting - @others_behind % bands[band].waiting,
    promotions,
    vacancies: either(@vacancies.0, @vacancies.1.percent, @vacancies.2),
    withdrawal: @withdrawal.percent,
    decline: @decline.percent,
  }
}

// Lists that are too long for that model, with any rates, and promotions that pass nobody.
pub data LongList {
  bands: [(Dozens, (Few, Rate, Few)); 2],
  others_ahead: Dozens,
  promotions: [Several?; 2],  // The months since the last one.
  vacancies: (Several, Rate, Several),
  withdrawal: LowRate,
  decline: Percent,
}

pub fn LongList.build(self) -> HousingList {
  var bands = @bands.map(((waiting, (high, rate, low))) => {
    Band { name: "", waiting, arrivals: either(high, rate.percent, low) }
  })

  bands.push(Band { name: "", waiting: 100, arrivals: Odds.always(5) })

  var promotions = List<Promotion>(), after_months: u32 = 0
  for to in reverse 0..2 {
    after_months += 1 + (@promotions[to] else continue)
    promotions.push(Promotion { after_months, to, passes: :nobody })
  }

  HousingList {
    name: "",
    bands,
    band: 2,
    position: @others_ahead + 1,
    promotions,
    vacancies: either(@vacancies.0 + 2, @vacancies.1.percent, @vacancies.2),
    withdrawal: @withdrawal,
    decline: @decline,
  }
}

// A few months, which may be past or have no end.
pub data Period { start: Several, more_months: Few? }

fn Period.change(self) -> Change {
  from = Int(@start) - 1
  Change { name: "", from, until: @more_months.map(more => from + more) }
}

// These may overlap, since no two replace the same thing.
pub data SmallChanges {
  vacancies: (Period, (Few, Rate, Few))?,
  withdrawal: (Period, Rate)?,
  decline: (Period, Rate)?,
  arrivals: [(Period, Rate)?; 3],
  extra_homes: [(Period, (Few, Rate, Few))?; 2],
  is_reversed: Bool,
}

pub fn SmallChanges.build(self) -> List<Change> {
  var changes = List<Change>()
  if @vacancies is some((period, (high, rate, low))) {
    changes.push(Change { ..period.change(), vacancies: either(high, rate.percent, low) })
  }

  if @withdrawal is some((period, rate)) {
    changes.push(Change { ..period.change(), withdrawal: rate.percent })
  }

  if @decline is some((period, rate)) {
    changes.push(Change { ..period.change(), decline: rate.percent })
  }

  for rank in 0..3 {
    (period, rate) = @arrivals[rank] else continue
    changes.push(Change {
      ..period.change(),
      arrivals: Map.of_pairs([(rank, either(1, rate.percent, 0))]),
    })
  }

  for extra in @extra_homes {
    (period, (high, rate, low)) = extra else continue
    changes.push(Change { ..period.change(), extra_homes: either(high, rate.percent, low) })
  }

  if @is_reversed { changes.reversed() } else { changes }
}

// Returns a list as it is, and then with the changes, which are seldom drawn all empty.
pub fn without_and_with(list: HousingList, changes: SmallChanges) -> List<HousingList> {
  [list, HousingList { ..list, changes: changes.build() }]
}
