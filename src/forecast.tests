import runtime
import ./generated { Few, LongList, LowRate, Rate, SmallChanges, SmallList, without_and_with }
import ./housing { Band, Change, Passes, Promotion }
import ./odds { Odds, Outcome, Percent }
import ./samples { either, odds_of, two_bands }
import /test/models/every_person
import /test/models/floats
import /test/models/monte_carlo

fn freeze(from: Int, until: Int?) -> Change {
  Change { name: "Freeze", from, until, vacancies: Odds.always(0) }
}

fn new_homes(from: Int, until: Int, odds: Odds) -> Change {
  Change { name: "Mill Lane", from, until, extra_homes: odds }
}

// The household is last in band C, until a promotion to the empty band B takes it past all of C.
fn passing_a_crowd(position: u32, after_months: u32, urgent: Odds, vacancies: Odds) -> HousingList {
  HousingList {
    name: "",
    bands: [
      Band { name: "A", waiting: 0, arrivals: urgent },
      Band { name: "B", waiting: 0, arrivals: Odds.always(0) },
      Band { name: "C", waiting: position, arrivals: Odds.always(0) },
    ],
    band: 2,
    position,
    promotions: [Promotion { after_months, to: 1, passes: :lower_bands }],
    vacancies,
    withdrawal: 1.5,
  }
}

fn twice_promoted(first: Passes, second: Passes) -> HousingList {
  HousingList {
    name: "",
    bands: [
      Band { name: "A", waiting: 3, arrivals: odds_of([30, 30, 30, 10]) },
      Band { name: "B", waiting: 7, arrivals: odds_of([50, 30, 20]) },
      Band { name: "C", waiting: 50, arrivals: Odds.always(5) },
    ],
    band: 2,
    position: 9,
    promotions: [
      Promotion { after_months: 4, to: 1, passes: first },
      Promotion { after_months: 9, to: 0, passes: second },
    ],
    vacancies: odds_of([20, 25, 25, 15, 10, 5]),
    withdrawal: 1.5,
    decline: 30,
  }
}

fn expect_random_runs_to_agree(list: HousingList) {
  runs = 10_000
  figures = forecast(list, 18).chances
  for at, share in monte_carlo.chances(list, 18, runs) {
    // Allow four standard errors on either side of the tenth of a percent that the figure covers.
    middle = min(F64(figures[at].units) + 0.5, 999.5) / 1000.0
    expect (share - middle).abs() <= 0.0005 + 4.0 * (middle * (1.0 - middle) / F64(runs)).sqrt()
  }
}

// Expects that taking away any one promotion, or putting the last one off, helps in no month.
fn expect_promotions_to_help(list: HousingList, horizon: Horizon) {
  var worse =
    List.filled_by(list.promotions.size, at => list.promotions[..at] + list.promotions[at + 1..])
  if list.promotions.last() is some(last) {
    later = Promotion { ..last, after_months: last.after_months + 1 }
    worse.push(list.promotions[..list.promotions.size - 1] + [later])
  }

  promoted = forecast(list, horizon)
  for promotions in worse {
    without = forecast(HousingList { ..list, promotions }, horizon)
    for month in 1..=horizon { expect promoted.by_month(month) >= without.by_month(month) }
  }
}

// Returns a list's figures, and the steps that it took to work them out.
fn with_steps(list: HousingList, horizon: Horizon) -> (List<Chance>, Int) {
  before = steps_so_far()
  figures = forecast(list, horizon).chances
  (figures, steps_so_far() - before)
}

fn steps_so_far() -> Int {
  runtime.read(:test_steps) else panic("a test counts its steps")
}

type Soon = Int where 1 <= it <= 8
type Tens = Int where 0 <= it <= 10

fn tens(count: Tens) -> Percent { Percent.units(count * 100_000) }

// Why it makes next to no difference what the people in a crowd choose.
type Bypass =
  | promotion(Few)  // The household passes them all after some months.
  | block(Tens)     // There's a home for all, unless a surge goes first. Up to half decline.

// Cases that were worked by hand.

test "first in the queue, with an even chance of a home each month" {
  list = HousingList { ..two_bands(urgent: 0, position: 1), vacancies: odds_of([50, 50]) }
  expect forecast(list, 4).chances == [50, 75, 87.5, 93.7]
  expect forecast(list, 500).by_month(500) == 99.9
}

test "an urgent arrival takes that month's home" {
  expect forecast(two_bands(urgent: 0, position: 1, arrivals: [70, 30]), 2).chances == [70, 91]
}

test "a home reaches the household if the person ahead withdraws or declines" {
  list = HousingList { ..two_bands(urgent: 0, position: 2), withdrawal: 10, decline: 20 }
  expect forecast(list, 2).chances == [28, 100]
}

test "a promotion ends a wait that urgent arrivals would never let end" {
  list = two_bands(urgent: 1, position: 2, arrivals: [0, 100])
  expect forecast(list, 5).chances == [0, 0, 0, 0, 0]

  promoted = Passes.all.map(passes => {
    promotion = Promotion { after_months: 2, to: 0, passes }
    forecast(HousingList { ..list, promotions: [promotion] }, 5).chances
  })

  expect promoted[0] == [0, 0, 0, 0, 100]
  expect promoted[1] == [0, 0, 0, 100, 100]
  expect promoted[2] == [0, 0, 100, 100, 100]
}

test "a block with a home for everyone" {
  block = Odds([Outcome { count: 0, percent: 90 }, Outcome { count: 4_000_000_000, percent: 10 }])
  list = HousingList { ..two_bands(urgent: 3, position: 5), vacancies: block, withdrawal: 1 }
  expect forecast(list, 4).chances == [10, 19, 27.1, 34.3]
}

test "a change applies from its first month to its last, and only from month 1" {
  list = HousingList { ..two_bands(urgent: 0, position: 1), vacancies: odds_of([50, 50]) }
  expect forecast(HousingList { ..list, changes: [freeze(2, 3)] }, 4).chances == [50, 50, 50, 75]
  expect forecast(HousingList { ..list, changes: [freeze(3, none)] }, 4).chances == [50, 75, 75, 75]
  expect forecast(HousingList { ..list, changes: [freeze(-5, 1)] }, 2).chances == [0, 50]
  expect forecast(HousingList { ..list, changes: [freeze(-5, 0)] }, 2).chances == [50, 75]
}

test "a change can make an offer certain, or stop it from being so" {
  list = two_bands(urgent: 1, position: 2)
  all_leave = Change { name: "Review", from: 2, until: 2, withdrawal: 100 }
  all_decline = Change { name: "Damp", from: 2, until: 2, decline: 100 }
  surge = Change {
    name: "Flood",
    from: 3,
    arrivals: Map.of_pairs([(0, odds_of([99.9999, 0.0001]))]),
  }

  expect forecast(list, 3).chances == [0, 0, 100]
  expect forecast(HousingList { ..list, changes: [all_leave] }, 3).chances == [0, 100, 100]
  expect forecast(HousingList { ..list, changes: [all_decline] }, 3).chances == [0, 100, 100]
  expect forecast(HousingList { ..list, changes: [surge] }, 3).chances == [0, 0, 99.9]
}

test "extra homes add up, even in a freeze, and are drawn again each month" {
  maybe_one = new_homes(1, 2, odds_of([50, 50]))
  list = HousingList { ..two_bands(urgent: 0, position: 2), changes: [freeze(1, none), maybe_one] }
  expect forecast(list, 3).chances == [0, 25, 25]
  expect forecast(HousingList { ..list, changes: list.changes + [maybe_one] }, 3).chances
    == [25, 68.7, 68.7]
}

test "extra homes make an offer certain only with the fewest of each lot" {
  changes = [new_homes(1, 1, odds_of([0, 50, 50])), new_homes(1, 1, odds_of([0, 0, 1, 99]))]
  expect forecast(HousingList { ..two_bands(urgent: 0, position: 4), changes }, 1).chances == [100]
  expect forecast(HousingList { ..two_bands(urgent: 0, position: 5), changes }, 1).chances == [99.5]
}

// How many places it takes to settle a figure, and how much work.

test "a chance that exactly meets the confidence reaches it" {
  // Twelve or more heads in 23 tosses is exactly even, and takes 23 places to show.
  list = HousingList { ..two_bands(urgent: 0, position: 12), vacancies: odds_of([50, 50]) }
  expect forecast(list, 23).month_reaching(50) == 23

  // If the tosses are withdrawals, the worst case is no help, so it takes a second try.
  leaving = HousingList {
    ..two_bands(urgent: 0, position: 24),
    vacancies: Odds.always(12),
    withdrawal: 50,
  }

  expect forecast_to_scale(leaving, 1, Scale(18)) is none
  expect forecast(leaving, 1).month_reaching(50) == 1
}

test "a round chance on a long list takes no more places than usual" {
  long = HousingList { ..two_bands(urgent: 50, position: 100), withdrawal: 1.5, decline: 20 }
  half_block = HousingList { ..long, vacancies: either(100, 10, 1) }
  expect forecast_to_scale(half_block, 3, Scale(18))?.chances == [0, 1, 2.8]

  all_decline = HousingList { ..long, vacancies: odds_of([50, 50]), decline: 100 }
  expect forecast_to_scale(all_decline, 3, Scale(18))?.chances == [50, 75, 87.5]
}

test "a round chance that urgent arrivals have a part in takes no more places than usual" {
  list = passing_a_crowd(2000, 12, urgent: odds_of([80, 20]), vacancies: odds_of([0, 50, 50]))
  expect forecast_to_scale(list, 14, Scale(18))?.chances == List<Chance>.filled(12, 0) + [90, 99]
}

test "a round chance after two years of odds that aren't round takes no more places than usual" {
  waiting = passing_a_crowd(500, 24, urgent: odds_of([83, 17]), vacancies: odds_of([35, 65]))
  to_the_front = Promotion { after_months: 24, to: 0, passes: :lower_bands_and_newcomers }
  list = HousingList { ..waiting, promotions: [to_the_front] }
  expect forecast_to_scale(list, 25, Scale(18))?.by_month(25) == 65
}

test "a round chance that a new block decides takes no more places than usual" {
  list = HousingList {
    ..two_bands(urgent: 500, position: 1000),
    withdrawal: 1.5,
    decline: 20,
    changes: [freeze(1, 6), new_homes(3, 4, either(1500, 10, 0))],
  }

  expect forecast_to_scale(list, 8, Scale(18))?.chances == [0, 0, 10, 19, 19, 19, 19, 19]
}

test "the usual places are enough whenever arrivals and vacancies alone decide" (
  bypass: Bypass,
  urgent: Tens,
  homes: Tens,
  withdrawal: LowRate,
) {
  list = match bypass {
    :promotion(after_months) =>
      passing_a_crowd(200, after_months, either(1, tens(urgent), 0), either(2, tens(homes), 1))
    :block(decline) => {
      var swept = two_bands(urgent: 5, position: 30)
      swept.bands[0].arrivals = either(400, tens(urgent), 0)
      HousingList {
        ..swept,
        vacancies: either(40, tens(homes), 0),
        decline: Percent.units(decline * 50_000),
      }
    }
  }

  expect forecast_to_scale(HousingList { ..list, withdrawal }, 4, Scale(18))?.chances
    == forecast(HousingList { ..list, withdrawal: 0, decline: 0 }, 4).chances
}

test "whatever starts after the horizon alters no figure, and adds next to no work" (
  long: LongList,
  passes: [Passes; 2],
  changes: SmallChanges,
  horizon: Soon,
) {
  set_time_limit(120s)
  var list = HousingList { ..long.build(), changes: changes.build() }
  for at in 0..list.promotions.size { list.promotions[at].passes = passes[at] }
  without = HousingList {
    ..list,
    promotions: list.promotions.filter(promotion => promotion.after_months + 1 <= horizon),
    changes: list.changes.filter(change => change.from <= horizon),
  }

  (figures, steps) = with_steps(list, horizon)
  (needed_figures, needed_steps) = with_steps(without, horizon)
  expect figures == needed_figures

  // Passing over one may take some steps in each month, but no more for a longer queue.
  late = list.promotions.size + list.changes.size - without.promotions.size - without.changes.size
  expect steps <= needed_steps + 1000 * late * horizon
}

// Agreement with the forecasts in test/models.

test "agrees with a model of every person, however few places it starts with" (
  small: SmallList,
  changes: SmallChanges,
) {
  set_time_limit(120s)
  for list in without_and_with(small.build(), changes) {
    exact = every_person.chances(list, 4)
    expect forecast(list, 4).chances == exact
    expect forecast(list, 4, first_places: 6).chances == exact
  }
}

test "agrees with the model for each pair of promotions, when everything is uncertain" {
  set_time_limit(120s)
  choices: List<Passes?> = [none, :nobody, :lower_bands, :lower_bands_and_newcomers]
  list = SmallList {
    bands: [(1, :tenth), (2, :half), (2, :half)],
    bands_below: 0,
    others_behind: 1,
    promotions: [each(choices), each(choices)],
    first_promotion: 1,
    vacancies: (2, :awkward, 0),
    withdrawal: :tenth,
    decline: :half,
  }.build()

  expect forecast(list, 4).chances == every_person.chances(list, 4)
}

test "agrees with the model on the longest small list, when no odds are round" {
  set_time_limit(120s)
  small = SmallList {
    bands: [(2, :awkward); 3],
    bands_below: 0,
    others_behind: 0,
    promotions: [none, none],
    first_promotion: 0,
    vacancies: (2, :awkward, 0),
    withdrawal: :awkward,
    decline: :awkward,
  }

  block = new_homes(3, 4, either(2, Rate.awkward.percent, 0))
  list = HousingList { ..small.build(), changes: [block, block] }
  expect forecast(list, 4).chances == every_person.chances(list, 4)
}

test "agrees with floats on longer lists, for two years" (long: LongList, changes: SmallChanges) {
  set_time_limit(120s)
  for list in without_and_with(long.build(), changes) {
    figures = forecast(list, 24).chances
    for at, chance in floats.chances(list, 24) { expect floats.rounds_down_to(chance, figures[at]) }
  }
}

test "agrees with random runs of every person's choices, for each pair of promotions" {
  set_time_limit(120s)
  expect_random_runs_to_agree(twice_promoted(each(Passes.all), each(Passes.all)))
}

test "agrees with random runs when changes overlap two promotions" {
  set_time_limit(120s)
  surge: Map<Size, Odds> = Map.of_pairs([(0, odds_of([0, 50, 50])), (1, odds_of([0, 0, 60, 40]))])
  changes: List<Change> = [
    new_homes(5, 6, odds_of([10, 0, 40, 50])),
    freeze(-2, 5),
    Change { name: "Clearance", from: 3, arrivals: surge },
    Change { name: "Review", from: 4, until: 10, withdrawal: 5, decline: 60 },
    new_homes(6, 12, odds_of([70, 30])),
  ]

  passes = each(Passes.all)
  expect_random_runs_to_agree(HousingList { ..twice_promoted(passes, passes), changes })
}

// What can never hurt the household, or never matters.

test "a promotion never makes the chances worse" (small: SmallList, changes: SmallChanges) {
  for list in without_and_with(small.build(), changes) { expect_promotions_to_help(list, 8) }
}

test "a promotion never makes the chances worse on a longer list" {
  set_time_limit(120s)
  expect_promotions_to_help(twice_promoted(each(Passes.all), each(Passes.all)), 18)
}

test "extra homes never make the chances worse" (small: SmallList, changes: SmallChanges) {
  list = HousingList { ..small.build(), changes: changes.build() }
  with_all = forecast(list, 6)
  for at, change in list.changes {
    if change.extra_homes is none { continue }
    others = list.changes[..at] + list.changes[at + 1..]
    without = forecast(HousingList { ..list, changes: others }, 6)
    for month in 1..=6 { expect with_all.by_month(month) >= without.by_month(month) }
  }
}

test "a change alters no chance before it begins" (small: SmallList, changes: SmallChanges) {
  list = HousingList { ..small.build(), changes: changes.build() }
  changed = forecast(list, 5)
  for at, change in list.changes {
    others = list.changes[..at] + list.changes[at + 1..]
    without = forecast(HousingList { ..list, changes: others }, 5)
    for month in 1..change.from { expect changed.by_month(month) == without.by_month(month) }
  }
}

test "a rush to join the household's band, or a lower one, changes nothing" (small: SmallList) {
  list = small.build()
  var bands = list.bands
  for edit band in bands[list.band..] { band.arrivals = Odds.always(1000) }
  expect forecast(HousingList { ..list, bands }, 8).chances == forecast(list, 8).chances
}
