// Reports on lists with promotions.
import server/scenarios { CommandResult, run_command }
import /src/entered { band, file_of, list_of, promotion }
import /src/housing { Passes }
import /src/main { with_tool }

const many_arrivals = `{"0": 40, "1": 40, "2": 20}`
const many_vacancies = `{"2": 20, "4": 40, "6": 30, "8": 10}`

test "each kind of promotion has its own chances, and says whom it passes" with scenarios {
  kinds: List<(Text, Passes)> = [
    ("Together", :nobody),
    ("Alone", :lower_bands),
    ("Keeps date", :lower_bands_and_newcomers),
  ]

  lists = file_of(
    kinds.map(
      ((name, passes)) => list_of(
        name,
        bands: [band("A", 1, `{"0": 50, "1": 50}`), band("B", 9)],
        own_band: "B",
        position: 3,
        vacancies: `{"1": 100}`,
        promotions: [promotion(1, "A", passes)],
      )
    )
  )

  stdout = """
    Chance of an offer by the end of each month, rounded down

    Month  Together   Alone  Keeps date
        1      0.0%    0.0%        0.0%
        2      0.0%   50.0%      100.0%
        3      0.0%  100.0%      100.0%
        4     50.0%  100.0%      100.0%
        5    100.0%  100.0%      100.0%

    Together
      Position 3 in band B, with 3 people ahead.
      Moves up to band A after 1 month, still behind those who were ahead.
      Plan for a wait of 4 to 5 months.
      The chance of an offer by the end of month 5 is 100%.
      The chance of one before month 4 is under 10%.

    Alone
      Position 3 in band B, with 3 people ahead.
      Moves up to band A after 1 month, to the back of that band.
      Plan for a wait of 2 to 3 months.
      The chance of an offer by the end of month 3 is 100%.
      The chance of one before month 2 is under 10%.

    Keeps date
      Position 3 in band B, with 3 people ahead.
      Moves up to band A after 1 month, ahead of those who join it after today.
      Plan for a wait of 2 months.
      The chance of an offer by the end of month 2 is 100%.
      The chance of one before month 2 is under 10%.

    The lists compared

    List        Ahead today  90% chance by  Offer within 5 months
    Together              3  month 5                       100.0%
    Alone                 3  month 3                       100.0%
    Keeps date            3  month 2                       100.0%

    Quickest to reach 90% confidence: Keeps date.

    These chances are only as good as the odds entered. They aren't a promise.

    """

  with_tool(() => {
    expect run_command("- --months 5", input: lists) == CommandResult { stdout }
  })
}

test "a promotion that starts in the horizon's last month alters that month" with scenarios {
  arrivals = `{"0": 75, "1": 25}`
  list = list_of(
    "Town",
    bands: [band("A", 1, arrivals), band("B", 1, arrivals), band("C", 10)],
    own_band: "C",
    position: 2,
    vacancies: `{"0": 20, "1": 50, "2": 30}`,
    decline: 20,
    promotions: [promotion(3, "B", :lower_bands), promotion(4, "A", :lower_bands)],
  )

  stdout = """
    Chance of an offer by the end of each month, rounded down

    Month   Town
        1   1.1%
        2   7.9%
        3  22.4%
        4  52.7%

    Town
      Position 2 in band C, with 3 people ahead.
      Moves up to band B after 3 months, to the back of that band.
      Moves up to band A after 4 months, to the back of that band.
      No date can be given with 90% confidence.
      The chance of an offer within 4 months is 52.7%.

    These chances are only as good as the odds entered. They aren't a promise.

    """

  with_tool(() => {
    expect run_command("- --months 4", input: file_of([list])) == CommandResult { stdout }
  })
}

test "promotions after five and ten years don't hold up a five-year report" with scenarios {
  list = list_of(
    "Town",
    bands: ["A", "B"].map(name => band(name, 150, many_arrivals)) + [band("C", 250)],
    own_band: "C",
    position: 200,
    vacancies: many_vacancies,
    withdrawal: 1.5,
    decline: 20,
    promotions: [promotion(60, "B", :lower_bands), promotion(120, "A", :lower_bands)],
  )

  rows = List.filled_by(60, at => "{at + 1}".pad_start(5) + "  0.0%")
  stdout = """
    Chance of an offer by the end of each month, rounded down

    Month  Town
    {rows.join("\n")}

    Town
      Position 200 in band C, with 499 people ahead.
      Moves up to band B after 60 months, to the back of that band.
      Moves up to band A after 120 months, to the back of that band.
      No date can be given with 90% confidence.
      The chance of an offer within 60 months is under 0.1%.

    These chances are only as good as the odds entered. They aren't a promise.

    """

  with_tool(() => {
    expect run_command("-", input: file_of([list])) == CommandResult { stdout }
  })
}

test "yearly promotions don't hold up a report on the first year" with scenarios {
  estate = `{"name": "New estate", "from": 10, "until": 12, "extra_homes": {"140": 40, "160": 60}}`
  list = list_of(
    "Town",
    bands: ["A", "B", "C"].map(name => band(name, 125, many_arrivals)) + [band("D", 175)],
    own_band: "D",
    position: 125,
    vacancies: many_vacancies,
    withdrawal: 1.5,
    decline: 20,
    promotions: [
      promotion(12, "C", :lower_bands),
      promotion(24, "B", :lower_bands),
      promotion(36, "A", :lower_bands),
    ],
    changes: estate,
  )

  rows = List.filled_by(11, at => "{at + 1}".pad_start(5) + "   0.0%")
  stdout = """
    Chance of an offer by the end of each month, rounded down

    Month   Town
    {rows.join("\n")}
       12  99.8%

    Town
      Position 125 in band D, with 499 people ahead.
      Moves up to band C after 12 months, to the back of that band.
      Moves up to band B after 24 months, to the back of that band.
      Moves up to band A after 36 months, to the back of that band.
      Allows for New estate from month 10 to month 12.
      Plan for a wait of 12 months, though it could be longer.
      The chance of an offer by the end of month 12 is 99.8%.
      The chance of one before month 12 is under 10%.

    These chances are only as good as the odds entered. They aren't a promise.

    """

  with_tool(() => {
    expect run_command("- --months 12", input: file_of([list])) == CommandResult { stdout }
  })
}
