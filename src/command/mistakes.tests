// Files that are refused for a mistake, or for being over a limit.
import server/scenarios { CommandResult, run_command }
import /src/entered { band, file_of, list_of, promotion }
import /src/main { with_tool }

test "a mistake in the file exits with 1" with scenarios {
  lists = file_of([list_of("Town", vacancies: `{"0": 0.5, "1": 0.5}`)])
  with_tool(() => {
    expect run_command("-", input: lists) == CommandResult {
      exit_code: 1,
      stderr: "waitodds: lists[0].vacancies: the percentages add up to 1, not 100\n",
    }
  })
}

test "a mistake in a change gets only its place and what's wrong" with scenarios {
  clash = `
    {"name": "Slowdown", "from": 70, "vacancies": {"0": 90, "1": 10}},
    {"name": "Review", "from": 70, "withdrawal_percent": 5},
    {"name": "Freeze", "from": 1, "until": 70, "vacancies": {"0": 100}}
    `

  too_many = `
    {"name": "Mill Lane", "from": "2026-05", "until": "2026-05",
    "extra_homes": {"12": 100, "10001": 0}}
    `

  endless = `{"name": "Mill Lane", "from": 2, "extra_homes": {"12": 100}}`
  dated = `{"name": "Freeze", "from": 1, "until": "2027-06", "vacancies": {"0": 100}}`
  south = list_of("South", changes: dated)
  (options, lists, message) = each(
    (
      "-m 3",
      file_of([list_of("North", changes: clash)]),
      `lists[0].changes[2]: "Slowdown" and "Freeze" both replace vacancies in the same month`,
    ),
    (
      "-m 3",
      file_of([list_of("North", changes: endless)]),
      "lists[0].changes[0].until: is needed for extra_homes. For one month, it's the same as from",
    ),
    (
      "-m 3",
      file_of([list_of("North"), south]),
      "lists[1].changes[0].until: is a date, so --start is needed to say which is month 1",
    ),
    (
      "-m 3 --start 2027-02",
      file_of([list_of("North", changes: too_many)]),
      "lists[0].changes[0].extra_homes: has a count of 10001, but the limit is 10,000",
    ),
  )

  with_tool(() => {
    expect run_command("- {options}", input: lists)
      == CommandResult { exit_code: 1, stderr: "waitodds: {message}\n" }
  })
}

test "a promotion after the horizon is still checked for mistakes" with scenarios {
  list = list_of(
    "Town",
    bands: [band("A", 1), band("B", 1), band("C", 51)],
    own_band: "C",
    promotions: [promotion(60, "A", :lower_bands), promotion(120, "B", :lower_bands)],
  )

  problem = "each has to be to a more urgent band, and later than the one before"
  with_tool(() => {
    expect run_command("- --months 12", input: file_of([list]))
      == CommandResult { exit_code: 1, stderr: "waitodds: lists[0].promotions: {problem}\n" }
  })
}

test "a file with a number over a limit gets only its place and the limit" with scenarios {
  north = list_of("North", [band("A", 5)], "A", 1)
  city = list_of("City", [band("A", 60_000), band("B", 50_000)], "B", 40_002)
  surge = band("A", 2, arrivals: `{"0": 70, "1": 25, "2000000": 5}`)
  (lists, message) = each(
    (
      file_of([north, city]),
      "lists[1]: has 100,001 people ahead of the household, but the limit is 100,000",
    ),
    (
      file_of([list_of("Town", [surge, band("B", 20)], "B", 12)]),
      "lists[0].bands[0].arrivals: has a count of 2000000, but the limit is 10,000",
    ),
    (
      file_of([list_of("Town", [band("A", 5)], "A", 1, `{"0": 50, "1": 50, "10001": 0}`)]),
      "lists[0].vacancies: has a count of 10001, but the limit is 10,000",
    ),
  )

  with_tool(() => {
    expect run_command("-", input: lists)
      == CommandResult { exit_code: 1, stderr: "waitodds: {message}\n" }
  })
}

test "a later list's mistake is reported before an earlier list's limit" with scenarios {
  lists = file_of([
    list_of("North", vacancies: `{"0": 50, "10001": 50}`),
    list_of("South", vacancies: `{"0": 50, "1": 49}`),
  ])

  stderr = "waitodds: lists[1].vacancies: the percentages add up to 99, not 100\n"
  with_tool(() => {
    expect run_command("-", input: lists) == CommandResult { exit_code: 1, stderr }
  })
}

test "a change's count that's too high to read is told the limit" with scenarios {
  list = list_of(
    "Town",
    bands: [band("A", 1, `{"0": 50, "1": 50}`), band("B", 9)],
    own_band: "B",
    position: 3,
    vacancies: `{"1": 100}`,
    promotions: [promotion(1, "A", :nobody)],
    changes: `{"name": "Surge", "from": 1, "arrivals": {"A": {"0": 100, "4294967296": 0}}}`,
  )

  message = "lists[0].changes[0].arrivals.A: has a count of 4294967296, but the limit is 10,000"
  with_tool(() => {
    expect run_command("-", input: file_of([list]))
      == CommandResult { exit_code: 1, stderr: "waitodds: {message}\n" }
  })
}

test "a list at the limit is forecast, however many are behind the household" with scenarios {
  own_band = band("B", 4_000_000_000, arrivals: `{"50000": 100}`)
  city = list_of("City", [band("A", 60_000), own_band], "B", 40_001)
  stdout = """
    Chance of an offer by the end of each month, rounded down

    Month  City
        1  0.0%

    City
      Position 40001 in band B, with 100,000 people ahead.
      No date can be given with 90% confidence.
      The chance of an offer within 1 month is under 0.1%.

    These chances are only as good as the odds entered. They aren't a promise.

    """

  with_tool(() => {
    expect run_command("- -m 1", input: file_of([city])) == CommandResult { stdout }
  })
}
