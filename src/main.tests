import server/scenarios { CommandResult, run_command }
import ./entered { band, change, file_of, list_of, promotion }
import ./housing { Passes }

// Second in the queue, with an even chance of a home each month.
const town: Text = file_of([list_of("Town", [band("B", 9)], "B", 2)])

fn with_tool(scene: fn()) {
  scenarios.run(main, autostart: false, files: [("town.json", town)], scene)
}

test "prints the chances and a range" with scenarios {
  stdout = """
    Chance of an offer by the end of each month, rounded down

    Month   Town
        1   0.0%
        2  25.0%
        3  50.0%
        4  68.7%

    Town
      Position 2 in band B, with 1 person ahead.
      Plan for a wait of 2 to 4 months, though it could be longer.
      The chance of an offer by the end of month 4 is 68.7%.
      The chance of one before month 2 is under 10%.

    These chances are only as good as the odds entered. They aren't a promise.

    """

  with_tool(() => {
    expect run_command("town.json --months 4 --confidence 60") == CommandResult { stdout }
    expect run_command("- -m 4 -c 68.7", input: town) == CommandResult { stdout }
  })
}

test "with a start, the months have dates" with scenarios {
  with_tool(() => {
    stdout = run_command("town.json -m 4 -c 50 --start 2027-11").stdout
    expect stdout.contains("\n1 (Nov 2027)   0.0%\n")
    expect stdout.contains("by the end of month 3 (Jan 2028) is 50%.")
    expect stdout.contains("before month 2 (Dec 2027) is under 10%.")
  })
}

test "the comparison gives the first month that reaches the confidence, or no date" with scenarios {
  north = list_of("North", [band("A", 5)], "A", 1)
  south = list_of("South", [band("A", 5)], "A", 1, `{"0": 90, "1": 10}`)
  stdout = """
    Chance of an offer by the end of each month, rounded down

           Month  North  South
    1 (Feb 2027)  50.0%  10.0%
    2 (Mar 2027)  75.0%  19.0%
    3 (Apr 2027)  87.5%  27.1%
    4 (May 2027)  93.7%  34.3%

    North
      Position 1 in band A, with 0 people ahead.
      Plan for a wait of 1 to 4 months, though it could be longer.
      The chance of an offer by the end of month 4 (May 2027) is 93.7%.

    South
      Position 1 in band A, with 0 people ahead.
      No date can be given with 90% confidence.
      The chance of an offer within 4 months is 34.3%.

    The lists compared

    List   Ahead today  90% chance by       Offer within 4 months
    North            0  month 4 (May 2027)                  93.7%
    South            0  no date                             34.3%

    Quickest to reach 90% confidence: North.

    These chances are only as good as the odds entered. They aren't a promise.

    """

  with_tool(() => {
    expect run_command("- -m 4 --start 2027-02", input: file_of([north, south]))
      == CommandResult { stdout }
  })
}

test "the comparison's date column is headed by the confidence that was asked for" with scenarios {
  east = list_of("East", [band("A", 5)], "A", 2)
  north = list_of("North", [band("A", 5)], "A", 1)
  stdout = """
    Chance of an offer by the end of each month, rounded down

    Month   East  North
        1   0.0%  50.0%
        2  25.0%  75.0%
        3  50.0%  87.5%
        4  68.7%  93.7%

    East
      Position 2 in band A, with 1 person ahead.
      Plan for a wait of 2 to 3 months, though it could be longer.
      The chance of an offer by the end of month 3 is 50%.
      The chance of one before month 2 is under 10%.

    North
      Position 1 in band A, with 0 people ahead.
      Plan for a wait of 1 month, though it could be longer.
      The chance of an offer by the end of month 1 is 50%.

    The lists compared

    List   Ahead today  50% chance by  Offer within 4 months
    East             1  month 3                        68.7%
    North            0  month 1                        93.7%

    Quickest to reach 50% confidence: North.

    These chances are only as good as the odds entered. They aren't a promise.

    """

  with_tool(() => {
    expect run_command("- -m 4 -c 50", input: file_of([east, north])) == CommandResult { stdout }
  })
}

test "a mistake in the file exits with 1" with scenarios {
  lists = file_of([list_of("Town", vacancies: `{"0": 0.5, "1": 0.5}`)])
  with_tool(() => {
    expect run_command("-", input: lists) == CommandResult {
      exit_code: 1,
      stderr: "waitodds: lists[0].vacancies: the percentages add up to 1, not 100\n",
    }
  })
}

test "a file with a number over a limit gets only its place and the limit" with scenarios {
  north = list_of("North", [band("A", 5)], "A", 1)
  city = list_of("City", [band("A", 60_000), band("B", 50_000)], "B", 40_002)
  surge = band("A", 2, arrivals: `{"0": 70, "1": 25, "2000000": 5}`)
  (lists, message) = each(
    (
      file_of([north, city]),
      "lists[1]: has 100,001 people ahead of the household, but the limit is 100,000",
    ),
    (
      file_of([list_of("Town", [surge, band("B", 20)], "B", 12)]),
      "lists[0].bands[0].arrivals: has a count of 2000000, but the limit is 10,000",
    ),
    (
      file_of([list_of("Town", [band("A", 5)], "A", 1, `{"0": 50, "1": 50, "10001": 0}`)]),
      "lists[0].vacancies: has a count of 10001, but the limit is 10,000",
    ),
  )

  with_tool(() => {
    expect run_command("-", input: lists)
      == CommandResult { exit_code: 1, stderr: "waitodds: {message}\n" }
  })
}

test "a list at the limit is forecast, however many are behind the household" with scenarios {
  own_band = band("B", 4_000_000_000, arrivals: `{"50000": 100}`)
  city = list_of("City", [band("A", 60_000), own_band], "B", 40_001)
  stdout = """
    Chance of an offer by the end of each month, rounded down

    Month  City
        1  0.0%

    City
      Position 40001 in band B, with 100,000 people ahead.
      No date can be given with 90% confidence.
      The chance of an offer within 1 month is under 0.1%.

    These chances are only as good as the odds entered. They aren't a promise.

    """

  with_tool(() => {
    expect run_command("- -m 1", input: file_of([city])) == CommandResult { stdout }
  })
}

fn warning(name: Str) -> Text {
  "waitodds: {name} is a large list, so this may take minutes\n"
}

test "a high count gets a warning, and the usual report" with scenarios {
  block = list_of("Town", [band("A", 5)], "A", 3, `{"0": 50, "10000": 50}`)
  stdout = """
    Chance of an offer by the end of each month, rounded down

    Month   Town
        1  50.0%
        2  75.0%

    Town
      Position 3 in band A, with 2 people ahead.
      No date can be given with 90% confidence.
      The chance of an offer within 2 months is 75%.

    These chances are only as good as the odds entered. They aren't a promise.

    """

  with_tool(() => {
    expect run_command("- -m 2", input: file_of([block]))
      == CommandResult { stdout, stderr: warning("Town") }
  })
}

test "overtaking with 501 ahead gets a warning, and the usual report" with scenarios {
  promotions: List<Text> = [promotion(1, "A", :lower_bands)]
  borough = list_of("Borough", [band("A", 0), band("B", 900)], "B", 502, promotions: promotions)
  stdout = """
    Chance of an offer by the end of each month, rounded down

    Month  Borough
        1     0.0%
        2    50.0%
        3    75.0%

    Borough
      Position 502 in band B, with 501 people ahead.
      Moves up to band A after 1 month, to the back of that band.
      Plan for a wait of 2 to 3 months, though it could be longer.
      The chance of an offer by the end of month 3 is 75%.
      The chance of one before month 2 is under 10%.

    These chances are only as good as the odds entered. They aren't a promise.

    """

  with_tool(() => {
    expect run_command("- -m 3 -c 75", input: file_of([borough]))
      == CommandResult { stdout, stderr: warning("Borough") }
  })
}

// Returns what's on standard error after a file that has to be accepted.
fn warnings_for(lists: List<Text>) -> Text {
  result = run_command("- -m 1", input: file_of(lists))
  expect result.exit_code == 0
  result.stderr
}

test "over 500 ahead is large just when some promotion overtakes, even past the horizon"
    with scenarios {
  ahead = each(500, 501)
  first = each(Passes.all)
  second = each(Passes.all)
  bands: List<Text> = [band("A", 100), band("B", 200), band("C", 9000), band("D", 9000)]
  promotions: List<Text> = [promotion(6, "B", first), promotion(12, "A", second)]
  promoted = list_of("Town", bands, "C", ahead - 299, promotions: promotions)
  is_large = ahead == 501 and (first, second) != (:nobody, :nobody)
  with_tool(() => {
    expect warnings_for([promoted]) == if is_large { warning("Town") } else { "" }
    expect warnings_for([list_of("Town", bands, "C", ahead - 299)]) == ""
  })
}

test "a count over 500 is large, even at 0%, unless it's of arrivals behind" with scenarios {
  count = each(500, 501)
  place = each("vacancies", "A", "B", "C", "D")
  high = each("\{\"0\": 100, \"{count}\": 0}", "\{\"{count}\": 100}")
  bands = ["A", "B", "C", "D"].map(name => if name == place {
    band(name, 1, high)
  } else {
    band(name, 1)
  })

  list = list_of("Town", bands, "C", 1, if place == "vacancies" { high } else { `{"1": 100}` })
  is_large = count == 501 and place is "vacancies" | "A" | "B"
  with_tool(() => {
    expect warnings_for([list]) == if is_large { warning("Town") } else { "" }
  })
}

test "each large list is named once, as it was entered and in the file's order" with scenarios {
  name = each("Old Town", "St John's (Côte)", "x".repeat(2000))
  lists: List<Text> = [
    list_of("West", vacancies: `{"0": 50, "600": 50}`),
    list_of("North"),
    list_of(name, vacancies: `{"0": 50, "700": 50}`),
  ]

  with_tool(() => {
    expect warnings_for(lists) == warning("West") + warning(name)
  })
}

test "a file that's refused gets no warning" with scenarios {
  lists: List<Text> = [
    list_of("West", vacancies: `{"0": 50, "600": 50}`),
    list_of("North", vacancies: `{"0": 50, "10001": 50}`),
  ]

  stderr = "waitodds: lists[1].vacancies: has a count of 10001, but the limit is 10,000\n"
  with_tool(() => {
    expect run_command("-", input: file_of(lists)) == CommandResult { exit_code: 1, stderr }
  })
}

test "a missing file or a wrong option exits with 2" with scenarios {
  with_tool(() => {
    expect run_command("x")
      == CommandResult { exit_code: 2, stderr: "waitodds: \"x\": no such file or folder\n" }
    for option in [
      "-m 0",
      "-m 12001",
      "-m 9223372036854775807",
      "-c 0",
      "-c 100.1",
      "-c 99.95",
      "--start 2027-13",
      "--start 2027-01 -m 999999999",
      "--start 9999-12 -m 2",
    ] {
      result = run_command("town.json {option}")
      expect result.exit_code == 2 and result.stdout == ""
    }
  })
}

test "any horizon gets its whole table, or is refused" (months: Int) with scenarios {
  with_tool(() => {
    result = run_command("town.json --months={months}")
    if 1 <= months <= 12_000 {
      expect result.exit_code == 0 and result.stdout.count("%\n") == months
    } else {
      expect result.exit_code == 2 and result.stdout == ""
    }
  })
}

test "the longest horizon is a thousand years" with scenarios {
  with_tool(() => {
    expect run_command("town.json -m 12000").stdout.contains("\n12000  99.9%\n")
  })
}

const example: [u8] = embed "../examples/two-lists.json"

test "each of several lists is reported with its own chances, as README.md shows" with scenarios {
  ending = """
    36 (Jan 2030)      99.8%     64.0%

    Riverside
      Position 12 in band C, with 19 people ahead.
      Moves up to band B after 12 months, to the back of that band.
      Plan for a wait of 13 to 24 months, though it could be longer.
      The chance of an offer by the end of month 24 (Jan 2029) is 90.1%.
      The chance of one before month 13 (Feb 2028) is under 10%.

    Old Town
      Position 3 in band General, with 3 people ahead.
      No date can be given with 90% confidence.
      The chance of an offer within 36 months is 64%.

    The lists compared

    List       Ahead today  90% chance by        Offer within 36 months
    Riverside           19  month 24 (Jan 2029)                   99.8%
    Old Town             3  no date                               64.0%

    Quickest to reach 90% confidence: Riverside.
    In some months the chance is better on Old Town, as the first table shows.

    These chances are only as good as the odds entered. They aren't a promise.

    """

  with_tool(() => {
    stdout = run_command("- --months 36 --start 2027-02", input: example).stdout
    expect stdout.ends_with(ending)
  })
}

test "the tables, ranges and verdict allow for a freeze and a new block" with scenarios {
  freeze = `{"name": "Freeze", "from": 2, "until": 3, "vacancies": {"0": 100}}`
  block = `{"name": "Mill Lane", "from": 4, "until": 4, "extra_homes": {"4": 100}}`
  north = list_of("North", [band("A", 9)], "A", 1, changes: freeze)
  south = list_of("South", [band("A", 9)], "A", 4, `{"0": 100}`, changes: block)
  stdout = """
    Chance of an offer by the end of each month, rounded down

    Month  North   South
        1  50.0%    0.0%
        2  50.0%    0.0%
        3  50.0%    0.0%
        4  75.0%  100.0%
        5  87.5%  100.0%
        6  93.7%  100.0%

    North
      Position 1 in band A, with 0 people ahead.
      Allows for Freeze from month 2 to month 3.
      Plan for a wait of 1 to 6 months, though it could be longer.
      The chance of an offer by the end of month 6 is 93.7%.

    South
      Position 4 in band A, with 3 people ahead.
      Allows for Mill Lane in month 4.
      Plan for a wait of 4 months.
      The chance of an offer by the end of month 4 is 100%.
      The chance of one before month 4 is under 10%.

    The lists compared

    List   Ahead today  90% chance by  Offer within 6 months
    North            0  month 6                        93.7%
    South            3  month 4                       100.0%

    Quickest to reach 90% confidence: South.
    In some months the chance is better on North, as the first table shows.

    These chances are only as good as the odds entered. They aren't a promise.

    """

  with_tool(() => {
    expect run_command("- -m 6", input: file_of([north, south])) == CommandResult { stdout }
  })
}

test "changes may have dates, be in any order, and be over or far off" with scenarios {
  changes = `
    {"name": "Phase two", "from": "2027-12", "until": "2028-01", "extra_homes": {"501": 100}},
    {"name": "Freeze", "from": "2026-11", "until": "2027-03", "vacancies": {"0": 100}},
    {"name": "Roof works", "from": "2026-06", "until": "2026-10", "vacancies": {"0": 100}},
    {"name": "Mill Lane", "from": "2027-03", "until": 2, "extra_homes": {"0": 50, "2": 50}},
    {"name": "Buybacks", "from": 2, "until": "2027-04", "extra_homes": {"0": 80, "1": 20}}
    `

  list = list_of("Town", [band("A", 9)], "A", 3, `{"1": 100}`, changes: changes)
  stdout = """
    Chance of an offer by the end of each month, rounded down

           Month    Town
    1 (Feb 2027)    0.0%
    2 (Mar 2027)   10.0%
    3 (Apr 2027)   52.0%
    4 (May 2027)   68.0%
    5 (Jun 2027)  100.0%

    Town
      Position 3 in band A, with 2 people ahead.
      Leaves out Phase two, which starts after month 5 (Jun 2027).
      Allows for Freeze from month 1 (Feb 2027) to month 2 (Mar 2027).
      Leaves out Roof works, which is over.
      Allows for Mill Lane in month 2 (Mar 2027).
      Allows for Buybacks from month 2 (Mar 2027) to month 3 (Apr 2027).
      Plan for a wait of 2 to 5 months.
      The chance of an offer by the end of month 5 (Jun 2027) is 100%.
      The chance of one before month 2 (Mar 2027) is under 10%.

    These chances are only as good as the odds entered. They aren't a promise.

    """

  with_tool(() => {
    expect run_command("- -m 5 --start 2027-02", input: file_of([list]))
      == CommandResult { stdout, stderr: warning("Town") }
  })
}

test "changed arrivals go ahead only while their band is above the household's" with scenarios {
  changes = `
    {"name": "Clearance", "from": 1, "arrivals": {"B": {"1": 50, "2": 50}, "C": {"20000": 100}}},
    {"name": "Flood", "from": 3, "until": 3, "arrivals": {"A": {"0": 75, "1": 25}}}
    `

  bands: List<Text> = [band("A", 0), band("B", 0), band("C", 5)]
  promotions: List<Text> = [promotion(2, "B", :lower_bands)]
  east = list_of("East", bands, "C", 1, `{"1": 100}`, promotions: promotions, changes: changes)
  stdout = """
    Chance of an offer by the end of each month, rounded down

    Month    East
        1    0.0%
        2    0.0%
        3   18.7%
        4   62.5%
        5   93.7%
        6  100.0%

    East
      Position 1 in band C, with 0 people ahead.
      Moves up to band B after 2 months, to the back of that band.
      Allows for Clearance from month 1 to month 6.
      Allows for Flood in month 3.
      Plan for a wait of 3 to 6 months.
      The chance of an offer by the end of month 6 is 100%.
      The chance of one before month 3 is under 10%.

    These chances are only as good as the odds entered. They aren't a promise.

    """

  with_tool(() => {
    expect run_command("- -m 6 -c 100", input: file_of([east])) == CommandResult { stdout }
  })
}

test "a change may replace the chance of a withdrawal or a decline" with scenarios {
  changes = `
    {"name": "Handover", "from": 1, "until": 1, "vacancies": {"0": 100}},
    {"name": "Annual review", "from": 1, "until": 1, "withdrawal_percent": 40},
    {"name": "Hard to let", "from": 2, "until": 99, "decline_percent": 50}
    `

  west = list_of("West", [band("A", 9)], "A", 2, `{"1": 100}`, changes: changes)
  stdout = """
    Chance of an offer by the end of each month, rounded down

    Month    West
        1    0.0%
        2   70.0%
        3  100.0%

    West
      Position 2 in band A, with 1 person ahead.
      Allows for Handover in month 1.
      Allows for Annual review in month 1.
      Allows for Hard to let from month 2 to month 3.
      Plan for a wait of 2 months, though it could be longer.
      The chance of an offer by the end of month 2 is 70%.
      The chance of one before month 2 is under 10%.

    These chances are only as good as the odds entered. They aren't a promise.

    """

  with_tool(() => {
    expect run_command("- -m 3 -c 70", input: file_of([west])) == CommandResult { stdout }
  })
}

test "a mistake in a change gets only its place and what's wrong" with scenarios {
  clash = `
    {"name": "Slowdown", "from": 70, "vacancies": {"0": 90, "1": 10}},
    {"name": "Review", "from": 70, "withdrawal_percent": 5},
    {"name": "Freeze", "from": 1, "until": 70, "vacancies": {"0": 100}}
    `

  too_many = `
    {"name": "Mill Lane", "from": "2026-05", "until": "2026-05",
    "extra_homes": {"12": 100, "10001": 0}}
    `

  endless = `{"name": "Mill Lane", "from": 2, "extra_homes": {"12": 100}}`
  dated = `{"name": "Freeze", "from": 1, "until": "2027-06", "vacancies": {"0": 100}}`
  south = list_of("South", changes: dated)
  (options, lists, message) = each(
    (
      "-m 3",
      file_of([list_of("North", changes: clash)]),
      `lists[0].changes[2]: "Slowdown" and "Freeze" both replace vacancies in the same month`,
    ),
    (
      "-m 3",
      file_of([list_of("North", changes: endless)]),
      "lists[0].changes[0].until: is needed for extra_homes. For one month, it's the same as from",
    ),
    (
      "-m 3",
      file_of([list_of("North"), south]),
      "lists[1].changes[0].until: is a date, so --start is needed to say which is month 1",
    ),
    (
      "-m 3 --start 2027-02",
      file_of([list_of("North", changes: too_many)]),
      "lists[0].changes[0].extra_homes: has a count of 10001, but the limit is 10,000",
    ),
  )

  with_tool(() => {
    expect run_command("- {options}", input: lists)
      == CommandResult { exit_code: 1, stderr: "waitodds: {message}\n" }
  })
}

test "six months without lettings take Riverside from 90.1% to 55.5%" with scenarios {
  freeze = `"changes": [{"name": "Freeze", "from": 1, "until": 6, "vacancies": {"0": 100}}]`
  frozen = example.replace(`"position": 12,`, `"position": 12, ` + "{freeze},")
  with_tool(() => {
    expect run_command("- -m 24", input: example).stdout.contains("\n   24      90.1% ")
    expect run_command("- -m 24", input: frozen).stdout.contains("\n   24      55.5% ")
  })
}

const changes_example: [u8] = embed "../examples/changes.json"

test "a list's changes are in its summary, as README.md shows" with scenarios {
  summary = """
    Riverside
      Position 12 in band C, with 19 people ahead.
      Moves up to band B after 12 months, to the back of that band.
      Allows for Freeze from month 1 (Feb 2027) to month 6 (Jul 2027).
      Allows for Mill Lane in month 10 (Nov 2027).
      Allows for Clearance from month 13 (Feb 2028) to month 36 (Jan 2030).
      Leaves out Roof works, which is over.
      No date can be given with 90% confidence.
      The chance of an offer within 36 months is 47.6%.
    """

  with_tool(() => {
    stdout = run_command("- --months 36 --start 2027-02", input: changes_example).stdout
    expect stdout.contains("\n\n{summary}\n\n")
  })
}

test "--even-chance ends a summary with the first month that reaches 50%" with scenarios {
  lists = file_of([list_of("Town", vacancies: `{"0": 80, "1": 20}`)])
  stdout = """
    Chance of an offer by the end of each month, rounded down

    Month   Town
        1  20.0%
        2  36.0%
        3  48.8%
        4  59.0%
        5  67.2%
        6  73.7%
        7  79.0%
        8  83.2%
        9  86.5%
       10  89.2%
       11  91.4%
       12  93.1%

    Town
      Position 1 in band General, with 0 people ahead.
      Plan for a wait of 1 to 11 months, though it could be longer.
      The chance of an offer by the end of month 11 is 91.4%.
      There's an even chance or better by the end of month 4.

    These chances are only as good as the odds entered. They aren't a promise.

    """

  with_tool(() => {
    expect run_command("- --months 12 --even-chance", input: lists) == CommandResult { stdout }
  })
}

test "the even-chance line is given even if the summary has named its month" with scenarios {
  lists = file_of([list_of("Town", vacancies: `{"0": 70, "1": 30}`)])
  stdout = """
    Chance of an offer by the end of each month, rounded down

    Month   Town
        1  30.0%
        2  51.0%
        3  65.7%

    Town
      Position 1 in band General, with 0 people ahead.
      Plan for a wait of 1 to 2 months, though it could be longer.
      The chance of an offer by the end of month 2 is 51%.
      There's an even chance or better by the end of month 2.

    These chances are only as good as the odds entered. They aren't a promise.

    """

  with_tool(() => {
    expect run_command("- --months 3 --confidence 50 --even-chance", input: lists)
      == CommandResult { stdout }
  })
}

test "a list that reaches 50% but not the confidence gets no even-chance month" with scenarios {
  with_tool(() => {
    result = run_command("town.json -m 4 --even-chance")
    expect result.stdout.contains("\n  The chance of an offer within 4 months is 68.7%.\n\n")
    expect result == run_command("town.json -m 4")
  })
}

test "--even-chance is in the help, and takes no value" with scenarios {
  with_tool(() => {
    expect run_command("--help").stdout.contains("\n  --even-chance  ")
    result = run_command("town.json --even-chance=50")
    expect result.exit_code == 2 and result.stdout == ""
  })
}

test "exactly 50% is an even chance, and 49.9999% isn't" with scenarios {
  half = list_of("Half", vacancies: `{"0": 50, "1": 50}`)
  just_under = list_of("Just under", vacancies: `{"0": 50.0001, "1": 49.9999}`)
  stdout = """
    Chance of an offer by the end of each month, rounded down

    Month   Half  Just under
        1  50.0%       49.9%
        2  75.0%       74.9%
        3  87.5%       87.4%
        4  93.7%       93.7%

    Half
      Position 1 in band General, with 0 people ahead.
      Plan for a wait of 1 to 4 months, though it could be longer.
      The chance of an offer by the end of month 4 is 93.7%.
      There's an even chance or better by the end of month 1.

    Just under
      Position 1 in band General, with 0 people ahead.
      Plan for a wait of 1 to 4 months, though it could be longer.
      The chance of an offer by the end of month 4 is 93.7%.
      There's an even chance or better by the end of month 2.

    The lists compared

    List        Ahead today  Even chance by  90% chance by  Offer within 4 months
    Half                  0  month 1         month 4                        93.7%
    Just under            0  month 2         month 4                        93.7%

    Quickest to reach 90% confidence: Half and Just under.

    These chances are only as good as the odds entered. They aren't a promise.

    """

  with_tool(() => {
    expect run_command("- --months 4 --even-chance", input: file_of([half, just_under]))
      == CommandResult { stdout }
  })
}

fn three_lists() -> Text {
  file_of([
    list_of("Town", vacancies: `{"0": 60, "1": 40}`),
    list_of("Steady", position: 4, vacancies: `{"1": 100}`),
    list_of("Village", vacancies: `{"0": 95, "1": 5}`),
  ])
}

test "the comparison gains each list's even-chance month, or no date" with scenarios {
  stdout = """
    Chance of an offer by the end of each month, rounded down

           Month   Town  Steady  Village
    1 (Nov 2027)  40.0%    0.0%     5.0%
    2 (Dec 2027)  64.0%    0.0%     9.7%
    3 (Jan 2028)  78.4%    0.0%    14.2%
    4 (Feb 2028)  87.0%  100.0%    18.5%
    5 (Mar 2028)  92.2%  100.0%    22.6%
    6 (Apr 2028)  95.3%  100.0%    26.4%

    Town
      Position 1 in band General, with 0 people ahead.
      Plan for a wait of 1 to 5 months, though it could be longer.
      The chance of an offer by the end of month 5 (Mar 2028) is 92.2%.
      There's an even chance or better by the end of month 2 (Dec 2027).

    Steady
      Position 4 in band General, with 3 people ahead.
      Plan for a wait of 4 months.
      The chance of an offer by the end of month 4 (Feb 2028) is 100%.
      The chance of one before month 4 (Feb 2028) is under 10%.
      There's an even chance or better by the end of month 4 (Feb 2028).

    Village
      Position 1 in band General, with 0 people ahead.
      No date can be given with 90% confidence.
      The chance of an offer within 6 months is 26.4%.

    The lists compared

    List     Ahead today  Even chance by      90% chance by       Offer within 6 months
    Town               0  month 2 (Dec 2027)  month 5 (Mar 2028)                  95.3%
    Steady             3  month 4 (Feb 2028)  month 4 (Feb 2028)                 100.0%
    Village            0  no date             no date                             26.4%

    Quickest to reach 90% confidence: Steady.
    In some months the chance is better on Town and Village, as the first table shows.

    These chances are only as good as the odds entered. They aren't a promise.

    """

  with_tool(() => {
    expect run_command("- --months 6 --start 2027-11 --even-chance", input: three_lists())
      == CommandResult { stdout }
  })
}

test "without --even-chance, a report has no even-chance line or column" with scenarios {
  stdout = """
    Chance of an offer by the end of each month, rounded down

           Month   Town  Steady  Village
    1 (Nov 2027)  40.0%    0.0%     5.0%
    2 (Dec 2027)  64.0%    0.0%     9.7%
    3 (Jan 2028)  78.4%    0.0%    14.2%
    4 (Feb 2028)  87.0%  100.0%    18.5%
    5 (Mar 2028)  92.2%  100.0%    22.6%
    6 (Apr 2028)  95.3%  100.0%    26.4%

    Town
      Position 1 in band General, with 0 people ahead.
      Plan for a wait of 1 to 5 months, though it could be longer.
      The chance of an offer by the end of month 5 (Mar 2028) is 92.2%.

    Steady
      Position 4 in band General, with 3 people ahead.
      Plan for a wait of 4 months.
      The chance of an offer by the end of month 4 (Feb 2028) is 100%.
      The chance of one before month 4 (Feb 2028) is under 10%.

    Village
      Position 1 in band General, with 0 people ahead.
      No date can be given with 90% confidence.
      The chance of an offer within 6 months is 26.4%.

    The lists compared

    List     Ahead today  90% chance by       Offer within 6 months
    Town               0  month 5 (Mar 2028)                  95.3%
    Steady             3  month 4 (Feb 2028)                 100.0%
    Village            0  no date                             26.4%

    Quickest to reach 90% confidence: Steady.
    In some months the chance is better on Town and Village, as the first table shows.

    These chances are only as good as the odds entered. They aren't a promise.

    """

  with_tool(() => {
    expect run_command("- --months 6 --start 2027-11", input: three_lists())
      == CommandResult { stdout }
  })
}

test "with a low confidence, the even-chance month may be after the range" with scenarios {
  lists = file_of([
    list_of("Town", vacancies: `{"0": 70, "1": 30}`),
    list_of("Village", vacancies: `{"0": 90, "1": 10}`),
  ])
  stdout = """
    Chance of an offer by the end of each month, rounded down

    Month   Town  Village
        1  30.0%    10.0%
        2  51.0%    19.0%
        3  65.7%    27.1%
        4  75.9%    34.3%

    Town
      Position 1 in band General, with 0 people ahead.
      With luck the wait is 1 month, but it's likely to be longer.
      The chance of an offer by the end of month 1 is 30%.
      There's an even chance or better by the end of month 2.

    Village
      Position 1 in band General, with 0 people ahead.
      With luck the wait is 1 to 3 months, but it's likely to be longer.
      The chance of an offer by the end of month 3 is 27.1%.

    The lists compared

    List     Ahead today  Even chance by  25% chance by  Offer within 4 months
    Town               0  month 2         month 1                        75.9%
    Village            0  no date         month 3                        34.3%

    Quickest to reach 25% confidence: Town.

    These chances are only as good as the odds entered. They aren't a promise.

    """

  with_tool(() => {
    expect run_command("- --months 4 --confidence 25 --even-chance", input: lists)
      == CommandResult { stdout }
  })
}

test "the even-chance month allows for changes and promotions" with scenarios {
  changes = `
    {"name": "Freeze", "from": 1, "until": 2, "vacancies": {"0": 100}},
    {"name": "Mill Lane", "from": "2027-05", "until": "2027-05", "extra_homes": {"0": 50, "4": 50}}
    `

  changed = list_of("Town", vacancies: `{"0": 70, "1": 30}`, changes: changes)
  bands: List<Text> = [band("A", 0), band("B", 9)]
  promotions: List<Text> = [promotion(2, "A", :lower_bands)]
  promoted = list_of("Harbour", bands, "B", 9, `{"0": 40, "1": 60}`, promotions: promotions)
  stdout = """
    Chance of an offer by the end of each month, rounded down

           Month   Town  Harbour
    1 (Feb 2027)   0.0%     0.0%
    2 (Mar 2027)   0.0%     0.0%
    3 (Apr 2027)  30.0%    60.0%
    4 (May 2027)  75.5%    84.0%
    5 (Jun 2027)  82.8%    93.6%
    6 (Jul 2027)  87.9%    97.4%
    7 (Aug 2027)  91.5%    98.9%
    8 (Sep 2027)  94.1%    99.5%

    Town
      Position 1 in band General, with 0 people ahead.
      Allows for Freeze from month 1 (Feb 2027) to month 2 (Mar 2027).
      Allows for Mill Lane in month 4 (May 2027).
      Plan for a wait of 3 to 7 months, though it could be longer.
      The chance of an offer by the end of month 7 (Aug 2027) is 91.5%.
      The chance of one before month 3 (Apr 2027) is under 10%.
      There's an even chance or better by the end of month 4 (May 2027).

    Harbour
      Position 9 in band B, with 8 people ahead.
      Moves up to band A after 2 months, to the back of that band.
      Plan for a wait of 3 to 5 months, though it could be longer.
      The chance of an offer by the end of month 5 (Jun 2027) is 93.6%.
      The chance of one before month 3 (Apr 2027) is under 10%.
      There's an even chance or better by the end of month 3 (Apr 2027).

    The lists compared

    List     Ahead today  Even chance by      90% chance by       Offer within 8 months
    Town               0  month 4 (May 2027)  month 7 (Aug 2027)                  94.1%
    Harbour            8  month 3 (Apr 2027)  month 5 (Jun 2027)                  99.5%

    Quickest to reach 90% confidence: Harbour.

    These chances are only as good as the odds entered. They aren't a promise.

    """

  with_tool(() => {
    expect run_command("- --months 8 --start 2027-02 --even-chance", input: file_of([
      changed,
      promoted,
    ])) == CommandResult { stdout }
  })
}

test "Riverside has an even chance by month 18, and Old Town no date, as README.md shows"
    with scenarios {
  middle = """
      There's an even chance or better by the end of month 18 (Jul 2028).

    Old Town
      Position 3 in band General, with 3 people ahead.
      No date can be given with 90% confidence.
      The chance of an offer within 36 months is 64%.

    The lists compared

    List       Ahead today  Even chance by       90% chance by        Offer within 36 months
    Riverside           19  month 18 (Jul 2028)  month 24 (Jan 2029)                   99.8%
    Old Town             3  reached, no date     no date                               64.0%
    """

  with_tool(() => {
    stdout = run_command("- --months 36 --start 2027-02 --even-chance", input: example).stdout
    expect stdout.contains("\n{middle}\n\n")
  })
}

const many_arrivals = `{"0": 40, "1": 40, "2": 20}`
const many_vacancies = `{"2": 20, "4": 40, "6": 30, "8": 10}`

test "promotions after five and ten years don't hold up a five-year report" with scenarios {
  list = list_of(
    "Town",
    bands: ["A", "B"].map(name => band(name, 150, many_arrivals)) + [band("C", 250)],
    own_band: "C",
    position: 200,
    vacancies: many_vacancies,
    withdrawal: 1.5,
    decline: 20,
    promotions: [promotion(60, "B", :lower_bands), promotion(120, "A", :lower_bands)],
  )

  rows = List.filled_by(60, at => "{at + 1}".pad_start(5) + "  0.0%")
  stdout = """
    Chance of an offer by the end of each month, rounded down

    Month  Town
    {rows.join("\n")}

    Town
      Position 200 in band C, with 499 people ahead.
      Moves up to band B after 60 months, to the back of that band.
      Moves up to band A after 120 months, to the back of that band.
      No date can be given with 90% confidence.
      The chance of an offer within 60 months is under 0.1%.

    These chances are only as good as the odds entered. They aren't a promise.

    """

  with_tool(() => {
    expect run_command("-", input: file_of([list])) == CommandResult { stdout }
  })
}

test "yearly promotions don't hold up a report on the first year" with scenarios {
  estate = `{"name": "New estate", "from": 10, "until": 12, "extra_homes": {"140": 40, "160": 60}}`
  list = list_of(
    "Town",
    bands: ["A", "B", "C"].map(name => band(name, 125, many_arrivals)) + [band("D", 175)],
    own_band: "D",
    position: 125,
    vacancies: many_vacancies,
    withdrawal: 1.5,
    decline: 20,
    promotions: [
      promotion(12, "C", :lower_bands),
      promotion(24, "B", :lower_bands),
      promotion(36, "A", :lower_bands),
    ],
    changes: estate,
  )

  rows = List.filled_by(11, at => "{at + 1}".pad_start(5) + "   0.0%")
  stdout = """
    Chance of an offer by the end of each month, rounded down

    Month   Town
    {rows.join("\n")}
       12  99.8%

    Town
      Position 125 in band D, with 499 people ahead.
      Moves up to band C after 12 months, to the back of that band.
      Moves up to band B after 24 months, to the back of that band.
      Moves up to band A after 36 months, to the back of that band.
      Allows for New estate from month 10 to month 12.
      Plan for a wait of 12 months, though it could be longer.
      The chance of an offer by the end of month 12 is 99.8%.
      The chance of one before month 12 is under 10%.

    These chances are only as good as the odds entered. They aren't a promise.

    """

  with_tool(() => {
    expect run_command("- --months 12", input: file_of([list])) == CommandResult { stdout }
  })
}

test "a promotion that starts in the horizon's last month alters that month" with scenarios {
  arrivals = `{"0": 75, "1": 25}`
  list = list_of(
    "Town",
    bands: [band("A", 1, arrivals), band("B", 1, arrivals), band("C", 10)],
    own_band: "C",
    position: 2,
    vacancies: `{"0": 20, "1": 50, "2": 30}`,
    decline: 20,
    promotions: [promotion(3, "B", :lower_bands), promotion(4, "A", :lower_bands)],
  )

  stdout = """
    Chance of an offer by the end of each month, rounded down

    Month   Town
        1   1.1%
        2   7.9%
        3  22.4%
        4  52.7%

    Town
      Position 2 in band C, with 3 people ahead.
      Moves up to band B after 3 months, to the back of that band.
      Moves up to band A after 4 months, to the back of that band.
      No date can be given with 90% confidence.
      The chance of an offer within 4 months is 52.7%.

    These chances are only as good as the odds entered. They aren't a promise.

    """

  with_tool(() => {
    expect run_command("- --months 4", input: file_of([list])) == CommandResult { stdout }
  })
}

test "a promotion after the horizon is still checked for mistakes" with scenarios {
  list = list_of(
    "Town",
    bands: [band("A", 1), band("B", 1), band("C", 51)],
    own_band: "C",
    promotions: [promotion(60, "A", :lower_bands), promotion(120, "B", :lower_bands)],
  )

  problem = "each has to be to a more urgent band, and later than the one before"
  with_tool(() => {
    expect run_command("- --months 12", input: file_of([list]))
      == CommandResult { exit_code: 1, stderr: "waitodds: lists[0].promotions: {problem}\n" }
  })
}

// Returns a change that gives a list one last chance of a home, in month 1.
fn last_home(odds: Str) -> Text {
  change("Last home", "\"from\": 1, \"until\": 1, \"extra_homes\": {odds}")
}

test "a list that reaches 50% but not the confidence is told apart from one that doesn't"
    with scenarios {
  lists = file_of([
    list_of("Near", vacancies: `{"0": 100}`, changes: last_home(`{"0": 20, "1": 80}`)),
    list_of("Far", vacancies: `{"0": 80, "1": 20}`),
    list_of("Half", vacancies: `{"0": 100}`, changes: last_home(`{"0": 50, "1": 50}`)),
    list_of(
      "Just under",
      vacancies: `{"0": 100}`,
      changes: last_home(`{"0": 50.0001, "1": 49.9999}`),
    ),
  ])

  stdout = """
    Chance of an offer by the end of each month, rounded down

    Month   Near    Far   Half  Just under
        1  80.0%  20.0%  50.0%       49.9%
        2  80.0%  36.0%  50.0%       49.9%
        3  80.0%  48.8%  50.0%       49.9%
        4  80.0%  59.0%  50.0%       49.9%
        5  80.0%  67.2%  50.0%       49.9%
        6  80.0%  73.7%  50.0%       49.9%
        7  80.0%  79.0%  50.0%       49.9%
        8  80.0%  83.2%  50.0%       49.9%
        9  80.0%  86.5%  50.0%       49.9%
       10  80.0%  89.2%  50.0%       49.9%
       11  80.0%  91.4%  50.0%       49.9%
       12  80.0%  93.1%  50.0%       49.9%

    Near
      Position 1 in band General, with 0 people ahead.
      Allows for Last home in month 1.
      No date can be given with 90% confidence.
      The chance of an offer within 12 months is 80%.

    Far
      Position 1 in band General, with 0 people ahead.
      Plan for a wait of 1 to 11 months, though it could be longer.
      The chance of an offer by the end of month 11 is 91.4%.
      There's an even chance or better by the end of month 4.

    Half
      Position 1 in band General, with 0 people ahead.
      Allows for Last home in month 1.
      No date can be given with 90% confidence.
      The chance of an offer within 12 months is 50%.

    Just under
      Position 1 in band General, with 0 people ahead.
      Allows for Last home in month 1.
      No date can be given with 90% confidence.
      The chance of an offer within 12 months is 49.9%.

    The lists compared

    List        Ahead today  Even chance by    90% chance by  Offer within 12 months
    Near                  0  reached, no date  no date                         80.0%
    Far                   0  month 4           month 11                        93.1%
    Half                  0  reached, no date  no date                         50.0%
    Just under            0  no date           no date                         49.9%

    Quickest to reach 90% confidence: Far.
    In some months the chance is better on Near and Half and Just under, as the first table shows.

    These chances are only as good as the odds entered. They aren't a promise.

    """

  with_tool(() => {
    expect run_command("- --months 12 --even-chance", input: lists) == CommandResult { stdout }
  })
}

test "a tie of North and South doesn't read as the list named North and South" with scenarios {
  lists = file_of([
    list_of("North", vacancies: `{"0": 50, "1": 50}`),
    list_of("South", vacancies: `{"0": 50, "1": 50}`),
    list_of("North and South", vacancies: `{"0": 80, "1": 20}`),
  ])

  stdout = """
    Chance of an offer by the end of each month, rounded down

    Month  North  South  North and South
        1  50.0%  50.0%            20.0%
        2  75.0%  75.0%            36.0%
        3  87.5%  87.5%            48.8%
        4  93.7%  93.7%            59.0%

    North
      Position 1 in band General, with 0 people ahead.
      Plan for a wait of 1 to 4 months, though it could be longer.
      The chance of an offer by the end of month 4 is 93.7%.

    South
      Position 1 in band General, with 0 people ahead.
      Plan for a wait of 1 to 4 months, though it could be longer.
      The chance of an offer by the end of month 4 is 93.7%.

    North and South
      Position 1 in band General, with 0 people ahead.
      No date can be given with 90% confidence.
      The chance of an offer within 4 months is 59%.

    The lists compared

    List             Ahead today  90% chance by  Offer within 4 months
    North                      0  month 4                        93.7%
    South                      0  month 4                        93.7%
    North and South            0  no date                        59.0%

    Quickest to reach 90% confidence: "North" and "South".

    These chances are only as good as the odds entered. They aren't a promise.

    """

  with_tool(() => {
    expect run_command("- --months 4", input: lists) == CommandResult { stdout }
  })
}

test "a name with AND in capitals brings quotes to every line of the verdict" with scenarios {
  lists = file_of([
    list_of("Barking AND Dagenham", vacancies: `{"0": 80, "1": 20}`),
    list_of("Hackney", vacancies: `{"0": 100}`, changes: last_home(`{"0": 60, "1": 40}`)),
  ])

  stdout = """
    Chance of an offer by the end of each month, rounded down

    Month  Barking AND Dagenham  Hackney
        1                 20.0%    40.0%
        2                 36.0%    40.0%
        3                 48.8%    40.0%
        4                 59.0%    40.0%

    Barking AND Dagenham
      Position 1 in band General, with 0 people ahead.
      No date can be given with 90% confidence.
      The chance of an offer within 4 months is 59%.

    Hackney
      Position 1 in band General, with 0 people ahead.
      Allows for Last home in month 1.
      No date can be given with 90% confidence.
      The chance of an offer within 4 months is 40%.

    The lists compared

    List                  Ahead today  90% chance by  Offer within 4 months
    Barking AND Dagenham            0  no date                        59.0%
    Hackney                         0  no date                        40.0%

    No list reaches 90% confidence within 4 months.
    Best chance in that time: "Barking AND Dagenham".
    In some months the chance is better on "Hackney", as the first table shows.

    These chances are only as good as the odds entered. They aren't a promise.

    """

  with_tool(() => {
    expect run_command("- --months 4", input: lists) == CommandResult { stdout }
  })
}

test "Sandwell and Andover get no quotes in the verdict" with scenarios {
  lists =
    file_of(["Sandwell", "Andover"].map(name => list_of(name, vacancies: `{"0": 50, "1": 50}`)))
  stdout = """
    Chance of an offer by the end of each month, rounded down

    Month  Sandwell  Andover
        1     50.0%    50.0%
        2     75.0%    75.0%
        3     87.5%    87.5%
        4     93.7%    93.7%

    Sandwell
      Position 1 in band General, with 0 people ahead.
      Plan for a wait of 1 to 4 months, though it could be longer.
      The chance of an offer by the end of month 4 is 93.7%.

    Andover
      Position 1 in band General, with 0 people ahead.
      Plan for a wait of 1 to 4 months, though it could be longer.
      The chance of an offer by the end of month 4 is 93.7%.

    The lists compared

    List      Ahead today  90% chance by  Offer within 4 months
    Sandwell            0  month 4                        93.7%
    Andover             0  month 4                        93.7%

    Quickest to reach 90% confidence: Sandwell and Andover.

    These chances are only as good as the odds entered. They aren't a promise.

    """

  with_tool(() => {
    expect run_command("- --months 4", input: lists) == CommandResult { stdout }
  })
}

test "both ends of a long range have commas, and a month's own number has none" with scenarios {
  lists = file_of([list_of("Town", vacancies: `{"0": 99.99, "1": 0.01}`)])
  ending = """
     1076  10.2%

    Town
      Position 1 in band General, with 0 people ahead.
      With luck the wait is 1,054 to 1,076 months, but it's likely to be longer.
      The chance of an offer by the end of month 1076 is 10.2%.
      The chance of one before month 1054 is under 10%.

    These chances are only as good as the odds entered. They aren't a promise.

    """

  with_tool(() => {
    result = run_command("- --months 1076 --confidence 10.2", input: lists)
    expect result.exit_code == 0 and result.stderr == ""
    expect result.stdout.contains("\n 1053   9.9%\n 1054  10.0%\n")
    expect result.stdout.last_bytes(ending.size) == ending
  })
}
