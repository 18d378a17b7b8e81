// Reports on lists with dated changes.
import server/scenarios { CommandResult, run_command }
import /src/entered { band, file_of, list_of, promotion }
import /src/main { with_tool }

test "the tables, ranges and verdict allow for a freeze and a new block" with scenarios {
  freeze = `{"name": "Freeze", "from": 2, "until": 3, "vacancies": {"0": 100}}`
  block = `{"name": "Mill Lane", "from": 4, "until": 4, "extra_homes": {"4": 100}}`
  north = list_of("North", [band("A", 9)], "A", 1, changes: freeze)
  south = list_of("South", [band("A", 9)], "A", 4, `{"0": 100}`, changes: block)
  stdout = """
    Chance of an offer by the end of each month, rounded down

    Month  North   South
        1  50.0%    0.0%
        2  50.0%    0.0%
        3  50.0%    0.0%
        4  75.0%  100.0%
        5  87.5%  100.0%
        6  93.7%  100.0%

    North
      Position 1 in band A, with 0 people ahead.
      Allows for Freeze from month 2 to month 3.
      Plan for a wait of 1 to 6 months, though it could be longer.
      The chance of an offer by the end of month 6 is 93.7%.

    South
      Position 4 in band A, with 3 people ahead.
      Allows for Mill Lane in month 4.
      Plan for a wait of 4 months.
      The chance of an offer by the end of month 4 is 100%.
      The chance of one before month 4 is under 10%.

    The lists compared

    List   Ahead today  90% chance by  Offer within 6 months
    North            0  month 6                        93.7%
    South            3  month 4                       100.0%

    Quickest to reach 90% confidence: South.
    In some months the chance is better on North, as the first table shows.

    These chances are only as good as the odds entered. They aren't a promise.

    """

  with_tool(() => {
    expect run_command("- -m 6", input: file_of([north, south])) == CommandResult { stdout }
  })
}

test "changes may have dates, be in any order, and be over or far off" with scenarios {
  changes = `
    {"name": "Phase two", "from": "2027-12", "until": "2028-01", "extra_homes": {"501": 100}},
    {"name": "Freeze", "from": "2026-11", "until": "2027-03", "vacancies": {"0": 100}},
    {"name": "Roof works", "from": "2026-06", "until": "2026-10", "vacancies": {"0": 100}},
    {"name": "Mill Lane", "from": "2027-03", "until": 2, "extra_homes": {"0": 50, "2": 50}},
    {"name": "Buybacks", "from": 2, "until": "2027-04", "extra_homes": {"0": 80, "1": 20}}
    `

  list = list_of("Town", [band("A", 9)], "A", 3, `{"1": 100}`, changes: changes)
  stdout = """
    Chance of an offer by the end of each month, rounded down

           Month    Town
    1 (Feb 2027)    0.0%
    2 (Mar 2027)   10.0%
    3 (Apr 2027)   52.0%
    4 (May 2027)   68.0%
    5 (Jun 2027)  100.0%

    Town
      Position 3 in band A, with 2 people ahead.
      Leaves out Phase two, which starts after month 5 (Jun 2027).
      Allows for Freeze from month 1 (Feb 2027) to month 2 (Mar 2027).
      Leaves out Roof works, which is over.
      Allows for Mill Lane in month 2 (Mar 2027).
      Allows for Buybacks from month 2 (Mar 2027) to month 3 (Apr 2027).
      Plan for a wait of 2 to 5 months.
      The chance of an offer by the end of month 5 (Jun 2027) is 100%.
      The chance of one before month 2 (Mar 2027) is under 10%.

    These chances are only as good as the odds entered. They aren't a promise.

    """

  stderr = "waitodds: Town is a large list, so this may take minutes\n"
  with_tool(() => {
    expect run_command("- -m 5 --start 2027-02", input: file_of([list]))
      == CommandResult { stdout, stderr }
  })
}

test "changed arrivals go ahead only while their band is above the household's" with scenarios {
  changes = `
    {"name": "Clearance", "from": 1, "arrivals": {"B": {"1": 50, "2": 50}, "C": {"20000": 100}}},
    {"name": "Flood", "from": 3, "until": 3, "arrivals": {"A": {"0": 75, "1": 25}}}
    `

  bands: List<Text> = [band("A", 0), band("B", 0), band("C", 5)]
  promotions: List<Text> = [promotion(2, "B", :lower_bands)]
  east = list_of("East", bands, "C", 1, `{"1": 100}`, promotions: promotions, changes: changes)
  stdout = """
    Chance of an offer by the end of each month, rounded down

    Month    East
        1    0.0%
        2    0.0%
        3   18.7%
        4   62.5%
        5   93.7%
        6  100.0%

    East
      Position 1 in band C, with 0 people ahead.
      Moves up to band B after 2 months, to the back of that band.
      Allows for Clearance from month 1 to month 6.
      Allows for Flood in month 3.
      Plan for a wait of 3 to 6 months.
      The chance of an offer by the end of month 6 is 100%.
      The chance of one before month 3 is under 10%.

    These chances are only as good as the odds entered. They aren't a promise.

    """

  with_tool(() => {
    expect run_command("- -m 6 -c 100", input: file_of([east])) == CommandResult { stdout }
  })
}

test "a change may replace the chance of a withdrawal or a decline" with scenarios {
  changes = `
    {"name": "Handover", "from": 1, "until": 1, "vacancies": {"0": 100}},
    {"name": "Annual review", "from": 1, "until": 1, "withdrawal_percent": 40},
    {"name": "Hard to let", "from": 2, "until": 99, "decline_percent": 50}
    `

  west = list_of("West", [band("A", 9)], "A", 2, `{"1": 100}`, changes: changes)
  stdout = """
    Chance of an offer by the end of each month, rounded down

    Month    West
        1    0.0%
        2   70.0%
        3  100.0%

    West
      Position 2 in band A, with 1 person ahead.
      Allows for Handover in month 1.
      Allows for Annual review in month 1.
      Allows for Hard to let from month 2 to month 3.
      Plan for a wait of 2 months, though it could be longer.
      The chance of an offer by the end of month 2 is 70%.
      The chance of one before month 2 is under 10%.

    These chances are only as good as the odds entered. They aren't a promise.

    """

  with_tool(() => {
    expect run_command("- -m 3 -c 70", input: file_of([west])) == CommandResult { stdout }
  })
}
