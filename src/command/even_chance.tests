// What --even-chance adds to a report.
import server/scenarios { CommandResult, run_command }
import /src/entered { band, change, file_of, list_of, promotion }
import /src/main { with_tool }

fn three_lists() -> Text {
  file_of([
    list_of("Town", vacancies: `{"0": 60, "1": 40}`),
    list_of("Steady", position: 4, vacancies: `{"1": 100}`),
    list_of("Village", vacancies: `{"0": 95, "1": 5}`),
  ])
}

// Returns a change that gives a list one last chance of a home, in month 1.
fn last_home(odds: Str) -> Text {
  change("Last home", "\"from\": 1, \"until\": 1, \"extra_homes\": {odds}")
}

test "--even-chance is in the help, and takes no value" with scenarios {
  with_tool(() => {
    expect run_command("--help").stdout.contains("\n  --even-chance  ")
    result = run_command("town.json --even-chance=50")
    expect result.exit_code == 2 and result.stdout == ""
  })
}

test "--even-chance ends a summary with the first month that reaches 50%" with scenarios {
  lists = file_of([list_of("Town", vacancies: `{"0": 80, "1": 20}`)])
  stdout = """
    Chance of an offer by the end of each month, rounded down

    Month   Town
        1  20.0%
        2  36.0%
        3  48.8%
        4  59.0%
        5  67.2%
        6  73.7%
        7  79.0%
        8  83.2%
        9  86.5%
       10  89.2%
       11  91.4%
       12  93.1%

    Town
      Position 1 in band General, with 0 people ahead.
      Plan for a wait of 1 to 11 months, though it could be longer.
      The chance of an offer by the end of month 11 is 91.4%.
      There's an even chance or better by the end of month 4.

    These chances are only as good as the odds entered. They aren't a promise.

    """

  with_tool(() => {
    expect run_command("- --months 12 --even-chance", input: lists) == CommandResult { stdout }
  })
}

test "the even-chance line is given even if the summary has named its month" with scenarios {
  lists = file_of([list_of("Town", vacancies: `{"0": 70, "1": 30}`)])
  stdout = """
    Chance of an offer by the end of each month, rounded down

    Month   Town
        1  30.0%
        2  51.0%
        3  65.7%

    Town
      Position 1 in band General, with 0 people ahead.
      Plan for a wait of 1 to 2 months, though it could be longer.
      The chance of an offer by the end of month 2 is 51%.
      There's an even chance or better by the end of month 2.

    These chances are only as good as the odds entered. They aren't a promise.

    """

  with_tool(() => {
    expect run_command("- --months 3 --confidence 50 --even-chance", input: lists)
      == CommandResult { stdout }
  })
}

test "a list that reaches 50% but not the confidence gets no even-chance month" with scenarios {
  with_tool(() => {
    result = run_command("town.json -m 4 --even-chance")
    expect result.stdout.contains("\n  The chance of an offer within 4 months is 68.7%.\n\n")
    expect result == run_command("town.json -m 4")
  })
}

test "exactly 50% is an even chance, and 49.9999% isn't" with scenarios {
  half = list_of("Half", vacancies: `{"0": 50, "1": 50}`)
  just_under = list_of("Just under", vacancies: `{"0": 50.0001, "1": 49.9999}`)
  stdout = """
    Chance of an offer by the end of each month, rounded down

    Month   Half  Just under
        1  50.0%       49.9%
        2  75.0%       74.9%
        3  87.5%       87.4%
        4  93.7%       93.7%

    Half
      Position 1 in band General, with 0 people ahead.
      Plan for a wait of 1 to 4 months, though it could be longer.
      The chance of an offer by the end of month 4 is 93.7%.
      There's an even chance or better by the end of month 1.

    Just under
      Position 1 in band General, with 0 people ahead.
      Plan for a wait of 1 to 4 months, though it could be longer.
      The chance of an offer by the end of month 4 is 93.7%.
      There's an even chance or better by the end of month 2.

    The lists compared

    List        Ahead today  Even chance by  90% chance by  Offer within 4 months
    Half                  0  month 1         month 4                        93.7%
    Just under            0  month 2         month 4                        93.7%

    Quickest to reach 90% confidence: Half and Just under.

    These chances are only as good as the odds entered. They aren't a promise.

    """

  with_tool(() => {
    expect run_command("- --months 4 --even-chance", input: file_of([half, just_under]))
      == CommandResult { stdout }
  })
}

test "the comparison gains each list's even-chance month, or no date" with scenarios {
  stdout = """
    Chance of an offer by the end of each month, rounded down

           Month   Town  Steady  Village
    1 (Nov 2027)  40.0%    0.0%     5.0%
    2 (Dec 2027)  64.0%    0.0%     9.7%
    3 (Jan 2028)  78.4%    0.0%    14.2%
    4 (Feb 2028)  87.0%  100.0%    18.5%
    5 (Mar 2028)  92.2%  100.0%    22.6%
    6 (Apr 2028)  95.3%  100.0%    26.4%

    Town
      Position 1 in band General, with 0 people ahead.
      Plan for a wait of 1 to 5 months, though it could be longer.
      The chance of an offer by the end of month 5 (Mar 2028) is 92.2%.
      There's an even chance or better by the end of month 2 (Dec 2027).

    Steady
      Position 4 in band General, with 3 people ahead.
      Plan for a wait of 4 months.
      The chance of an offer by the end of month 4 (Feb 2028) is 100%.
      The chance of one before month 4 (Feb 2028) is under 10%.
      There's an even chance or better by the end of month 4 (Feb 2028).

    Village
      Position 1 in band General, with 0 people ahead.
      No date can be given with 90% confidence.
      The chance of an offer within 6 months is 26.4%.

    The lists compared

    List     Ahead today  Even chance by      90% chance by       Offer within 6 months
    Town               0  month 2 (Dec 2027)  month 5 (Mar 2028)                  95.3%
    Steady             3  month 4 (Feb 2028)  month 4 (Feb 2028)                 100.0%
    Village            0  no date             no date                             26.4%

    Quickest to reach 90% confidence: Steady.
    In some months the chance is better on Town and Village, as the first table shows.

    These chances are only as good as the odds entered. They aren't a promise.

    """

  with_tool(() => {
    expect run_command("- --months 6 --start 2027-11 --even-chance", input: three_lists())
      == CommandResult { stdout }
  })
}

test "without --even-chance, a report has no even-chance line or column" with scenarios {
  stdout = """
    Chance of an offer by the end of each month, rounded down

           Month   Town  Steady  Village
    1 (Nov 2027)  40.0%    0.0%     5.0%
    2 (Dec 2027)  64.0%    0.0%     9.7%
    3 (Jan 2028)  78.4%    0.0%    14.2%
    4 (Feb 2028)  87.0%  100.0%    18.5%
    5 (Mar 2028)  92.2%  100.0%    22.6%
    6 (Apr 2028)  95.3%  100.0%    26.4%

    Town
      Position 1 in band General, with 0 people ahead.
      Plan for a wait of 1 to 5 months, though it could be longer.
      The chance of an offer by the end of month 5 (Mar 2028) is 92.2%.

    Steady
      Position 4 in band General, with 3 people ahead.
      Plan for a wait of 4 months.
      The chance of an offer by the end of month 4 (Feb 2028) is 100%.
      The chance of one before month 4 (Feb 2028) is under 10%.

    Village
      Position 1 in band General, with 0 people ahead.
      No date can be given with 90% confidence.
      The chance of an offer within 6 months is 26.4%.

    The lists compared

    List     Ahead today  90% chance by       Offer within 6 months
    Town               0  month 5 (Mar 2028)                  95.3%
    Steady             3  month 4 (Feb 2028)                 100.0%
    Village            0  no date                             26.4%

    Quickest to reach 90% confidence: Steady.
    In some months the chance is better on Town and Village, as the first table shows.

    These chances are only as good as the odds entered. They aren't a promise.

    """

  with_tool(() => {
    expect run_command("- --months 6 --start 2027-11", input: three_lists())
      == CommandResult { stdout }
  })
}

test "with a low confidence, the even-chance month may be after the range" with scenarios {
  lists = file_of([
    list_of("Town", vacancies: `{"0": 70, "1": 30}`),
    list_of("Village", vacancies: `{"0": 90, "1": 10}`),
  ])
  stdout = """
    Chance of an offer by the end of each month, rounded down

    Month   Town  Village
        1  30.0%    10.0%
        2  51.0%    19.0%
        3  65.7%    27.1%
        4  75.9%    34.3%

    Town
      Position 1 in band General, with 0 people ahead.
      With luck the wait is 1 month, but it's likely to be longer.
      The chance of an offer by the end of month 1 is 30%.
      There's an even chance or better by the end of month 2.

    Village
      Position 1 in band General, with 0 people ahead.
      With luck the wait is 1 to 3 months, but it's likely to be longer.
      The chance of an offer by the end of month 3 is 27.1%.

    The lists compared

    List     Ahead today  Even chance by  25% chance by  Offer within 4 months
    Town               0  month 2         month 1                        75.9%
    Village            0  no date         month 3                        34.3%

    Quickest to reach 25% confidence: Town.

    These chances are only as good as the odds entered. They aren't a promise.

    """

  with_tool(() => {
    expect run_command("- --months 4 --confidence 25 --even-chance", input: lists)
      == CommandResult { stdout }
  })
}

test "the even-chance month allows for changes and promotions" with scenarios {
  changes = `
    {"name": "Freeze", "from": 1, "until": 2, "vacancies": {"0": 100}},
    {"name": "Mill Lane", "from": "2027-05", "until": "2027-05", "extra_homes": {"0": 50, "4": 50}}
    `

  changed = list_of("Town", vacancies: `{"0": 70, "1": 30}`, changes: changes)
  bands: List<Text> = [band("A", 0), band("B", 9)]
  promotions: List<Text> = [promotion(2, "A", :lower_bands)]
  promoted = list_of("Harbour", bands, "B", 9, `{"0": 40, "1": 60}`, promotions: promotions)
  stdout = """
    Chance of an offer by the end of each month, rounded down

           Month   Town  Harbour
    1 (Feb 2027)   0.0%     0.0%
    2 (Mar 2027)   0.0%     0.0%
    3 (Apr 2027)  30.0%    60.0%
    4 (May 2027)  75.5%    84.0%
    5 (Jun 2027)  82.8%    93.6%
    6 (Jul 2027)  87.9%    97.4%
    7 (Aug 2027)  91.5%    98.9%
    8 (Sep 2027)  94.1%    99.5%

    Town
      Position 1 in band General, with 0 people ahead.
      Allows for Freeze from month 1 (Feb 2027) to month 2 (Mar 2027).
      Allows for Mill Lane in month 4 (May 2027).
      Plan for a wait of 3 to 7 months, though it could be longer.
      The chance of an offer by the end of month 7 (Aug 2027) is 91.5%.
      The chance of one before month 3 (Apr 2027) is under 10%.
      There's an even chance or better by the end of month 4 (May 2027).

    Harbour
      Position 9 in band B, with 8 people ahead.
      Moves up to band A after 2 months, to the back of that band.
      Plan for a wait of 3 to 5 months, though it could be longer.
      The chance of an offer by the end of month 5 (Jun 2027) is 93.6%.
      The chance of one before month 3 (Apr 2027) is under 10%.
      There's an even chance or better by the end of month 3 (Apr 2027).

    The lists compared

    List     Ahead today  Even chance by      90% chance by       Offer within 8 months
    Town               0  month 4 (May 2027)  month 7 (Aug 2027)                  94.1%
    Harbour            8  month 3 (Apr 2027)  month 5 (Jun 2027)                  99.5%

    Quickest to reach 90% confidence: Harbour.

    These chances are only as good as the odds entered. They aren't a promise.

    """

  with_tool(() => {
    expect run_command("- --months 8 --start 2027-02 --even-chance", input: file_of([
      changed,
      promoted,
    ])) == CommandResult { stdout }
  })
}

test "a list that reaches 50% but not the confidence is told apart from one that doesn't"
    with scenarios {
  lists = file_of([
    list_of("Near", vacancies: `{"0": 100}`, changes: last_home(`{"0": 20, "1": 80}`)),
    list_of("Far", vacancies: `{"0": 80, "1": 20}`),
    list_of("Half", vacancies: `{"0": 100}`, changes: last_home(`{"0": 50, "1": 50}`)),
    list_of(
      "Just under",
      vacancies: `{"0": 100}`,
      changes: last_home(`{"0": 50.0001, "1": 49.9999}`),
    ),
  ])

  stdout = """
    Chance of an offer by the end of each month, rounded down

    Month   Near    Far   Half  Just under
        1  80.0%  20.0%  50.0%       49.9%
        2  80.0%  36.0%  50.0%       49.9%
        3  80.0%  48.8%  50.0%       49.9%
        4  80.0%  59.0%  50.0%       49.9%
        5  80.0%  67.2%  50.0%       49.9%
        6  80.0%  73.7%  50.0%       49.9%
        7  80.0%  79.0%  50.0%       49.9%
        8  80.0%  83.2%  50.0%       49.9%
        9  80.0%  86.5%  50.0%       49.9%
       10  80.0%  89.2%  50.0%       49.9%
       11  80.0%  91.4%  50.0%       49.9%
       12  80.0%  93.1%  50.0%       49.9%

    Near
      Position 1 in band General, with 0 people ahead.
      Allows for Last home in month 1.
      No date can be given with 90% confidence.
      The chance of an offer within 12 months is 80%.

    Far
      Position 1 in band General, with 0 people ahead.
      Plan for a wait of 1 to 11 months, though it could be longer.
      The chance of an offer by the end of month 11 is 91.4%.
      There's an even chance or better by the end of month 4.

    Half
      Position 1 in band General, with 0 people ahead.
      Allows for Last home in month 1.
      No date can be given with 90% confidence.
      The chance of an offer within 12 months is 50%.

    Just under
      Position 1 in band General, with 0 people ahead.
      Allows for Last home in month 1.
      No date can be given with 90% confidence.
      The chance of an offer within 12 months is 49.9%.

    The lists compared

    List        Ahead today  Even chance by    90% chance by  Offer within 12 months
    Near                  0  reached, no date  no date                         80.0%
    Far                   0  month 4           month 11                        93.1%
    Half                  0  reached, no date  no date                         50.0%
    Just under            0  no date           no date                         49.9%

    Quickest to reach 90% confidence: Far.
    In some months the chance is better on Near and Half and Just under, as the first table shows.

    These chances are only as good as the odds entered. They aren't a promise.

    """

  with_tool(() => {
    expect run_command("- --months 12 --even-chance", input: lists) == CommandResult { stdout }
  })
}
