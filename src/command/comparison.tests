// The comparison of several lists, and the verdict under it.
import server/scenarios { CommandResult, run_command, write_file }
import /src/entered { band, file_of, list_of }
import /src/main { with_tool }

test "the comparison gives the first month that reaches the confidence, or no date" with scenarios {
  north = list_of("North", [band("A", 5)], "A", 1)
  south = list_of("South", [band("A", 5)], "A", 1, `{"0": 90, "1": 10}`)
  stdout = """
    Chance of an offer by the end of each month, rounded down

           Month  North  South
    1 (Feb 2027)  50.0%  10.0%
    2 (Mar 2027)  75.0%  19.0%
    3 (Apr 2027)  87.5%  27.1%
    4 (May 2027)  93.7%  34.3%

    North
      Position 1 in band A, with 0 people ahead.
      Plan for a wait of 1 to 4 months, though it could be longer.
      The chance of an offer by the end of month 4 (May 2027) is 93.7%.

    South
      Position 1 in band A, with 0 people ahead.
      No date can be given with 90% confidence.
      The chance of an offer within 4 months is 34.3%.

    The lists compared

    List   Ahead today  90% chance by       Offer within 4 months
    North            0  month 4 (May 2027)                  93.7%
    South            0  no date                             34.3%

    Quickest to reach 90% confidence: North.

    These chances are only as good as the odds entered. They aren't a promise.

    """

  with_tool(() => {
    expect run_command("- -m 4 --start 2027-02", input: file_of([north, south]))
      == CommandResult { stdout }
  })
}

test "the comparison's date column is headed by the confidence that was asked for" with scenarios {
  east = list_of("East", [band("A", 5)], "A", 2)
  north = list_of("North", [band("A", 5)], "A", 1)
  stdout = """
    Chance of an offer by the end of each month, rounded down

    Month   East  North
        1   0.0%  50.0%
        2  25.0%  75.0%
        3  50.0%  87.5%
        4  68.7%  93.7%

    East
      Position 2 in band A, with 1 person ahead.
      Plan for a wait of 2 to 3 months, though it could be longer.
      The chance of an offer by the end of month 3 is 50%.
      The chance of one before month 2 is under 10%.

    North
      Position 1 in band A, with 0 people ahead.
      Plan for a wait of 1 month, though it could be longer.
      The chance of an offer by the end of month 1 is 50%.

    The lists compared

    List   Ahead today  50% chance by  Offer within 4 months
    East             1  month 3                        68.7%
    North            0  month 1                        93.7%

    Quickest to reach 50% confidence: North.

    These chances are only as good as the odds entered. They aren't a promise.

    """

  with_tool(() => {
    expect run_command("- -m 4 -c 50", input: file_of([east, north])) == CommandResult { stdout }
  })
}

test "the verdict names no list if every chance is under 0.1%" with scenarios {
  lists = file_of([
    list_of("Closed", vacancies: `{"0": 100}`),
    list_of("Remote", vacancies: `{"0": 99.97, "1": 0.03}`),
  ])

  stdout = """
    Chance of an offer by the end of each month, rounded down

    Month  Closed  Remote
        1    0.0%    0.0%
        2    0.0%    0.0%
        3    0.0%    0.0%

    Closed
      Position 1 in band General, with 0 people ahead.
      No date can be given with 90% confidence.
      The chance of an offer within 3 months is under 0.1%.

    Remote
      Position 1 in band General, with 0 people ahead.
      No date can be given with 90% confidence.
      The chance of an offer within 3 months is under 0.1%.

    The lists compared

    List    Ahead today  Even chance by  90% chance by  Offer within 3 months
    Closed            0  no date         no date                         0.0%
    Remote            0  no date         no date                         0.0%

    On every list, the chance of an offer within 3 months is under 0.1%.

    These chances are only as good as the odds entered. They aren't a promise.

    """

  with_tool(() => {
    expect run_command("- --months 3 --even-chance", input: lists) == CommandResult { stdout }
  })
}

test "if no list reaches the confidence, the verdict names all with the best chance"
    with scenarios {
  lists = file_of([
    list_of("East", position: 2),
    list_of("West", changes: `{"name": "Closure", "from": 2, "vacancies": {"0": 100}}`),
    list_of("Hill", vacancies: `{"0": 90, "1": 10}`),
  ])

  stdout = """
    Chance of an offer by the end of each month, rounded down

    Month   East   West   Hill
        1   0.0%  50.0%  10.0%
        2  25.0%  50.0%  19.0%
        3  50.0%  50.0%  27.1%

    East
      Position 2 in band General, with 1 person ahead.
      No date can be given with 90% confidence.
      The chance of an offer within 3 months is 50%.

    West
      Position 1 in band General, with 0 people ahead.
      Allows for Closure from month 2 to month 3.
      No date can be given with 90% confidence.
      The chance of an offer within 3 months is 50%.

    Hill
      Position 1 in band General, with 0 people ahead.
      No date can be given with 90% confidence.
      The chance of an offer within 3 months is 27.1%.

    The lists compared

    List  Ahead today  90% chance by  Offer within 3 months
    East            1  no date                        50.0%
    West            0  no date                        50.0%
    Hill            0  no date                        27.1%

    No list reaches 90% confidence within 3 months.
    Best chance in that time: East and West.

    These chances are only as good as the odds entered. They aren't a promise.

    """

  with_tool(() => {
    write_file("lists.json", lists)
    expect run_command("lists.json --months 3") == CommandResult { stdout }
  })
}

test "a tie of North and South doesn't read as the list named North and South" with scenarios {
  lists = file_of([
    list_of("North", vacancies: `{"0": 50, "1": 50}`),
    list_of("South", vacancies: `{"0": 50, "1": 50}`),
    list_of("North and South", vacancies: `{"0": 80, "1": 20}`),
  ])

  stdout = """
    Chance of an offer by the end of each month, rounded down

    Month  North  South  North and South
        1  50.0%  50.0%            20.0%
        2  75.0%  75.0%            36.0%
        3  87.5%  87.5%            48.8%
        4  93.7%  93.7%            59.0%

    North
      Position 1 in band General, with 0 people ahead.
      Plan for a wait of 1 to 4 months, though it could be longer.
      The chance of an offer by the end of month 4 is 93.7%.

    South
      Position 1 in band General, with 0 people ahead.
      Plan for a wait of 1 to 4 months, though it could be longer.
      The chance of an offer by the end of month 4 is 93.7%.

    North and South
      Position 1 in band General, with 0 people ahead.
      No date can be given with 90% confidence.
      The chance of an offer within 4 months is 59%.

    The lists compared

    List             Ahead today  90% chance by  Offer within 4 months
    North                      0  month 4                        93.7%
    South                      0  month 4                        93.7%
    North and South            0  no date                        59.0%

    Quickest to reach 90% confidence: "North" and "South".

    These chances are only as good as the odds entered. They aren't a promise.

    """

  with_tool(() => {
    expect run_command("- --months 4", input: lists) == CommandResult { stdout }
  })
}

test "a name with AND in capitals brings quotes to every line of the verdict" with scenarios {
  last_home = `{"name": "Last home", "from": 1, "until": 1, "extra_homes": {"0": 60, "1": 40}}`
  lists = file_of([
    list_of("Barking AND Dagenham", vacancies: `{"0": 80, "1": 20}`),
    list_of("Hackney", vacancies: `{"0": 100}`, changes: last_home),
  ])

  stdout = """
    Chance of an offer by the end of each month, rounded down

    Month  Barking AND Dagenham  Hackney
        1                 20.0%    40.0%
        2                 36.0%    40.0%
        3                 48.8%    40.0%
        4                 59.0%    40.0%

    Barking AND Dagenham
      Position 1 in band General, with 0 people ahead.
      No date can be given with 90% confidence.
      The chance of an offer within 4 months is 59%.

    Hackney
      Position 1 in band General, with 0 people ahead.
      Allows for Last home in month 1.
      No date can be given with 90% confidence.
      The chance of an offer within 4 months is 40%.

    The lists compared

    List                  Ahead today  90% chance by  Offer within 4 months
    Barking AND Dagenham            0  no date                        59.0%
    Hackney                         0  no date                        40.0%

    No list reaches 90% confidence within 4 months.
    Best chance in that time: "Barking AND Dagenham".
    In some months the chance is better on "Hackney", as the first table shows.

    These chances are only as good as the odds entered. They aren't a promise.

    """

  with_tool(() => {
    expect run_command("- --months 4", input: lists) == CommandResult { stdout }
  })
}

test "Sandwell and Andover get no quotes in the verdict" with scenarios {
  lists =
    file_of(["Sandwell", "Andover"].map(name => list_of(name, vacancies: `{"0": 50, "1": 50}`)))
  stdout = """
    Chance of an offer by the end of each month, rounded down

    Month  Sandwell  Andover
        1     50.0%    50.0%
        2     75.0%    75.0%
        3     87.5%    87.5%
        4     93.7%    93.7%

    Sandwell
      Position 1 in band General, with 0 people ahead.
      Plan for a wait of 1 to 4 months, though it could be longer.
      The chance of an offer by the end of month 4 is 93.7%.

    Andover
      Position 1 in band General, with 0 people ahead.
      Plan for a wait of 1 to 4 months, though it could be longer.
      The chance of an offer by the end of month 4 is 93.7%.

    The lists compared

    List      Ahead today  90% chance by  Offer within 4 months
    Sandwell            0  month 4                        93.7%
    Andover             0  month 4                        93.7%

    Quickest to reach 90% confidence: Sandwell and Andover.

    These chances are only as good as the odds entered. They aren't a promise.

    """

  with_tool(() => {
    expect run_command("- --months 4", input: lists) == CommandResult { stdout }
  })
}

test "a double quote in a name is neither refused nor escaped" with scenarios {
  lists = file_of([
    list_of(`The \"Rose\" and Crown`, vacancies: `{"0": 40, "1": 60}`),
    list_of("Hill", vacancies: `{"0": 90, "1": 10}`),
  ])

  stdout = """
    Chance of an offer by the end of each month, rounded down

    Month  The "Rose" and Crown   Hill
        1                 60.0%  10.0%
        2                 84.0%  19.0%
        3                 93.6%  27.1%

    The "Rose" and Crown
      Position 1 in band General, with 0 people ahead.
      Plan for a wait of 1 to 3 months, though it could be longer.
      The chance of an offer by the end of month 3 is 93.6%.

    Hill
      Position 1 in band General, with 0 people ahead.
      No date can be given with 90% confidence.
      The chance of an offer within 3 months is 27.1%.

    The lists compared

    List                  Ahead today  90% chance by  Offer within 3 months
    The "Rose" and Crown            0  month 3                        93.6%
    Hill                            0  no date                        27.1%

    Quickest to reach 90% confidence: "The "Rose" and Crown".

    These chances are only as good as the odds entered. They aren't a promise.

    """

  with_tool(() => {
    expect run_command("- --months 3", input: lists) == CommandResult { stdout }
  })
}
