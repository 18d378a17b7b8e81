// The report on one list, and the options. The command's other tests are in command/, by subject.
import server/scenarios { CommandResult, run_command }
import ./entered { band, file_of, list_of }

// Second in the queue, with an even chance of a home each month.
const town: Text = file_of([list_of("Town", [band("B", 9)], "B", 2)])

// Runs a scene on a simulated machine that has the command, and that list in town.json.
pub fn with_tool(scene: fn()) {
  scenarios.run(main, autostart: false, files: [("town.json", town)], scene)
}

test "prints the chances and a range" with scenarios {
  stdout = """
    Chance of an offer by the end of each month, rounded down

    Month   Town
        1   0.0%
        2  25.0%
        3  50.0%
        4  68.7%

    Town
      Position 2 in band B, with 1 person ahead.
      Plan for a wait of 2 to 4 months, though it could be longer.
      The chance of an offer by the end of month 4 is 68.7%.
      The chance of one before month 2 is under 10%.

    These chances are only as good as the odds entered. They aren't a promise.

    """

  with_tool(() => {
    expect run_command("town.json --months 4 --confidence 60") == CommandResult { stdout }
    expect run_command("- -m 4 -c 68.7", input: town) == CommandResult { stdout }
  })
}

test "with a start, the months have dates" with scenarios {
  with_tool(() => {
    stdout = run_command("town.json -m 4 -c 50 --start 2027-11").stdout
    expect stdout.contains("\n1 (Nov 2027)   0.0%\n")
    expect stdout.contains("by the end of month 3 (Jan 2028) is 50%.")
    expect stdout.contains("before month 2 (Dec 2027) is under 10%.")
  })
}

test "with a confidence under 10%, the range is a single month" with scenarios {
  lists = file_of([list_of("Town", vacancies: `{"0": 97, "1": 3}`)])
  stdout = """
    Chance of an offer by the end of each month, rounded down

    Month   Town
        1   3.0%
        2   5.9%
        3   8.7%
        4  11.4%
        5  14.1%

    Town
      Position 1 in band General, with 0 people ahead.
      With luck the wait is 3 months, but it's likely to be longer.
      The chance of an offer by the end of month 3 is 8.7%.
      The chance of one before month 3 is under 10%.

    These chances are only as good as the odds entered. They aren't a promise.

    """

  with_tool(() => {
    expect run_command("- --months 5 --confidence 7.5", input: lists) == CommandResult { stdout }
  })
}

test "a missing file or a wrong option exits with 2" with scenarios {
  with_tool(() => {
    expect run_command("x")
      == CommandResult { exit_code: 2, stderr: "waitodds: \"x\": no such file or folder\n" }
    for option in [
      "-m 0",
      "-m 12001",
      "-m 9223372036854775807",
      "-c 0",
      "-c 100.1",
      "-c 99.95",
      "--start 2027-13",
      "--start 2027-01 -m 999999999",
      "--start 9999-12 -m 2",
    ] {
      result = run_command("town.json {option}")
      expect result.exit_code == 2 and result.stdout == ""
    }
  })
}

test "a horizon that runs past the end of the calendar is refused" with scenarios {
  with_tool(() => {
    result = run_command("town.json --start 9999-12 --months 2")
    expect result.exit_code == 2 and result.stdout == ""
    expect result.stderr.contains("--months runs past the end of the calendar")
  })
}

test "any horizon gets its whole table, or is refused" (months: Int) with scenarios {
  with_tool(() => {
    result = run_command("town.json --months={months}")
    if 1 <= months <= 12_000 {
      expect result.exit_code == 0 and result.stdout.count("%\n") == months
    } else {
      expect result.exit_code == 2 and result.stdout == ""
    }
  })
}

test "the longest horizon is a thousand years" with scenarios {
  with_tool(() => {
    expect run_command("town.json -m 12000").stdout.contains("\n12000  99.9%\n")
  })
}

test "both ends of a long range have commas, and a month's own number has none" with scenarios {
  lists = file_of([list_of("Town", vacancies: `{"0": 99.99, "1": 0.01}`)])
  ending = """
     1076  10.2%

    Town
      Position 1 in band General, with 0 people ahead.
      With luck the wait is 1,054 to 1,076 months, but it's likely to be longer.
      The chance of an offer by the end of month 1076 is 10.2%.
      The chance of one before month 1054 is under 10%.

    These chances are only as good as the odds entered. They aren't a promise.

    """

  with_tool(() => {
    result = run_command("- --months 1076 --confidence 10.2", input: lists)
    expect result.exit_code == 0 and result.stderr == ""
    expect result.stdout.contains("\n 1053   9.9%\n 1054  10.0%\n")
    expect result.stdout.last_bytes(ending.size) == ending
  })
}
