// The files in examples/, and what README.md shows of their reports.
import server/scenarios { run_command, write_file }
import /src/main { with_tool }

const readme: Str = embed "../../README.md"
const small_example: Str = embed "../../examples/small.json"
const example: [u8] = embed "../../examples/two-lists.json"

const changes_example: [u8] = embed "../../examples/changes.json"

// Returns some text as README.md would show it, in a block of its own.
fn as_block(text: Str) -> Text {
  lines = text.lines().map(line => if line.is_empty() { "" } else { "    {line}" })
  "\n\n{lines.join("\n")}\n\n"
}

test "README.md's first file and command give the report that it shows" with scenarios {
  arguments = "examples/small.json --months 8"
  expect readme.contains(as_block(small_example))
  expect readme.contains("    tmp/waitodds {arguments}\n")
  with_tool(() => {
    write_file("examples/small.json", small_example)
    result = run_command(arguments)
    expect result.exit_code == 0 and result.stderr == ""
    expect readme.contains(as_block(result.stdout))
  })
}

test "each of several lists is reported with its own chances, as README.md shows" with scenarios {
  ending = """
    36 (Jan 2030)      99.8%     64.0%

    Riverside
      Position 12 in band C, with 19 people ahead.
      Moves up to band B after 12 months, to the back of that band.
      Plan for a wait of 13 to 24 months, though it could be longer.
      The chance of an offer by the end of month 24 (Jan 2029) is 90.1%.
      The chance of one before month 13 (Feb 2028) is under 10%.

    Old Town
      Position 3 in band General, with 3 people ahead.
      No date can be given with 90% confidence.
      The chance of an offer within 36 months is 64%.

    The lists compared

    List       Ahead today  90% chance by        Offer within 36 months
    Riverside           19  month 24 (Jan 2029)                   99.8%
    Old Town             3  no date                               64.0%

    Quickest to reach 90% confidence: Riverside.
    In some months the chance is better on Old Town, as the first table shows.

    These chances are only as good as the odds entered. They aren't a promise.

    """

  with_tool(() => {
    stdout = run_command("- --months 36 --start 2027-02", input: example).stdout
    expect stdout.ends_with(ending)
  })
}

test "Riverside has an even chance by month 18, and Old Town no date, as README.md shows"
    with scenarios {
  middle = """
      There's an even chance or better by the end of month 18 (Jul 2028).

    Old Town
      Position 3 in band General, with 3 people ahead.
      No date can be given with 90% confidence.
      The chance of an offer within 36 months is 64%.

    The lists compared

    List       Ahead today  Even chance by       90% chance by        Offer within 36 months
    Riverside           19  month 18 (Jul 2028)  month 24 (Jan 2029)                   99.8%
    Old Town             3  reached, no date     no date                               64.0%
    """

  with_tool(() => {
    stdout = run_command("- --months 36 --start 2027-02 --even-chance", input: example).stdout
    expect stdout.contains("\n{middle}\n\n")
  })
}

test "a list's changes are in its summary, as README.md shows" with scenarios {
  summary = """
    Riverside
      Position 12 in band C, with 19 people ahead.
      Moves up to band B after 12 months, to the back of that band.
      Allows for Freeze from month 1 (Feb 2027) to month 6 (Jul 2027).
      Allows for Mill Lane in month 10 (Nov 2027).
      Allows for Clearance from month 13 (Feb 2028) to month 36 (Jan 2030).
      Leaves out Roof works, which is over.
      No date can be given with 90% confidence.
      The chance of an offer within 36 months is 47.6%.
    """

  with_tool(() => {
    stdout = run_command("- --months 36 --start 2027-02", input: changes_example).stdout
    expect stdout.contains("\n\n{summary}\n\n")
  })
}

test "six months without lettings take Riverside from 90.1% to 55.5%" with scenarios {
  freeze = `"changes": [{"name": "Freeze", "from": 1, "until": 6, "vacancies": {"0": 100}}]`
  frozen = example.replace(`"position": 12,`, `"position": 12, ` + "{freeze},")
  with_tool(() => {
    expect run_command("- -m 24", input: example).stdout.contains("\n   24      90.1% ")
    expect run_command("- -m 24", input: frozen).stdout.contains("\n   24      55.5% ")
  })
}
