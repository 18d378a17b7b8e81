// The warning that a large list may take minutes.
import server/scenarios { CommandResult, run_command }
import /src/entered { band, file_of, list_of, promotion }
import /src/housing { Passes }
import /src/main { with_tool }

fn warning(name: Str) -> Text {
  "waitodds: {name} is a large list, so this may take minutes\n"
}

// Returns what's on standard error after a file that has to be accepted.
fn warnings_for(lists: List<Text>) -> Text {
  result = run_command("- -m 1", input: file_of(lists))
  expect result.exit_code == 0
  result.stderr
}

test "a high count gets a warning, and the usual report" with scenarios {
  block = list_of("Town", [band("A", 5)], "A", 3, `{"0": 50, "10000": 50}`)
  stdout = """
    Chance of an offer by the end of each month, rounded down

    Month   Town
        1  50.0%
        2  75.0%

    Town
      Position 3 in band A, with 2 people ahead.
      No date can be given with 90% confidence.
      The chance of an offer within 2 months is 75%.

    These chances are only as good as the odds entered. They aren't a promise.

    """

  with_tool(() => {
    expect run_command("- -m 2", input: file_of([block]))
      == CommandResult { stdout, stderr: warning("Town") }
  })
}

test "overtaking with 501 ahead gets a warning, and the usual report" with scenarios {
  promotions: List<Text> = [promotion(1, "A", :lower_bands)]
  borough = list_of("Borough", [band("A", 0), band("B", 900)], "B", 502, promotions: promotions)
  stdout = """
    Chance of an offer by the end of each month, rounded down

    Month  Borough
        1     0.0%
        2    50.0%
        3    75.0%

    Borough
      Position 502 in band B, with 501 people ahead.
      Moves up to band A after 1 month, to the back of that band.
      Plan for a wait of 2 to 3 months, though it could be longer.
      The chance of an offer by the end of month 3 is 75%.
      The chance of one before month 2 is under 10%.

    These chances are only as good as the odds entered. They aren't a promise.

    """

  with_tool(() => {
    expect run_command("- -m 3 -c 75", input: file_of([borough]))
      == CommandResult { stdout, stderr: warning("Borough") }
  })
}

test "over 500 ahead is large just when some promotion overtakes, even past the horizon"
    with scenarios {
  ahead = each(500, 501)
  first = each(Passes.all)
  second = each(Passes.all)
  bands: List<Text> = [band("A", 100), band("B", 200), band("C", 9000), band("D", 9000)]
  promotions: List<Text> = [promotion(6, "B", first), promotion(12, "A", second)]
  promoted = list_of("Town", bands, "C", ahead - 299, promotions: promotions)
  is_large = ahead == 501 and (first, second) != (:nobody, :nobody)
  with_tool(() => {
    expect warnings_for([promoted]) == if is_large { warning("Town") } else { "" }
    expect warnings_for([list_of("Town", bands, "C", ahead - 299)]) == ""
  })
}

test "a count over 500 is large, even at 0%, unless it's of arrivals behind" with scenarios {
  count = each(500, 501)
  place = each("vacancies", "A", "B", "C", "D")
  high = each("\{\"0\": 100, \"{count}\": 0}", "\{\"{count}\": 100}")
  bands = ["A", "B", "C", "D"].map(name => if name == place {
    band(name, 1, high)
  } else {
    band(name, 1)
  })

  list = list_of("Town", bands, "C", 1, if place == "vacancies" { high } else { `{"1": 100}` })
  is_large = count == 501 and place is "vacancies" | "A" | "B"
  with_tool(() => {
    expect warnings_for([list]) == if is_large { warning("Town") } else { "" }
  })
}

test "each large list is named once, as it was entered and in the file's order" with scenarios {
  name = each("Old Town", "St John's (Côte)", "x".repeat(2000))
  lists: List<Text> = [
    list_of("West", vacancies: `{"0": 50, "600": 50}`),
    list_of("North"),
    list_of(name, vacancies: `{"0": 50, "700": 50}`),
  ]

  with_tool(() => {
    expect warnings_for(lists) == warning("West") + warning(name)
  })
}

test "a file that's refused gets no warning" with scenarios {
  lists: List<Text> = [
    list_of("West", vacancies: `{"0": 50, "600": 50}`),
    list_of("North", vacancies: `{"0": 50, "10001": 50}`),
  ]

  stderr = "waitodds: lists[1].vacancies: has a count of 10001, but the limit is 10,000\n"
  with_tool(() => {
    expect run_command("-", input: file_of(lists)) == CommandResult { exit_code: 1, stderr }
  })
}
