import cli
import io
import system
import time
import ./curve { Confidence }
import ./exact
import ./forecast { Horizon }
import ./housing { HousingList }
import ./input
import ./limits
import ./notice
import ./report { Choice, Report }
import ./rules

// No forecast starts until the whole file is known to be within the limits.
claim before forecast.forecast(list, _) {
  any input.parse(_, _) returned lists {
    lists.has(list) and every each in lists { rules.is_within_limits(each) }
  }
}

// None is made outside the call that watches for a slow run.
claim before forecast.forecast(_, _) inside notice.if_slow { true }

// Prints the chance of a housing offer by each month, for each list in a JSON file.
data Options {
  file: cli.FileOrDash,         // the lists, as README.md describes them, or - for standard input
  months: Horizon = 60,         // how far ahead to look
  confidence: Confidence = 90,  // how likely an offer has to be before a date is given
  start: time.YearMonth?,       // the date of month 1, to show dates beside the months
  even_chance: Bool,            // also say when each list reaches 50%, if it reaches the confidence
} where is_on_calendar(start, months), "--months runs past the end of the calendar"

fn is_on_calendar(start: time.YearMonth?, months: Horizon) -> Bool {
  first = start else return true
  first.plus_months(months - 1) is not none
}

Options is cli.Cli {
  file as "FILE",
  months as "-m --months",
  confidence as "-c --confidence PERCENT",
  start as "--start YYYY-MM",
  even_chance as "--even-chance"
}

fn run(options: Options) {
  // The report is of the lists that were read, each with its own exact chances up to the horizon.
  claim before Report.text(report) {
    report.confidence == options.confidence
      and report.start == options.start
      and report.shows_even_chance == options.even_chance
      and every choice in report.choices {
        choice.curve.chances.size == options.months and every at, chance in choice.curve.chances {
          chance.units == exact.figure(choice.list, at + 1)
        }
      }
      and any input.parse(_, _) returned lists {
        report.choices.map(choice => choice.list) == lists
      }
  }

  // The file's dates are counted from the same month as the report's.
  claim before input.parse(_, start) { start == options.start }

  // Only a large list gets a warning, and only once the whole file has been accepted.
  claim before warn_of(list) {
    limits.is_large(list) and any input.parse(_, _) returned lists { lists.has(list) }
  }

  // Every one of them has had its warning before any forecast starts.
  claim before forecast.forecast(_, _) {
    any input.parse(_, _) returned lists {
      every list in lists { not limits.is_large(list) or warn_of(list) returned _ }
    }
  }

  lists = input.parse(io.reader_or_stdin(options.file.path()).read_all(), options.start)
  for at, list in lists {
    invariant every done in lists[..at] { not limits.is_large(done) or warn_of(done) returned _ }

    if limits.is_large(list) { warn_of(list) }
  }

  notice.if_slow(
    is_wanted: not lists.any(list => limits.is_large(list)),
    work: () => lists.map(list => Choice { list, curve: forecast.forecast(list, options.months) }),
    then: choices => print_report(choices, options),
  )
}

fn print_report(take choices: List<Choice>, options: Options) {
  text = Report {
    choices,
    confidence: options.confidence,
    start: options.start,
    shows_even_chance: options.even_chance,
  }.text()

  io.with_stdout(print => print(text))
}

fn warn_of(list: HousingList) {
  Log.line("waitodds: {system.unquoted_line(list.name)} is a large list, so this may take minutes")
}

fn complain(exit_code: u8, message: Str) -> u8 {
  io.report(exit_code, "waitodds: {system.unquoted_line(message)}")
}

fn main() -> u8 {
  options = cli.read<Options>("waitodds") catch e { return cli.report(e) }
  run(options) catch e {
    return match e {
      input.Mistake(mistake) => complain(1, "{mistake.place}: {mistake.problem}")
      io.Error(error) => complain(2, "{error}")
    }
  }

  0
}
