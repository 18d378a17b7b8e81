import ./housing { Promotion }
import ./samples { two_bands }

fn choice(name: Str, chances: List<Chance>) -> Choice {
  require chances.size > 0, every at in 1..chances.size { chances[at - 1] <= chances[at] }

  Choice { list: HousingList { ..two_bands(urgent: 3, position: 12), name }, curve: Curve(chances) }
}

fn words_for(chances: List<Chance>, confidence: Confidence) -> List<Text> {
  Report { choices: [choice("Town", chances)], confidence }.wait_in_words(Curve(chances))
}

test "no date is given when the confidence isn't reached" {
  expect words_for([10, 50, 89.9], 90) == [
    "No date can be given with 90% confidence.",
    "The chance of an offer within 3 months is 89.9%.",
  ]

  expect words_for([0], 90)[1] == "The chance of an offer within 1 month is under 0.1%."
}

test "the advice is no surer than the chance" {
  expect words_for([20, 50, 100], 20) == [
    "With luck the wait is 1 month, but it's likely to be longer.",
    "The chance of an offer by the end of month 1 is 20%.",
  ]

  expect words_for([20, 50, 100], 50)[0]
    == "Plan for a wait of 1 to 2 months, though it could be longer."
  expect words_for([20, 50, 100], 90)[0] == "Plan for a wait of 1 to 3 months."
}

test "the household's standing includes its promotions" {
  promotion = Promotion { after_months: 6, to: 0, passes: :lower_bands }
  expect standing(HousingList { ..two_bands(urgent: 3, position: 12), promotions: [promotion] })
    == [
      "Position 12 in band B, with 14 people ahead.",
      "Moves up to band A after 6 months, to the back of that band.",
    ]
}

test "each kind of promotion says whom it passes" {
  expect Passes.all.map(passes => "{passes}: {place_after(passes)}") == [
    "nobody: still behind those who were ahead",
    "lower_bands: to the back of that band",
    "lower_bands_and_newcomers: ahead of those who join it after today",
  ]
}

test "several lists are compared, with no date for one that falls short" {
  choices: List<Choice> = [choice("Town", [30, 40, 50]), choice("Riverside", [0, 60, 95.5])]
  comparison = """
    The lists compared

    List       Ahead today  90% chance by  Offer within 3 months
    Town                14  no date                        50.0%
    Riverside           14  month 3                        95.5%

    Quickest to reach 90% confidence: Riverside.
    In some months the chance is better on Town, as the first table shows.
    """

  expect Report { choices, confidence: 90 }.text().contains(comparison)
}

fn verdict_for(town: List<Chance>, hill: List<Chance>) -> Text {
  Report { choices: [choice("Town", town), choice("Hill", hill)], confidence: 90 }.verdict()
}

test "the verdict on a tie, and when no list has a date" {
  expect verdict_for([5, 90], [9, 92]) == "Quickest to reach 90% confidence: Town and Hill.\n"
  expect verdict_for([5, 20], [9, 30])
    == "No list reaches 90% confidence within 2 months.\nBest chance in that time: Hill.\n"
  expect verdict_for([0, 0], [0, 0])
    == "On every list, the chance of an offer within 2 months is under 0.1%.\n"
}

// With few values, lists often tie, and chances often meet the confidence exactly or just miss it.
table Level | chance: Chance {
  nothing   | 0
  least     | 0.1
  long_shot | 10
  not_even  | 49.9
  even      | 50
  near_miss | 89.9
  usual     | 90
  nearly    | 99.9
  certain   | 100
}

type Target = Level where it is not :nothing
type FewCurves = List<[Level; 4]> where 1 <= it.size <= 3

// Returns the numbers in some text, other than its percentages.
fn counts_in(text: Str) -> List<Int> {
  text.words().filter_map(word => word.trim_chars(punctuation).to_int())
}

const punctuation = ascii_set("(),.")

fn cells_of(row: Str) -> List<Str> {
  row.split_text("  ").map(cell => cell.trim()).filter(cell => not cell.is_empty())
}

test "the whole report has a date just where one is due" (
  levels: FewCurves,
  target: Target,
  has_start: Bool,
) {
  names: List<Text> = ["Town", "Hill", "Vale"]
  curves = levels.map(four => four.map(level => level.chance).sorted())
  report = Report {
    choices: List.filled_by(curves.size, at => choice(names[at], curves[at])),
    confidence: target.chance,
    start: if has_start { time.YearMonth { year: 2027, month: 11 } } else { none },
  }

  paragraphs = report.text().split_text("\n\n").map(paragraph => paragraph.lines())
  months_short = curves.map(chances => chances.count(chance => chance < target.chance))
  for at, chances in curves {
    figures =
      paragraphs[1][1..].map(row => copy row.words().list().reversed()[curves.size - 1 - at])
    expect figures == chances.map(chance => "{chance}%")

    summary = paragraphs[2 + at]
    expect summary[0] == names[at]
    if months_short[at] == 4 {
      expect summary[2].starts_with("  No date can be given")
      expect counts_in(summary[2..].join(" ")) == [4]  // The only number is the horizon.
    } else {
      expect counts_in(summary[2]).last() == months_short[at] + 1
      expect counts_in(summary[3]).first() == months_short[at] + 1
    }
  }

  if curves.size == 1 {
    expect paragraphs.size == 4
    return
  }

  [.., _, rows, verdict, _] = paragraphs else panic("the report ends with the comparison")
  expect paragraphs.size == curves.size + 6
  expect rows[0].contains("  {target.chance.text().without_trailing_zeros()}% chance by  ")
  dates: List<Text> = ["Nov 2027", "Dec 2027", "Jan 2028", "Feb 2028"]
  for at, row in rows[1..] {
    expect row.starts_with(names[at]) and row.ends_with(" {curves[at][3]}%")
    cells = cells_of(row)
    expect cells.size == 4
    expect cells[2] == match months_short[at] {
      4 => "no date"
      short if has_start => "month {short + 1} ({dates[short]})"
      short => "month {short + 1}"
    }
  }

  soonest = months_short.min() else panic("there's a list")
  best = curves.map(chances => chances[3]).max() else panic("there's a list")
  expect counts_in(verdict.join(" ")) == if soonest < 4 { List<Int>() } else { [4] }
  expect verdict.any(line => line.contains("Quickest")) == (soonest < 4)

  is_leader = List.filled_by(curves.size, at => {
    if soonest < 4 { months_short[at] == soonest } else { best > 0 and curves[at][3] == best }
  })

  for at, chances in curves {
    is_rival = best > 0 and any month in 0..4 {
      every other, theirs in curves { not is_leader[other] or theirs[month] < chances[month] }
    }

    lines = verdict.filter(line => line.contains(names[at]))
    expect lines.any(line => line.starts_with("Quickest") or line.starts_with("Best"))
      == is_leader[at]
    expect lines.any(line => line.starts_with("In some months")) == is_rival
  }
}

test "the even chance adds a line and a column to a report, and changes nothing else" (
  levels: FewCurves,
  target: Target,
) {
  curves = levels.map(four => four.map(level => level.chance).sorted())
  plain = Report {
    choices: List.filled_by(curves.size, at => choice("List {at}", curves[at])),
    confidence: target.chance,
  }

  var expected = plain.text().split_text("\n\n").map(paragraph => copy paragraph)
  var column: List<Text> = ["Even chance by"]
  for at, chances in curves {
    if chances[3] >= 50 and chances[3] >= target.chance {
      month = chances.count(chance => chance < 50) + 1
      expected[2 + at].add("\n  There's an even chance or better by the end of month {month}.")
      column.push("month {month}")
    } else {
      column.push(if chances[3] >= 50 { "reached, no date" } else { "no date" })
    }
  }

  paragraphs = Report { ..plain, shows_even_chance: true }.text().split_text("\n\n").list()
  expect paragraphs.size == expected.size
  for at, paragraph in paragraphs {
    is_comparison = at > 0 and paragraphs[at - 1] == "The lists compared"
    if is_comparison {
      rows = paragraph.lines().map(row => cells_of(row))
      expect rows.map(cells => copy cells[2]) == column
      expect rows.map(cells => cells[..2] + cells[3..])
        == expected[at].lines().map(row => cells_of(row))
    } else {
      expect paragraph == expected[at]
    }
  }
}

test "a change's line gives only its months within the forecast" {
  report = Report { choices: [choice("Town", [1, 2, 3, 4])], confidence: 90 }
  cases: List<(Int, Int?, Text)> = [
    (2, 3, "Allows for Works from month 2 to month 3."),
    (-7, 99, "Allows for Works from month 1 to month 4."),
    (3, none, "Allows for Works from month 3 to month 4."),
    (2, 2, "Allows for Works in month 2."),
    (-7, 1, "Allows for Works in month 1."),
    (4, none, "Allows for Works in month 4."),
    (-7, 0, "Leaves out Works, which is over."),
    (5, 5, "Leaves out Works, which starts after month 4."),
    (Int.max_value(), none, "Leaves out Works, which starts after month 4."),
  ]

  (from, until, line) = each(cases)
  expect report.change_in_words(Change { name: "Works", from, until, decline: 5 }) == line
}

test "a list that falls short is told its changes' months, and no date for an offer" {
  var town = choice("Town", [0, 0, 50])
  town.list.changes = [Change { name: "Freeze", from: 1, until: 2, decline: 5 }]
  start = time.YearMonth { year: 2027, month: 12 }
  expect Report { choices: [town], confidence: 90, start }.summary(town).lines()[2..] == [
    "  Allows for Freeze from month 1 (Dec 2027) to month 2 (Jan 2028).",
    "  No date can be given with 90% confidence.",
    "  The chance of an offer within 3 months is 50%.",
  ]
}

table Word | written: Str       | reads_as_and: Bool {
  north    | "North"            | false
  lower    | "and"              | true
  capital  | "And"              | true
  mixed    | "aND"              | true
  pasted   | "a\u{ad}nd"        | true
  sandwell | "Sandwell"         | false
  andover  | "Andover"          | false
  upland   | "Upland"           | false
  joined   | "Hill-and-Dale"    | false
  odd      | `"St John's\Côte"` | false
}

table Gap  | written: Str {
  space    | " "
  two      | "  "
  no_break | "\u{a0}"
}

type Words = List<Word> where 1 <= it.size <= 3

test "names in the verdict are quoted just when some list's name has the word and" (
  levels: FewCurves,
  target: Target,
  words: [Words; 3],
  gap: Gap,
) {
  curves = levels.map(four => four.map(level => level.chance).sorted())
  names = words.map(name => name.map(word => word.written).join(gap.written))
  numbered = Report {
    choices: List.filled_by(curves.size, at => choice("#{at}", curves[at])),
    confidence: target.chance,
  }

  var named = copy numbered, expected = numbered.verdict()
  quote = if words[..curves.size].any(name => name.any(word => word.reads_as_and)) {
    `"`
  } else {
    ""
  }

  for at in 0..curves.size {
    named.choices[at].list.name = names[at]
    expected = expected.replace("#{at}", "{quote}{names[at]}{quote}")
  }

  expect named.verdict() == expected

  // The tables and the summaries have each name just as it's written.
  for at, each_choice in named.choices {
    expect named.summary(each_choice).lines()[0] == names[at]
    expect named.comparison_row(each_choice)[0] == names[at]
  }
}

type Month = Int where 1 <= it <= 12_000

test "every length of time has its commas, and no month's own number does" (
  three: [Month; 3],
  target: Target,
  after_months: Month,
) {
  [first, last, horizon] = three.sorted() else panic("there are three")
  chances = List<Chance>.filled(first - 1, 0)
    + List<Chance>.filled(last - first, 10)
    + List<Chance>.filled(horizon - last + 1, 90)

  var town = choice("Town", chances)
  town.list.promotions = [Promotion { after_months: u32(after_months), to: 0, passes: :nobody }]
  town.list.changes = [Change { name: "Works", from: first, until: last, decline: 5 }]
  report = Report { choices: [town, town], confidence: target.chance, shows_even_chance: true }
  words = (report.summary(town) + report.comparison_table() + report.verdict()).words()
    .map(word => copy word.trim_chars(punctuation))
  for at, word in words {
    number = word.replace(",", "").to_int() else continue
    expect word == if words[at - 1] == "month" { "{number}" } else { number.with_commas() }
  }
}
