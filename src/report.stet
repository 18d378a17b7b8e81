// Puts forecasts into words and tables that a caseworker can read out to a household.
import time
import unicode
import ./compare
import ./curve { Chance, Confidence, Curve, Range }
import ./housing { Change, HousingList, Passes }
import ./names
import ./rules

// A list that the household could choose, and its chances there.
pub data Choice { list: HousingList, curve: Curve }

pub data Report {
  choices: List<Choice>,
  confidence: Confidence,
  start: time.YearMonth? = none,  // Month 1 on the calendar.
  shows_even_chance: Bool = false,
}
  where choices.size > 0
    and every choice in choices { choice.curve.chances.size == choices[0].curve.chances.size }

pub fn Report.text(self) -> Text {
  var sections = [@monthly_table()] + @choices.map(choice => @summary(choice))
  if @choices.size > 1 { sections.append([@comparison_table(), @verdict()]) }
  sections.push(caveat)
  sections.join("\n")
}

const caveat: Text = "These chances are only as good as the odds entered. They aren't a promise.\n"

fn Report.horizon(self) -> Size {
  claim every choice in @choices { result == choice.curve.chances.size }

  @choices[0].curve.horizon()
}

// Returns a month's number, followed by its date if the start is known, as in "3 (Apr 2027)".
fn Report.label(self, month: Int) -> Text {
  start = @start else return "{month}"
  date = start.plus_months(month - 1) else panic("main checks that the horizon is on the calendar")
  "{month} ({time.month_names[date.month - 1][..3]} {date.year})"
}

fn Report.monthly_table(self) -> Text {
  var rows: List<List<Text>> = [["Month"] + @choices.map(choice => choice.list.name)]
  for month in 1..=@horizon() { rows.push(@monthly_row(month)) }
  "Chance of an offer by the end of each month, rounded down\n\n"
    + unicode.format_table(rows, List.filled(rows[0].size, :right))
}

fn Report.monthly_row(self, month: Int) -> List<Text> {
  // Each list's cell has its own figure for this month.
  claim result.size == @choices.size + 1 and result[0] == @label(month)
  claim every at, choice in @choices { result[at + 1] == "{choice.curve.chances[month - 1]}%" }

  [@label(month)] + @choices.map(choice => "{choice.curve.by_month(month)}%")
}

// True if the confidence isn't reached within the horizon.
spec fn Report.falls_short(self, chances: Curve) -> Bool { not chances.reaches(@confidence) }

fn Report.summary(self, choice: Choice) -> Text {
  // A list that falls short gets no wait anywhere in its summary, and no month but its changes'.
  claim before span(_) { not @falls_short(choice.curve) }
  claim never uses Report.label except [Report.change_in_words, Report.wait_in_words]

  // It's headed by the list's name, and ends with all that's said of that list's own wait.
  claim result.starts_with("{choice.list.name}\n")
  claim result.ends_with(indented(@wait_in_words(choice.curve)))

  changes = choice.list.changes.map(change => @change_in_words(change))
  "{choice.list.name}\n"
    + indented(standing(choice.list) + changes)
    + indented(@wait_in_words(choice.curve))
}

fn indented(lines: [Text]) -> Text { lines.map(line => "  {line}\n").join("") }

fn standing(list: HousingList) -> List<Text> {
  ahead = list.ahead_today().sum().with_noun("person", "people")
  today = "Position {list.position} in band {list.bands[list.band].name}, with {ahead} ahead."
  [today] + list.promotions.map(promotion => {
    band = list.bands[promotion.to].name
    "Moves up to band {band} after {months(promotion.after_months)}, {place_after(promotion.passes)}."
  })
}

table place_after(passes: Passes) -> Str {
  :nobody                    => "still behind those who were ahead"
  :lower_bands               => "to the back of that band"
  :lower_bands_and_newcomers => "ahead of those who join it after today"
}

fn Report.change_in_words(self, change: Change) -> Text {
  // It gives no month but the horizon, and those of the change's that are within the forecast.
  claim before Report.label(_, month) {
    month == @horizon() or (1 <= month <= @horizon() and rules.applies_in(change, month))
  }

  first = max(change.from, 1)
  last = min(change.until else @horizon(), @horizon())
  if last < 1 { return "Leaves out {change.name}, which is over." }
  if first > @horizon() {
    return "Leaves out {change.name}, which starts after month {@label(@horizon())}."
  }

  if first == last { return "Allows for {change.name} in month {@label(first)}." }
  "Allows for {change.name} from month {@label(first)} to month {@label(last)}."
}

fn Report.wait_in_words(self, chances: Curve) -> List<Text> {
  // A list that falls short gets no month. It gets these two lines, and no others.
  claim before Report.label(_, _) { not @falls_short(chances) }
  claim if @falls_short(chances) {
    result.size == 2
      and result[0] == "No date can be given with {percent(@confidence)} confidence."
      and result[1]
        == "The chance of an offer within {months(@horizon())} is "
          + "{percent(chances.by_horizon())}."
  }

  // Any other is given its own range, and the month that ends it.
  claim if chances.range(@confidence) is some(range) {
    chance = chances.chances[range.last - 1]
    result.size >= 2
      and result[0] == advice(range, chance)
      and result[1]
        == "The chance of an offer by the end of month {@label(range.last)} is "
          + "{percent(chance)}."
  }

  // The only other months that it's given are the one that starts the range, and the one below.
  spec has_even_chance = @shows_even_chance and chances.reaches(50)
  claim if chances.range(@confidence) is some(range) {
    result.size == (if range.first == 1 { 2 } else { 3 }) + (if has_even_chance { 1 } else { 0 })
      and (range.first == 1
        or result[2]
          == "The chance of one before month {@label(range.first)} is under {percent(10)}.")
  }

  // If it's asked for, the last line gives the first month that reaches 50%.
  claim if @shows_even_chance and not @falls_short(chances) {
    every month in 1..=chances.chances.size {
      if chances.first_reaches(50, month) {
        result[result.size - 1]
          == "There's an even chance or better by the end of month {@label(month)}."
      }
    }
  }

  range = chances.range(@confidence) else return [
    "No date can be given with {percent(@confidence)} confidence.",
    "The chance of an offer within {months(@horizon())} is {percent(chances.by_horizon())}.",
  ]

  chance = chances.by_month(range.last)
  var lines: List<Text> = [
    advice(range, chance),
    "The chance of an offer by the end of month {@label(range.last)} is {percent(chance)}.",
  ]

  if range.first > 1 {
    first = @label(range.first)
    lines.push("The chance of one before month {first} is under {percent(curve.long_shot)}.")
  }

  if @shows_even_chance and chances.even_chance(@confidence) is :by_month(month) {
    lines.push("There's an even chance or better by the end of month {@label(month)}.")
  }

  lines
}

fn advice(range: Range, chance: Chance) -> Text {
  // It gives the whole range, with a warning unless an offer is certain by the end of it.
  claim result.contains(span(range))
  claim result.ends_with(" be longer.") or chance == 100

  if chance < 50 {
    return "With luck the wait is {span(range)}, but it's likely to be longer."
  }

  if chance < 100 {
    return "Plan for a wait of {span(range)}, though it could be longer."
  }

  "Plan for a wait of {span(range)}."
}

// The comparison's columns, from left to right.
table Column        | alignment: unicode.Align {
  list              | :left
  ahead_today       | :right
  even_chance       | :left
  confidence_month  | :left
  chance_at_horizon | :right
}

fn Report.columns(self) -> List<Column> {
  Column.all.filter(column => column is not :even_chance or @shows_even_chance)
}

fn Report.heading(self, column: Column) -> Text {
  match column {
    :list => "List"
    :ahead_today => "Ahead today"
    :even_chance => "Even chance by"
    :confidence_month => "{percent(@confidence)} chance by"
    :chance_at_horizon => "Offer within {months(@horizon())}"
  }
}

fn Report.cell(self, column: Column, choice: Choice) -> Text {
  match column {
    :list => choice.list.name
    :ahead_today => "{choice.list.ahead_today().sum()}"
    :even_chance => @even_chance_cell(choice.curve)
    :confidence_month => @date_cell(choice.curve.month_reaching(@confidence))
    :chance_at_horizon => "{choice.curve.by_horizon()}%"
  }
}

fn Report.even_chance_cell(self, chances: Curve) -> Text {
  match chances.even_chance(@confidence) {
    :by_month(month) => @date_cell(month)
    :reached_without_date => "reached, no date"
    :not_reached => @date_cell(none)
  }
}

fn Report.date_cell(self, month: Int?) -> Text {
  month.map(number => "month {@label(number)}") else "no date"
}

fn Report.comparison_table(self) -> Text {
  headings = @columns().map(column => @heading(column))
  rows = [headings] + @choices.map(choice => @comparison_row(choice))
  alignments = @columns().map(column => column.alignment)
  "The lists compared\n\n" + unicode.format_table(rows, alignments)
}

fn Report.comparison_row(self, choice: Choice) -> List<Text> {
  claim result.size == (if @shows_even_chance { 5 } else { 4 }) and result[0] == choice.list.name

  // A list's month is the first in which it reaches the confidence, or "no date" if it falls short.
  claim if @falls_short(choice.curve) { result[result.size - 2] == "no date" }
  claim every month in 1..=choice.curve.chances.size {
    if choice.curve.first_reaches(@confidence, month) {
      result[result.size - 2] == "month {@label(month)}"
    }
  }

  // A list with an even chance never reads like one without.
  claim if @shows_even_chance { (result[2] == "no date") == not choice.curve.reaches(50) }

  // Its even-chance month is the first that reaches 50%. If it falls short, it gets no date here
  // either.
  claim if @shows_even_chance and choice.curve.reaches(50) {
    if @falls_short(choice.curve) {
      result[2] == "reached, no date"
    } else {
      every month in 1..=choice.curve.chances.size {
        if choice.curve.first_reaches(50, month) { result[2] == "month {@label(month)}" }
      }
    }
  }

  // Its chance is its own, at the horizon.
  claim choice.curve.chances.last() is some(last) and result[result.size - 1] == "{last}%"

  @columns().map(column => @cell(column, choice))
}

fn Report.verdict(self) -> Text {
  // It calls a list the quickest just when some list reaches the confidence.
  claim result.starts_with("Quickest") == any choice in @choices { not @falls_short(choice.curve) }

  // The lists that it calls so are those that `compare.quickest` picks.
  claim if result.starts_with("Quickest") {
    leaders = compare.quickest(@choices.map(choice => choice.curve), @confidence)
    result.starts_with("Quickest to reach {percent(@confidence)} confidence: {@names(leaders)}.\n")
  }

  // Otherwise the best chance is judged at the horizon, among these lists.
  claim before compare.likeliest(judged, month) {
    month == @horizon() and judged == @choices.map(choice => choice.curve)
  }

  // It never gives a wait or a month.
  claim never uses span
  claim never uses Report.label

  curves = @choices.map(choice => choice.curve)
  target = "{percent(@confidence)} confidence"
  horizon = months(@horizon())
  quickest = compare.quickest(curves, @confidence)
  prove every at, choice in @choices {
    (curves[at].month_reaching(@confidence) is none) == @falls_short(choice.curve)
  }

  if not quickest.is_empty() {
    return "Quickest to reach {target}: {@names(quickest)}.\n" + @rivals(curves, quickest)
  }

  if curves.all(each => each.by_horizon() == 0) {
    return "On every list, the chance of an offer within {horizon} is {percent(0)}.\n"
  }

  likeliest = compare.likeliest(curves, @horizon())
  "No list reaches {target} within {horizon}.\n"
    + "Best chance in that time: {@names(likeliest)}.\n"
    + @rivals(curves, likeliest)
}

// A household that needs a home by a certain month may do better on a list that doesn't lead.
fn Report.rivals(self, curves: [Curve], leaders: [Int]) -> Text {
  better = compare.sometimes_better(curves, leaders)
  if better.is_empty() { return "" }
  "In some months the chance is better on {@names(better)}, as the first table shows.\n"
}

// Even a list that isn't named here brings quotes, since two that are could read as its name.
fn Report.names(self, indexes: [Int]) -> Text {
  quote = if @choices.any(choice => names.has_word_and(choice.list.name)) { `"` } else { "" }
  indexes.map(at => "{quote}{@choices[at].list.name}{quote}").join(" and ")
}

fn span(range: Range) -> Text {
  if range.first == range.last {
    months(range.last)
  } else {
    "{range.first.with_commas()} to {months(range.last)}"
  }
}

fn months(count: Int) -> Text { count.with_noun("month", "months") }

fn percent(chance: Chance) -> Text {
  if chance == 0 { "under 0.1%" } else { "{chance.text().without_trailing_zeros()}%" }
}

// Asking for the even chance changes no chance, no range and no verdict.
pub proof fn even_chance_only_adds(plain: Report, asked: Report, choice: Choice) {
  require not plain.shows_even_chance, asked.shows_even_chance
  require identical(asked.choices, plain.choices)
  require asked.confidence == plain.confidence, asked.start == plain.start

  claim every month in 1..=plain.horizon() { asked.monthly_row(month) == plain.monthly_row(month) }
  claim asked.verdict() == plain.verdict()

  // All that was said of a list's wait is still said, and its row keeps each of its cells.
  claim if plain.wait_in_words(choice.curve) returns lines {
    if asked.wait_in_words(choice.curve) returns longer { longer.starts_with(lines) }
  }

  claim if plain.comparison_row(choice) returns row {
    if asked.comparison_row(choice) returns wider {
      wider[..2] == row[..2] and wider[3..] == row[2..]
    }
  }
}
