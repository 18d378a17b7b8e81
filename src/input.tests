import ./entered { band, change, file_of, list_of, promotion }
import ./odds { Outcome }
import ./samples

// This is written out, so that a test can replace any piece of its text.
const town = `
  {"name": "Town", "band": "B", "position": 12,
  "bands": [{"name": "A", "waiting": 3, "arrivals": {"1": 100}}, {"name": "B", "waiting": 40}],
  "vacancies": {"0": 40, "2": 60}, "withdrawal_percent": 1.5, "decline_percent": 20,
  "promotions": [{"after_months": 6, "to": "A", "passes": "nobody"}]}
  `

fn message_for(source: Str, start: time.YearMonth? = none) -> Text {
  _ = parse(source, start) catch e { return "{e.place}: {e.problem}" }
  "accepted"
}

fn message_after(was: Str, now: Str) -> Text { message_for(file_of([town.replace(was, now)])) }

test "every field reaches the list" {
  expected = HousingList {
    name: "Town",
    bands: [
      Band { name: "A", waiting: 3, arrivals: Odds.always(1) },
      Band { name: "B", waiting: 40, arrivals: Odds.always(0) },
    ],
    band: 1,
    position: 12,
    promotions: [Promotion { after_months: 6, to: 0, passes: :nobody }],
    vacancies: samples.odds_of([40, 0, 60]),
    withdrawal: 1.5,
    decline: 20,
  }

  expect parse(file_of([town])) == [expected]
}

// Odds of two different counts, as they're entered and as they should be read.
data TwoCounts { low: u16, gap: u16, percent: Percent }

fn TwoCounts.high(self) -> Count { Count(@low) + @gap + 1 }

fn TwoCounts.entered(self) -> Text { "\{\"{@high()}\": {@percent}, \"{@low}\": {100 - @percent}}" }

fn TwoCounts.odds(self) -> Odds {
  Odds([
    Outcome { count: @low, percent: 100 - @percent },
    Outcome { count: @high(), percent: @percent },
  ])
}

test "any numbers reach the list as they were entered" (
  bands: [(Count, TwoCounts); 3],
  vacancies: TwoCounts,
  rates: (Percent, Percent),
  first_promotion: u16,
  passes: (housing.Passes, housing.Passes),
) {
  position = max(bands[2].0, 1)
  expected = HousingList {
    name: "Town",
    bands: List.filled_by(3, rank => {
      waiting = if rank == 2 { position } else { bands[rank].0 }
      Band { name: "band {rank}", waiting, arrivals: bands[rank].1.odds() }
    }),
    band: 2,
    position,
    promotions: [
      Promotion { after_months: first_promotion, to: 1, passes: passes.0 },
      Promotion { after_months: Count(first_promotion) + 7, to: 0, passes: passes.1 },
    ],
    vacancies: vacancies.odds(),
    withdrawal: rates.0,
    decline: rates.1,
  }

  list = list_of(
    "Town",
    bands: List.filled_by(3, rank => {
      band("band {rank}", expected.bands[rank].waiting, bands[rank].1.entered())
    }),
    own_band: "band 2",
    position: position,
    vacancies: vacancies.entered(),
    withdrawal: rates.0,
    decline: rates.1,
    promotions: expected.promotions.map(each => {
      promotion(each.after_months, "band {each.to}", each.passes)
    }),
  )

  expect read_lists(file_of([list])) == [expected]
}

test "the household has to be somewhere on the list" {
  expect message_after(`"band": "B"`, `"band": "C"`) == `lists[0].band: no band is named "C"`
  expect message_after("12", "40") == "accepted"

  position = each("0", "41")
  expect message_after("12", position)
    == "lists[0].position: can't be {position}: "
      + "the first is 1, and band B has 40 waiting, counting the household"
}

test "odds have to be complete" {
  expect message_after("60", "59.5")
    == "lists[0].vacancies: the percentages add up to 99.5, not 100"
  expect message_after(`"1"`, `"1+"`)
    == `lists[0].bands[0].arrivals: "1+" isn't a count, such as "0" or "2"`
  expect message_after(`, "arrivals": {"1": 100}`, "")
    == `lists[0].bands[0].arrivals: is needed for a more urgent band. For none, write {"0": 100}`
}

test "a count can't be given twice by spelling it differently" {
  expect message_after(`"2": 60`, `"1": 50, "01": 10`)
    == "lists[0].vacancies: the count 1 appears twice"
}

test "numbers have to be in range" {
  expect message_after("20", each("-1", "100.1", "0.00001"))
    .starts_with("lists[0].decline_percent: ")
  expect message_after("3", each("-3", "2.5", "1e30")).starts_with("lists[0].bands[0].waiting: ")
}

const example: Str = embed "../examples/two-lists.json"

test "a mistyped count is refused, with its place and the limit" {
  expect message_for(example.replace(`"waiting": 6,`, `"waiting": 6000000,`))
    == "lists[0]: has 6,000,013 people ahead of the household, but the limit is 100,000"
  expect message_for(example.replace(`"1": 25, "2": 5`, `"1": 25, "2000000": 5`))
    == "lists[0].bands[0].arrivals: has a count of 2000000, but the limit is 10,000"
}

test "up to 100,000 people may be ahead, in the higher bands and the household's own" {
  expect message_after(`"waiting": 3`, `"waiting": 99989`) == "accepted"
  expect message_after(`"waiting": 3`, `"waiting": 99990`)
    == "lists[0]: has 100,001 people ahead of the household, but the limit is 100,000"

  // The total doesn't wrap around, though it's too high for a Count.
  expect message_after(`"waiting": 3`, `"waiting": 4294967295`)
    .starts_with("lists[0]: has 4,294,967,306 people ahead")
}

test "a count may be up to 10,000, whatever its chance" {
  (was, place) = each((`"2": 60`, "vacancies"), (`"1": 100`, "bands[0].arrivals"))
  expect message_after(was, "{was}, \"10000\": 0") == "accepted"

  count = each("10001", "4294967295", "4294967296", "100000000000000000000")
  expect message_after(was, "{was}, \"{count}\": 0")
    == "lists[0].{place}: has a count of {count}, but the limit is 10,000"
}

test "the limits leave out the people and the arrivals behind the household" {
  rush = `"waiting": 4294967295, "arrivals": {"4294967295": 100}`
  expect message_after(`"waiting": 40`, "{rush}}, \{\"name\": \"C\", {rush}") == "accepted"
  expect message_after(`"waiting": 40`, `"waiting": 40, "arrivals": {"4294967296": 100}`)
    == `lists[0].bands[1].arrivals: "4294967296" isn't a count, such as "0" or "2"`
}

test "a promotion has to go up, and say whom it passes" {
  expect message_after(`"to": "A"`, `"to": "B"`)
    == "lists[0].promotions: each has to be to a more urgent band, and later than the one before"
  expect message_after(`, "passes": "nobody"`, "") == "lists[0].promotions[0].passes: is needed"
}

test "names have to be printable and distinct" {
  expect message_after("Town", each(" ", `\u001b[2J`, `a\nb`))
    == "lists[0].name: can't be blank or have control characters"
  expect message_after(`"name": "A"`, `"name": "b"`) == `lists[0].bands: two are named "B"`
  expect message_for(file_of([town, town])) == `lists: two are named "Town"`
}

test "a zero-width space doesn't make a name, or make two names differ" {
  expect message_after("Town", `\u200b`)
    == "lists[0].name: can't be blank or have control characters"

  pasted = town.replace("Town", `Town\u200b`)
  expect message_for(file_of([pasted, town])) == `lists: two are named "Town"`
}

// Characters that print as nothing: a soft hyphen, joiners, a filler, a variation selector and a
// tag.
const unseen: List<Text> = [
  "",
  "\u{ad}",
  "\u{200b}",
  "\u{200d}",
  "\u{2060}",
  "\u{3164}",
  "\u{fe0f}",
  "\u{feff}",
  "\u{e0041}",
]

const gaps: List<Text> = [" ", "  ", "\u{a0}", "\u{2009}", "\u{3000}"]

test "names count as they look, whatever spaces and unseen characters they hold" {
  hidden = each(unseen)
  gap = each(gaps)
  expect message_after("Town", "{hidden}{gap}{hidden}").starts_with("lists[0].name: can't be blank")

  pasted = "{hidden}{gap}Ol{hidden}d{gap}{hidden}Town{hidden}"
  pasted_list = town.replace("Town", pasted)
  expect message_for(file_of([pasted_list, town.replace("Town", "Old Town")]))
    == `lists: two are named "Old Town"`
  expect message_for(file_of([pasted_list, town.replace("Town", "OldTown")])) == "accepted"
  expect message_for(file_of([town.replace(`"A"`, "\"{pasted}\"").replace(`"B"`, `"Old Town"`)]))
    == `lists[0].bands: two are named "Old Town"`
}

test "a person's details, a repeated count and an empty file are refused" {
  expect message_after(`"position"`, `"surname": "Lee", "position"`)
    .starts_with("lists[0].surname: ")
  expect message_after(`"0": 40`, `"0": 5, "0": 40`).starts_with("lists[0].vacancies")
  expect message_for(file_of([])) == "lists: needs at least one list"
  expect message_for("").starts_with("the file: must be JSON")
}

test "a syntax error has its line" {
  expect message_for("\{\n?")
    == "the file: must be JSON, but has a syntax error at line 2, column 1"
}

test "a damaged file is read or refused, without a panic" (at: u16, byte: u8?) {
  var source = file_of([town]).into_bytes()
  index = Int(at) % source.size
  if byte is some(other) { source[index] = other } else { source.truncate(index) }
  _ = parse(source) catch _ {}
}

const february = time.YearMonth { year: 2027, month: 2 }

// Returns a file in which the household is in B, between the bands A and C.
fn with_changes(changes: Str) -> Text {
  three_bands = town.replace(`"waiting": 40}`, `"waiting": 40}, {"name": "C", "waiting": 7}`)
  file_of([three_bands.replace(`"promotions"`, "\"changes\": [{changes}], \"promotions\"")])
}

fn message_for_changes(changes: Str) -> Text { message_for(with_changes(changes), february) }

fn freeze(months: Str, name: Str = "Freeze") -> Text {
  change(name, months + `, "vacancies": {"0": 100}`)
}

test "every field of a change reaches the list, in the file's order" {
  changes = `
    {"name": "Handover", "from": 9, "until": "2027-11", "vacancies": {"3": 100},
    "withdrawal_percent": 2.5, "decline_percent": 0, "extra_homes": {"0": 40, "2": 60}},
    {"name": "Clearance", "from": 3, "arrivals": {"C": {"5": 100}, "A": {"2": 100}}}
    `

  expect parse(with_changes(changes), february)[0].changes == [
    Change {
      name: "Handover",
      from: 9,
      until: 10,
      vacancies: Odds.always(3),
      withdrawal: 2.5,
      decline: 0,
      extra_homes: samples.odds_of([40, 0, 60]),
    },
    Change {
      name: "Clearance",
      from: 3,
      arrivals: Map.of_pairs([(0, Odds.always(2)), (2, Odds.always(5))]),
    },
  ]
}

test "a date is counted from the start, and may be past or far off" {
  (entered, month) = each(
    (`"2027-02"`, 1),
    (`"2028-01"`, 12),
    (`"2027-01"`, 0),
    (`"2026-02"`, -11),
    (`"9999-12"`, 95_675),
    ("9223372036854775807", Int.max_value()),
  )

  read = parse(with_changes(freeze("\"from\": {entered}, \"until\": {entered}")), february)
  expect read[0].changes.map(each => (each.from, each.until)) == [(month, month)]
}

test "a change's months have to be real, and in order" {
  (months, message) = each(
    (`"from": 0`, "from: can't be 0: the coming month is 1"),
    (`"from": "2026-01", "until": -1`, "until: can't be -1: the coming month is 1"),
    (`"from": "2027-13"`, `from: "2027-13" isn't a date, such as "2027-11"`),
    (`"from": 1, "until": "6"`, `until: "6" isn't a date, such as "2027-11"`),
    (`"from": 71, "until": 70`, "until: can't be before from"),
    (`"from": 1, "until": "2027-01"`, "until: can't be before from"),
    (`"from": "2026-05", "until": "2026-04"`, "until: can't be before from"),
    (`"until": 6`, "from: is needed"),
  )

  expect message_for_changes(freeze(months)) == "lists[0].changes[0].{message}"
}

test "a change's month has to be a whole number or a YYYY-MM date" {
  month = each("1.5", "null", "true", "[1]", "1e30", `""`, `"2027-1"`, `"2027-11-01"`, `"2027-00"`)
  expect message_for_changes(freeze("\"from\": {month}")).starts_with("lists[0].changes[0].from: ")
}

test "a date needs a start" {
  expect message_for(with_changes(freeze(`"from": 1, "until": "2027-06"`)))
    == "lists[0].changes[0].until: is a date, so --start is needed to say which is month 1"
  expect message_for(with_changes(freeze(`"from": 1, "until": 6`))) == "accepted"
}

test "a change's mistakes count even if it's over, or far off" {
  months = each(`"from": "2020-01", "until": "2020-02"`, `"from": 99999, "until": 99999`)
  (fields, message) = each(
    (`"vacancies": null`, ": has nothing to change. It needs vacancies, "),
    (`"homes": {"1": 100}`, ".homes: "),
    (`"vacancies": {}`, ".vacancies: the percentages add up to 0, not 100"),
    (`"extra_homes": {"1": 50, "01": 50}`, ".extra_homes: the count 1 appears twice"),
    (`"withdrawal_percent": 101`, ".withdrawal_percent: "),
    (`"decline_percent": -1`, ".decline_percent: "),
    (`"decline_percent": 1, "arrivals": {}`, ".arrivals: needs at least one band"),
    (`"arrivals": {"D": {"1": 100}}`, `.arrivals: no band is named "D"`),
    (`"arrivals": {"C": {"1": 99}}`, ".arrivals.C: the percentages add up to 99, not 100"),
    (`"arrivals": {"A": {"1": 100}, "A": {"2": 100}}`, ".arrivals"),
  )

  expect message_for_changes(
    "{freeze(`"from": 1, "until": 1`)}, {change("Slip", "{months}, {fields}")}"
  ).starts_with("lists[0].changes[1]{message}")
}

test "extra homes need an end" {
  until = each("", `"until": null, `)
  expect message_for_changes(change("Mill Lane", until + `"from": 2, "extra_homes": {"12": 100}`))
    == "lists[0].changes[0].until: is needed for extra_homes. For one month, it's the same as from"
}

test "changes' names follow the rules for bands' names" {
  expect message_for_changes(freeze(`"from": 1`, each(" ", `\u200b`, `a\nb`)))
    == "lists[0].changes[0].name: can't be blank or have control characters"

  first = freeze(`"from": 1, "until": 1`, `roof\u200b  WORKS`)
  expect message_for_changes("{first}, {freeze(`"from": 2`, "Roof works")}")
    == `lists[0].changes[1].name: two are named "Roof works"`
}

table Thing  | fields: Str                     | in_words: Str {
  vacancies  | `"vacancies": {"0": 100}`       | "vacancies"
  withdrawal | `"withdrawal_percent": 0`       | "withdrawal_percent"
  decline    | `"decline_percent": 0`          | "decline_percent"
  above      | `"arrivals": {"A": {"0": 100}}` | "band A's arrivals"
  below      | `"arrivals": {"C": {"0": 100}}` | "band C's arrivals"
  extra      | `"extra_homes": {"1": 100}`     | ""
}

test "two changes can share a month unless they replace the same thing" {
  first = each(Thing.all)
  second = each(Thing.all)
  one = change("One", "\"from\": 1, \"until\": 3, {first.fields}")
  two = change("Two", "\"from\": 3, \"until\": 4, {second.fields}")
  expect message_for_changes("{one}, {two}")
    == if first == second and first is not :extra {
      `lists[0].changes[1]: "One" and "Two" both replace ` + "{first.in_words} in the same month"
    } else {
      "accepted"
    }
}

// Returns the JSON for some months of 2026, which are all past.
fn in_2026(from: Int, until: Int?) -> Text {
  "\"from\": \"2026-0{from}\"" + (until.map(last => ", \"until\": \"2026-0{last}\"") else "")
}

test "changes clash just when their months meet, in either order and even in the past" {
  spans: List<(Int, Int?)> = [(1, 1), (1, 2), (1, 4), (2, 3), (3, 3), (4, 4), (1, none), (4, none)]
  (a, a_until) = each(spans)
  (b, b_until) = each(spans)
  do_meet = any month in 1..=4 {
    a <= month <= (a_until else 9) and b <= month <= (b_until else 9)
  }

  changes = [
    freeze(in_2026(a, a_until), "One"),
    change("Between", `"from": 1, "decline_percent": 5`),
    freeze(in_2026(b, b_until), "Two"),
  ]

  expect message_for_changes(changes.join(", "))
    == if do_meet {
      `lists[0].changes[2]: "One" and "Two" both replace vacancies in the same month`
    } else {
      "accepted"
    }
}

test "one band in common is a clash, among others that aren't" {
  one = change("One", `"from": 1, "arrivals": {"A": {"1": 100}, "B": {"1": 100}}`)
  two = change("Two", `"from": "2099-01", "arrivals": {"C": {"1": 100}, "B": {"1": 100}}`)
  expect message_for_changes("{one}, {two}")
    == `lists[0].changes[1]: "One" and "Two" both replace band B's arrivals in the same month`
}

// Returns a change with one set of odds, at a place such as vacancies or arrivals.A.
fn change_at(place: Str, months: Str, odds: Str) -> Text {
  (field, band_name) = place.cut('.')
  value = band_name.map(name => "\{\"{name}\": {odds}}") else odds
  change("Big", "{months}, \"{field}\": {value}")
}

test "a change's counts may be up to 10,000, whatever their chance and its months" {
  place = each("vacancies", "extra_homes", "arrivals.A")
  months = each(`"from": "2020-01", "until": "2020-01"`, `"from": 99999, "until": 99999`)
  expect message_for_changes(change_at(place, months, `{"10000": 100}`)) == "accepted"

  count = each("10001", "4294967296")
  expect message_for_changes(change_at(place, months, "\{\"1\": 100, \"{count}\": 0}"))
    == "lists[0].changes[0].{place}: has a count of {count}, but the limit is 10,000"
}

test "the limit on a change's counts takes each set of odds alone, and leaves out arrivals behind" {
  most = `"from": 1, "until": 1, "extra_homes": {"10000": 100}`
  rush = change_at(each("arrivals.B", "arrivals.C"), `"from": 1`, `{"4294967295": 100}`)
  expect message_for_changes("{change("One", most)}, {change("Two", most)}, {rush}") == "accepted"
}

test "of several counts over the limit, the first is reported in a fixed order" {
  places: List<Text> = [
    "bands[0].arrivals",
    "bands[1].arrivals",
    "vacancies",
    "changes[0].vacancies",
    "changes[0].extra_homes",
    "changes[0].arrivals.B",
    "changes[0].arrivals.A",
    "changes[1].vacancies",
  ]

  first = each(0..places.size)
  odds = List.filled_by(places.size, at => "\{\"{if at < first { 1 } else { 10_001 }}\": 100}")
  one = change(
    "One",
    """
      "from": 1, "until": 1, "arrivals": \{"B": {odds[5]}, "A": {odds[6]}},
      "extra_homes": {odds[4]}, "vacancies": {odds[3]}
      """,
  )
  two = change("Two", "\"from\": 2, \"vacancies\": {odds[7]}")
  bands: List<Text> = [band("A", 1, odds[0]), band("B", 1, odds[1]), band("C", 1)]
  list = list_of("Town", bands, "C", vacancies: odds[2], changes: "{one}, {two}")
  expect message_for(file_of([list]))
    == "lists[0].{places[first]}: has a count of 10001, but the limit is 10,000"
}

test "a change's count over 500 makes a list large, even at 0%, unless it's of arrivals behind" {
  place = each("vacancies", "extra_homes", "arrivals.A", "arrivals.B", "arrivals.C")
  months = each(`"from": "2020-01", "until": "2020-01"`, `"from": 99999, "until": 99999`)
  count = each(500, 501)
  others = change("Others", `"from": 99999, "until": 99999, "extra_homes": {"500": 100}`)
  big = change_at(place, months, "\{\"1\": 100, \"{count}\": 0}")
  expect limits.is_large(parse(with_changes("{others}, {big}"), february)[0])
    == (count == 501 and place is "vacancies" | "extra_homes" | "arrivals.A")
}

test "damaged changes are read or refused, without a panic" (at: u16, byte: u8) {
  clearance = change_at("arrivals.A", `"from": "2026-11"`, `{"1": 100}`)
  var changes = "{freeze(`"from": 1, "until": "2027-06"`)}, {clearance}".into_bytes()
  changes[Int(at) % changes.size] = byte
  _ = message_for_changes(changes.utf8_lossy())
}
