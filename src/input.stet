// Reads the caseworker's JSON file. It has no place for a person's details, and an unknown field is
// refused, so neither those nor a misspelled field can slip through.
import json { Json }
import time
import ./housing { Band, Change, HousingList, Promotion, Rank }
import ./limits { Highest, OddsKind, max_ahead, max_count }
import ./names { Name }
import ./odds { Count, Odds, Percent }
import ./rules

type EnteredOdds = Map<Text, Percent>

data EnteredFile is Json { lists: List<EnteredList> }

data EnteredList is Json {
  name: Name,
  bands: List<EnteredBand>,
  band: Name,
  position: Count,
  vacancies: EnteredOdds,
  withdrawal_percent: Percent,
  decline_percent: Percent,
  promotions: List<EnteredPromotion> = [],
  changes: List<EnteredChange> = [],
}

data EnteredBand is Json { name: Name, waiting: Count, arrivals: EnteredOdds? }
data EnteredPromotion is Json { after_months: Count, to: Name, passes: housing.Passes }

data EnteredChange is Json {
  name: Name,
  from: EnteredMonth,
  until: EnteredMonth?,
  vacancies: EnteredOdds?,
  withdrawal_percent: Percent?,
  decline_percent: Percent?,
  arrivals: Map<Text, EnteredOdds>?,
  extra_homes: EnteredOdds?,
}

type EnteredMonth = number(Int) | date(Text)
EnteredMonth is Json { tag = :untagged }

// `place` is usually a path, such as lists[0].position.
pub data Mistake { place: Text, problem: Text }

fn mistake(place: Str, problem: Str) -> Mistake { Mistake { place, problem } }

// `start` is the date of month 1, which is needed only if a change has a date.
pub fn parse(source: [u8], start: time.YearMonth? = none) -> List<HousingList> {
  // Every list that's accepted is within the limits, and they change nothing in it.
  claim if succeeds {
    every list in result { rules.is_within_limits(list) }
      and any read_lists(_, _) returned lists { result == lists }
  }

  // Nothing in it is replaced twice in one month.
  claim if succeeds {
    every list in result { not rules.has_clash(list.changes) }
  }

  // Once its lists are read, a file is refused only if one of them is over a limit.
  claim if fails {
    every read_lists(_, _) returned lists {
      any list in lists { not rules.is_within_limits(list) }
    }
  }

  lists = read_lists(source, start)
  for at, list in lists { check_limits(list, "lists[{at}]") }
  lists
}

fn check_limits(list: HousingList, place: Str) {
  claim succeeds == rules.is_within_limits(list)

  ahead = list.ahead_today().sum()
  if ahead > max_ahead {
    people = "{ahead.with_commas()} people ahead of the household"
    fail mistake(place, "has {people}, but the limit is {max_ahead.with_commas()}")
  }

  for highest in limits.counts_that_matter(list) {
    if highest.count > max_count {
      fail count_too_high("{highest.count}", "{place}.{field_of(highest, list)}")
    }
  }
}

// Returns where a count is in a list's JSON.
fn field_of(highest: Highest, list: HousingList) -> Text {
  change = highest.change.map(at => "changes[{at}].") else ""
  match highest.kind {
    :vacancies => "{change}vacancies"
    :extra_homes => "{change}extra_homes"
    :arrivals(rank) if highest.change is none => "bands[{rank}].arrivals"
    :arrivals(rank) => "{change}arrivals.{list.bands[rank].name}"
  }
}

fn count_too_high(digits: Str, place: Str) -> Mistake {
  mistake(place, "has a count of {digits}, but the limit is {max_count.with_commas()}")
}

fn read_lists(source: [u8], start: time.YearMonth? = none) -> List<HousingList> {
  claim if succeeds {
    every list in result { not rules.has_clash(list.changes) }
  }

  file = json.decode_strict<EnteredFile>(source) catch e {
    fail mistake(if e.path.is_empty() { "the file" } else { e.path }, "{e.reason}")
  }

  if file.lists.is_empty() { fail mistake("lists", "needs at least one list") }
  check_distinct(file.lists.map(list => list.name), _ => "lists")

  var lists = List<HousingList>()
  for at, list in file.lists { lists.push(list.checked(start, "lists[{at}]")) }
  lists
}

fn check_distinct(entered: [Name], place_of: fn(Int) -> Text) {
  var seen = Set<Text>()
  for at, name in entered {
    key = names.key(name)
    if seen.has(key) { fail mistake(place_of(at), "two are named \"{name}\"") }
    seen.add(key)
  }
}

fn EnteredList.checked(self, start: time.YearMonth?, place: Str) -> HousingList {
  claim if succeeds { not rules.has_clash(result.changes) }

  check_distinct(@bands.map(band => band.name), _ => "{place}.bands")
  band = @rank_of(@band, "{place}.band")
  bands = @checked_bands(band, "{place}.bands")
  if not 1 <= @position <= bands[band].waiting {
    size = "band {@band} has {bands[band].waiting} waiting, counting the household"
    fail mistake("{place}.position", "can't be {@position}: the first is 1, and {size}")
  }

  HousingList {
    name: @name,
    bands,
    band,
    position: @position,
    promotions: @checked_promotions(band, "{place}.promotions"),
    vacancies: checked_odds(@vacancies, :vacancies, band, "{place}.vacancies"),
    withdrawal: @withdrawal_percent,
    decline: @decline_percent,
    changes: @checked_changes(band, start, "{place}.changes"),
  }
}

fn EnteredList.rank_of(self, name: Str, place: Str) -> Rank {
  @bands.find_where(band => band.name == name)
    else fail mistake(place, "no band is named \"{name}\"")
}

fn EnteredList.checked_bands(self, household_band: Rank, place: Str) -> List<Band> {
  var bands = List<Band>()
  for rank, band in @bands {
    field = "{place}[{rank}].arrivals"

    // Taking forgotten odds to mean that nobody arrives would promise too short a wait.
    if rank < household_band and band.arrivals is none {
      fail mistake(field, `is needed for a more urgent band. For none, write {"0": 100}`)
    }

    arrivals = if band.arrivals is some(odds) {
      checked_odds(odds, :arrivals(rank), household_band, field)
    } else {
      Odds.always(0)
    }

    bands.push(Band { name: band.name, waiting: band.waiting, arrivals })
  }

  bands
}

fn EnteredList.checked_promotions(self, household_band: Rank, place: Str) -> List<Promotion> {
  var promotions = List<Promotion>()
  for at, entered in @promotions {
    to = @rank_of(entered.to, "{place}[{at}].to")
    promotions.push(Promotion { after_months: entered.after_months, to, passes: entered.passes })
  }

  if not housing.climbs_from(household_band, promotions) {
    fail mistake(place, "each has to be to a more urgent band, and later than the one before")
  }

  promotions
}

fn EnteredList.checked_changes(
  self,
  household_band: Rank,
  start: time.YearMonth?,
  place: Str,
) -> List<Change> {
  claim if succeeds { not rules.has_clash(result) }

  check_distinct(@changes.map(change => change.name), at => "{place}[{at}].name")
  var changes = List<Change>()
  for at, entered in @changes {
    changes.push(@checked_change(entered, household_band, start, "{place}[{at}]"))
  }

  @check_no_clash(changes, place)
  changes
}

fn EnteredList.check_no_clash(self, changes: [Change], place: Str) {
  claim fails == rules.has_clash(changes)

  for at, later in changes {
    for earlier in changes[..at] {
      replaced = match later.clash(earlier) {
        none => continue
        some(:vacancies) => "vacancies"
        some(:withdrawal) => "withdrawal_percent"
        some(:decline) => "decline_percent"
        some(:arrivals(band)) => "band {@bands[band].name}'s arrivals"
      }

      both = "\"{earlier.name}\" and \"{later.name}\""
      fail mistake("{place}[{at}]", "{both} both replace {replaced} in the same month")
    }
  }
}

fn EnteredList.checked_change(
  self,
  entered: EnteredChange,
  household_band: Rank,
  start: time.YearMonth?,
  place: Str,
) -> Change {
  from = entered.from.checked(start, "{place}.from")
  until = entered.until.map(month => month.checked(start, "{place}.until"))
  if until is some(last) and last < from { fail mistake("{place}.until", "can't be before from") }

  if entered.changes_nothing() {
    fields = "vacancies, withdrawal_percent, decline_percent, arrivals or extra_homes"
    fail mistake(place, "has nothing to change. It needs {fields}")
  }

  // Taking a forgotten end to mean for good would promise a new block every month.
  if entered.extra_homes is not none and until is none {
    fail mistake("{place}.until", "is needed for extra_homes. For one month, it's the same as from")
  }

  Change {
    name: entered.name,
    from,
    until,
    vacancies: entered.vacancies.map(
      odds => checked_odds(odds, :vacancies, household_band, "{place}.vacancies")
    ),
    withdrawal: entered.withdrawal_percent,
    decline: entered.decline_percent,
    arrivals: @checked_arrivals(entered.arrivals, household_band, "{place}.arrivals"),
    extra_homes: entered.extra_homes.map(
      odds => checked_odds(odds, :extra_homes, household_band, "{place}.extra_homes")
    ),
  }
}

fn EnteredChange.changes_nothing(self) -> Bool {
  @vacancies is none
    and @withdrawal_percent is none
    and @decline_percent is none
    and @arrivals is none
    and @extra_homes is none
}

// Returns the month's number, which is under 1 for a date that's past.
fn EnteredMonth.checked(self, start: time.YearMonth?, place: Str) -> Int {
  match self {
    :number(month) if month < 1 => fail mistake(place, "can't be {month}: the coming month is 1")
    :number(month) => month
    :date(text) => {
      date = time.YearMonth.parse(text)
        else fail mistake(place, "\"{text}\" isn't a date, such as \"2027-11\"")
      first =
        start else fail mistake(place, "is a date, so --start is needed to say which is month 1")
      first.months_until(date) + 1
    }
  }
}

fn EnteredList.checked_arrivals(
  self,
  entered: Map<Text, EnteredOdds>?,
  household_band: Rank,
  place: Str,
) -> Map<Rank, Odds> {
  by_name = entered else return Map()
  if by_name.is_empty() { fail mistake(place, "needs at least one band") }

  var by_rank = Map<Rank, Odds>()
  for name, odds in by_name {
    rank = @rank_of(name, place)
    by_rank[rank] = checked_odds(odds, :arrivals(rank), household_band, "{place}.{name}")
  }

  by_rank
}

fn checked_odds(entered: EnteredOdds, kind: OddsKind, household_band: Rank, place: Str) -> Odds {
  Odds.parse(entered) catch e {
    // A number that's too high for a Count never gets as far as `check_limits`.
    if kind.matters(household_band) and e is :bad_count(key) and is_digits(key) {
      fail count_too_high(key, place)
    }

    fail mistake(place, "{e}")
  }
}

fn is_digits(text: Str) -> Bool {
  not text.is_empty() and text.bytes.all(byte => byte.is_digit())
}
