// Reads the caseworker's JSON file. It has no place for a person's details, and an unknown field is
// refused, so neither those nor a misspelled field can slip through.
import json { Json }
import unicode
import ./housing { Band, HousingList, Promotion, Rank }
import ./odds { Count, Odds, Percent }

type Name = Text where is_name(it), "can't be blank or have control characters"

fn is_name(text: Str) -> Bool {
  not as_seen(text).is_empty() and not text.chars.any(char => char.is_unsafe_to_print())
}

// Returns a name's words with one space between them, and without characters that print as nothing.
fn as_seen(text: Str) -> Text {
  visible = Text.from_chars(text.char_list().filter(char => not unicode.is_default_ignorable(char)))
  unicode.words(visible).join(" ")
}

type EnteredOdds = Map<Text, Percent>

data EnteredFile is Json { lists: List<EnteredList> }

data EnteredList is Json {
  name: Name,
  bands: List<EnteredBand>,
  band: Name,
  position: Count,
  vacancies: EnteredOdds,
  withdrawal_percent: Percent,
  decline_percent: Percent,
  promotions: List<EnteredPromotion> = [],
}

data EnteredBand is Json { name: Name, waiting: Count, arrivals: EnteredOdds? }
data EnteredPromotion is Json { after_months: Count, to: Name, passes: housing.Passes }

// `place` is usually a path, such as lists[0].position.
pub data Mistake { place: Text, problem: Text }

fn mistake(place: Str, problem: Str) -> Mistake { Mistake { place, problem } }

pub fn parse(source: [u8]) -> List<HousingList> {
  // Every list that's accepted is within the limits, and they change nothing in it.
  claim if succeeds {
    every list in result { list.is_within_limits() }
      and any read_lists(_) returned lists { result == lists }
  }

  // Once its lists are read, a file is refused only if one of them is over a limit.
  claim if fails {
    every read_lists(_) returned lists {
      any list in lists { not list.is_within_limits() }
    }
  }

  lists = read_lists(source)
  for at, list in lists { check_limits(list, "lists[{at}]") }
  lists
}

// A larger number is taken for a slip, since its forecast could hang or run out of memory.
const max_ahead = 100_000
const max_count = 10_000

fn check_limits(list: HousingList, place: Str) {
  claim succeeds == list.is_within_limits()

  ahead = list.ahead_today().sum()
  if ahead > max_ahead {
    people = "{ahead.with_commas()} people ahead of the household"
    fail mistake(place, "has {people}, but the limit is {max_ahead.with_commas()}")
  }

  for rank, band in list.bands[..list.band] {
    check_counts(band.arrivals, "{place}.bands[{rank}].arrivals")
  }

  check_counts(list.vacancies, "{place}.vacancies")
}

fn check_counts(odds: Odds, place: Str) {
  if odds.highest_entered > max_count { fail count_too_high("{odds.highest_entered}", place) }
}

fn count_too_high(digits: Str, place: Str) -> Mistake {
  mistake(place, "has a count of {digits}, but the limit is {max_count.with_commas()}")
}

fn read_lists(source: [u8]) -> List<HousingList> {
  file = json.decode_strict<EnteredFile>(source) catch e {
    fail mistake(if e.path.is_empty() { "the file" } else { e.path }, "{e.reason}")
  }

  if file.lists.is_empty() { fail mistake("lists", "needs at least one list") }
  check_distinct(file.lists.map(list => list.name), "lists")

  var lists = List<HousingList>()
  for at, list in file.lists { lists.push(list.checked("lists[{at}]")) }
  lists
}

fn check_distinct(names: [Name], place: Str) {
  var seen = Set<Text>()
  for name in names {
    key = unicode.name_key(as_seen(name))
    if seen.has(key) { fail mistake(place, "two are named \"{name}\"") }
    seen.add(key)
  }
}

fn EnteredList.checked(self, place: Str) -> HousingList {
  check_distinct(@bands.map(band => band.name), "{place}.bands")
  band = @rank_of(@band, "{place}.band")
  bands = @checked_bands(band, "{place}.bands")
  if not 1 <= @position <= bands[band].waiting {
    size = "band {@band} has {bands[band].waiting} waiting, counting the household"
    fail mistake("{place}.position", "can't be {@position}: the first is 1, and {size}")
  }

  HousingList {
    name: @name,
    bands,
    band,
    position: @position,
    promotions: @checked_promotions(band, "{place}.promotions"),
    vacancies: checked_odds(@vacancies, "{place}.vacancies", has_limit: true),
    withdrawal: @withdrawal_percent,
    decline: @decline_percent,
  }
}

fn EnteredList.rank_of(self, name: Str, place: Str) -> Rank {
  @bands.find_where(band => band.name == name)
    else fail mistake(place, "no band is named \"{name}\"")
}

fn EnteredList.checked_bands(self, household_band: Rank, place: Str) -> List<Band> {
  var bands = List<Band>()
  for rank, band in @bands {
    field = "{place}[{rank}].arrivals"
    is_above = rank < household_band

    // Taking forgotten odds to mean that nobody arrives would promise too short a wait.
    if is_above and band.arrivals is none {
      fail mistake(field, `is needed for a more urgent band. For none, write {"0": 100}`)
    }

    arrivals = if band.arrivals is some(odds) {
      checked_odds(odds, field, has_limit: is_above)
    } else {
      Odds.always(0)
    }

    bands.push(Band { name: band.name, waiting: band.waiting, arrivals })
  }

  bands
}

fn EnteredList.checked_promotions(self, household_band: Rank, place: Str) -> List<Promotion> {
  var promotions = List<Promotion>()
  for at, entered in @promotions {
    to = @rank_of(entered.to, "{place}[{at}].to")
    promotions.push(Promotion { after_months: entered.after_months, to, passes: entered.passes })
  }

  if not housing.climbs_from(household_band, promotions) {
    fail mistake(place, "each has to be to a more urgent band, and later than the one before")
  }

  promotions
}

fn checked_odds(entered: EnteredOdds, place: Str, has_limit: Bool) -> Odds {
  Odds.parse(entered) catch e {
    // A number that's too high for a Count never gets as far as `check_limits`.
    if has_limit and e is :bad_count(key) and is_digits(key) { fail count_too_high(key, place) }
    fail mistake(place, "{e}")
  }
}

fn is_digits(text: Str) -> Bool {
  not text.is_empty() and text.bytes.all(byte => byte.is_digit())
}
