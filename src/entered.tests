// Writes the JSON that a caseworker would enter, for the tests to read.
import ./housing { Passes }
import ./odds { Percent }

pub fn file_of(lists: List<Text>) -> Text { "\{\"lists\": [{lists.join(", ")}]}" }

// By default the household is first in the only band, with an even chance of a home each month.
// Odds are written as they are in a file, and so are the changes, with commas between them.
pub fn list_of(
  name: Str,
  bands: List<Text> = [band("General", 10)],
  own_band: Str = "General",
  position: Int = 1,
  vacancies: Str = `{"0": 50, "1": 50}`,
  withdrawal: Percent = 0,
  decline: Percent = 0,
  promotions: List<Text> = [],
  changes: Str = "",
) -> Text {
  """
    \{"name": "{name}", "bands": [{bands.join(", ")}], "band": "{own_band}", "position": {position},
    "vacancies": {vacancies}, "withdrawal_percent": {withdrawal}, "decline_percent": {decline},
    "promotions": [{promotions.join(", ")}], "changes": [{changes}]}
    """
}

pub fn band(name: Str, waiting: Int, arrivals: Str = `{"0": 100}`) -> Text {
  "\{\"name\": \"{name}\", \"waiting\": {waiting}, \"arrivals\": {arrivals}}"
}

pub fn promotion(after_months: Int, to: Str, passes: Passes) -> Text {
  "\{\"after_months\": {after_months}, \"to\": \"{to}\", \"passes\": \"{passes.name}\"}"
}

pub fn change(name: Str, fields: Str) -> Text { "\{\"name\": \"{name}\", {fields}}" }
