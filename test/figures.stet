// Checks every figure that the built program, $PROGRAM, prints for a list the size of a city's,
// with and without changes.
import error
import exec
import io
import /src/curve { Chance }
import /src/input
import ./models/floats

const city: Str = embed "city.json"

// The new town has as many homes as the limit allows.
const changes = `
  "changes": [
    {"name": "Freeze", "from": 1, "until": 6, "vacancies": {"0": 100}},
    {"name": "New town", "from": 10, "until": 10, "extra_homes": {"0": 87.66, "10000": 12.34}},
    {"name": "Docks", "from": 10, "until": 12, "extra_homes": {"100": 50, "300": 50}},
    {"name": "Review", "from": 12, "until": 12, "withdrawal_percent": 10, "decline_percent": 50},
    {"name": "Clearance", "from": 13, "arrivals": {"A": {"20": 60, "40": 40}}}
  ],
  `

fn main() {
  check_figures(city)
  check_figures(city.replace(`"promotions"`, changes + `"promotions"`))
}

fn check_figures(source: Str) {
  program = Env.get("PROGRAM") else fail error.other("PROGRAM isn't set")
  io.save("city.json", source)
  report = exec.output("{program} city.json", timeout: 5m)
  rows = report.lines()[3..63]
  chances = floats.chances(input.parse(source)[0], 60)
  for at, chance in chances {
    figure = read_figure(rows[at], at + 1) else fail error.other("can't read the row {rows[at]}")
    if not floats.rounds_down_to(chance, figure) {
      fail error.other("month {at + 1} has {figure}%, but its chance is {chance}")
    }
  }
}

fn read_figure(row: Str, month: Int) -> Chance? {
  text = try row.trim().strip_prefix("{month} ")?.trim().strip_suffix("%")
  Chance.of(try curve.Tenths.read(text))
}
