// Checks every figure that the built program, $PROGRAM, prints for a list the size of a city's.
import error
import exec
import io
import /src/curve { Chance }
import /src/input
import ./floats

const city: [u8] = embed "city.json"

fn main() {
  program = Env.get("PROGRAM") else fail error.other("PROGRAM isn't set")
  io.save("city.json", city)
  report = exec.output("{program} city.json", timeout: 5m)
  rows = report.lines()[3..63]
  chances = floats.chances(input.parse(city)[0], 60)
  for at, chance in chances {
    figure = read_figure(rows[at], at + 1) else fail error.other("can't read the row {rows[at]}")
    if not floats.rounds_down_to(chance, figure) {
      fail error.other("month {at + 1} has {figure}%, but its chance is {chance}")
    }
  }
}

fn read_figure(row: Str, month: Int) -> Chance? {
  text = try row.trim().strip_prefix("{month} ")?.trim().strip_suffix("%")
  Chance.of(try curve.Tenths.read(text))
}
