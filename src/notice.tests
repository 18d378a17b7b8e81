import sim

test "the notice comes once if the work takes over five seconds, and holds nothing up" {
  sim.set_max_delay(0ms)
  is_wanted = each(true, false)
  working = each(0s, 4.9s, 5.1s, 1h)
  printing = each(0s, 1m)
  began = Clock.monotonic()
  if_slow(is_wanted, () => tasks.sleep(working), _ => { _ = tasks.sleep(printing) })
  expect Log.line.calls.size == if is_wanted and working > 5s { 1 } else { 0 }
  expect Clock.monotonic() - began < working + printing + 10ms
}

test "quick work gets no notice, whichever thread goes first" {
  sim.set_max_delay(0ms)
  began = Clock.monotonic()
  simulate(only: [], () => if_slow(true, () => 7, answer => { expect answer == 7 }))
  expect Log.line never called
  expect Clock.monotonic() - began < 1s
}
