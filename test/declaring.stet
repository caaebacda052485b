// Times declaring a long array of floats, in a built program. Trying each item's patterns, as for a
// user's own type, would take hundreds of times as long.

import paramblock { Layout, field }

const count = 100_000

fn time_declaring(first: Int) -> Duration {
  var default = [F32(0.0); count]
  for i in 0..count { default[i] = F32(first + i) }

  start = Clock.monotonic()
  declared = field("curve", default)
  took = Clock.monotonic() - start
  if Layout(1, "setup", [declared]).size != 16 + 4 * count { panic("the size is wrong") }
  took
}

fn main() {
  // The best of several runs leaves out a busy machine's pauses.
  var best = time_declaring(0)
  for first in 1..10 { best = min(best, time_declaring(first)) }
  Console.print("declare {count} floats: {best}")
  if best > 20ms { panic("the call took too long") }
}
