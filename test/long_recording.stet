// Runs a long recording through the built package, with its triggers all given first, and shuffled.

import evoked { Averager, Settings }
import random

const trigger_count = 300_000
const spacing = 100

fn main() {
  var averager = Averager(Settings { before: 20, after: 30, grace: 1000, max_swing: 50.0 })
  var rng = random.new(1), positions = List.filled_by(trigger_count, index => index * spacing + 50)
  rng.shuffle(edit positions)
  for position in positions { averager.trigger("pulse", position) }

  // A pulse of a twentieth of the noise, 7 readings after each trigger, on a level of a billion.
  for position in 0..trigger_count * spacing {
    averager.add(1e9 + rng.normal() + if position % spacing == 57 { 0.05 } else { 0.0 })
  }

  averager.finish()
  if averager.tally("pulse").accepted != trigger_count { panic("not every window was accepted") }

  peak = averager.response("pulse")?.peak(5.0) else panic("the pulse wasn't found")
  if peak.delay != 7 or not peak.height.is_near(0.05, 0.01) {
    panic("the pulse came out as {peak.height} after {peak.delay}")
  }
}
