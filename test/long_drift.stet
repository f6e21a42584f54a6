// Runs a long, drifting recording through the built package, with the trend on and many spans.

import evoked { Averager, Settings, Span }
import random

const trigger_count = 100_000
const spacing = 100

fn main() {
  // A span from each offset to the window's end.
  spans =
    List.filled_by(61, index => Span { name: "from {index - 30}", first: index - 30, last: 30 })
  var averager = Averager(Settings { before: 30, after: 30, subtracts_trend: true, spans })
  var rng = random.new(1)

  // Each trigger adds a lasting step of a twentieth of the noise, to a climb from a billion.
  for position in 0..trigger_count * spacing {
    if position % spacing == 50 { averager.trigger("step", position) }
    steps = (position + 50) / spacing
    averager.add(1e9 + 0.02 * F64(position) + 0.05 * F64(steps) + rng.normal())
  }

  averager.finish()
  response = averager.response("step")
  if response?.count != trigger_count { panic("not every window was accepted") }

  effect = response?.span("from 0") else panic("it's in the settings")
  if not effect.stands_out(5.0) { panic("the step doesn't stand out") }
  if not effect.mean.is_near(0.05, 0.01) { panic("the step came out as {effect.mean}") }
}
