// The claims share the code's floating-point formulas, so these are checked against whole numbers.

import evoked { Averager, Settings }
import random

type Few = Int where 1 <= it <= 20
type Exponent = Int where -900 <= it <= 900

const swing = 1_000_000

test "means and spreads are right to a trillionth of the swing, at any level and scale" (
  before: Few,
  further_windows: Few,
  exponent: Exponent,
  seed: Int,
) {
  // Every reading is exact as an F64, since it's a whole number below 2^53 times a power of two.
  scale = F64(2).powi(exponent)
  count = 1 + further_windows
  var rng = random.new(seed), averager = Averager(Settings { before, after: 2 })
  windows = List.filled_by(count, _ => {
    level = rng.between(-(1 << 52), 1 << 52)
    List.filled_by(before + 3, _ => level + rng.below(swing))
  })

  for window in windows {
    averager.trigger("door", averager.position() + before)
    averager.add_all(window.map(reading => F64(reading) * scale))
  }

  averager.finish()
  response = averager.response("door") else panic("no window was accepted")
  expect response.count == count

  tolerance = 1e-12 * F64(swing)
  for index, point in response.points {
    // Each is `before` times a reading's distance from its level.
    values = windows.map(window => before * window[index] - window[..before].sum())
    mean = F64(values.sum()) / F64(before * count)
    expect (point.mean / scale - mean).abs() <= tolerance

    squares = count * values.sum(value => value * value) - values.sum() * values.sum()
    spread = (F64(squares) / F64(count * (count - 1))).sqrt() / F64(before)
    expect point.spread is some(found) and (found / scale - spread).abs() <= tolerance
  }
}
