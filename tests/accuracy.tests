// The claims share the code's floating-point formulas, so these are checked against whole numbers.

import evoked { Settings, Span }
import math
import random
import ./helpers { Many, response_to }

type Exponent = Int where -900 <= it <= 900

const swing = 1_000_000

test "means and spreads are right to a trillionth of the swing, at any level and scale" (
  further_before: Many,
  further_windows: Many,
  exponent: Exponent,
  seed: Int,
) {
  // Every reading is exact as an F64, since it's a whole number below 2^53 times a power of two.
  scale = F64(2).powi(exponent)
  (before, count) = (1 + further_before, 2 + further_windows)
  var rng = random.new(seed)
  windows = List.filled_by(count, _ => {
    level = rng.between(-(1 << 52), 1 << 52)
    List.filled_by(before + 3, _ => level + rng.below(swing))
  })

  scaled = windows.map(window => window.map(reading => F64(reading) * scale))
  response = response_to(Settings { before, after: 2 }, scaled)

  tolerance = 1e-12 * F64(swing)
  for index, point in response.points {
    // Each is `before` times a reading's distance from its level.
    values = windows.map(window => before * window[index] - window[..before].sum())
    mean = F64(values.sum()) / F64(before * count)
    expect (point.mean / scale - mean).abs() <= tolerance

    squares = count * values.sum(value => value * value) - values.sum() * values.sum()
    spread = (F64(squares) / F64(count * (count - 1))).sqrt() / F64(before)
    expect point.spread is some(found) and (found / scale - spread).abs() <= tolerance
  }
}

test "what a trend leaves is right to a trillionth of the swing, at any level and scale" (
  further_before: Many,
  exponent: Exponent,
  seed: Int,
) {
  scale = F64(2).powi(exponent)
  before = 2 + further_before
  var rng = random.new(seed)
  level = rng.between(-(1 << 52), 1 << 52)
  window = List.filled_by(before + 20, _ => rng.below(swing))
  settings = Settings { before, after: 19, subtracts_trend: true }
  response = response_to(settings, [window.map(reading => F64(level + reading) * scale)])

  // Time is counted in half readings from the middle of the fit, which keeps it whole.
  times = List.filled_by(window.size, index => 2 * index - (before - 1))
  squares = times[..before].sum(time => time * time)
  products = List.filled_by(before, index => times[index] * window[index]).sum()
  for index, point in response.points {
    from_level = before * window[index] - window[..before].sum()
    exact = F64(squares * from_level - before * products * times[index]) / F64(squares * before)
    expect (point.mean / scale - exact).abs() <= 1e-12 * F64(swing)
  }
}

// The rounding limit allows each value only a few roundings of the largest, so no error may grow
// with the number of values that are averaged.
fn expect_mean_of(values: [F64], found: F64?) {
  largest = values.map(value => value.abs()).max() else panic("there are no values")
  tolerance = 2.0 * F64.epsilon() * max(largest, F64.smallest_normal())
  expect found is some(mean) and mean.is_near(math.exact_sum(values) / F64(values.size), tolerance)
}

// Long runs of values that are alike, whose errors are alike too, and so don't cancel.
fn random_runs(edit rng: random.Rng, scale: F64) -> List<F64> {
  var values = List<F64>()
  for _ in 0..rng.between(1, 4) {
    (level, noise) = (rng.normal(), if rng.chance(0.5) { 0.0 } else { rng.float() })
    for _ in 0..rng.between(1, 2000) { values.push(scale * (level + noise * rng.normal())) }
  }

  values
}

test "a span's mean is right to a few roundings, however long it is" (
  exponent: Exponent,
  seed: Int,
) {
  var rng = random.new(seed)
  values = random_runs(edit rng, 1.0.ldexp(exponent))
  spans: List<Span> = [Span { name: "all", first: 0, last: values.size - 1 }]
  response = response_to(Settings { before: 1, after: values.size - 1, spans }, [[0.0] + values])
  expect_mean_of(values, response.span("all")?.mean)
}

test "a mean is right to a few roundings, however many windows it has" (
  exponent: Exponent,
  is_subnormal: Bool,
  seed: Int,
) {
  var rng = random.new(seed)
  values = random_runs(edit rng, 1.0.ldexp(if is_subnormal { -1064 } else { exponent }))
  spans: List<Span> = [Span { name: "now", first: 0, last: 0 }]
  response = response_to(Settings { before: 1, after: 0, spans }, values.map(it => [0.0, it]))
  expect_mean_of(values, response.at(0)?.mean)
  expect_mean_of(values, response.span("now")?.mean)
}
