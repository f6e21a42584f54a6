// Decides whether one window's readings are fit to average, and works out what they contribute.

import ./extremes { Extremes }
import ./rules
import ./settings { Length, Positive, Settings }
import ./sum { Sum }
import ./trigger { Reason }

// Up to this size, the sums that an average keeps fit in an F64, however many windows it has. A
// trend can multiply a reading by the window's width, which still leaves room for 1e17 readings.
pub const largest_reading = 1e290

// Returns what's wrong with the readings that have these extremes, if anything.
pub fn flaw(extremes: Extremes, max_swing: Positive?) -> Reason? {
  Extremes { lowest, highest } = extremes
  if highest.is_nan() { return :missing_reading }
  if lowest < -largest_reading or highest > largest_reading { return :reading_too_large }
  if max_swing is some(limit) and highest - lowest > limit { return :swing_too_large }
  none
}

// A window's extremes show just the flaws that the rules find in its readings.
pub proof fn finds_flaws(extremes: Extremes, readings: [F64], max_swing: Positive?) {
  require extremes.are_of(readings, 0, readings.size)

  spec found = flaw(extremes, max_swing)
  claim if found is none {
    every reading in readings { reading.is_finite() }
  }

  claim if rules.has_missing(readings) {
    found == :missing_reading
  } else if rules.has_too_large(readings) {
    found == :reading_too_large
  } else if max_swing is some(limit) and rules.swings_beyond(readings, limit) {
    found == :swing_too_large
  } else {
    found is none
  }
}

// The size that a window's rounding errors scale with. A flat one leaves exactly zero, so it has no
// errors, however large its readings are.
pub fn magnitude(extremes: Extremes) -> F64 {
  Extremes { lowest, highest } = extremes
  if lowest == highest { 0.0 } else { max(lowest.abs(), highest.abs()) }
}

// A window's extremes show the magnitude that the rules find in its readings.
pub proof fn finds_magnitude(extremes: Extremes, readings: [F64]) {
  require extremes.are_of(readings, 0, readings.size), not rules.has_missing(readings)

  claim rules.is_magnitude(magnitude(extremes), [readings])
}

// Returns what's left of a window once its level, or its trend, is subtracted.
pub fn without_baseline(readings: [F64], settings: Settings) -> List<F64> {
  require settings.before <= readings.size
  proved require rules.are_valid(settings)

  claim result.size == readings.size
  claim identical(result, rules.less_baseline(readings, settings))

  // The least-squares line passes through the level, so only its slope is left to subtract.
  leveled = without_level(readings, settings.before)
  if settings.subtracts_trend { without_slope(leveled, settings.before) } else { leveled }
}

// Returns each reading less the mean of the first `before` readings.
pub fn without_level(readings: [F64], before: Length) -> List<F64> {
  require before <= readings.size

  claim result.size == readings.size
  claim identical(result, rules.less_level(readings, before))

  // Measuring from one of the readings makes a flat line exactly zero. The plain mean would leave
  // the same rounding error in every window, which has no spread and so would pass for a peak.
  origin = readings[0]
  level = readings[..before].sum(reading => reading - origin) / F64(before)
  readings.map(reading => (reading - origin) - level)
}

// Takes a window whose level is 0, and subtracts the least-squares line through its first `before`
// values.
fn without_slope(leveled: [F64], before: Length) -> List<F64> {
  require 2 <= before <= leveled.size

  claim result.size == leveled.size
  claim identical(result, rules.less_slope(leveled, before))

  products = List.filled_by(before, index => fit_time(index, before) * leveled[index])
  prove identical(
    products,
    range_list(0, before).map(index => rules.time_at(index, before) * leveled[index]),
  )
  squared_times = (F64(before) - 1.0 / F64(before)) / 12.0
  slope = products.sum() / squared_times
  List.filled_by(leveled.size, index => leveled[index] - slope * fit_time(index, before))
}

// Time runs from the middle of the values that are fitted, in units of their length. So their
// products with it can't overflow a sum, or vanish if they're tiny, however long `before` is.
fn fit_time(index: Size, before: Length) -> F64 {
  (F64(index) - (F64(before) - 1.0) / 2.0) / F64(before)
}

// Returns the mean of a window's values over each span.
pub fn span_means(values: [F64], settings: Settings) -> List<F64> {
  proved require rules.are_valid(settings), values.size == settings.width()

  claim result.size == settings.spans.size
  claim identical(result, rules.span_means(values, settings))

  settings.spans.map(
    span => mean(values[settings.before + span.first..=settings.before + span.last])
  )
}

// What a trend leaves can be the window's width times its readings. A plain sum of that could be
// off by the width squared, which the rounding limit doesn't allow for.
fn mean(values: [F64]) -> F64 {
  claim identical(result, rules.sum_of_shares(values, F64(values.size)).value())

  var total = Sum()
  for index, value in values {
    invariant identical(total, rules.sum_of_shares(values[..index], F64(values.size)))

    // Each value is divided first, since what a steep trend leaves could overflow a long sum.
    total = total.plus(value / F64(values.size))
  }

  total.value()
}
