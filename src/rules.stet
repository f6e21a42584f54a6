// What the package should do, said of a whole recording, as if nothing were ever forgotten. Only
// claims use these, so keep them apart from the code that they check.

import ./settings { Length, Settings, Span }
import ./sum { Sum }
import ./trigger { Outcome, Trigger, Verdict }

part proofs/rules

pub spec fn are_valid(settings: Settings) -> Bool {
  not (settings.subtracts_trend and settings.before == 1) and every index, span in settings.spans {
    -settings.before <= span.first <= span.last <= settings.after
      and every earlier in settings.spans[..index] { earlier.name != span.name }
  }
}

// Whether it's too late to report a trigger, once there have been this many readings.
pub spec fn is_too_late(position: Int, reading_count: Int, settings: Settings) -> Bool {
  reading_count - position > settings.after + settings.grace
}

// Whether a trigger's wait is over, once there have been this many readings.
pub spec fn is_due(position: Int, reading_count: Int, settings: Settings) -> Bool {
  lateness = settings.after + settings.grace
  if settings.allows_overlap { return position + lateness < reading_count }
  position + settings.after + lateness < reading_count
}

// The verdict on a pending trigger, given all the readings and its recording's events so far.
pub spec fn verdict(
  trigger: Trigger,
  readings: [F64],
  events: [Trigger],
  settings: Settings,
) -> Verdict {
  opaque
  (from, to) = (trigger.position - settings.before, trigger.position + settings.after + 1)
  if from < 0 { return :rejected(:before_start) }
  if to > readings.size { return :rejected(:after_end) }

  window = readings[from..to]
  if has_missing(window) { return :rejected(:missing_reading) }
  if has_too_large(window) { return :rejected(:reading_too_large) }
  if settings.max_swing is some(limit) and swings_beyond(window, limit) {
    return :rejected(:swing_too_large)
  }

  if not settings.allows_overlap and is_overlapped(trigger, events, settings) {
    return :rejected(:overlapped)
  }

  :accepted
}

pub spec fn has_missing(window: [F64]) -> Bool {
  any reading in window { reading.is_nan() }
}

pub spec fn has_too_large(window: [F64]) -> Bool {
  any reading in window { reading.abs() > 1e290 }
}

// It doesn't use `max` and `min`, which would limit the size of a proof's readings.
pub spec fn swings_beyond(window: [F64], limit: F64) -> Bool {
  any highest in window {
    any lowest in window {
      (every reading in window { lowest <= reading <= highest }) and highest - lowest > limit
    }
  }
}

// Whether the readings that another event affects meet those of the trigger's window.
pub spec fn is_overlapped(trigger: Trigger, events: [Trigger], settings: Settings) -> Bool {
  any event in events {
    event != trigger
      and event.position + settings.after >= trigger.position - settings.before
      and event.position <= trigger.position + settings.after
  }
}

// Neither the trend nor any span changes a verdict, or when it comes.
pub proof fn verdicts_ignore_trend_and_spans(
  trigger: Trigger,
  readings: [F64],
  events: [Trigger],
  settings: Settings,
) {
  spec plain = Settings { ..settings, subtracts_trend: false, spans: [] }

  claim verdict(trigger, readings, events, settings) == verdict(trigger, readings, events, plain)
  claim is_due(trigger.position, readings.size, settings)
    == is_due(trigger.position, readings.size, plain)
  claim is_too_late(trigger.position, readings.size, settings)
    == is_too_late(trigger.position, readings.size, plain)
}

// Each outcome has the verdict that its trigger should get.
pub spec fn are_judged(
  outcomes: [Outcome],
  readings: [F64],
  events: [Trigger],
  settings: Settings,
) -> Bool {
  every outcome in outcomes {
    outcome.verdict == verdict(outcome.trigger, readings, events, settings)
  }
}

// The windows that these outcomes add to a label's average: one for each of its accepted triggers.
pub spec fn accepted_windows(
  outcomes: [Outcome],
  label: Str,
  readings: [F64],
  settings: Settings,
) -> [List<F64>] {
  last = outcomes.last() else return []
  earlier = accepted_windows(outcomes[..outcomes.size - 1], label, readings, settings)
  if not accepts(last, label) { return earlier }
  earlier + [window_at(last.trigger.position, readings, settings)]
}

pub spec fn accepts(outcome: Outcome, label: Str) -> Bool {
  outcome.trigger.label == label and outcome.verdict is :accepted
}

// The readings around a position. There are none unless they're all there.
pub spec fn window_at(position: Int, readings: [F64], settings: Settings) -> List<F64> {
  (from, to) = (position - settings.before, position + settings.after + 1)
  if from < 0 or to > readings.size { return [] }
  readings[from..to]
}

// What each window gives its label's points.
pub spec fn point_values(windows: [List<F64>], settings: Settings) -> [List<F64>] {
  windows.map(window => less_baseline(window, settings))
}

// What each window gives its label's spans, given what it gives the points.
pub spec fn span_values(point_values: [List<F64>], settings: Settings) -> [List<F64>] {
  point_values.map(values => span_means(values, settings))
}

pub spec fn span_means(values: [F64], settings: Settings) -> List<F64> {
  settings.spans.map(span => span_mean(values, span, settings.before))
}

// The mean of a window's values at the span's offsets, both ends included.
spec fn span_mean(values: [F64], span: Span, before: Length) -> F64 {
  (from, to) = (before + span.first, before + span.last + 1)
  if not (0 <= from < to <= values.size) { return F64.nan() }
  sum_of_shares(values[from..to], F64(to - from)).value()
}

// The sum of each value over `count`. It uses the code's own addition, whose accuracy is only
// tested.
pub spec fn sum_of_shares(values: [F64], count: F64) -> Sum {
  last = values.last() else return Sum()
  sum_of_shares(values[..values.size - 1], count).plus(last / count)
}

// A whole window, less its level or trend. The upper bound only rules out proofs' lists.
pub spec fn less_baseline(window: [F64], settings: Settings) -> List<F64> {
  if not (settings.before <= window.size <= Size.max_items()) { return [] }
  leveled = less_level(window, settings.before)
  if settings.subtracts_trend { less_slope(leveled, settings.before) } else { leveled }
}

// Each reading less the mean of the first `before`, with both measured from the first reading.
pub spec fn less_level(window: [F64], before: Length) -> List<F64> {
  opaque

  require before <= window.size

  level = window[..before].sum(reading => reading - window[0]) / F64(before)
  window.map(reading => (reading - window[0]) - level)
}

// Each value less the line that best fits the first `before`, which have a mean of 0.
pub spec fn less_slope(leveled: [F64], before: Length) -> List<F64> {
  opaque

  require before <= leveled.size <= Size.max_items()

  products = range_list(0, before).map(index => time_at(index, before) * leveled[index])
  slope = products.sum() / ((F64(before) - 1.0 / F64(before)) / 12.0)
  range_list(0, leveled.size).map(index => leveled[index] - slope * time_at(index, before))
}

// How far an index is from the middle of the first `before`, as a share of their length.
pub spec fn time_at(index: Size, before: Length) -> F64 {
  (F64(index) - (F64(before) - 1.0) / 2.0) / F64(before)
}

// Whether this is the size of the largest reading in any window that varies, or 0 if none does.
pub spec fn is_magnitude(magnitude: F64, windows: [List<F64>]) -> Bool {
  (every window in windows {
    is_flat(window) or every reading in window { not (reading.abs() > magnitude) }
  })
    and (magnitude == 0.0 or any window in windows {
      not is_flat(window) and any reading in window { reading.abs() == magnitude }
    })
}

pub spec fn is_flat(window: [F64]) -> Bool {
  every reading in window { reading == window[0] }
}

// The limit that README.md gives, for windows of this width and magnitude.
pub spec fn rounding_limit(magnitude: F64, width: Size) -> F64 {
  4e-15 * F64(width) * max(magnitude, F64.smallest_normal())
}

pub spec fn is_only_rounding(mean: F64, limit: F64) -> Bool { mean != 0.0 and mean.abs() <= limit }

// Whether a point's or a span's mean is beyond both the margin and rounding.
pub spec fn stands_out(
  mean: F64,
  standard_error: F64?,
  may_be_rounding: Bool,
  margin: F64,
) -> Bool {
  standard_error is some(error) and mean.abs() > margin * error and not may_be_rounding
}
