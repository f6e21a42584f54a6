// All that's kept of one label's accepted windows. Its size doesn't depend on how many there are.

import ./average { Average }
import ./extremes { Extremes }
import ./rules
import ./settings { Settings }
import ./window

pub type LabelAverage {
  // The windows less their levels or trends, with a place for each offset.
  pub readonly points: Average,
  // The same windows, with a place for each span's mean.
  pub readonly spans: Average,
  // The size of the largest reading in any window that varies, which rounding errors scale with.
  pub readonly magnitude: F64 = 0.0,
  // For proofs only: every window that was added, as it came.
  pub readonly windows: ProofOnly<List<List<F64>>> = proof_only([]),
}
  claim @points.count == @windows.size and @spans.count == @windows.size
  claim rules.is_magnitude(@magnitude, @windows)

pub fn LabelAverage.new(width: Size, span_count: Size) -> LabelAverage {
  LabelAverage { points: Average(width), spans: Average(span_count) }
}

pub fn LabelAverage.count(self) -> Size { @points.count }

pub fn LabelAverage.add(edit self, readings: [F64], extremes: Extremes, settings: Settings) {
  proved require @follows(settings), readings.size == settings.width()
  proved require extremes.are_of(readings, 0, readings.size), not rules.has_missing(readings)

  claim @follows(settings)
  claim identical(@windows, old @windows + [readings])

  @windows = proof_only(@windows + [readings])
  values = window.without_baseline(readings, settings)
  @points.add(values)
  @spans.add(window.span_means(values, settings))
  proof window.finds_magnitude(extremes, readings)
  magnitude = window.magnitude(extremes)
  if magnitude > @magnitude { @magnitude = magnitude }
}

// What's been averaged is what these settings make of each window.
pub spec fn LabelAverage.follows(self, settings: Settings) -> Bool {
  rules.are_valid(settings)
    and @points.width() == settings.before + 1 + settings.after
    and identical(@points.windows, rules.point_values(@windows, settings))
    and @spans.width() == settings.spans.size
    and identical(@spans.windows, rules.span_values(@points.windows, settings))
}
