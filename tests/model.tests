// Compares the package with a model that keeps every reading and trigger, and calls none of its
// code.

import evoked {
  Admission, Averager, Margin, Outcome, Peak, Point, Reason, Response, Settings, Share, Span, Tally,
  Trigger, Verdict,
}
import random
import ./helpers { Few }

type Step = read(F64) | read_all(List<F64>) | miss | report(Trigger) | finish | close_out(Text)

// A trigger's verdict is none while it's pending.
data Report { trigger: Trigger, recording: Int, verdict: Verdict?, is_closed_out: Bool = false }

data Model {
  settings: Settings,
  readings: List<F64> = [],
  reports: List<Report> = [],
  // Where each recording began.
  starts: List<Int> = [0],
}

fn Model.is_too_late(self, position: Int) -> Bool {
  position + @settings.after + @settings.grace < @readings.size
}

// Unless overlap is allowed, a trigger waits for news of an event anywhere in its window.
fn Model.has_waited_for(self, trigger: Trigger) -> Bool {
  @is_too_late(trigger.position)
    and (@settings.allows_overlap or @is_too_late(trigger.position + @settings.after))
}

fn Model.report(edit self, trigger: Trigger) -> Admission {
  refusal: Reason? = if @starts.any(start => trigger.position - @settings.before < start) {
    :before_start
  } else if @is_too_late(trigger.position) {
    :too_late
  } else if @reports.any(other => other.trigger == trigger and other.verdict is none) {
    :duplicate
  } else {
    none
  }

  verdict = refusal.map(reason => Verdict.rejected(reason))
  @reports.push(Report { trigger, recording: @starts.size, verdict })
  if refusal is some(reason) { :rejected(reason) } else { :pending }
}

fn Model.judge(self, trigger: Trigger) -> Verdict {
  (first, last) = (trigger.position - @settings.before, trigger.position + @settings.after)
  if last >= @readings.size { return :rejected(:after_end) }

  window = @readings[first..=last]
  if window.any(reading => reading.is_nan()) { return :rejected(:missing_reading) }
  if window.any(reading => not reading.is_finite()) { return :rejected(:reading_too_large) }
  if @settings.max_swing is some(limit) and window.any(a => window.any(b => a - b > limit)) {
    return :rejected(:swing_too_large)
  }

  for other in @reports {
    if @settings.allows_overlap or other.trigger == trigger { continue }
    if other.recording != @starts.size { continue }
    for affected in other.trigger.position..=other.trigger.position + @settings.after {
      if first <= affected <= last { return :rejected(:overlapped) }
    }
  }

  :accepted
}

fn Model.settle(edit self, is_finishing: Bool) -> List<Outcome> {
  var outcomes = List<Outcome>()
  for index in 0..@reports.size {
    trigger = @reports[index].trigger
    if @reports[index].verdict is none and (is_finishing or @has_waited_for(trigger)) {
      verdict = @judge(trigger)
      @reports[index].verdict = verdict
      outcomes.push(Outcome { trigger, verdict })
    }
  }

  if is_finishing { @starts.push(@readings.size) }
  outcomes.sorted_by(outcome => (outcome.trigger.position, outcome.trigger.label[..]))
}

// The reports that a label's tally and response are made of.
fn Model.reports_for(self, label: Str) -> List<Report> {
  @reports.filter(report => report.trigger.label == label and not report.is_closed_out)
}

fn Model.reject_pending(edit self, label: Str) -> List<Outcome> {
  var outcomes = List<Outcome>()
  for edit report in @reports {
    if report.trigger.label == label and report.verdict is none {
      report.verdict = :rejected(:closed_out)
      outcomes.push(Outcome { trigger: report.trigger, verdict: :rejected(:closed_out) })
    }
  }

  outcomes.sorted_by(outcome => outcome.trigger.position)
}

// The reports are kept, since their events still happened.
fn Model.close_out(edit self, label: Str) {
  for edit report in @reports {
    if report.trigger.label == label { report.is_closed_out = true }
  }
}

fn mean_of(values: [F64]) -> F64 { values.sum() / F64(values.size) }

// The level or the trend of the window around a position, at one offset.
fn Model.baseline(self, position: Int, offset: Int) -> F64 {
  earlier = @readings[position - @settings.before..position]
  if not @settings.subtracts_trend { return mean_of(earlier) }

  // The textbook's normal equations.
  var x = 0.0, y = 0.0, xx = 0.0, xy = 0.0
  for index, reading in earlier {
    time = F64(index - earlier.size)
    x += time
    y += reading
    xx += time * time
    xy += time * reading
  }

  n = F64(earlier.size)
  slope = (n * xy - x * y) / (n * xx - x * x)
  (y - slope * x) / n + slope * F64(offset)
}

// What the window around a position contributes at one offset.
fn Model.value(self, position: Int, offset: Int) -> F64 {
  @readings[position + offset] - @baseline(position, offset)
}

// Tries every candidate against the README's words.
fn plain_peak(points: [Point], margin: F64, share: F64) -> Peak? {
  aftermath = points.filter(point => point.offset >= 0)
  clear = aftermath.filter(point => is_significant(point, margin))
  top = try clear.first_where(point => clear.all(it => it.mean.abs() <= point.mean.abs()))

  band = share * top.mean.abs()
  end = aftermath.first_where(point => {
    later = aftermath.filter(it => it.offset > point.offset)
    point.offset > top.offset
      and point.mean.abs() <= band
      and not later.any(it => it.mean.abs() > band and is_significant(it, margin))
  })

  recovery: Size? = if end is some(point) { point.offset - top.offset } else { none }
  Peak { height: top.mean, standard_error: try top.standard_error, delay: top.offset, recovery }
}

fn is_significant(point: Point, margin: F64) -> Bool {
  not point.may_be_rounding
    and point.standard_error is some(error)
    and point.mean.abs() > margin * error
}

const margins: List<Margin> = [0.0, 1.0, 3.0]
const shares: List<Share> = [0.0, 0.1, 0.5]

fn expect_same_counts(tally: Tally, averager: Averager, model: Model, label: Str) {
  reports = model.reports_for(label)
  expect tally.triggers == reports.size
  expect tally.accepted == reports.count(report => report.verdict is some(:accepted))
  expect tally.pending == reports.count(report => report.verdict is none)
  expect tally.pending == averager.pending().count(trigger => trigger.label == label)
  expect tally.rejected == reports.count(report => report.verdict is some(:rejected(_)))
  for reason in Reason.all {
    expect tally.rejected_for(reason) == reports.count(it => it.verdict == :rejected(reason))
  }
}

fn expect_statistics(values: [F64], mean: F64, spread: F64?, standard_error: F64?) {
  expected = mean_of(values)
  expect mean.is_near(expected, 1e-9)
  if values.size == 1 {
    expect spread is none and standard_error is none
    return
  }

  variance = values.sum(value => (value - expected) * (value - expected)) / F64(values.size - 1)
  expect spread is some(found) and found.is_near(variance.sqrt(), 1e-9)
  expect standard_error is some(error) and error.is_near((variance / F64(values.size)).sqrt(), 1e-9)
}

fn expect_same_response(found: Response?, model: Model, label: Str) {
  Settings { before, after, spans, .. } = model.settings
  accepted = model.reports_for(label).filter(it => it.verdict == :accepted)
  expect (found is none) == accepted.is_empty()
  response = found else return
  expect response.count == accepted.size and response.points.size == before + 1 + after

  sizes = accepted.flat_map(report => {
    position = report.trigger.position
    window = model.readings[position - before..=position + after]
    if window.min() == window.max() { [] } else { window.map(reading => reading.abs()) }
  })

  limit = 4e-15 * F64(before + 1 + after) * max(sizes.max() else 0.0, F64.smallest_normal())
  expect response.rounding_limit.is_near(limit, 1e-25)

  for index, point in response.points {
    expect point.offset == index - before
    expect point.may_be_rounding == (0.0 < point.mean.abs() <= limit)
    values = accepted.map(report => model.value(report.trigger.position, point.offset))
    expect_statistics(values, point.mean, point.spread, point.standard_error)
  }

  expect response.spans.map(effect => effect.name) == spans.map(span => span.name)
  for index, effect in response.spans {
    span = spans[index]
    covered = response.points.filter(point => span.first <= point.offset <= span.last)
    values = accepted.map(report => {
      mean_of(covered.map(point => model.value(report.trigger.position, point.offset)))
    })

    expect_statistics(values, effect.mean, effect.spread, effect.standard_error)
    expect effect.mean.is_near(mean_of(covered.map(point => point.mean)), 1e-9)
    expect effect.may_be_rounding == (0.0 < effect.mean.abs() <= limit)
    expect response.span(span.name) == effect
    for margin in margins {
      expect effect.stands_out(margin)
        == (effect.standard_error is some(error) and effect.mean.abs() > max(limit, margin * error))
    }
  }

  // This starts from the points that were just checked, since rounding would break a tie otherwise.
  for margin in margins {
    for share in shares {
      expect response.peak(margin, share) == plain_peak(response.points, margin, share)
    }
  }
}

const labels: List<Text> = ["door", "valve"]

// Most steps are ordinary readings, so that plenty of windows are accepted.
fn random_step(edit rng: random.Rng, position: Int, closes_out: Bool) -> Step {
  match rng.below(100) {
    0 => :finish
    1 => if rng.chance(0.5) { :read(F64.nan()) } else { :miss }
    2 => :read(if rng.chance(0.5) { F64.infinity() } else { 1000.0 })
    3..=20 =>
      :report(Trigger { position: position + rng.between(-6, 6), label: labels[rng.below(2)] })
    21..=23 => :read_all(List.filled_by(rng.below(12), _ => F64(rng.below(12))))
    24..=26 if closes_out => :close_out(labels[rng.below(2)])
    else => :read(F64(rng.below(12)))
  }
}

fn compare_run(settings: Settings, seed: Int, closes_out: Bool = false) -> Averager {
  var averager = Averager(settings), model = Model { settings }, rng = random.new(seed)
  for _ in 0..300 {
    match random_step(edit rng, model.readings.size, closes_out) {
      :read(reading) => {
        model.readings.push(reading)
        expect averager.add(reading) == model.settle(false)
      }
      :read_all(readings) => {
        model.readings.extend(readings)
        expect averager.add_all(readings) == model.settle(false)
      }
      :miss => {
        model.readings.push(F64.nan())
        expect averager.add_missing() == model.settle(false)
      }
      :report(trigger) => {
        expect averager.trigger(trigger.label, trigger.position) == model.report(trigger)
      }
      :finish => expect averager.finish() == model.settle(true)
      :close_out(label) => {
        last = averager.close_out(label)
        expect last.outcomes == model.reject_pending(label)
        expect_same_counts(last.tally, averager, model, label)
        expect_same_response(last.response, model, label)
        model.close_out(label)
      }
    }

    expect averager.position() == model.readings.size
    for label in labels {
      expect_same_counts(averager.tally(label), averager, model, label)
    }
  }

  for label in labels { expect_same_response(averager.response(label), model, label) }
  current = model.reports.filter(report => not report.is_closed_out)
  expect averager.labels() == Set.of(current.map(report => report.trigger.label)).keys()
  averager
}

fn random_spans(before: Int, after: Int, count: Size, seed: Int) -> List<Span> {
  var rng = random.new(seed)
  List.filled_by(count, index => {
    (a, b) = (rng.below(before + 1 + after) - before, rng.below(before + 1 + after) - before)
    Span { name: "span {count - index}", first: min(a, b), last: max(a, b) }
  })
}

// The model's verdicts ignore the trend and the spans, so this also shows that those change none.
test "every verdict, count and response agrees with the model" (
  before: Few,
  after: Few,
  grace: Few,
  allows_overlap: Bool,
  limits_swing: Bool,
  subtracts_trend: Bool,
  span_count: Few,
  seed: Int,
) {
  max_swing: evoked.Positive? = if limits_swing { 10.0 } else { none }
  shortest = if subtracts_trend { 2 } else { 1 }
  settings = Settings {
    before: shortest + before,
    after,
    grace,
    allows_overlap,
    max_swing,
    subtracts_trend,
    spans: random_spans(shortest + before, after, span_count, seed),
  }

  for closes_out in [false, true] { _ = compare_run(settings, seed, closes_out) }
}

test "the model's runs reach every reason, and average many windows" {
  settings = Settings { before: 2, after: 1, grace: 1, max_swing: 10.0 }
  var tallies = List<Tally>()
  for seed in 0..20 {
    var averager = compare_run(settings, seed)
    tallies.push(averager.close_out("door").tally)
  }

  expect tallies.any(tally => tally.accepted >= 5)
  for reason in Reason.all { expect tallies.any(tally => tally.rejected_for(reason) > 0) }
}

test "the model's runs reach peaks that recover, that don't, and that are withheld" {
  settings = Settings { before: 2, after: 4, allows_overlap: true }
  responses =
    List.filled_by(20, seed => compare_run(settings, seed).response("door")).filter_map(it => it)
  peaks = responses.map(response => response.peak(1.0, 0.1))
  expect peaks.any(peak => peak is none)
  expect peaks.any(peak => peak is some(Peak { recovery: some(_), .. }))
  expect peaks.any(peak => peak is some(Peak { recovery: none, .. }))
}

// Each is a mean and its standard error. Two tie for the peak, two are on the edge of its band, and
// two are outside the band. One of each pair stands out by a margin of 1.5, and the other doesn't.
const shapes = [
  (4.0, 1.0),
  (-4.0, 3.0),
  (-2.0, 1.0),
  (2.0, 3.0),
  (-3.0, 1.0),
  (3.0, 3.0),
  (0.0, 0.0),
]

// Random streams seldom tie, or land on the edge of the band.
test "every short response has the plain version's peak, delay and recovery time" {
  for choices in 0..shapes.size.pow(4) {
    points = List.filled_by(4, offset => {
      (mean, error) = shapes[choices / shapes.size.pow(offset) % shapes.size]
      Point { offset, mean, spread: none, standard_error: error }
    })

    // Two windows, on either side of the mean, have their distance from it as the standard error.
    var averager = Averager(Settings { before: 1, after: 3 })
    for (level, side) in [(10.0, 1.0), (-70.0, -1.0)] {
      averager.add(level)
      averager.trigger("door", averager.position())
      for point in points {
        averager.add(
          level + point.mean + side * (point.standard_error else panic("it was set above"))
        )
      }
    }

    averager.finish()
    peak = averager.response("door")?.peak(1.5, 0.5)
    expected = plain_peak(points, 1.5, 0.5)
    expect (peak?.height, peak?.delay, peak?.recovery)
      == (expected?.height, expected?.delay, expected?.recovery)
  }
}
