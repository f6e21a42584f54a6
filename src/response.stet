// The typical response to one label's triggers, as it stood when it was asked for.

import ./average { Average, mean_of, spread_of }
import ./label_average { LabelAverage }
import ./rules
import ./settings { Settings }

// The response at one offset, which is a number of readings from the trigger.
pub data Point {
  offset: Int,
  // How far the readings here were from their window's level or trend, on average.
  mean: F64,
  // The sample standard deviation between windows. It's none until there are two.
  spread: F64?,
  // How uncertain the mean is: the spread over the square root of the count.
  standard_error: F64?,
  // Whether the mean isn't 0, but is within its response's `rounding_limit`.
  may_be_rounding: Bool = false,
}

// A number of standard errors.
pub type Margin = F64 where it >= 0.0

// A part of a peak's height.
pub type Share = F64 where 0.0 <= it < 1.0

// Whether the mean is further from the level than this many standard errors, and than rounding
// alone could put it.
pub fn Point.stands_out(self, margin: Margin) -> Bool {
  claim result == rules.stands_out(@mean, @standard_error, @may_be_rounding, margin)

  mean_stands_out(@mean, @standard_error, @may_be_rounding, margin)
}

// The response over one of the settings' spans. Each window gives it one value, which is its mean
// over the span, and the fields say of those values what a Point's do of its own.
pub data Effect { name: Text, mean: F64, spread: F64?, standard_error: F64?, may_be_rounding: Bool }

pub fn Effect.stands_out(self, margin: Margin) -> Bool {
  claim result == rules.stands_out(@mean, @standard_error, @may_be_rounding, margin)

  mean_stands_out(@mean, @standard_error, @may_be_rounding, margin)
}

fn mean_stands_out(mean: F64, standard_error: F64?, may_be_rounding: Bool, margin: Margin) -> Bool {
  not may_be_rounding and standard_error is some(error) and mean.abs() > margin * error
}

pub data Peak {
  // The mean at the peak, which is negative for a dip.
  height: F64,
  standard_error: F64,
  // The number of readings from the trigger to the peak.
  delay: Size,
  // The number of readings from the peak until the response is over, or none if the window ends
  // first.
  recovery: Size?,
}

pub type Response {
  // The number of windows behind every point and span.
  pub readonly count: Size,
  // One point for each offset, from -before to after.
  pub readonly points: List<Point>,
  // The effect over each span, in the settings' order.
  pub readonly spans: List<Effect>,
  // A mean of this size or less could be only rounding error, so it never stands out.
  pub readonly rounding_limit: F64,
  before: Size,
} where before < points.size
  claim every index, point in @points { point.offset == index - @before }

  claim every point in @points {
    fits_count(point.spread, point.standard_error, @count)
      and point.may_be_rounding == rules.is_only_rounding(point.mean, @rounding_limit)
  }

  claim every effect in @spans {
    fits_count(effect.spread, effect.standard_error, @count)
      and effect.may_be_rounding == rules.is_only_rounding(effect.mean, @rounding_limit)
  }

pub fn of(average: LabelAverage, settings: Settings) -> Response {
  proved require average.follows(settings)

  claim result.count == average.count() and result.points.size == average.points.width()
  claim every index, point in result.points {
    point.offset == index - settings.before
      and identical(point.mean, mean_of(average.points.windows, index, result.count))
      and identical(point.spread, spread_of(average.points.windows, index, result.count))
  }

  claim result.spans.size == settings.spans.size
  claim every index, effect in result.spans {
    effect.name == settings.spans[index].name
      and identical(effect.mean, mean_of(average.spans.windows, index, result.count))
      and identical(effect.spread, spread_of(average.spans.windows, index, result.count))
  }

  claim identical(
    result.rounding_limit,
    rules.rounding_limit(average.magnitude, result.points.size),
  )

  count = average.count()
  limit = rounding_limit(average.magnitude, average.points.width())
  points = List.filled_by(average.points.width(), index => {
    estimate(average.points, index, count, limit).at_offset(index - settings.before)
  })

  spans = List.filled_by(settings.spans.size, index => {
    estimate(average.spans, index, count, limit).over_span(settings.spans[index].name)
  })

  Response { count, points, spans, rounding_limit: limit, before: settings.before }
}

// What a Point and an Effect have in common.
data Estimate { mean: F64, spread: F64?, standard_error: F64?, may_be_rounding: Bool }

fn estimate(average: Average, index: Int, count: Size, limit: F64) -> Estimate {
  require 0 <= index < average.width()
  proved require count == average.count

  (mean, spread) = (average.mean(index), average.spread(index))
  standard_error = spread.map(known => known / F64(count).sqrt())

  // A mean of 0 can't stand out anyway. Leaving it unmarked keeps its Point equal to one that a
  // caller builds without the mark.
  Estimate { mean, spread, standard_error, may_be_rounding: mean != 0.0 and mean.abs() <= limit }
}

fn Estimate.at_offset(self, offset: Int) -> Point {
  Estimate { mean, spread, standard_error, may_be_rounding } = self
  Point { offset, mean, spread, standard_error, may_be_rounding }
}

fn Estimate.over_span(self, name: Str) -> Effect {
  Estimate { mean, spread, standard_error, may_be_rounding } = self
  Effect { name, mean, spread, standard_error, may_be_rounding }
}

// Each reading, and each step of a sum over a window, can be off by about 1e-16 of the magnitude.
// Those errors add up along the window, so the limit grows with its width. Below the smallest
// normal number, they stop shrinking with the readings.
fn rounding_limit(magnitude: F64, width: Size) -> F64 {
  4e-15 * F64(width) * max(magnitude, F64.smallest_normal())
}

// Returns the point at an offset, or none if that's outside the window.
pub fn Response.at(self, offset: Int) -> Point? {
  claim every point in @points { point.offset != offset or identical(result, some(point)) }
  claim (result is none) == every point in @points { point.offset != offset }

  @points.get(try offset.checked_add(@before))
}

// Returns the effect over the span with exactly this name, or none if there's no such span.
pub fn Response.span(self, name: Str) -> Effect? {
  claim (result is none) == every effect in @spans { effect.name != name }
  claim if result is some(found) {
    found.name == name and any effect in @spans { identical(effect, found) }
  }

  @spans.first_where(effect => effect.name == name)
}

// Of the points from the trigger on that stand out by the margin, finds the furthest from the
// level, and takes the earliest of a tie. Returns none if none does, as with only one window.
// The response is over once the mean is back within `recovered_within` of the peak's height.
pub fn Response.peak(self, margin: Margin, recovered_within: Share = 0.1) -> Peak? {
  // There's a peak just when some point from the trigger on stands out.
  claim (result is not none) == any point in @points[@before..] { is_beyond(point, margin) }

  // A peak is one of the response's own points, and it's beyond the margin and rounding.
  claim if result is some(peak) {
    @before + peak.delay < @points.size
      and identical(peak.height, @points[@before + peak.delay].mean)
      and identical(some(peak.standard_error), @points[@before + peak.delay].standard_error)
      and peak.height.abs() > margin * peak.standard_error
      and not rules.is_only_rounding(peak.height, @rounding_limit)
  }

  // Its delay is that point's offset. No other that stands out is further out, and no earlier one
  // is as far.
  claim if result is some(peak) {
    @points[@before + peak.delay].offset == peak.delay
      and is_peak(@points[@before..], peak.delay, margin)
  }

  // The recovery time runs from the peak to the first point at which the response is over.
  claim if result is some(peak) {
    is_recovery(
      peak.recovery,
      @points[@before + peak.delay..],
      recovered_within * peak.height.abs(),
      margin,
    )
  }

  aftermath = @points[@before..]
  delay = try furthest_standing_out(aftermath, margin)
  top = aftermath[delay]
  recovery = recovery_time(aftermath[delay..], recovered_within * top.mean.abs(), margin)
  Peak { height: top.mean, standard_error: try top.standard_error, delay, recovery }
}

fn furthest_standing_out(points: [Point], margin: Margin) -> Size? {
  claim (result is not none) == any point in points { is_beyond(point, margin) }
  claim if result is some(top) { is_peak(points, top, margin) }

  var furthest: Size? = none
  for index, point in points {
    invariant if furthest is some(top) {
      is_peak(points[..index], top, margin)
    } else {
      every earlier in points[..index] { not is_beyond(earlier, margin) }
    }

    if furthest is some(top) and point.mean.abs() <= points[top].mean.abs() { continue }
    if point.stands_out(margin) { furthest = index }
  }

  furthest
}

// Takes the points from the peak on, and finds the first later one that's within `band` of the
// level for good. Only a point that stands out counts as leaving the band again, so that a response
// which rings isn't over at its first crossing, but noise doesn't prolong one.
fn recovery_time(points: [Point], band: F64, margin: Margin) -> Size? {
  proved require points.size > 0

  claim is_recovery(result, points, band, margin)

  var recovery: Size? = none
  for index in 1..points.size {
    // It's the answer for a window that ends here.
    invariant is_recovery(recovery, points[..index], band, margin)

    point = points[index]
    if point.mean.abs() <= band {
      if recovery is none { recovery = index }
    } else if point.stands_out(margin) {
      recovery = none
    }
  }

  recovery
}

// There's a spread once there are two windows. The standard error comes from it and their count.
spec fn fits_count(spread: F64?, standard_error: F64?, count: Size) -> Bool {
  if spread is some(known) {
    count >= 2 and identical(standard_error, some(known / F64(count).sqrt()))
  } else {
    count < 2 and standard_error is none
  }
}

spec fn is_beyond(point: Point, margin: F64) -> Bool {
  rules.stands_out(point.mean, point.standard_error, point.may_be_rounding, margin)
}

// The point at `top` stands out. No other that does is further out, and no earlier one is as far.
spec fn is_peak(points: [Point], top: Int, margin: F64) -> Bool {
  0 <= top < points.size and is_beyond(points[top], margin) and every index, point in points {
    not is_beyond(point, margin)
      or point.mean.abs() < points[top].mean.abs()
      or (point.mean.abs() == points[top].mean.abs() and index >= top)
  }
}

// Whether this is the least time at which the response is over, or none if there's no such time.
spec fn is_recovery(recovery: Size?, from_peak: [Point], band: F64, margin: F64) -> Bool {
  if recovery is some(time) {
    is_over(from_peak, time, band, margin)
      and every earlier in 1..time { not is_over(from_peak, earlier, band, margin) }
  } else {
    every time in 1..from_peak.size { not is_over(from_peak, time, band, margin) }
  }
}

// At this time after the peak the mean is within the band, and it never clearly leaves again.
spec fn is_over(from_peak: [Point], time: Int, band: F64, margin: F64) -> Bool {
  1 <= time < from_peak.size
    and from_peak[time].mean.abs() <= band
    and every later in time..from_peak.size {
      from_peak[later].mean.abs() <= band or not is_beyond(from_peak[later], margin)
    }
}
