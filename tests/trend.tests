// With the trend on, a window's own straight line is subtracted in place of its level.

import evoked { Averager, Response, Settings, Span }
import random
import ./helpers { Many, expect_means, is_about, known_response, response_to }

const rising: List<F64> = [10.0, 12.0, 14.0, 16.0, 23.0, 20.0]
const falling: List<F64> = [9.0, 8.0, 7.0, 6.0, 8.0, 4.0]

test "an effect that drift hides is found once each window's trend is subtracted" {
  response = response_to(Settings { before: 3, after: 2, subtracts_trend: true }, [rising, falling])
  expect_means(response, [0.0, 0.0, 0.0, 0.0, 4.0, 0.0])
  peak = response.peak(3.0)
  expect is_about(peak?.height, 4.0) and is_about(peak?.standard_error, 1.0)
  expect peak?.delay == 1 and peak?.recovery == 1
}

test "the trend is off by default" {
  response = response_to(Settings { before: 3, after: 2 }, [rising, falling])
  expect_means(response, [-0.5, 0.0, 0.5, 1.0, 5.5, 2.0])
  expect response.peak(3.0) is none
}

test "the trend is the least-squares line through all the readings before the trigger" {
  settings = Settings { before: 4, after: 1, subtracts_trend: true }
  response = response_to(settings, [[0.0, 3.0, 0.0, 3.0, 4.0, 4.0]])
  expect_means(response, [-0.6, 1.8, -1.8, 0.6, 1.0, 0.4])
}

// The response to 30 triggers, one every 100 readings, on a climb of 0.02 a reading.
fn response_on_climb(start: F64, pulse: F64) -> Response {
  spans: List<Span> = [Span { name: "all", first: 0, last: 50 }]
  var averager = Averager(Settings { before: 20, after: 50, subtracts_trend: true, spans })
  for position in 100..=3000 by 100 { averager.trigger("door", position) }
  for n in 0..3100 {
    averager.add(start + 0.02 * F64(n) + if n > 100 and n % 100 == 5 { pulse } else { 0.0 })
  }

  averager.finish()
  expect averager.tally("door").accepted == 30
  known_response(averager)
}

fn expect_nothing_stands_out(response: Response) {
  expect response.peak(0.0) is none
  expect not response.points.any(point => point.stands_out(0.0))
  expect response.span("all")?.stands_out(0.0) == false
}

test "a steady climb isn't an effect" { expect_nothing_stands_out(response_on_climb(20.1, 0.0)) }

test "a pulse of 1 is found on a climb from a billion" {
  peak = response_on_climb(1e9, 1.0).peak(4.0) else panic("the pulse wasn't found")
  expect peak.height.is_near(1.0, 0.001) and peak.delay == 5 and peak.recovery == 1
}

// Two equal windows have no spread, so this depends on the rounding limit alone.
test "a straight line never stands out, at any scale and however far it's carried" (seed: Int) {
  var rng = random.new(seed)
  for (before, after) in [(2, 0), (3, 2), (20, 50), (2, 2000), (2000, 2000), (2000, 0)] {
    scale =
      1.0.ldexp(if rng.chance(0.3) { rng.between(-1074, -1020) } else { rng.between(-1020, 900) })
    start = rng.normal() * 10.0.powi(rng.between(0, 12))
    slope = rng.normal()
    line = List.filled_by(before + 1 + after, n => (start + slope * F64(n)) * scale)
    spans: List<Span> = [Span { name: "all", first: 0, last: after }]
    settings = Settings { before, after, subtracts_trend: true, spans }
    expect_nothing_stands_out(response_to(settings, [line, line]))
  }
}

test "adding a line of its own to each window changes nothing but the rounding" (
  before: Many,
  after: Many,
  seed: Int,
) {
  spans: List<Span> = [Span { name: "all", first: 0, last: after }]
  settings = Settings { before: before + 2, after, subtracts_trend: true, spans }
  var rng = random.new(seed)
  windows = List.filled_by(3, _ => List.filled_by(settings.width(), _ => rng.normal()))
  tilted = windows.map(window => {
    (start, slope) = (1e6 * rng.normal(), 1e4 * rng.normal())
    List.filled_by(window.size, n => window[n] + (start + slope * F64(n)))
  })

  (plain, found) = (response_to(settings, windows), response_to(settings, tilted))
  expect found.spans[0].mean.is_near(plain.spans[0].mean, found.rounding_limit)
  for index, point in plain.points {
    expect found.points[index].mean.is_near(point.mean, found.rounding_limit)
    expect found.points[index].spread is some(spread)
      and point.spread is some(expected)
      and spread.is_near(expected, found.rounding_limit)
  }
}

test "the largest readings give finite answers, however steep the trend and however far it goes" {
  (before, after) = each((2, 20_000), (20_000, 2))
  steep = List.filled_by(before + 1 + after, n => if n < before / 2 { -1e290 } else { 1e290 })
  spans: List<Span> = [Span { name: "all", first: -before, last: after }]
  settings = Settings { before, after, subtracts_trend: true, spans }
  response = response_to(settings, [steep, steep.map(reading => -reading), steep])
  expect response.rounding_limit.is_finite()
  expect response.spans[0].mean.is_finite() and response.spans[0].spread?.is_finite() == true
  for point in response.points {
    expect point.mean.is_finite() and point.spread is some(spread) and spread.is_finite()
  }
}
