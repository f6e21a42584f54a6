// A mean that could be only rounding error never stands out.

import evoked { Averager, Point, Settings, Span }
import random
import ./helpers { Few, add_window, is_about, one_each_side, response_to }

const four_wide = Settings { before: 2, after: 1 }

test "a rounding error that's alike in every window isn't a peak, but is still the mean" {
  response = response_to(four_wide, List.filled(2, [20.1, 20.3, 20.2, 20.2]))
  expect response.peak(each(0.0, 5.0)) is none

  point = response.at(0) else panic("every window has offset 0")
  expect point.mean.is_near(-1.8e-15, 1e-16) and point.standard_error == 0.0
  expect point.may_be_rounding and not point.stands_out(0.0)
}

test "a tiny effect among tiny readings is still a peak" {
  peak = response_to(four_wide, List.filled(2, [0.0, 0.0, 1e-20, 0.0])).peak(5.0)
  expect peak?.height == 1e-20 and peak?.delay == 0 and peak?.recovery == 1
}

test "a mean has to be beyond the limit, and not just on it" {
  sign = each(1.0, -1.0)
  limit = 4e-15 * 4.0
  (mean, stands_out) = each((limit, false), (limit.nextafter(1.0), true))
  response = response_to(four_wide, List.filled(2, [0.0, 0.0, sign * mean, sign]))
  expect response.rounding_limit == limit
  expect response.at(0)?.mean == sign * mean and response.at(0)?.stands_out(0.0) == stands_out
}

test "a rounding error doesn't prolong a response" {
  response =
    response_to(Settings { before: 2, after: 2 }, List.filled(2, [0.0, 0.0, 1.0, 0.0, 1e-16]))
  expect response.peak(0.0, recovered_within: 0.0)?.recovery == 1
}

test "the rounding of a long level doesn't stand out" {
  before = each(2, 100, 20_000)
  window = List.filled_by(before, index => if index % 2 == 0 { 0.1 } else { 0.3 }) + [0.2]
  expect response_to(Settings { before, after: 0 }, [window, window]).peak(0.0) is none
}

test "the limit ignores rejected windows, other labels and the readings between windows" {
  var averager = Averager(Settings { ..four_wide, max_swing: 10.0 })
  add_window(edit averager, [0.0, 0.0, 1e-20, 0.0])
  add_window(edit averager, [0.0, 0.0, 1e9, 0.0])
  add_window(edit averager, [1e9, 1e9, 1e9 + 1.0, 1e9], "valve")
  averager.add(1e9)
  add_window(edit averager, [0.0, 0.0, 1e-20, 0.0])
  averager.finish()
  expect averager.response("door")?.peak(5.0)?.height == 1e-20
}

test "a point that the rule doesn't touch equals one that's built without it" {
  response = response_to(four_wide, List.filled(2, [7.0, 7.0, 9.0, 7.0]))
  expect response.at(0) == Point { offset: 0, mean: 2.0, spread: 0.0, standard_error: 0.0 }
  expect response.at(1) == Point { offset: 1, mean: 0.0, spread: 0.0, standard_error: 0.0 }
}

test "a window that's stuck at an overload is averaged, but hides no peak or effect" {
  spans: List<Span> = [Span { name: "now", first: 0, last: 0 }]
  var windows: List<List<F64>> = List.filled(100, [20.0, 25.0, 20.0])
  windows[each(0, 99)] = List.filled(3, each(9.9e37, -9999.0))
  response = response_to(Settings { before: 1, after: 1, max_swing: 50.0, spans }, windows)

  peak = response.peak(4.0)
  expect is_about(peak?.height, 4.95) and is_about(peak?.standard_error, 0.05)
  expect peak?.delay == 0 and peak?.recovery == 1
  expect response.span("now")?.stands_out(4.0) == true
}

test "a window of large readings only raises the limit if they vary" {
  tiny: List<F64> = [0.0, 3e-20, 0.0]
  peak =
    response_to(one_each_side, [tiny, tiny, [1e9, 1e9, 1e9]]).peak(1.5) else panic("it's hidden")
  expect peak.height.is_near(2e-20, 1e-32) and peak.standard_error.is_near(1e-20, 1e-32)
  expect peak.delay == 0 and peak.recovery == 1

  expect response_to(one_each_side, [tiny, tiny, [1e9, 1e9, 1e9 + 1.0]]).peak(1.5) is none
}

test "the limit goes by the size of a reading, up or down, in the windows that vary" {
  windows: List<List<F64>> = [[-8.0, -2.0, -8.0], [3.0, 4.0, 3.0], [100.0, 100.0, 100.0]]
  expect response_to(one_each_side, windows).rounding_limit.is_near(9.6e-14, 1e-28)
}

test "if no window varies, the limit is at its least, and there's no peak" {
  response = response_to(one_each_side, [[100.0, 100.0, 100.0], [0.0, -0.0, 0.0]])
  expect response.rounding_limit.is_near(2.7e-322, 1e-323)
  expect response.peak(0.0) is none
}

type Usable = F64 where -1e290 <= it <= 1e290

test "the value that a window is stuck at changes nothing in the response" (
  stuck_at: Usable,
  before: Few,
  after: Few,
  subtracts_trend: Bool,
  seed: Int,
) {
  spans: List<Span> = [Span { name: "all", first: 0, last: after + 1 }]
  settings = Settings { before: before + 2, after: after + 1, subtracts_trend, spans }
  var rng = random.new(seed)
  scale = 1.0.ldexp(rng.between(-1000, 900))
  var windows = List.filled_by(4, _ => List.filled_by(settings.width(), _ => scale * rng.normal()))
  stuck = rng.below(4)

  windows[stuck] = List.filled(settings.width(), 0.0)
  expected = response_to(settings, windows)
  windows[stuck] = List.filled(settings.width(), stuck_at)
  found = response_to(settings, windows)
  expect found.rounding_limit == expected.rounding_limit
  expect found.points == expected.points and found.spans == expected.spans
}

test "a long span stands out for an effect, and not for the rounding of its sum" {
  effect = each(0.0, 1.0)
  spans: List<Span> = [Span { name: "day", first: 0, last: 86_400 }]
  settings = Settings { before: 2, after: 86_400, subtracts_trend: true, spans }
  windows = [78.0, 97.0, -175.0].map(tilt => [0.0, tilt] + List.filled(86_401, effect))

  response = response_to(settings, windows)
  day = response.span("day") else panic("it's in the settings")
  expect day.stands_out(0.0) == (effect != 0.0)
  expect day.mean.is_near(effect, response.rounding_limit)
}
