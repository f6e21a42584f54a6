import ../tests/helpers { is_about, one_each_side, response_to }

const none_after = Settings { before: 1, after: 0 }

test "points are found by their offset from the trigger" {
  response = response_to(one_each_side, [[0.0, 5.0, 7.0]])
  expect response.points.map(point => point.offset) == [-1, 0, 1]
  expect response.at(1) == Point { offset: 1, mean: 7.0, spread: none, standard_error: none }
  expect response.at(each(-2, 2, Int.min_value(), Int.max_value())) is none
}

test "the standard error is the spread over the root of the count" {
  response = response_to(none_after, [[0.0, 1.0], [0.0, 1.0], [0.0, 1.0], [0.0, 5.0]])
  expect response.count == 4
  expect response.at(0)
      is some(Point { mean, spread: some(spread), standard_error: some(error), .. })
    and mean == 2.0
    and spread.is_near(2.0, 1e-15)
    and error.is_near(1.0, 1e-15)
}

// A response with these means from the trigger on, each with a standard error of exactly `error`.
fn response_with(means: [F64], error: F64, baseline: F64 = 0.0) -> Response {
  all = [baseline] + means
  points = List.filled_by(all.size, index => {
    Point { offset: index - 1, mean: all[index], spread: 2.0 * error, standard_error: error }
  })

  Response { count: 4, points, spans: [], rounding_limit: 0.0, before: 1 }
}

test "a peak can be up or down" {
  sign = each(1.0, -1.0)
  peak = response_with([1.0, -6.0, 8.0, 3.0].map(mean => sign * mean), 0.5).peak(3.0)
  expect peak?.height == sign * 8.0 and peak?.delay == 2 and peak?.standard_error == 0.5
}

test "the earliest of equal peaks is taken, even at the trigger itself" {
  expect response_with([5.0, -5.0, 5.0], 1.0).peak(3.0)?.delay == 0
}

test "nothing before the trigger is a peak" {
  expect response_with([0.0, 4.0], 1.0, baseline: 99.0).peak(3.0)?.height == 4.0
}

test "a peak has to be beyond the margin" {
  response = response_with([0.0, 6.0], 2.0)
  expect response.peak(2.99) is not none
  expect response.peak(each(3.0, 3.01, F64.infinity())) is none
}

test "one window has no peak, and nor has a flat line" {
  expect response_to(none_after, [[0.0, 1000.0]]).peak(0.0) is none
  expect response_to(none_after, [[0.0, 0.0], [0.0, 0.0]]).peak(0.0) is none
}

test "a small steady bump is the peak when a larger one is uncertain" {
  response = response_to(one_each_side, [[0.0, 1.0, 50.0], [0.0, 1.0, -10.0]])
  expect response.peak(3.0)?.height == 1.0 and response.peak(0.5)?.height == 20.0
}

test "one glitch doesn't hide a clear peak" {
  var windows: List<List<F64>> =
    List.filled_by(100, index => [20.0, if index % 2 == 0 { 25.0 } else { 25.1 }, 20.0, 20.0])
  windows[each(0, 37, 99)][2] = 999.0
  response = response_to(Settings { before: 1, after: 2 }, windows)

  clear = response.peak(4.0)
  expect is_about(clear?.height, 5.05) and clear?.delay == 0 and clear?.recovery == 2

  // By so small a margin, the glitch stands out too.
  glitch = response.peak(0.5)
  expect is_about(glitch?.height, 9.79) and glitch?.delay == 1 and glitch?.recovery == 1
  expect response.peak(2000.0) is none
}

test "of the points that stand out, the peak is the furthest, and the earliest of a tie" {
  steady: List<F64> = [0.0, 0.0, 2.0, -5.0, 5.0, 0.0]
  windows: List<List<F64>> = [[0.0, 30.0, 2.0, -5.0, 5.0, 0.0], steady, steady]
  peak = response_to(Settings { before: 1, after: 4 }, windows).peak(3.0)
  expect peak?.height == -5.0 and peak?.standard_error == 0.0
  expect peak?.delay == 2 and peak?.recovery == 2
}

fn Response.recovery(self, recovered_within: Share = 0.1) -> Size? {
  (@peak(3.0, recovered_within) else panic("there's no peak")).recovery
}

test "recovery runs from the peak until the mean is back within a share of it" {
  sign = each(1.0, -1.0)
  response = response_with([0.0, 10.0, 6.0, 5.0, 2.0, 1.0, 0.0].map(mean => sign * mean), 0.1)
  expect response.recovery() == 4
  expect response.recovery(0.5) == 2
  expect response.recovery(0.0) == 5
}

test "a response that outlasts the window has no recovery time" {
  expect response_with([0.0, 10.0, 9.0, 9.0], 0.1).recovery() is none
  expect response_with([0.0, 0.0, 10.0], 0.1).recovery() is none
  expect response_with([10.0, 0.0, 8.0], 0.1).recovery() is none
}

test "a response that rings isn't over when it first crosses the level" {
  expect response_with([10.0, 0.0, -6.0, 0.0, 3.0, 0.5, 0.0], 0.1).recovery() == 5
}

test "noise that doesn't stand out doesn't prolong a response" {
  expect response_with([10.0, 2.0, 0.5, 2.0, -2.5, 0.0], 1.0).recovery() == 2
}

test "a response is over within a tenth of its peak, unless another share is chosen" {
  expect response_with([100.0, 10.01, 10.0, 9.99], 0.1).peak(3.0)?.recovery == 2
}

test "where the windows agree exactly, a mean beyond rounding stands out by any finite margin" {
  response = response_to(none_after, [[0.0, 1e-300], [0.0, 1e-300]])
  expect response.peak(each(0.0, F64.max_value()))?.standard_error == 0.0
  expect response.peak(F64.infinity()) is none
}
