// The peak is the furthest of the points that stand out.

import evoked { Settings }
import ./helpers { is_about, response_to }

test "one glitch doesn't hide a clear peak" {
  var windows: List<List<F64>> =
    List.filled_by(100, index => [20.0, if index % 2 == 0 { 25.0 } else { 25.1 }, 20.0, 20.0])
  windows[each(0, 37, 99)][2] = 999.0
  response = response_to(Settings { before: 1, after: 2 }, windows)

  clear = response.peak(4.0)
  expect is_about(clear?.height, 5.05) and clear?.delay == 0 and clear?.recovery == 2

  // By so small a margin, the glitch stands out too.
  glitch = response.peak(0.5)
  expect is_about(glitch?.height, 9.79) and glitch?.delay == 1 and glitch?.recovery == 1
  expect response.peak(2000.0) is none
}

test "of the points that stand out, the peak is the furthest, and the earliest of a tie" {
  steady: List<F64> = [0.0, 0.0, 2.0, -5.0, 5.0, 0.0]
  windows: List<List<F64>> = [[0.0, 30.0, 2.0, -5.0, 5.0, 0.0], steady, steady]
  peak = response_to(Settings { before: 1, after: 4 }, windows).peak(3.0)
  expect peak?.height == -5.0 and peak?.standard_error == 0.0
  expect peak?.delay == 2 and peak?.recovery == 2
}
