// Averages millions of windows whose exact mean is 0 through the built package.

import evoked { Averager, Settings }

const half = 1_000_000

fn main() {
  // The smallest heights have so few digits that a millionth of one rounds to 0.
  for height in [1.0, 1e290, 1e-320] {
    var averager = Averager(Settings { before: 1, after: 0 })
    for index in 0..2 * half {
      averager.trigger("door", averager.position() + 1)
      averager.add_all([0.0, if index < half { height } else { -height }])
    }

    response = averager.response("door")
    if response?.count != 2 * half { panic("not every window was accepted") }
    if response?.peak(0.0) is some(peak) {
      panic("windows of ±{height} have a peak of {peak.height}")
    }
  }
}
