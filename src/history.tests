import random
import ../tests/helpers { Many }

test "old readings are let go, and the rest keep their positions" {
  var history = History(3)
  for position in 0..10 { history.add(F64(position)) }
  expect history.start() == 7 and history.end == 10
  expect history.window(7, 3) == [7.0, 8.0, 9.0]
  expect history.window(8, 1) == [8.0]
}

test "a window's extremes are right, whichever windows were asked about before it" (
  further_width: Many,
  seed: Int,
) {
  (widest, most_back) = (21, 4)
  var history = History(widest + most_back), all = List<F64>(), rng = random.new(seed)
  for _ in 0..200 {
    all.push(if rng.chance(0.03) { F64.nan() } else { rng.normal() })
    history.add(all[all.size - 1])

    // Most are the latest window, as they are for an Averager.
    (width, back) = if rng.chance(0.9) {
      (1 + further_width, 0)
    } else {
      (rng.between(1, widest), rng.between(0, most_back))
    }

    from = history.end - back - width
    if from < 0 or rng.chance(0.3) { continue }

    (found, window) = (history.extremes(from, width), all[from..from + width])
    if window.any(reading => reading.is_nan()) {
      expect found.lowest.is_nan() and found.highest.is_nan()
    } else {
      expect found.lowest == window.min() and found.highest == window.max()
    }
  }
}
