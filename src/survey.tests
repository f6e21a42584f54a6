import random
import ../tests/helpers { Many }

test "a window's extremes are right, whichever windows were asked about before it" (
  further_width: Many,
  seed: Int,
) {
  (widest, most_back) = (21, 4)
  var history = History(widest + most_back), survey = Survey()
  var all = List<F64>(), rng = random.new(seed)
  for _ in 0..200 {
    all.push(if rng.chance(0.03) { F64.nan() } else { rng.normal() })
    history.add(all[all.size - 1])

    // Most are the latest window, as they are for an Averager.
    (width, back) = if rng.chance(0.9) {
      (1 + further_width, 0)
    } else {
      (rng.between(1, widest), rng.between(0, most_back))
    }

    from = history.end - back - width
    if from < 0 or rng.chance(0.3) { continue }

    (found, window) = (survey.move_to(from, width, history), all[from..from + width])
    if window.any(reading => reading.is_nan()) {
      expect found.lowest.is_nan() and found.highest.is_nan()
    } else {
      expect found.lowest == window.min() and found.highest == window.max()
    }
  }
}
