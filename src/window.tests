import ./history { History }
import ./survey { Survey }

fn flaw_in(readings: [F64], max_swing: Positive?) -> Reason? {
  var history = History(readings.size), survey = Survey()
  for reading in readings { history.add(reading) }
  flaw(survey.move_to(0, readings.size, history), max_swing)
}

test "a missing or unusable reading spoils the window, wherever it is" {
  (bad, reason) = each(
    (F64.nan(), Reason.missing_reading),
    (F64.infinity(), Reason.reading_too_large),
    (-F64.infinity(), Reason.reading_too_large),
    (F64.max_value(), Reason.reading_too_large),
  )

  var readings = [1.0, 2.0, 3.0]
  readings[each(0..3)] = bad
  expect flaw_in(readings, none) == reason
  expect flaw_in(readings, 5.0) == reason
}

test "a window may swing by the limit, and no more" {
  expect flaw_in([1.0, -2.0, 3.0], 5.0) is none
  expect flaw_in([1.0, -2.0, 3.5], 5.0) == :swing_too_large
  expect flaw_in([-largest_reading, largest_reading], none) is none
}

// The prover can't show that rounding keeps differences of this size in order, so the claim on
// `finds_flaws` is only about the highest reading and the lowest.
test "a window passes just if no two readings are further apart than the limit" (drawn: List<F64>) {
  readings = drawn.filter(reading => reading.abs() <= largest_reading)
  widest = readings.flat_map(a => readings.map(b => a - b)).max() else 0.0
  limit = Positive.of(widest) else return
  expect flaw_in(readings, limit) is none

  just_under = Positive.of(F64.from_bits(limit.bits() - 1)) else return
  expect flaw_in(readings, just_under) == :swing_too_large
}

test "the level is the mean of the readings before the trigger" {
  expect without_level([9.0, 11.0, 15.0, 10.0], 2) == [-1.0, 1.0, 5.0, 0.0]
}

test "a flat line is exactly zero" {
  before = each(1..20)
  expect without_level(List.filled(20, each(0.1, -7.3, 1e15 / 3.0)), before).all(it => it == 0.0)
}
