test "a missing or unusable reading spoils the window, wherever it is" {
  (bad, reason) = each(
    (F64.nan(), Reason.missing_reading),
    (F64.infinity(), Reason.reading_too_large),
    (-F64.infinity(), Reason.reading_too_large),
    (F64.max_value(), Reason.reading_too_large),
  )

  var readings = [1.0, 2.0, 3.0]
  readings[each(0..3)] = bad
  expect flaw(readings, none) == reason
  expect flaw(readings, 5.0) == reason
}

test "a window may swing by the limit, and no more" {
  expect flaw([1.0, -2.0, 3.0], 5.0) is none
  expect flaw([1.0, -2.0, 3.5], 5.0) == :swing_too_large
  expect flaw([-largest_reading, largest_reading], none) is none
}

test "the level is the mean of the readings before the trigger" {
  expect without_level([9.0, 11.0, 15.0, 10.0], 2) == [-1.0, 1.0, 5.0, 0.0]
}

test "a flat line is exactly zero" {
  before = each(1..20)
  expect without_level(List.filled(20, each(0.1, -7.3, 1e15 / 3.0)), before).all(it => it == 0.0)
}
