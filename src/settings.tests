test "a trend needs two readings before the trigger" {
  expect Settings { before: 1, after: 2, subtracts_trend: true }.problem() == :too_short_for_trend
  expect Settings { before: 2, after: 0, subtracts_trend: true }.problem() is none
  expect Settings { before: 1, after: 2 }.problem() is none
}
