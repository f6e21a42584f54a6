test "old readings are let go, and the rest keep their positions" {
  var history = History(3)
  for position in 0..10 { history.add(F64(position)) }
  expect history.start() == 7 and history.end == 10
  expect history.window(7, 3) == [7.0, 8.0, 9.0]
  expect history.window(8, 1) == [8.0] and history.at(8) == 8.0
}
