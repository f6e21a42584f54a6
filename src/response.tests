// The first value of each window is its only one before the trigger.
fn response_to(windows: [List<F64>]) -> Response {
  var average = Average(windows[0].size)
  for window in windows { average.add(window) }
  of(average, 1)
}

test "points are found by their offset from the trigger" {
  response = response_to([[0.0, 5.0, 7.0]])
  expect response.points.map(point => point.offset) == [-1, 0, 1]
  expect response.at(1) == Point { offset: 1, mean: 7.0, spread: none, standard_error: none }
  expect response.at(each(-2, 2, Int.min_value(), Int.max_value())) is none
}

test "the standard error is the spread over the root of the count" {
  response = response_to([[0.0, 1.0], [0.0, 1.0], [0.0, 1.0], [0.0, 5.0]])
  expect response.count == 4
  expect response.at(0)
      is some(Point { mean, spread: some(spread), standard_error: some(error), .. })
    and mean == 2.0
    and spread.is_near(2.0, 1e-15)
    and error.is_near(1.0, 1e-15)
}
