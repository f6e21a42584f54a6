fn average_of(values: [F64]) -> Average {
  var average = Average(1)
  for value in values { average.add([value]) }
  average
}

fn Average.known_spread(self, index: Int) -> F64 { @spread(index) else panic("too few windows") }

test "each place in the window has its own mean and spread" {
  var average = Average(2)
  for window in [[1.0, 10.0], [2.0, 10.0], [3.0, 10.0]] { average.add(window) }
  expect average.count == 3
  expect average.mean(0) == 2.0 and average.known_spread(0).is_near(1.0, 1e-15)
  expect average.mean(1) == 10.0 and average.spread(1) == 0.0
}

test "one window has a mean but no spread" {
  expect average_of([4.0]).mean(0) == 4.0
  expect average_of([4.0]).spread(0) is none
}

test "a small spread survives beside a large mean" {
  expect average_of([1e12 + 1.0, 1e12 + 2.0, 1e12 + 3.0]).known_spread(0).is_near(1.0, 1e-12)
}

test "the spread of huge or tiny values neither overflows nor vanishes" {
  scale = each(1e-290, 1e290)
  expect (average_of([scale, 2.0 * scale, 3.0 * scale]).known_spread(0) / scale).is_near(1.0, 1e-12)
}

test "it agrees with the textbook's two passes" (first: i16, second: i16, rest: List<i16>) {
  values = ([first, second] + rest).map(value => F64(value))
  mean = values.sum() / F64(values.size)
  variance = values.sum(value => (value - mean) * (value - mean)) / F64(values.size - 1)

  average = average_of(values)
  expect average.mean(0).is_near(mean, 1e-9)
  expect average.known_spread(0).is_near(variance.sqrt(), 1e-9)
}
