test "a trend needs two readings before the trigger" {
  expect Settings { before: 1, after: 2, subtracts_trend: true }.problem() == :too_short_for_trend
  expect Settings { before: 2, after: 0, subtracts_trend: true }.problem() is none
  expect Settings { before: 1, after: 2 }.problem() is none
}

fn problem_with(spans: [Span]) -> SettingsProblem? {
  Settings { before: 3, after: 2, spans }.problem()
}

const whole = Span { name: "a", first: -3, last: 2 }

test "spans may fill the window, overlap, or be one offset long" {
  expect problem_with([whole, Span { ..whole, name: "A" }, Span { name: "", first: 2, last: 2 }])
    is none
}

test "a span that reaches outside the window is refused" {
  (first, last) = each((-4, 0), (0, 3), (3, 3), (-4, -4), (Int.min_value(), Int.max_value()))
  span = Span { name: "b", first, last }
  expect problem_with([whole, span]) == :span_outside_window(span)
}

test "a reversed span is refused, wherever it is" {
  (first, last) = each((2, 1), (Int.max_value(), Int.min_value()))
  span = Span { name: "b", first, last }
  expect problem_with([whole, span]) == :reversed_span(span)
}

test "the second of two spans with one name is refused" {
  second = each(whole, Span { name: "a", first: 0, last: 1 })
  expect problem_with([whole, Span { ..whole, name: "b" }, second]) == :repeated_span_name(second)
}

test "the trend's problem is told first, and then the first bad span's" {
  spans: List<Span> = [Span { name: "b", first: 0, last: 3 }, Span { name: "c", first: 2, last: 1 }]
  expect problem_with(spans) == :span_outside_window(spans[0])
  expect Settings { before: 1, after: 2, subtracts_trend: true, spans }.problem()
    == :too_short_for_trend
}

test "a problem's message says what's wrong, and with which span" {
  (problem, message) = each(
    (SettingsProblem.too_short_for_trend, "a trend needs `before` to be at least 2"),
    (
      SettingsProblem.reversed_span(Span { name: "b", first: 2, last: 1 }),
      "span b starts at 2, after its end at 1",
    ),
    (
      SettingsProblem.span_outside_window(whole),
      "span a, from -3 to 2, reaches outside the window",
    ),
    (SettingsProblem.repeated_span_name(whole), "more than one span is named a"),
  )

  expect "{problem}" == message
}
