// A span measures the response over a range of offsets.

import evoked { Averager, Settings, Span }
import ./helpers { add_window, is_about, known_response, response_to }

const whole = Span { name: "whole", first: 0, last: 3 }
const one = Span { name: "one", first: 2, last: 2 }
const with_two_spans = Settings { before: 1, after: 3, spans: [whole, one] }
const noisy_steps: List<List<F64>> = [[0.0, 1.0, 5.0, 2.0, 4.0], [0.0, 5.0, 1.0, 6.0, 4.0]]

test "a span can stand out whether or not there's a peak" {
  // These have the same sums, but only the first pair agree at an offset, which makes it a peak.
  unsteady: List<List<F64>> = [[0.0, 1.0, 6.0, 2.0, 3.0], [0.0, 5.0, 0.0, 6.0, 5.0]]
  (windows, delay): (List<List<F64>>, Size?) = each((noisy_steps, some(3)), (unsteady, none))
  response = response_to(with_two_spans, windows)
  effect = response.span("whole") else panic("it's in the settings")
  expect is_about(effect.mean, 3.5) and is_about(effect.spread, 0.5.sqrt())
  expect is_about(effect.standard_error, 0.5)
  expect effect.stands_out(6.0) and response.peak(6.0)?.delay == delay
  expect not effect.stands_out(8.0)
}

test "a span of one offset is that offset's point" {
  response = response_to(with_two_spans, noisy_steps)
  (effect, point) = (response.span("one"), response.at(2))
  expect is_about(effect?.mean, 4.0) and is_about(effect?.standard_error, 2.0)
  expect effect?.mean == point?.mean and effect?.standard_error == point?.standard_error
}

test "spans are listed in the settings' order, and there are none by default" {
  expect response_to(with_two_spans, noisy_steps).spans.map(effect => effect.name)
    == ["whole", "one"]
  expect response_to(Settings { before: 1, after: 3 }, noisy_steps).spans.is_empty()
}

test "a span is only found by its exact name" {
  expect response_to(with_two_spans, noisy_steps).span(each("Whole", "whole ", "who", "")) is none
}

test "with one window a span has only a mean, and doesn't stand out" {
  spans: List<Span> = [Span { name: "next", first: 0, last: 1 }]
  settings = Settings { before: 4, after: 1, subtracts_trend: true, spans }
  response = response_to(settings, [[0.0, 3.0, 0.0, 3.0, 4.0, 4.0]])
  effect = response.span("next") else panic("it's in the settings")
  expect is_about(effect.mean, 0.7) and effect.spread is none and effect.standard_error is none
  expect not effect.stands_out(0.0)
  expect response.span("Next") is none
}

test "a span takes in every recording's accepted windows, and no rejected one" {
  spans: List<Span> = [Span { name: "next", first: 0, last: 2 }]
  var averager =
    Averager(Settings { before: 3, after: 2, subtracts_trend: true, max_swing: 14.0, spans })
  add_window(edit averager, [10.0, 12.0, 14.0, 16.0, 23.0, 20.0])

  // The trend would leave nothing of this, but its swing is judged as it came.
  add_window(edit averager, [0.0, 3.0, 6.0, 9.0, 12.0, 15.0])
  averager.finish()

  add_window(edit averager, [F64.nan(), 5.0, 5.0, 9.0, 9.0, 9.0])
  add_window(edit averager, [9.0, 8.0, 7.0, 6.0, 8.0, 4.0])
  averager.finish()

  tally = averager.tally("door")
  expect tally.rejected_for(:swing_too_large) == 1 and tally.rejected_for(:missing_reading) == 1
  response = known_response(averager)
  expect response.count == 2
  expect is_about(response.span("next")?.mean, 4.0 / 3.0)
  expect is_about(response.span("next")?.standard_error, 1.0 / 3.0)
}

test "a span over the level's own readings is only rounding, and doesn't stand out" {
  spans: List<Span> = [Span { name: "level", first: -3, last: -1 }]
  response =
    response_to(Settings { before: 3, after: 0, spans }, List.filled(2, [0.1, 0.7, 0.3, 9.0]))
  effect = response.span("level") else panic("it's in the settings")
  expect effect.mean != 0.0 and effect.standard_error == 0.0
  expect effect.may_be_rounding and not effect.stands_out(0.0)
}
