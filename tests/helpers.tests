// What the package's tests share.

import evoked { Averager, Outcome, Response, Settings, Verdict }

// Generated sizes. A test adds to one whatever its least has to be.
pub type Few = Int where 0 <= it <= 4
pub type Many = Int where 0 <= it <= 20

pub const one_each_side = Settings { before: 1, after: 1 }

// Adds a whole window, with a trigger at its offset 0.
pub fn add_window(
  edit averager: Averager,
  window: [F64],
  label: Str = "door",
) -> ignorable List<Outcome> {
  averager.trigger(label, averager.position() + averager.settings.before)
  averager.add_all(window)
}

pub fn known_response(averager: Averager, label: Str = "door") -> Response {
  averager.response(label) else panic("no window was accepted")
}

// The response to these windows, laid end to end. All of them have to be accepted.
pub fn response_to(settings: Settings, windows: [List<F64>]) -> Response {
  var averager = Averager(settings)
  for window in windows { add_window(edit averager, window) }
  averager.finish()
  response = known_response(averager)
  expect response.count == windows.size
  response
}

pub fn verdicts(outcomes: [Outcome]) -> List<Verdict> { outcomes.map(outcome => outcome.verdict) }

pub fn expect_means(response: Response?, means: [F64]) {
  points = response?.points else []
  expect points.size == means.size
  for index, point in points { expect point.mean.is_near(means[index], 1e-12) }
}

pub fn is_about(found: F64?, expected: F64) -> Bool {
  found is some(value) and value.is_near(expected, 1e-12)
}
