// Helpers that turn a few windows into a response.

import evoked { Averager, Response, Settings }

// Adds a whole window, with a trigger at its offset 0.
pub fn add_window(edit averager: Averager, window: [F64], label: Str = "door") {
  averager.trigger(label, averager.position() + averager.settings.before)
  averager.add_all(window)
}

pub fn response_to(settings: Settings, windows: [List<F64>]) -> Response {
  var averager = Averager(settings)
  for window in windows { add_window(edit averager, window) }
  averager.finish()
  response = averager.response("door") else panic("no window was accepted")
  expect response.count == windows.size
  response
}

pub fn expect_means(response: Response, means: [F64]) {
  expect response.points.size == means.size
  for index, point in response.points { expect point.mean.is_near(means[index], 1e-12) }
}

pub fn is_about(found: F64?, expected: F64) -> Bool {
  found is some(value) and value.is_near(expected, 1e-12)
}
