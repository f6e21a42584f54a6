// What the package should do, said of a whole recording, as if nothing were ever forgotten. Only
// claims use these, so keep them apart from the code that they check.

import ./settings { Settings }
import ./trigger { Outcome, Trigger, Verdict }

// The verdict on a pending trigger, given all the readings and its recording's events so far.
pub spec fn verdict(
  trigger: Trigger,
  readings: [F64],
  events: [Trigger],
  settings: Settings,
) -> Verdict {
  opaque
  (from, to) = (trigger.position - settings.before, trigger.position + settings.after + 1)
  if from < 0 { return :rejected(:before_start) }
  if to > readings.size { return :rejected(:after_end) }

  window = readings[from..to]
  if has_missing(window) { return :rejected(:missing_reading) }
  if has_too_large(window) { return :rejected(:reading_too_large) }
  if settings.max_swing is some(limit) and swings_beyond(window, limit) {
    return :rejected(:swing_too_large)
  }

  if not settings.allows_overlap and is_overlapped(trigger, events, settings) {
    return :rejected(:overlapped)
  }

  :accepted
}

// Each outcome has the verdict that its trigger should get.
pub spec fn are_judged(
  outcomes: [Outcome],
  readings: [F64],
  events: [Trigger],
  settings: Settings,
) -> Bool {
  every outcome in outcomes {
    outcome.verdict == verdict(outcome.trigger, readings, events, settings)
  }
}

// Whether a trigger's wait is over, once there have been this many readings.
pub spec fn is_due(position: Int, reading_count: Int, settings: Settings) -> Bool {
  position + settings.after + settings.grace < reading_count
}

// Once a window is complete, later readings have no say in its verdict.
pub proof fn verdict_ignores_later(
  trigger: Trigger,
  readings: [F64],
  later: [F64],
  events: [Trigger],
  settings: Settings,
) {
  require trigger.position + settings.after < readings.size

  claim verdict(trigger, readings + later, events, settings)
    == verdict(trigger, readings, events, settings)
}

pub spec fn has_missing(window: [F64]) -> Bool {
  any reading in window { reading.is_nan() }
}

pub spec fn has_too_large(window: [F64]) -> Bool {
  any reading in window { reading.abs() > 1e290 }
}

pub spec fn swings_beyond(window: [F64], limit: F64) -> Bool {
  window.max() is some(highest) and window.min() is some(lowest) and highest - lowest > limit
}

// Whether the readings that another event affects meet those of the trigger's window.
pub spec fn is_overlapped(trigger: Trigger, events: [Trigger], settings: Settings) -> Bool {
  any event in events {
    event != trigger
      and event.position + settings.after >= trigger.position - settings.before
      and event.position <= trigger.position + settings.after
  }
}
