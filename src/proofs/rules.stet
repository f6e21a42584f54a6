// Lemmas that carry what's known of one reading over to a batch of them.

part of rules

// One more reading changes neither a batch's verdicts so far nor the windows that they accepted, so
// what that reading settled just goes after them.
pub proof fn batch_grows(
  so_far: [Outcome],
  settled: [Outcome],
  readings: [F64],
  reading: F64,
  events: [Trigger],
  settings: Settings,
) {
  require every outcome in so_far { outcome.trigger.position + settings.after < readings.size }

  claim every outcome in so_far {
    verdict(outcome.trigger, readings + [reading], events, settings)
      == verdict(outcome.trigger, readings, events, settings)
  }

  claim every label: Text {
    identical(
      accepted_windows(so_far + settled, label, readings + [reading], settings),
      accepted_windows(so_far, label, readings, settings)
        + accepted_windows(settled, label, readings + [reading], settings),
    )
  } by {
    // The earlier windows are as they were, and the new ones follow them.
    windows_ignore_later(so_far, label, readings, [reading], settings)
    windows_join(so_far, settled, label, readings + [reading], settings)
  }
}

// Later readings don't change the windows that were accepted.
proof fn windows_ignore_later(
  outcomes: [Outcome],
  label: Str,
  readings: [F64],
  later: [F64],
  settings: Settings,
) {
  require every outcome in outcomes { outcome.trigger.position + settings.after < readings.size }

  claim identical(
    accepted_windows(outcomes, label, readings + later, settings),
    accepted_windows(outcomes, label, readings, settings),
  )
}

proof fn windows_join(
  first: [Outcome],
  second: [Outcome],
  label: Str,
  readings: [F64],
  settings: Settings,
) {
  claim identical(
    accepted_windows(first + second, label, readings, settings),
    accepted_windows(first, label, readings, settings)
      + accepted_windows(second, label, readings, settings),
  )
}
