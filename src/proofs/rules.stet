// Lemmas that carry what's known of one reading over to a batch of them.

part of rules

// One more reading changes neither a batch's verdicts so far nor the windows that they accepted, so
// what that reading settled just goes after them.
pub proof fn batch_grows(
  so_far: [Outcome],
  settled: [Outcome],
  readings: [F64],
  reading: F64,
  events: [Trigger],
  settings: Settings,
) {
  require are_judged(so_far, readings, events, settings)
  require every outcome in so_far { outcome.trigger.position + settings.after < readings.size }

  claim every outcome in so_far {
    outcome.verdict == verdict(outcome.trigger, readings + [reading], events, settings)
  } by {
    verdict_ignores_later(outcome.trigger, readings, [reading], events, settings)
  }

  claim every label: Text {
    identical(
      accepted_windows(so_far + settled, label, readings + [reading], settings),
      accepted_windows(so_far, label, readings, settings)
        + accepted_windows(settled, label, readings + [reading], settings),
    )
  } by {
    windows_ignore_later(so_far, label, readings, [reading], settings)
    windows_join(so_far, settled, label, readings + [reading], settings)
  }
}

// Once a window is complete, later readings have no say in its verdict.
proof fn verdict_ignores_later(
  trigger: Trigger,
  readings: [F64],
  later: [F64],
  events: [Trigger],
  settings: Settings,
) {
  require trigger.position + settings.after < readings.size

  claim verdict(trigger, readings + later, events, settings)
    == verdict(trigger, readings, events, settings)
}

// Nor do they change the windows that were accepted.
proof fn windows_ignore_later(
  outcomes: [Outcome],
  label: Str,
  readings: [F64],
  later: [F64],
  settings: Settings,
) {
  require every outcome in outcomes { outcome.trigger.position + settings.after < readings.size }

  claim identical(
    accepted_windows(outcomes, label, readings + later, settings),
    accepted_windows(outcomes, label, readings, settings),
  )
}

proof fn windows_join(
  first: [Outcome],
  second: [Outcome],
  label: Str,
  readings: [F64],
  settings: Settings,
) {
  claim identical(
    accepted_windows(first + second, label, readings, settings),
    accepted_windows(first, label, readings, settings)
      + accepted_windows(second, label, readings, settings),
  )
}
