// Lemmas that carry what's known of one reading over to a batch of them.

part of rules

// Once a window is complete, later readings have no say in its verdict.
pub proof fn verdict_ignores_later(
  trigger: Trigger,
  readings: [F64],
  later: [F64],
  events: [Trigger],
  settings: Settings,
) {
  require trigger.position + settings.after < readings.size

  claim verdict(trigger, readings + later, events, settings)
    == verdict(trigger, readings, events, settings)
}

// Nor do they change the windows that were accepted.
pub proof fn windows_ignore_later(
  outcomes: [Outcome],
  label: Str,
  readings: [F64],
  later: [F64],
  settings: Settings,
) {
  require every outcome in outcomes { outcome.trigger.position + settings.after < readings.size }

  claim identical(
    accepted_windows(outcomes, label, readings + later, settings),
    accepted_windows(outcomes, label, readings, settings),
  )
}

pub proof fn windows_join(
  first: [Outcome],
  second: [Outcome],
  label: Str,
  readings: [F64],
  settings: Settings,
) {
  claim identical(
    accepted_windows(first + second, label, readings, settings),
    accepted_windows(first, label, readings, settings)
      + accepted_windows(second, label, readings, settings),
  )
}
