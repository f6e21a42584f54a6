// Runs ten minutes of a stuck switch on a 1 kHz sensor through the built package, with a minute on
// each side of every trigger.

import evoked { Averager, Outcome, Reason, Settings }
import ./timing { Deadline }

const minute = 60_000

fn main() {
  plain = run(Settings { before: minute, after: minute }, position => F64(position % 2))
  check_reasons(plain, _ => :overlapped)

  flawed = run(Settings { before: minute, after: minute, max_swing: 5.0 }, position => {
    match position {
      300_000 => F64.nan()
      400_000 => 9.0
      else => F64(position % 2)
    }
  })

  check_reasons(flawed, position => {
    match position {
      240_000..=360_000 => :missing_reading
      360_001..=460_000 => :swing_too_large
      else => :overlapped
    }
  })
}

fn run(settings: Settings, reading_at: fn(Int) -> F64) -> List<Outcome> {
  deadline = Deadline()
  var averager = Averager(settings), outcomes = List<Outcome>()
  for position in 0..=12 * minute {
    if minute <= position < 11 * minute { averager.trigger("door", position) }
    outcomes.append(averager.add(reading_at(position)))
    deadline.check()
  }

  outcomes + averager.finish()
}

fn check_reasons(outcomes: [Outcome], reason_at: fn(Int) -> Reason) {
  if outcomes.size != 10 * minute { panic("not every trigger has one outcome") }
  for index, outcome in outcomes {
    position = minute + index
    if outcome.trigger.position != position or outcome.verdict != :rejected(reason_at(position)) {
      panic("a trigger has the wrong outcome")
    }
  }
}
