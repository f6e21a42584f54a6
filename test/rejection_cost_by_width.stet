// Rejecting a trigger should cost about the same however wide its window is. This times a burst for
// every reason through the built package, in narrow windows and in ones a thousand times as wide.

import evoked { Averager, Reason, Settings }
import ./timing { check_similar_cost }

const narrow = 50
const wide = 50_000
const reading_count = 300_000

fn main() {
  for reason in Reason.all {
    for spacing in [1, 7] {
      for limits_swing in [false, true] {
        check_similar_cost(
          "a wide burst of {reason.name}, {spacing} apart,",
          easy: time_burst(reason, narrow, spacing, limits_swing),
          hard: time_burst(reason, wide, spacing, limits_swing),
        )
      }
    }
  }
}

fn time_burst(reason: Reason, side: evoked.Length, spacing: Int, limits_swing: Bool) -> Duration {
  max_swing: evoked.Positive? = if limits_swing or reason is :swing_too_large { 5.0 } else { none }
  start = Clock.monotonic()
  var averager = Averager(Settings { before: side, after: side, max_swing }), reported = 0
  for position in 0..reading_count {
    if position % spacing == 0 {
      reported += 1
      averager.trigger("door", trigger_position(reason, position, side))
      if reason is :duplicate { averager.trigger("door", position) }
    }

    // Every window has a flawed reading, but seldom at either end.
    averager.add(if position % (2 * side) == side { flawed(reason) } else { F64(position % 2) })
  }

  if reason is not :closed_out { averager.finish() }
  rejected = averager.close_out("door").tally.rejected_for(reason)
  if rejected < reported / 2 { panic("the burst was rejected for other reasons") }
  Clock.monotonic() - start
}

fn trigger_position(reason: Reason, now: Int, side: Int) -> Int {
  match reason {
    :before_start => -now
    :too_late => now - side - 1
    :after_end | :closed_out => now + reading_count
    else => now
  }
}

table flawed(reason: Reason) -> F64 {
  :missing_reading   => F64.nan()
  :reading_too_large => F64.infinity()
  :swing_too_large   => 9.0
  else               => 0.0
}
