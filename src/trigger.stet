// Triggers, and what can become of them.

// Why a trigger's window was left out of the average.
pub table Reason    | description: Str {
  missing_reading   | "a reading in its window is missing"
  reading_too_large | "a reading in its window is infinite, or too large to average"
  swing_too_large   | "its window swings by more than max_swing"
}
