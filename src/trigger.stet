// Triggers, and what can become of them.

// An event. Its position is the number of the reading at which it happened, counting from 0.
// Triggers are ordered by position, and then by label.
pub data Trigger { position: Int, label: Text }

pub Trigger is Ordered

// Why a trigger's window was left out of the average.
pub table Reason    | description: Str {
  before_start      | "its window begins before the recording does"
  too_late          | "it was reported after its window and the grace period had passed"
  duplicate         | "the same label is already pending at that position"
  after_end         | "the recording ended before its window did"
  missing_reading   | "a reading in its window is missing"
  reading_too_large | "a reading in its window is infinite, or too large to average"
  swing_too_large   | "its window swings by more than max_swing"
  overlapped        | "another event's response reaches into its window"
  closed_out        | "its label was closed out while it was pending"
}

// What happens to a trigger as it's reported.
pub type Admission = pending | rejected(Reason)

// What happens to a pending trigger in the end.
pub type Verdict = accepted | rejected(Reason)

pub data Outcome { trigger: Trigger, verdict: Verdict }
