// The scripts' two rules on time. Like every other check in a script, they fail by a panic.

// Panics if some work took much longer in a hard setting than the same work did in an easy one.
pub fn check_similar_cost(work: Str, easy: Duration, hard: Duration) {
  // The second is slack for a busy machine. A needless pass for each item takes far longer.
  if hard > easy * 10 + 1s { panic("{work} took {hard}, against {easy}") }
}

// The time by which a large job has to be done. Checking it as the job goes stops a slow one early.
pub type Deadline { end: MonotonicTime }

pub fn Deadline.new() -> Deadline { Deadline { end: Clock.monotonic() + 10s } }

pub fn Deadline.check(self) {
  if Clock.monotonic() > @end { panic("it's taking too long") }
}
