// Closes out many labels through the built package, while many others and their triggers remain.

import evoked { Averager, FinalReport, Settings }
import ./timing { Deadline }

const one_each_side = Settings { before: 1, after: 1 }
const bump = [0.0, 1.0, 0.0]

fn main() {
  with_triggers_given_first()
  with_nothing_pending()
}

fn with_triggers_given_first() {
  deadline = Deadline()
  var averager = Averager(one_each_side)
  for i in 0..20_000 {
    for k in 0..100 { averager.trigger("release {i}", 300 * i + 3 * k + 1) }
  }

  for i in 0..20_000 {
    for _ in 0..100 { averager.add_all(bump) }
    last = close_out(edit averager, "release {i}", deadline)
    counts = (last.tally.triggers, last.tally.accepted, last.tally.rejected_for(:closed_out))
    if counts != (100, 99, 1) { panic("a report has the wrong tally") }

    response = last.response else panic("a report has no response")
    if response.points.map(point => point.mean) != bump { panic("a report has the wrong means") }
  }

  if averager.labels().size + averager.pending().size > 0 { panic("something is left") }
}

fn with_nothing_pending() {
  deadline = Deadline()
  var averager = Averager(one_each_side)
  for i in 0..200_000 {
    averager.trigger("release {i}", 3 * i + 1)
    averager.add_all(bump)
  }

  averager.finish()
  for half in reverse 0..100_000 {
    last = close_out(edit averager, "release {2 * half}", deadline)
    if last.tally.accepted != 1 { panic("a report has the wrong tally") }
  }

  averager.trigger("release 0", 600_001)
  left = List.filled_by(100_000, half => "release {2 * half + 1}") + ["release 0"]
  if averager.labels() != left { panic("the wrong labels are left, or they're out of order") }

  for label in left { _ = close_out(edit averager, label, deadline) }
  if averager.labels().size > 0 { panic("a label is left") }
}

fn close_out(edit averager: Averager, label: Str, deadline: Deadline) -> FinalReport {
  deadline.check()
  averager.close_out(label)
}
