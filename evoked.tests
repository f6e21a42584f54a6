import sim
import tasks
import ./tests/helpers {
  add_window, expect_means, is_about, known_response, one_each_side, verdicts,
}

const two_each_side = Settings { before: 2, after: 2 }

fn Averager.means(self, label: Str) -> List<F64>? {
  (try @response(label)).points.map(point => point.mean)
}

fn Averager.add_zeros(edit self, count: Size) -> ignorable List<Outcome> {
  @add_all(List.filled(count, 0.0))
}

test "windows at different levels are lined up and averaged, by label" {
  var averager = Averager(two_each_side)
  averager.trigger("door", 2)
  averager.trigger("valve", 7)
  averager.trigger("door", 12)
  averager.add_all([9.0, 11.0, 12.0, 14.0, 10.0])
  averager.add_all([5.0, 5.0, 4.0, 3.0, 2.0])
  averager.add_all([51.0, 49.0, 54.0, 58.0, 52.0])
  averager.finish()

  expect averager.means("door") == [0.0, 0.0, 3.0, 6.0, 1.0]
  expect averager.means("valve") == [0.0, 0.0, -1.0, -2.0, -3.0]
  expect averager.response("deploy") is none
  expect averager.labels() == ["door", "valve"]
}

test "a trigger is pending, and adds nothing, until no reading or event can spoil its window" {
  (allows_overlap, due_at) = each((true, 4), (false, 6))
  var averager = Averager(Settings { ..two_each_side, allows_overlap })
  trigger = Trigger { position: 2, label: "door" }
  expect averager.trigger("door", 2) == :pending
  expect averager.add_zeros(due_at).is_empty()
  expect averager.pending() == [trigger] and averager.response("door") is none

  expect averager.add(0.0) == [Outcome { trigger, verdict: :accepted }]
  expect averager.pending().is_empty() and averager.tally("door").accepted == 1
}

test "with no readings after it, a trigger's own reading brings its verdict" {
  var averager = Averager(Settings { before: 1, after: 0 })
  for position in [1, 2, 4] { averager.trigger("door", position) }
  expect averager.add(10.0).is_empty()
  expect verdicts(averager.add(14.0)) == [:accepted]
  expect verdicts(averager.add(99.0)) == [:rejected(:overlapped)]
  expect averager.add(20.0).is_empty()
  expect verdicts(averager.add(26.0)) == [:accepted]

  peak = known_response(averager).peak(3.0)
  expect is_about(peak?.height, 5.0) and is_about(peak?.standard_error, 1.0)
  expect peak?.delay == 0 and peak?.recovery is none
}

test "a trigger needs a full set of readings before it" {
  var averager = Averager(two_each_side)
  expect averager.trigger("door", each(1, 0, -1, Int.min_value())) == :rejected(:before_start)
}

test "a trigger can be reported until its window's last reading is added" {
  var averager = Averager(two_each_side)
  averager.add_all([1.0, 1.0, 1.0, 2.0, 3.0])
  expect averager.trigger("door", 3) == :pending
  averager.add(4.0)

  // The first report is still pending, and this one doesn't count as its neighbor.
  expect averager.trigger("door", 3) == :rejected(:too_late)
  averager.add_zeros(2)
  expect averager.means("door") == [0.0, 0.0, 1.0, 2.0, 3.0]
  expect averager.trigger("door", 3) == :rejected(:too_late)
}

test "a trigger far in the future waits, and holds up no other" {
  var averager = Averager(two_each_side)
  averager.trigger("door", Int.max_value())
  averager.trigger("door", 2)
  expect verdicts(averager.add_zeros(20)) == [:accepted]
  expect averager.tally("door").pending == 1
}

test "a rejected window leaves the response as it was" {
  (bad, reason) = each((F64.nan(), Reason.missing_reading), (99.0, Reason.swing_too_large))
  var averager = Averager(Settings { ..two_each_side, max_swing: 10.0 })
  averager.trigger("door", 2)
  averager.trigger("door", 7)
  averager.add_all([0.0, 0.0, 1.0, 2.0, 3.0])

  var second = [0.0, 0.0, 5.0, 5.0, 5.0]
  second[each(0..5)] = bad
  expect verdicts(averager.add_all(second)) == [:accepted]
  expect verdicts(averager.add_zeros(2)) == [:rejected(reason)]
  expect averager.means("door") == [0.0, 0.0, 1.0, 2.0, 3.0]
  expect averager.response("door")?.count == 1
}

test "a missing reading just outside a window doesn't spoil it" {
  var averager = Averager(two_each_side)
  averager.trigger("door", 3)
  averager.add_missing()
  averager.add_zeros(5)
  averager.add_missing()
  expect verdicts(averager.add(0.0)) == [:accepted]
  expect averager.position() == 8
}

test "grace lets a trigger be reported after its window has ended" {
  var averager = Averager(Settings { ..two_each_side, grace: 3 })
  averager.add_all([7.0, 1.0, 1.0, 2.0, 3.0, 4.0, 7.0, 7.0])
  expect averager.trigger("valve", 3) == :pending
  expect verdicts(averager.add_all([7.0, 7.0, 7.0])) == [:accepted]
  expect averager.means("valve") == [0.0, 0.0, 1.0, 2.0, 3.0]
  expect averager.trigger("valve", 3) == :rejected(:too_late)
}

test "finishing accepts a window that's complete, and rejects those that aren't" {
  var averager = Averager(Settings { ..two_each_side, grace: 100 })
  for position in [2, 7, Int.max_value()] { averager.trigger("door", position) }
  expect averager.add_zeros(9).is_empty()
  expect verdicts(averager.finish()) == [:accepted, :rejected(:after_end), :rejected(:after_end)]
  expect averager.pending().is_empty() and averager.finish().is_empty()
}

test "a second recording joins the average, but no window spans the two" {
  var averager = Averager(Settings { ..two_each_side, grace: 100 })
  averager.trigger("door", 2)
  averager.add_all([0.0, 0.0, 1.0, 1.0, 1.0])
  averager.finish()
  expect averager.trigger("door", 2) == :rejected(:before_start)

  averager.trigger("door", averager.position() + 2)
  averager.add_all([0.0, 0.0, 3.0, 3.0, 3.0])
  averager.finish()
  expect averager.means("door") == [0.0, 0.0, 2.0, 2.0, 2.0]
  expect averager.trigger("door", averager.position() + 1) == :rejected(:before_start)
}

test "an event counts in the recording that it's reported in, even if it came just before it" {
  is_reported_late = each(false, true)
  var averager = Averager(two_each_side)
  averager.add_zeros(5)
  if not is_reported_late { averager.trigger("valve", 4) }
  averager.finish()
  if is_reported_late {
    expect averager.trigger("valve", 4) == :rejected(:before_start)
  }

  averager.trigger("door", 7)
  expected: Verdict = if is_reported_late { :rejected(:overlapped) } else { :accepted }
  expect verdicts(averager.add_zeros(7)) == [expected]
}

test "an event that was still to come when its recording ended overlaps nothing in the next" {
  var averager = Averager(one_each_side)
  averager.trigger("valve", 4)
  averager.add_zeros(3)
  expect verdicts(averager.finish()) == [:rejected(:after_end)]

  averager.trigger("door", 4)
  expect averager.add_all([0.0, 7.0, 0.0]).is_empty()
  expect verdicts(averager.add(0.0)) == [:accepted]
  expect_means(averager.response("door"), [0.0, 7.0, 0.0])
}

test "a window is rejected if another event's response reaches into it" {
  overlapped = Verdict.rejected(:overlapped)
  (gap, first, second) = each(
    (0, overlapped, overlapped),
    (2, overlapped, overlapped),
    // The first response is still going in the second's baseline.
    (3, Verdict.accepted, overlapped),
    (4, Verdict.accepted, overlapped),
    (5, Verdict.accepted, Verdict.accepted),
  )

  var averager = Averager(two_each_side)
  averager.trigger("valve", 2 + gap)
  averager.trigger("door", 2)
  expect verdicts(averager.add_zeros(12)) == [first, second]
}

test "overlapping windows are each averaged whole, if that's allowed" {
  var averager = Averager(Settings { ..two_each_side, allows_overlap: true })
  averager.trigger("door", 2)
  averager.trigger("door", 3)
  averager.add_all([0.0, 0.0, 4.0, 8.0, 4.0, 0.0])
  expect averager.means("door") == [-1.0, 1.0, 5.0, 5.0, 1.0]
}

test "triggers at one position get their verdicts in order of label, but are listed as reported" {
  allows_overlap = each(true, false)
  var averager = Averager(Settings { ..one_each_side, allows_overlap })
  for label in ["b", "a", "B"] { averager.trigger(label, 1) }
  expect averager.add_all([0.0, 5.0]).is_empty()
  if not allows_overlap {
    expect averager.add(0.0).is_empty() and averager.pending().size == 3
  }

  outcomes = averager.add(0.0)
  verdict: Verdict = if allows_overlap { :accepted } else { :rejected(:overlapped) }
  expect outcomes.map(outcome => outcome.trigger.label) == ["B", "a", "b"]
  expect verdicts(outcomes) == List.filled(3, verdict)
  expect averager.labels() == ["b", "a", "B"]
  if allows_overlap {
    for label in averager.labels() { expect_means(averager.response(label), [0.0, 5.0, 0.0]) }
  }
}

test "windows that share flawed readings are each rejected for their own first reason" {
  var averager = Averager(Settings { ..one_each_side, allows_overlap: true, max_swing: 5.0 })
  for position in 1..=7 { averager.trigger("door", position) }
  outcomes = averager.add_all([0.0, F64.infinity()])
    + averager.add_missing()
    + averager.add_all([F64.infinity(), 9.0, 0.0, 0.0, 2.0, 0.0])

  expect verdicts(outcomes) == [
    :rejected(:missing_reading),
    :rejected(:missing_reading),
    :rejected(:missing_reading),
    :rejected(:reading_too_large),
    :rejected(:swing_too_large),
    :accepted,
    :accepted,
  ]

  expect_means(averager.response("door"), [0.0, 1.0, 1.0])
}

test "an event whose own window was refused still disturbs the next" {
  var averager = Averager(two_each_side)
  expect averager.trigger("valve", 1) == :rejected(:before_start)
  averager.trigger("door", 5)
  expect verdicts(averager.add_zeros(10)) == [:rejected(:overlapped)]
}

test "an event that's reported within the grace period still disturbs an earlier window" {
  var averager = Averager(Settings { ..two_each_side, grace: 3 })
  averager.trigger("door", 2)
  averager.add_zeros(7)
  averager.trigger("valve", 4)
  expect verdicts(averager.add_zeros(3)) == [:rejected(:overlapped)]
}

test "an event that's reported too late disturbs a pending window, but undoes no verdict" {
  (reading_count, accepted) = each((6, 0), (7, 1))
  var averager = Averager(two_each_side)
  averager.trigger("door", 2)
  averager.add_zeros(reading_count)
  expect averager.trigger("valve", 3) == :rejected(:too_late)
  averager.finish()
  expect averager.tally("door").accepted == accepted
  expect averager.tally("door").rejected_for(:overlapped) == 1 - accepted
}

test "triggers that are late, but in time, don't pass one event's response off as another's" {
  // The door does nothing, and the valve that follows it makes a spike.
  var averager = Averager(two_each_side)
  for _ in 0..3 {
    door = averager.position() + 2
    averager.add_zeros(3)
    expect averager.trigger("door", door) == :pending
    averager.add_all([0.0, 9.0])
    expect averager.trigger("valve", door + 2) == :pending
    averager.add_zeros(5)
  }

  expect averager.response("door")?.peak(5.0) is none
  expect averager.tally("door").rejected_for(:overlapped) == 3
}

test "a trigger that's reported twice is averaged once, and doesn't disturb itself" {
  var averager = Averager(two_each_side)
  averager.trigger("door", 2)
  expect averager.trigger("door", 2) == :rejected(:duplicate)
  expect verdicts(averager.add_zeros(7)) == [:accepted]
}

test "a reading may be as large as 1e290, up or down, and no larger" {
  beyond = 1e290.nextafter(F64.infinity())
  var averager = Averager(one_each_side), outcomes = List<Outcome>()
  for reading in [1e290, beyond, -1e290, -beyond] {
    outcomes.append(add_window(edit averager, [0.0, reading, 0.0]))
  }

  too_large = Verdict.rejected(:reading_too_large)
  expect verdicts(outcomes + averager.finish()) == [:accepted, too_large, :accepted, too_large]

  point = known_response(averager).at(0)
  expect point?.mean == 0.0 and is_about(point?.standard_error.map(error => error / 1e290), 1.0)
}

test "the largest usable readings give a finite response" {
  top = window.largest_reading
  var averager = Averager(two_each_side)
  for round in 0..50 {
    sign = if round % 2 == 0 { 1.0 } else { -1.0 }
    averager.trigger("door", averager.position() + 2)
    averager.add_all([top, top, -top, top, -top].map(it => sign * it))
    expect verdicts(averager.add_zeros(2)) == [:accepted]
  }

  for point in known_response(averager).points {
    expect point.mean.is_finite() and point.spread is some(spread) and spread.is_finite()
  }
}

test "the longest settings are usable, since history is only allocated as it fills" {
  longest = 1 << 56
  var averager = Averager(Settings { before: longest, after: longest, grace: longest })
  expect averager.trigger("door", each(longest, Int.max_value())) == :pending
  averager.add_zeros(10)
  expect verdicts(averager.finish()) == [:rejected(:after_end)]
}

test "an Averager can't be made with settings that have a problem" {
  sim.allow_panics(1)
  settings = each(
    Settings { before: 1, after: 2, subtracts_trend: true },
    Settings { ..two_each_side, spans: [Span { name: "late", first: 0, last: 3 }] },
  )

  expect tasks.isolated(() => Averager(settings).position()) fails tasks.StopReport {
    reason: :panic,
    ..,
  }
}
