// Closing out a label hands back its last report, and starts it afresh.

import evoked { Averager, Outcome, Reason, Settings, Span, Tally, Trigger, Verdict }
import random
import ./helpers { Few, expect_means, is_about, known_response, one_each_side, verdicts }

const two_bumps = [10.0, 14.0, 10.0, 20.0, 26.0, 20.0, 20.0]

fn expect_zeros(tally: Tally) {
  expect (tally.triggers, tally.accepted, tally.pending, tally.rejected) == (0, 0, 0, 0)
  for reason in Reason.all { expect tally.rejected_for(reason) == 0 }
}

fn with_two_doors() -> Averager {
  var averager = Averager(one_each_side)
  for position in [1, 4] { averager.trigger("door", position) }
  averager.add_all(two_bumps)
  averager
}

test "closing out a label hands back its tally and response, and forgets it" {
  var averager = with_two_doors()
  last = averager.close_out("door")
  expect (last.tally.triggers, last.tally.accepted) == (2, 2) and last.outcomes.is_empty()
  expect last.response?.count == 2
  expect_means(last.response, [0.0, 5.0, 0.0])

  peak = last.response?.peak(3.0)
  expect is_about(peak?.height, 5.0) and is_about(peak?.standard_error, 1.0)
  expect peak?.delay == 0 and peak?.recovery == 1

  expect_zeros(averager.tally("door"))
  expect averager.response("door") is none and averager.labels().is_empty()
  expect averager.position() == 7
}

test "a later trigger starts the label afresh, and can use readings from before the call" {
  var averager = with_two_doors()
  last = averager.close_out("door")
  averager.trigger("door", 7)
  averager.add_all([21.0, 20.0, 20.0])

  fresh = known_response(averager)
  expect averager.tally("door").triggers == 1 and fresh.count == 1
  expect_means(fresh, [0.0, 1.0, 0.0])
  expect fresh.points.all(point => point.spread is none)

  expect last.tally.triggers == 2 and last.response?.count == 2
  expect_means(last.response, [0.0, 5.0, 0.0])
}

test "another label is kept, and a fresh start goes after it in the list" {
  var averager = Averager(one_each_side)
  averager.trigger("door", 1)
  averager.trigger("valve", 4)
  averager.add_all(two_bumps)
  expect averager.close_out("door").tally.accepted == 1
  expect averager.labels() == ["valve"] and averager.tally("valve").accepted == 1
  expect_means(averager.response("valve"), [0.0, 6.0, 0.0])

  averager.trigger("door", 20)
  expect averager.labels() == ["valve", "door"]
}

test "the labels that are left keep their order" {
  var averager = Averager(one_each_side)
  for label in ["valve", "", "pump", "door"] { averager.trigger(label, 0) }
  averager.close_out("valve")
  expect averager.labels() == ["", "pump", "door"]
  averager.close_out("")
  expect averager.labels() == ["pump", "door"]
}

test "a label is matched exactly, and its rejections are handed back once" {
  var averager = Averager(one_each_side)
  for position in [0, 4] { averager.trigger("door", position) }
  averager.add_all([5.0, 5.0, 5.0, 5.0, F64.nan(), 5.0, 5.0])

  unknown = averager.close_out("Door")
  expect_zeros(unknown.tally)
  expect unknown.response is none and averager.labels() == ["door"]

  last = averager.close_out("door")
  expect (last.tally.triggers, last.tally.rejected) == (2, 2) and last.response is none
  expect last.tally.rejected_for(:before_start) == 1
  expect last.tally.rejected_for(:missing_reading) == 1

  again = averager.close_out("door")
  expect_zeros(again.tally)
  expect again.response is none
}

test "the rounding limit owes nothing to windows that were closed out" {
  var averager = Averager(one_each_side)
  averager.trigger("door", 1)
  averager.add_all([1e9, 1e9 + 1.0, 1e9, 0.0])
  expect averager.close_out("door").tally.accepted == 1

  for position in [4, 7] { averager.trigger("door", position) }
  averager.add_all([1e-20, 0.0, 0.0, 1e-20, 0.0, 0.0])
  expect averager.tally("door").accepted == 2

  peak = averager.response("door")?.peak(5.0)
  expect peak?.height == 1e-20 and peak?.delay == 0 and peak?.recovery == 1
}

test "a label can be closed out after the recording ends, and its spans start afresh" {
  next = Span { name: "next", first: 0, last: 2 }
  var averager = Averager(Settings { before: 3, after: 2, subtracts_trend: true, spans: [next] })
  for position in [3, 9] { averager.trigger("deploy", position) }
  averager.add_all([10.0, 12.0, 14.0, 16.0, 23.0, 20.0, 9.0, 8.0, 7.0, 6.0, 8.0, 4.0])
  averager.finish()

  last = averager.close_out("deploy").response?.span("next")
  expect is_about(last?.mean, 4.0 / 3.0) and is_about(last?.standard_error, 1.0 / 3.0)

  averager.trigger("deploy", 15)
  averager.add_all([10.0, 12.0, 14.0, 16.0, 23.0, 20.0])
  averager.finish()

  fresh = known_response(averager, "deploy")
  expect fresh.count == 1 and is_about(fresh.span("next")?.mean, 5.0 / 3.0)
  expect fresh.span("next")?.standard_error is none
}

fn closed_out(position: Int) -> Outcome {
  Outcome { trigger: Trigger { position, label: "door" }, verdict: :rejected(:closed_out) }
}

test "pending triggers are rejected, whether their windows are complete, begun or still to come" {
  var averager = Averager(Settings { ..one_each_side, grace: 2 })
  for position in [Int.max_value(), 7, 4, 1] { averager.trigger("door", position) }
  averager.add_all(two_bumps)

  last = averager.close_out("door")
  expect last.outcomes == [closed_out(4), closed_out(7), closed_out(Int.max_value())]
  expect (last.tally.triggers, last.tally.accepted, last.tally.pending) == (4, 1, 0)
  expect last.tally.rejected_for(:closed_out) == 3
  expect_means(last.response, [0.0, 4.0, 0.0])

  // None of them comes back.
  expect averager.pending().is_empty() and averager.close_out("door").outcomes.is_empty()
  expect averager.add_all(two_bumps).is_empty() and averager.finish().is_empty()
  expect averager.labels().is_empty() and averager.response("door") is none
}

test "an event that was pending when it was closed out still overlaps just the windows near it" {
  (position, is_overlapped) = each((3, false), (4, true), (6, true), (7, true), (8, false))
  label = each("valve", "door")
  var averager = Averager(one_each_side)
  for door in [5, 1000] { averager.trigger("door", door) }
  averager.close_out("door")
  averager.trigger(label, position)

  verdict: Verdict = if is_overlapped { :rejected(:overlapped) } else { :accepted }
  expect verdicts(averager.add_all(List.filled(12, 0.0))) == [verdict]
}

test "a closed-out event overlaps nothing in the next recording" {
  var averager = Averager(one_each_side)
  averager.trigger("door", 2)
  averager.close_out("door")
  averager.finish()
  averager.trigger("valve", 1)
  averager.add_all(two_bumps)
  expect averager.tally("valve").accepted == 1
}

test "a trigger that was pending can be reported again, but one that was accepted can't" {
  var averager = Averager(Settings { ..one_each_side, allows_overlap: each(false, true) })
  for position in [1, 4] { averager.trigger("door", position) }
  averager.add_all(two_bumps[..4])
  expect averager.close_out("door").outcomes == [closed_out(4)]

  expect averager.trigger("door", 1) == :rejected(:too_late)
  expect averager.trigger("door", 4) == :pending
  expect averager.trigger("door", 4) == :rejected(:duplicate)
  averager.add_all(two_bumps[4..])
  expect averager.response("door")?.count == 1
  expect_means(averager.response("door"), [0.0, 6.0, 0.0])
}

test "a closed-out event overlaps another label at its position, but not its own second report" {
  (label, verdict) = each(("new", Verdict.rejected(:overlapped)), ("old", Verdict.accepted))
  var averager = Averager(one_each_side)
  averager.trigger("old", 4)
  averager.close_out("old")
  averager.trigger(label, 4)
  expect verdicts(averager.add_all(List.filled(7, 0.0))) == [verdict]
  expect averager.labels() == [label]
}

test "closing out a label in a copy leaves the original alone" {
  var original = Averager(one_each_side)
  original.trigger("door", 1)
  original.add_all([0.0, 3.0])

  var duplicate = copy original
  last = duplicate.close_out("door")
  expect last.outcomes == [closed_out(1)] and last.tally.rejected_for(:closed_out) == 1

  expect verdicts(original.add_all([0.0, 0.0])) == [:accepted]
  expect_means(original.response("door"), [0.0, 3.0, 0.0])
  expect duplicate.labels().is_empty() and duplicate.position() == 2
}

fn for_valve(outcomes: [Outcome]) -> List<Outcome> {
  outcomes.filter(outcome => outcome.trigger.label == "valve")
}

test "another label gets the same answers at the same times as if nothing had been closed out" (
  before: Few,
  after: Few,
  grace: Few,
  allows_overlap: Bool,
  seed: Int,
) {
  settings = Settings { before: before + 1, after, grace, allows_overlap }
  var closing = Averager(settings), keeping = Averager(settings), rng = random.new(seed)
  for _ in 0..400 {
    position = keeping.position() + rng.between(-6, 12)
    match rng.below(50) {
      0 => expect for_valve(closing.finish()) == for_valve(keeping.finish())
      1..=4 => expect closing.trigger("valve", position) == keeping.trigger("valve", position)
      5..=9 => {
        closing.trigger("door", position)
        keeping.trigger("door", position)
      }
      10..=13 => closing.close_out("door")
      else => {
        reading = rng.normal()
        expect for_valve(closing.add(reading)) == for_valve(keeping.add(reading))
      }
    }

    expect closing.tally("valve") == keeping.tally("valve")
  }

  expect closing.response("valve")?.points == keeping.response("valve")?.points
}

type Name = Int where 0 <= it <= 7
type Call = report(Name, Few) | close_out(Name) | read

test "among many labels, a close-out takes just its own, and the rest keep their order" (
  calls: List<Call>,
) {
  var averager = Averager(one_each_side), listed = List<Text>()
  for call in calls + calls.reversed() + calls {
    match call {
      :report(name, ahead) => {
        averager.trigger("{name}", averager.position() + ahead)
        listed.push_unique("{name}")
      }
      :close_out(name) => {
        (label, pending) = ("{name}", averager.pending())
        outcomes = averager.close_out(label).outcomes
        expect outcomes.map(it => it.trigger) == pending.filter(it => it.label == label)
        expect averager.pending() == pending.filter(it => it.label != label)
        listed.retain(other => other != label)
      }
      :read => averager.add(0.0)
    }

    expect averager.labels() == listed
  }
}
