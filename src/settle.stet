// Gives pending triggers their verdicts, and averages the windows that are accepted.
//
// These functions take an Averager's fields one by one, since its claims don't hold while some of
// its triggers are due.

import ./accounts { Accounts }
import ./history { History }
import ./label_average { LabelAverage }
import ./ledger { Ledger }
import ./rules
import ./settings { Settings }
import ./survey { Survey }
import ./trigger { Outcome, Reason, Verdict }
import ./window
import ./invariants { fits_windows, holds_windows, keeps_counts, sees_overlaps, windows_of }

// Settles every pending trigger up to the position `last`, earliest first. It's inline because it
// runs for every reading, and usually has nothing to do.
pub inline fn through(
  last: Int,
  edit ledger: Ledger,
  edit averages: Map<Text, LabelAverage>,
  edit survey: Survey,
  history: History,
  settings: Settings,
) -> List<Outcome> {
  proved require holds_windows(history, ledger, settings), fits_windows(averages, settings)
  proved require sees_overlaps(ledger, settings), survey.describes(history)

  claim terminates

  // The outcomes are the triggers up to `last`, and the rest are still waiting.
  claim (old ledger).waiting() == result.map(outcome => outcome.trigger) + ledger.waiting()
  claim every outcome in result { outcome.trigger.position <= last }
  claim every waiting in ledger.waiting() { waiting.position > last }

  // Each is judged by the rules, averaged if it's accepted, and counted.
  claim rules.are_judged(result, history.all, ledger.events, settings)
  claim averages_accepted(averages, old averages, result, history.all, settings)
  claim counts_outcomes(ledger.accounts, old ledger.accounts, result)

  // What an Averager needs to restore its own claims.
  claim fits_windows(averages, settings) and survey.describes(history)
  claim keeps_counts(ledger, averages, old ledger, old averages)
  claim ledger.events == (old ledger).events
  claim ledger.past.latest == (old ledger).past.latest or (ledger.past.latest else last) <= last

  var outcomes = List<Outcome>()
  while ledger.first_position() is some(position) and position <= last {
    decreases ledger.waiting().size

    // Triggers move from the front of the queue to the outcomes, and none is lost on the way.
    invariant (old ledger).waiting() == outcomes.map(outcome => outcome.trigger) + ledger.waiting()
    invariant counts_outcomes(ledger.accounts, old ledger.accounts, outcomes)

    outcomes.push(judge_first(position, edit ledger, edit averages, edit survey, history, settings))
  }

  outcomes
}

// Judges the earliest pending trigger, which is at this position, and averages it if it's sound.
fn judge_first(
  position: Int,
  edit ledger: Ledger,
  edit averages: Map<Text, LabelAverage>,
  edit survey: Survey,
  history: History,
  settings: Settings,
) -> Outcome {
  proved require ledger.first_position() == position
  proved require holds_windows(history, ledger, settings), fits_windows(averages, settings)
  proved require sees_overlaps(ledger, settings), survey.describes(history)

  claim fits_windows(averages, settings) and survey.describes(history)
  claim keeps_counts(ledger, averages, old ledger, old averages)

  claim (old ledger).waiting() == [result.trigger] + ledger.waiting()
  claim counts_outcomes(ledger.accounts, old ledger.accounts, [result])
  claim result.verdict == rules.verdict(result.trigger, history.all, ledger.events, settings)

  // A window only ever changes its own label's average, and only if it's accepted.
  claim if result.verdict is not :accepted { identical(averages, old averages) }
  claim every other: Text {
    other == result.trigger.label or identical(averages.get(other), (old averages).get(other))
  }

  // It's this window that reaches the average.
  claim if result.verdict is :accepted {
    identical(
      windows_of(averages, result.trigger.label),
      windows_of(old averages, result.trigger.label)
        + [rules.window_at(position, history.all, settings)],
    )
  }

  // An accepted window is all there.
  spec from = position - settings.before
  spec to = position + settings.after + 1
  claim if result.verdict is :accepted {
    history.start() <= from
      and to <= history.end
      and every reading in history.all[from..to] { reading.is_finite() }
  }

  // Unless overlap is allowed, no other event affects any of its readings.
  claim if result.verdict is :accepted and not settings.allows_overlap {
    every event in ledger.events {
      every delay in 0..=settings.after {
        event == result.trigger or not (from <= event.position + delay < to)
      }
    }
  }

  if position >= history.end - settings.after { return reject_first(edit ledger, :after_end) }

  // Only an accepted window is read whole, so that a burst of triggers is cheap to reject.
  extremes = survey.move_to(position - settings.before, settings.width(), history)
  proof window.finds_flaws(extremes, history.all[from..to], settings.max_swing)
  if window.flaw(extremes, settings.max_swing) is some(reason) {
    return reject_first(edit ledger, reason)
  }

  if not settings.allows_overlap and is_overlapped(position, ledger, settings) {
    return reject_first(edit ledger, :overlapped)
  }

  readings = history.window(position - settings.before, settings.width())
  accepted = ledger.record_verdict(:accepted)
  edit average = averages.get_or_insert_by(accepted.label, () => {
    LabelAverage(readings.size, settings.spans.size)
  })

  average.add(readings, extremes, settings)
  Outcome { trigger: accepted, verdict: :accepted }
}

// Whether another event affects the window of the earliest pending trigger, at this position.
fn is_overlapped(position: Size, ledger: Ledger, settings: Settings) -> Bool {
  proved require ledger.first_position() == position, sees_overlaps(ledger, settings)

  claim result == rules.is_overlapped(ledger.waiting()[0], ledger.events, settings)

  window_start = position - settings.before
  ledger.first_has_neighbor(window_start - settings.after, position + settings.after)
}

fn reject_first(edit ledger: Ledger, reason: Reason) -> Outcome {
  proved require ledger.waiting().size > 0

  Outcome { trigger: ledger.record_verdict(:rejected(reason)), verdict: :rejected(reason) }
}

// Each label's average has gained the windows of its accepted outcomes. If there are none, it's
// just as it was.
pub spec fn averages_accepted(
  now: Map<Text, LabelAverage>,
  was: Map<Text, LabelAverage>,
  outcomes: [Outcome],
  readings: [F64],
  settings: Settings,
) -> Bool {
  every label: Text {
    identical(
      windows_of(now, label),
      windows_of(was, label) + rules.accepted_windows(outcomes, label, readings, settings),
    )
      and (outcomes.any(outcome => rules.accepts(outcome, label))
        or identical(now.get(label), was.get(label)))
  }
}

// No label has gained or lost a trigger, and each outcome is counted under its label and verdict.
pub spec fn counts_outcomes(now: Accounts, was: Accounts, outcomes: [Outcome]) -> Bool {
  every label: Text {
    now.tally(label).triggers == was.tally(label).triggers
      and now.tally(label).accepted
        == was.tally(label).accepted + count_with(outcomes, label, :accepted)
      and every reason: Reason {
        now.tally(label).rejected_for(reason)
          == was.tally(label).rejected_for(reason) + count_with(outcomes, label, :rejected(reason))
      }
  }
}

spec fn count_with(outcomes: [Outcome], label: Str, verdict: Verdict) -> Int {
  outcomes.count(outcome => outcome.trigger.label == label and outcome.verdict == verdict)
}
