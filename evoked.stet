// Averages the readings around each trigger into one typical response for the trigger's label.
//
// Readings are evenly spaced, so time is counted in them: a position is a reading's number, from 0,
// and an offset is a distance from a trigger.

pub module

// A panic would be in the user's program, so every index, sum and `require` has to be proved.
must only panic explicitly

import ./src/average { mean_of, spread_of }
import ./src/history { History }
import ./src/label_average { LabelAverage }
import ./src/ledger { Ledger }
import ./src/response
import ./src/rules
import ./src/settings
import ./src/settle
import ./src/survey { Survey }
import ./src/tally
import ./src/trigger
import ./src/window
import ./src/invariants

pub type Settings = settings.Settings
pub type SettingsProblem = settings.SettingsProblem
pub type Span = settings.Span
pub type Length = settings.Length
pub type Positive = settings.Positive
pub type Trigger = trigger.Trigger
pub type Admission = trigger.Admission
pub type Verdict = trigger.Verdict
pub type Reason = trigger.Reason
pub type Outcome = trigger.Outcome
pub type Tally = tally.Tally
pub type Response = response.Response
pub type Point = response.Point
pub type Effect = response.Effect
pub type Peak = response.Peak
pub type Margin = response.Margin
pub type Share = response.Share

pub type Averager {
  pub readonly settings: Settings,
  history: History,
  survey: Survey,
  // The position of the current recording's first reading.
  recording_start: Size,
  ledger: Ledger,
  averages: Map<Text, LabelAverage>,
}
  // A label's average is made of exactly as many windows as it has accepted triggers.
  claim every label: Text {
    (@averages.get(label)?.count() else 0) == @ledger.accounts.tally(label).accepted
  }

  claim invariants.fits_windows(@averages, @settings)
  claim @survey.describes(@history)

  // The history is no longer than one window and the wait for late triggers.
  claim @history.capacity
    == @settings.before
      + 1
      + @settings.after
      + @settings.grace
      + if @settings.allows_overlap { 0 } else { @settings.after }

  // No trigger is left waiting once it's due, so the history still holds the start of its window.
  claim every waiting in @ledger.waiting() {
    waiting.position - @settings.before >= @recording_start
      and not rules.is_due(waiting.position, @history.end, @settings)
  }

  // A trigger at or before the latest past event would be refused, so none can join the queue
  // there.
  claim if @ledger.past.latest is some(latest) {
    latest - @settings.before < @recording_start
      or rules.is_too_late(latest, @history.end, @settings)
  }

// Panics if the settings have a `problem()`, so ask that first if they come from outside.
pub fn Averager.new(take settings: Settings) -> Averager {
  // It only returns for settings that are valid.
  claim rules.are_valid(old settings)

  // It starts empty, with the settings that were asked for.
  claim identical(result.settings, old settings)
  claim result.position() == 0 and result.recording_start == 0 and result.ledger.events.size == 0
  claim every label: Text { result.tally(label).triggers == 0 }
  claim result.labels().size == 0

  // A `require` would have to be proved by every caller that has to prove its guards.
  if settings.problem() is some(problem) { panic("bad settings, as problem() explains: {problem}") }

  history = History(settings.before + 1 + verdict_delay(settings))
  Averager {
    settings,
    history,
    survey: Survey(),
    recording_start: 0,
    ledger: Ledger(),
    averages: Map(),
  }
}

// The number of readings so far, which is also the position that the next one will have.
pub fn Averager.position(self) -> Size { @history.end }

// Reports an event at the position of a past or future reading. If the trigger is pending, its
// outcome will be returned by the call that adds the last reading that it's waiting for.
pub fn Averager.trigger(edit self, label: Str, position: Int) -> ignorable Admission {
  claim every counted: Text {
    @tally(counted).triggers
      == (old self).tally(counted).triggers + if counted == label { 1 } else { 0 }
  }

  // It's pending unless there's a reason to refuse it, and then it gets the first that applies.
  spec reported = Trigger { position, label }
  claim if position - @settings.before < @recording_start {
    result == :rejected(:before_start)
  } else if rules.is_too_late(position, @position(), @settings) {
    result == :rejected(:too_late)
  } else if (old @ledger).waiting().has(reported) {
    result == :rejected(:duplicate)
  } else {
    result == :pending
  }

  // The queue and the counts agree with that answer.
  claim every other: Trigger {
    @ledger.waiting().has(other)
      == ((old @ledger).waiting().has(other) or (other == reported and result is :pending))
  }

  claim every counted: Text {
    every reason: Reason {
      @tally(counted).rejected_for(reason)
        == (old self).tally(counted).rejected_for(reason)
          + if counted == label and result == :rejected(reason) { 1 } else { 0 }
    }
  }

  // A new label goes at the end of the list, even if its trigger is refused.
  spec known = (old self).labels()
  claim @labels() == if known.has(reported.label) { known } else { known + [reported.label] }

  // It's an event even if it's refused, and it changes no reading or average.
  claim @ledger.events == (old @ledger).events + [reported]
  claim identical(self, Averager { ..old self, ledger: @ledger })

  @ledger.admit(Trigger { position, label }, @refusal(position))
}

// Adds the next reading, and returns the outcomes of the triggers that were waiting for it. A NaN
// stands for a reading that's missing.
pub fn Averager.add(edit self, reading: F64) -> ignorable List<Outcome> {
  claim appends(self, old self, [reading], result) and settles(self, old self, result)

  // This reading ends the wait for one more position.
  last = @last_due() + 1
  @history.add(reading)
  settle.through(last, edit @ledger, edit @averages, edit @survey, @history, @settings)
}

pub fn Averager.add_all(edit self, readings: [F64]) -> ignorable List<Outcome> {
  claim appends(self, old self, readings, result) and settles(self, old self, result)

  var outcomes = List<Outcome>()
  for reading in readings {
    invariant settles(self, old self, outcomes)

    spec earlier = @history.all
    settled = @add(reading)
    proof rules.batch_grows(outcomes, settled, earlier, reading, @ledger.events, @settings)
    outcomes.append(settled)
  }

  outcomes
}

// Stands in for a reading that never came, so that later ones keep their positions.
pub fn Averager.add_missing(edit self) -> ignorable List<Outcome> {
  claim appends(self, old self, [F64.nan()], result) and settles(self, old self, result)

  @add(F64.nan())
}

// Ends the recording, and gives every pending trigger its verdict. Any later readings are a new
// recording, whose windows join the same averages. Positions carry on from `position()`.
pub fn Averager.finish(edit self) -> ignorable List<Outcome> {
  claim settles(self, old self, result)
  claim every label: Text { @tally(label).pending == 0 }

  // The next recording starts here, with no events.
  claim identical(@history.all, (old @history).all)
  claim @recording_start == @position() and @ledger.events.size == 0

  outcomes =
    settle.through(Int.max_value(), edit @ledger, edit @averages, edit @survey, @history, @settings)
  @recording_start = @history.end
  @ledger.forget_events()
  outcomes
}

// What a label had come to when it was closed out.
pub data FinalReport {
  tally: Tally,
  // It's none if no window was accepted.
  response: Response?,
  // The triggers that were still pending, each rejected as `closed_out`. The tally counts them so.
  outcomes: List<Outcome>,
}

// Rejects a label's pending triggers, hands back its tally and response, and forgets it, so that a
// later trigger starts it afresh. The recording goes on, and the label's events still overlap
// other windows in it.
pub fn Averager.close_out(edit self, label: Str) -> ignorable FinalReport {
  // Just this label's triggers stop being pending, and each is returned with its verdict.
  spec waiting = (old @ledger).waiting()
  claim @ledger.waiting() == waiting.filter(it => it.label != label)
  claim result.outcomes.map(it => it.trigger) == waiting.filter(it => it.label == label)
  claim every outcome in result.outcomes { outcome.verdict == :rejected(:closed_out) }

  // The report loses no trigger and no window.
  claim ledger.counts_closed_out(result.tally, (old self).tally(label), result.outcomes.size)
  claim result.tally.pending == 0
  claim identical(result.response, (old self).response(label))

  // Nothing is left for a fresh start to build on.
  claim @tally(label).triggers == 0 and @averages.get(label) is none
  claim every reason: Reason { @tally(label).rejected_for(reason) == 0 }
  claim @labels() == (old self).labels().filter(other => other != label)

  // Other labels keep what they have, and all that their verdicts will go by.
  claim every other: Text {
    if other != label {
      identical(@tally(other), (old self).tally(other))
        and identical(@averages.get(other), (old @averages).get(other))
    }
  }

  claim @ledger.events == (old @ledger).events
  claim identical(self, Averager { ..old self, ledger: @ledger, averages: @averages })

  last_response = @response(label)
  (last_tally, outcomes) = @ledger.close_out(label, @last_due())
  @averages.swap_remove(label)
  FinalReport { tally: last_tally, response: last_response, outcomes }
}

// Returns the typical response to a label, or none if it has no accepted trigger.
pub fn Averager.response(self, label: Str) -> Response? {
  claim (result?.count else 0) == @tally(label).accepted
  claim (result is none) == (@tally(label).accepted == 0)

  // There's a point for each offset, made of all the label's accepted windows at that offset.
  spec windows = invariants.windows_of(@averages, label)
  spec values = rules.point_values(windows, @settings)
  claim if result is some(found) {
    found.count == windows.size
      and found.points.size == @settings.before + 1 + @settings.after
      and every index, point in found.points {
        point.offset == index - @settings.before
          and identical(point.mean, mean_of(values, index, found.count))
          and identical(point.spread, spread_of(values, index, found.count))
      }
  }

  // There's an effect for each span, made of those same values' means over the span.
  spec span_values = rules.span_values(values, @settings)
  claim if result is some(found) {
    found.spans.size == @settings.spans.size and every index, effect in found.spans {
      effect.name == @settings.spans[index].name
        and identical(effect.mean, mean_of(span_values, index, found.count))
        and identical(effect.spread, spread_of(span_values, index, found.count))
    }
  }

  // The rounding limit comes from the largest reading in those of the same windows that vary.
  claim if result is some(found) {
    @averages.get(label) is some(average)
      and rules.is_magnitude(average.magnitude, windows)
      and identical(
        found.rounding_limit,
        rules.rounding_limit(average.magnitude, found.points.size),
      )
  }

  response.of(try @averages.get(label), @settings)
}

pub fn Averager.tally(self, label: Str) -> Tally { @ledger.accounts.tally(label) }

// Every label that has had a trigger, in the order in which they were first reported. Triggers from
// before a label was closed out don't count.
pub fn Averager.labels(self) -> List<Text> {
  claim result == @ledger.accounts.order

  @ledger.accounts.labels()
}

// The triggers that have no verdict yet, earliest first.
pub fn Averager.pending(self) -> List<Trigger> {
  claim result == @ledger.waiting()

  @ledger.pending()
}

// How far behind `position()` a trigger may be when it's reported.
fn max_lateness(settings: Settings) -> Int { settings.after + settings.grace }

// How many readings follow a trigger's own before its verdict. An event at the end of its window
// would overlap it, so where that matters, it waits until it's too late to report one.
fn verdict_delay(settings: Settings) -> Int {
  max_lateness(settings) + if settings.allows_overlap { 0 } else { settings.after }
}

// The wait is over for a trigger at this position or an earlier one.
fn Averager.last_due(self) -> Int { @history.end - 1 - verdict_delay(@settings) }

fn Averager.refusal(self, position: Int) -> Reason? {
  if position < @recording_start + @settings.before { return :before_start }
  if position < @history.end - max_lateness(@settings) { return :too_late }
  none
}

// These readings were added to the same recording, and no trigger was settled too soon.
spec fn appends(now: Averager, was: Averager, readings: [F64], outcomes: [Outcome]) -> Bool {
  identical(now.history.all, was.history.all + readings)
    and now.recording_start == was.recording_start
    and now.ledger.events == was.ledger.events
    and every outcome in outcomes {
      rules.is_due(outcome.trigger.position, now.position(), now.settings)
        and is_out_of_reach(outcome.trigger, now.position(), now.settings)
    }
}

// No event that can still be reported in time would have spoiled this trigger's window.
spec fn is_out_of_reach(judged: Trigger, reading_count: Int, settings: Settings) -> Bool {
  settings.allows_overlap or every event: Trigger {
    rules.is_too_late(event.position, reading_count, settings)
      or not rules.is_overlapped(judged, [event], settings)
  }
}

// What every call that returns outcomes promises of them.
spec fn settles(now: Averager, was: Averager, outcomes: [Outcome]) -> Bool {
  identical(now.settings, was.settings)
    and now.ledger.accounts.order == was.ledger.accounts.order
    // They're just the triggers that stopped being pending, each once and in order.
    and was.ledger.waiting() == outcomes.map(outcome => outcome.trigger) + now.ledger.waiting()
    and rules.are_judged(outcomes, now.history.all, was.ledger.events, now.settings)
    and settle.averages_accepted(
      now.averages, was.averages, outcomes, now.history.all, now.settings,
    )
    and settle.counts_outcomes(now.ledger.accounts, was.ledger.accounts, outcomes)
}
