// Averages the readings around each trigger into one typical response for the trigger's label.
//
// Readings are evenly spaced, so time is counted in them: a position is a reading's number, from 0,
// and an offset is a distance from a trigger.

pub module

import ./src/average { Average }
import ./src/history { History }
import ./src/ledger { Ledger }
import ./src/response
import ./src/settings
import ./src/tally
import ./src/trigger
import ./src/window

pub type Settings = settings.Settings
pub type Length = settings.Length
pub type Positive = settings.Positive
pub type Trigger = trigger.Trigger
pub type Admission = trigger.Admission
pub type Verdict = trigger.Verdict
pub type Reason = trigger.Reason
pub type Outcome = trigger.Outcome
pub type Tally = tally.Tally
pub type Response = response.Response
pub type Point = response.Point
pub type Peak = response.Peak
pub type Margin = response.Margin
pub type Share = response.Share

pub type Averager {
  pub readonly settings: Settings,
  history: History,
  // The position of the current recording's first reading.
  recording_start: Size,
  ledger: Ledger,
  averages: Map<Text, Average>,
}
  // A label's average is made of exactly as many windows as it has accepted triggers.
  claim every label: Text {
    (@averages.get(label)?.count else 0) == @ledger.tally(label).accepted
  }

pub fn Averager.new(settings: Settings) -> Averager {
  history = History(settings.width() + settings.grace)
  Averager { settings, history, recording_start: 0, ledger: Ledger(), averages: Map() }
}

// The number of readings so far, which is also the position that the next one will have.
pub fn Averager.position(self) -> Size { @history.end }

// Reports an event at the position of a past or future reading. If the trigger is pending, its
// outcome will be returned by the call that adds the last reading that it's waiting for.
pub fn Averager.trigger(edit self, label: Str, position: Int) -> ignorable Admission {
  claim every counted: Text {
    @tally(counted).triggers
      == (old self).tally(counted).triggers + if counted == label { 1 } else { 0 }
  }

  @ledger.admit(Trigger { position, label }, @refusal(position))
}

// Adds the next reading, and returns the outcomes of the triggers that were waiting for it. A NaN
// stands for a reading that's missing.
pub fn Averager.add(edit self, reading: F64) -> ignorable List<Outcome> {
  claim has_same_triggers(self, old self)

  @history.add(reading)

  var outcomes = List<Outcome>()
  while @ledger.first_position() is some(position) and @is_due(position) {
    invariant has_same_triggers(self, old self)

    outcomes.push(@settle_first(position))
  }

  outcomes
}

pub fn Averager.add_all(edit self, readings: [F64]) -> ignorable List<Outcome> {
  claim has_same_triggers(self, old self)

  var outcomes = List<Outcome>()
  for reading in readings { outcomes.append(@add(reading)) }
  outcomes
}

// Stands in for a reading that never came, so that later ones keep their positions.
pub fn Averager.add_missing(edit self) -> ignorable List<Outcome> { @add(F64.nan()) }

// Ends the recording, and gives every pending trigger its verdict. Any later readings are a new
// recording, whose windows join the same averages. Positions carry on from `position()`.
pub fn Averager.finish(edit self) -> ignorable List<Outcome> {
  claim has_same_triggers(self, old self)
  claim every label: Text { @tally(label).pending == 0 }

  var outcomes = List<Outcome>()
  while @ledger.first_position() is some(position) { outcomes.push(@settle_first(position)) }

  @recording_start = @history.end
  @ledger.forget_closed()
  outcomes
}

// Returns the typical response to a label, or none if it has no accepted trigger.
pub fn Averager.response(self, label: Str) -> Response? {
  claim (result?.count else 0) == @tally(label).accepted

  response.of(try @averages.get(label), @settings.before)
}

pub fn Averager.tally(self, label: Str) -> Tally { @ledger.tally(label) }

// Every label that has had a trigger, in the order in which they were first reported.
pub fn Averager.labels(self) -> List<Text> { @ledger.labels() }

// The triggers that have no verdict yet, earliest first.
pub fn Averager.pending(self) -> List<Trigger> { @ledger.pending() }

// Whether the wait for a window at this position is over.
fn Averager.is_due(self, position: Int) -> Bool {
  position < @history.end - @settings.after - @settings.grace
}

fn Averager.refusal(self, position: Int) -> Reason? {
  if position < @recording_start + @settings.before { return :before_start }
  if @is_due(position) { return :too_late }
  none
}

// Whether another event affects the window of the earliest pending trigger, at this position.
fn Averager.is_overlapped(self, position: Int) -> Bool {
  window_start = position - @settings.before
  @ledger.first_has_neighbor(window_start - @settings.after, position + @settings.after)
}

// Judges the earliest pending trigger, which is at this position, and averages it if it's sound.
fn Averager.settle_first(edit self, position: Int) -> Outcome {
  claim has_same_triggers(self, old self)

  // A window only ever changes its own label's average, and only if it's accepted.
  claim if result.verdict is not :accepted { identical(@averages, old @averages) }
  claim every other: Text {
    other == result.trigger.label or identical(@averages.get(other), (old @averages).get(other))
  }

  // An accepted window is all there.
  spec from = position - (old @settings).before
  spec to = position + (old @settings).after + 1
  claim if result.verdict is :accepted {
    @history.start() <= from
      and to <= @history.end
      and every reading in @history.held(from, to) { reading.is_finite() }
  }

  if position >= @history.end - @settings.after { return @reject_first(:after_end) }

  readings = @history.window(position - @settings.before, @settings.width())
  if window.flaw(readings, @settings.max_swing) is some(reason) { return @reject_first(reason) }
  if not @settings.allows_overlap and @is_overlapped(position) { return @reject_first(:overlapped) }

  accepted = @ledger.settle_first(:accepted)
  edit average = @averages.get_or_insert_by(accepted.label, () => Average(readings.size))
  average.add(window.without_level(readings, @settings.before))
  Outcome { trigger: accepted, verdict: :accepted }
}

fn Averager.reject_first(edit self, reason: Reason) -> Outcome {
  Outcome { trigger: @ledger.settle_first(:rejected(reason)), verdict: :rejected(reason) }
}

// No label has gained or lost a trigger.
spec fn has_same_triggers(now: Averager, before: Averager) -> Bool {
  every label: Text { now.tally(label).triggers == before.tally(label).triggers }
}
