// Moves triggers from the queue to the past events, and keeps their labels' accounts in step.
//
// A trigger is refused as it's reported, or else it's pending until it's judged or closed out.

import sorted { Entry, SortedMap }
import ./accounts { Accounts }
import ./past_events { PastEvents }
import ./tally { Tally }
import ./trigger { Admission, Outcome, Reason, Trigger, Verdict }

part proofs/ledger

pub type Ledger {
  queue: SortedMap<Trigger, ()>,
  pub readonly past: PastEvents,
  pub readonly accounts: Accounts,
  // For proofs only: every trigger that was reported in this recording, whatever became of it.
  pub readonly events: ProofOnly<List<Trigger>> = proof_only([]),
}
  claim @queue.is_valid()

  // A label's pending count is the number of its triggers that really are waiting.
  claim every label: Text {
    @accounts.tally(label).pending == count_for(@queue.entries(), label)
  }

  claim every entry in @queue.entries() { @accounts.lists(entry.key) }

  // Each event is either pending or past, and never both.
  claim every event: Trigger {
    @events.has(event) == (@waiting().has(event) or @past.all.has(event))
  }
  claim every waiting in @waiting() { not @past.all.has(waiting) }

pub fn Ledger.new() -> Ledger {
  Ledger { queue: SortedMap.new(), past: PastEvents(), accounts: Accounts() }
}

// Counts a new trigger, and queues it unless there's a reason to refuse it.
pub fn Ledger.admit(edit self, trigger: Trigger, refusal: Reason?) -> Admission {
  // A trigger that was refused or judged never joins the queue again.
  proved require if refusal is none and @past.latest is some(latest) { latest < trigger.position }

  claim @events == old @events + [trigger]

  // The trigger is counted once, under its own label and in the state that's returned.
  spec before = (old @accounts).tally(trigger.label)
  claim @accounts.tally(trigger.label).triggers == before.triggers + 1
  claim @accounts.tally(trigger.label).accepted == before.accepted
  claim @accounts.tally(trigger.label).pending
    == before.pending + if result is :pending { 1 } else { 0 }
  claim every other: Text {
    other == trigger.label or identical(@accounts.tally(other), (old @accounts).tally(other))
  }

  // It joins the queue if it's pending, and no other trigger joins or leaves.
  claim if refusal is some(reason) { result == :rejected(reason) }
  claim every other: Trigger {
    @waiting().has(other)
      == ((old self).waiting().has(other) or (other == trigger and result is :pending))
  }

  // An event disturbs its neighbors even if its own window can't be used. But a second report of a
  // pending trigger is the same event, however late it comes.
  @events = proof_only(@events + [trigger])
  if refusal is not none and not @queue.has(trigger) { @past.add(trigger) }

  admission: Admission = match refusal {
    some(reason) => :rejected(reason)
    // The same window twice is no more evidence than once, but would shrink the standard error.
    none => if @queue.put(trigger, ()) is none { :pending } else { :rejected(:duplicate) }
  }

  // A closed-out trigger that's reported again is the same event, so it doesn't overlap itself.
  if admission is :pending {
    prove every entry in @queue.entries() {
      entry.key == trigger or (old self).waiting().has(entry.key)
    }

    @past.remove(trigger)
  }

  @accounts.admit(trigger, admission)
  admission
}

// The position of the earliest pending trigger.
pub fn Ledger.first_position(self) -> Int? {
  claim result == @waiting().first()?.position
  claim if result is some(position) {
    every waiting in @waiting() { position <= waiting.position }
  }

  (try @queue.first()).key.position
}

// Gives the earliest pending trigger its verdict, and returns that trigger.
pub fn Ledger.record_verdict(edit self, verdict: Verdict) -> Trigger {
  proved require @waiting().size > 0

  // One trigger moves from pending to its verdict, and no other count changes.
  claim (old self).first_position() == result.position
  claim (old self).waiting() == [result] + @waiting()
  claim @accounts.tally(result.label).triggers == (old @accounts).tally(result.label).triggers
  claim @accounts.tally(result.label).pending == (old @accounts).tally(result.label).pending - 1
  claim @accounts.tally(result.label).accepted
    == (old @accounts).tally(result.label).accepted + if verdict is :accepted { 1 } else { 0 }
  claim every other: Text {
    other == result.label or identical(@accounts.tally(other), (old @accounts).tally(other))
  }

  claim @past.latest == max(result.position, old @past.latest else result.position)

  entry = @queue.pop_first() else never
  @accounts.settle(entry.key, verdict)
  proof waits_in_order(old self)
  prove every later in @queue.entries() { entry.key < later.key }
  proof keeps_positions(old @accounts, @accounts, @queue.entries(), entry.key)
  @past.add(entry.key)
  entry.key
}

// Rejects a label's pending triggers and removes its account, and returns its last tally and their
// outcomes. `last_due` is the last position at which a trigger's wait is over.
pub fn Ledger.close_out(edit self, label: Str, last_due: Int) -> (Tally, List<Outcome>) {
  claim @past.latest == old @past.latest or (@past.latest else last_due) <= last_due

  outcomes = @close_out_pending(label)
  @past.fold_through(last_due)
  (@accounts.remove(label), outcomes)
}

// Rejects each of a label's pending triggers, and returns their outcomes.
fn Ledger.close_out_pending(edit self, label: Str) -> List<Outcome> {
  claim @waiting() == (old self).waiting().filter(it => it.label != label)
  claim result.map(it => it.trigger) == (old self).waiting().filter(it => it.label == label)
  claim every outcome in result { outcome.verdict == :rejected(:closed_out) }
  claim @accounts.tally(label).pending == 0
    and closes_out(@accounts, old @accounts, label, result.size)

  positions = @accounts.maybe_pending(label).sorted()
  var triggers = List<Trigger>()
  for index, position in positions {
    invariant closes_out(@accounts, old @accounts, label, triggers.size)
    invariant is_partway(@waiting(), (old self).waiting(), label, triggers, positions[index..])

    trigger = Trigger { position, label }
    if @close_out_one(trigger) { triggers.push(trigger) }
  }

  proof took_label(self, old self, label, triggers)
  triggers.map(trigger => Outcome { trigger, verdict: :rejected(:closed_out) })
}

// Rejects a trigger as closed out if it's pending, and returns whether it was.
fn Ledger.close_out_one(edit self, trigger: Trigger) -> Bool {
  proved require every waiting in @waiting() {
    waiting.label != trigger.label or waiting.position >= trigger.position
  }

  claim result == (old self).waiting().has(trigger)
  claim closes_out(@accounts, old @accounts, trigger.label, if result { 1 } else { 0 })
  claim every other: Trigger {
    @waiting().has(other) == ((old self).waiting().has(other) and other != trigger)
  }

  if @queue.remove(trigger) is none { return false }
  proof loses_only((old @queue).entries(), @queue.entries(), trigger)
  @past.add_closed_out(trigger)
  @accounts.settle(trigger, :rejected(:closed_out))
  proof keeps_positions(old @accounts, @accounts, @queue.entries(), trigger)
  true
}

// Whether any trigger but the earliest pending one is in low..=high, a range around that one.
pub fn Ledger.first_has_neighbor(self, low: Int, high: Int) -> Bool {
  proved require @waiting().size > 0 and low <= @waiting()[0].position <= high
  proved require (@past.latest else high) <= high

  claim result == any event in @events { event != @waiting()[0] and low <= event.position <= high }

  proof waits_in_order(self)
  if @past.has_any_in(low, high) { return true }
  @queue.iter().get(1) is some(next) and next.key.position <= high
}

// Ends a recording, so that its events aren't the neighbors of later ones.
pub fn Ledger.forget_events(edit self) {
  proved require @waiting().size == 0

  @past = PastEvents()
  @events = proof_only([])
}

pub fn Ledger.pending(self) -> List<Trigger> {
  claim result == @waiting()

  // They're in order of position and then of label, so none is there twice.
  claim every i in 1..result.size {
    result[i - 1].position < result[i].position
      or (result[i - 1].position == result[i].position and result[i - 1].label < result[i].label)
  }

  proof @queue.is_ascending_when_valid()
  @queue.keys()
}

// This many of a label's triggers were rejected as closed out, and no other label was touched.
spec fn closes_out(now: Accounts, was: Accounts, label: Str, count: Int) -> Bool {
  counts_closed_out(now.tally(label), was.tally(label), count)
    and now.order == was.order
    and every other: Text {
      other == label or identical(now.tally(other), was.tally(other))
    }
}

pub spec fn counts_closed_out(now: Tally, was: Tally, count: Int) -> Bool {
  now.triggers == was.triggers
    and now.accepted == was.accepted
    and now.pending == was.pending - count
    and every reason: Reason {
      now.rejected_for(reason)
        == was.rejected_for(reason) + if reason is :closed_out { count } else { 0 }
    }
}

spec fn count_for(entries: [Entry<Trigger, ()>], label: Str) -> Int {
  entries.count(entry => entry.key.label == label)
}

// The pending triggers, earliest first.
pub spec fn Ledger.waiting(self) -> [Trigger] { @queue.entries().map(entry => entry.key) }
