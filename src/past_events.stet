// Remembers the events whose triggers aren't pending, since they still overlap other windows.

import sorted { SortedMap }
import ./trigger { Trigger }

pub type PastEvents {
  // The latest position of any event but those in `closed_out`. No pending trigger's window ends
  // before this, so one that's overlapped by an earlier event is overlapped by this one too.
  pub readonly latest: Int? = none,
  // Events that were pending when their label was closed out. They may be far ahead of the next
  // window, so each is kept until it's folded into `latest`.
  closed_out: SortedMap<Trigger, ()>,
  // For proofs only: all of the events.
  pub readonly all: ProofOnly<List<Trigger>> = proof_only([]),
}
  claim @closed_out.is_valid()

  // Only real events are remembered, and none is lost.
  claim every entry in @closed_out.entries() { @all.has(entry.key) }
  claim if @latest is some(latest) {
    any event in @all { event.position == latest }
  }
  claim every event in @all {
    @closed_out.has(event) or (@latest is some(latest) and event.position <= latest)
  }

pub fn PastEvents.new() -> PastEvents { PastEvents { closed_out: SortedMap.new() } }

// Remembers an event whose trigger was refused or judged.
pub fn PastEvents.add(edit self, event: Trigger) {
  claim @all == old @all + [event]
  claim @latest == max(event.position, old @latest else event.position)

  @all = proof_only(@all + [event])
  @latest = later_of(@latest, event.position)
}

pub fn PastEvents.add_closed_out(edit self, event: Trigger) {
  claim @all == old @all + [event]

  @all = proof_only(@all + [event])
  _ = @closed_out.put(event, ())
}

// Forgets an event if it's here, which it can only be if it was closed out.
pub fn PastEvents.remove(edit self, event: Trigger) {
  proved require if @latest is some(latest) { latest < event.position }

  claim every other: Trigger {
    @all.has(other) == ((old @all).has(other) and other != event)
  }

  @all = proof_only(@all.filter(other => other != event))
  if not @closed_out.is_empty() { _ = @closed_out.remove(event) }
}

// Lets `latest` stand for the closed-out events up to this position, so that they don't pile up.
pub fn PastEvents.fold_through(edit self, last: Int) {
  claim every entry in @closed_out.entries() { entry.key.position > last }
  claim @latest == old @latest or (@latest else last) <= last

  while @closed_out.first()?.key.position is some(position) and position <= last {
    decreases @closed_out.size

    _ = @closed_out.pop_first()
    @latest = later_of(@latest, position)
  }
}

pub fn PastEvents.has_any_in(self, low: Int, high: Int) -> Bool {
  proved require (@latest else high) <= high

  claim result == any event in @all { low <= event.position <= high }

  if @latest is some(latest) and latest >= low { return true }
  not @closed_out.is_empty() and @has_closed_out_in(low, high)
}

fn PastEvents.has_closed_out_in(self, low: Int, high: Int) -> Bool {
  claim result == any entry in @closed_out.entries() { low <= entry.key.position <= high }

  // The empty label comes before every other.
  from_low = @closed_out.iter().at_least(Trigger { position: low, label: "" })
  from_low.first() is some(next) and next.key.position <= high
}

fn later_of(latest: Int?, position: Int) -> Int { max(position, latest else position) }
