// Lemmas on taking one label's triggers out of the queue.

part of ledger

spec fn is_in_order(triggers: [Trigger]) -> Bool { triggers.strictly_sorted((a, b) => a < b) }

proof fn waits_in_order(ledger: Ledger) {
  claim is_in_order(ledger.waiting())

  ledger.queue.is_ascending_when_valid()
}

// Each of the label's triggers has moved from the queue to `taken`, in order, or its position is
// still to come. No other trigger has moved.
spec fn is_partway(
  waiting: [Trigger],
  was_waiting: [Trigger],
  label: Str,
  taken: [Trigger],
  to_come: [Int],
) -> Bool {
  is_in_order(taken)
    and (every trigger: Trigger {
      waiting.has(trigger) == (was_waiting.has(trigger) and not taken.has(trigger))
    })
    and (every trigger in taken {
      trigger.label == label
        and was_waiting.has(trigger)
        and every later in to_come { trigger.position <= later }
    })
    and every trigger in waiting { trigger.label != label or to_come.has(trigger.position) }
}

// Once no position is to come, just the label's triggers have been taken.
proof fn took_label(now: Ledger, was: Ledger, label: Str, taken: [Trigger]) {
  require is_partway(now.waiting(), was.waiting(), label, taken, [])

  claim taken == was.waiting().filter(it => it.label == label)
  claim now.waiting() == was.waiting().filter(it => it.label != label)

  waits_in_order(was)
  splits_by_label(was.waiting(), taken, now.waiting(), label)
}

// Lists that are in order are known by their members.
proof fn splits_by_label(all: [Trigger], taken: [Trigger], left: [Trigger], label: Str) {
  require is_in_order(all), is_in_order(taken), is_in_order(left)
  require every trigger in taken { trigger.label == label and all.has(trigger) }
  require every trigger in left { trigger.label != label and all.has(trigger) }
  require every trigger in all { taken.has(trigger) or left.has(trigger) }

  claim taken == all.filter(it => it.label == label)
  claim left == all.filter(it => it.label != label)

  same_members_sorted(taken, all.filter(it => it.label == label), (a, b) => a < b)
  same_members_sorted(left, all.filter(it => it.label != label), (a, b) => a < b)
}

// Settling a label's earliest trigger drops the position of none that's still in the queue.
proof fn keeps_positions(
  was: Accounts,
  now: Accounts,
  queue: [Entry<Trigger, ()>],
  settled: Trigger,
) {
  require now.drops_only_settled(was, settled)
  require now.tally(settled.label).pending == count_for(queue, settled.label)
  require every entry in queue {
    was.lists(entry.key)
      and (entry.key.label != settled.label or entry.key.position > settled.position)
  }

  claim every entry in queue { now.lists(entry.key) }
}

// What a SortedMap says of a removal, in terms of members.
proof fn loses_only(was: [Entry<Trigger, ()>], now: [Entry<Trigger, ()>], removed: Trigger) {
  require sorted.is_ascending(was), sorted.is_ascending(now), sorted.lost_only(now, was, removed)

  claim every entry in now { entry.key != removed and was.has(entry) }
  claim every entry in was { entry.key == removed or now.has(entry) }
  claim every other: Trigger {
    now.map(entry => entry.key).has(other)
      == (was.map(entry => entry.key).has(other) and other != removed)
  }
}
