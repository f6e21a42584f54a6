// What's kept of each label's triggers. A label is found or removed without visiting the others.

import ./tally { Tally }
import ./trigger { Admission, Trigger, Verdict }

type Account {
  // Its place in the order of first reports, which the Map loses when a label is removed.
  rank: Size,
  tally: Tally,
  // The positions at which a close-out looks in the queue for this label's triggers, in no order.
  // Every pending trigger's is here. So are some whose triggers have had their verdicts, since
  // those are dropped in batches. Keeping an exact Set makes every trigger two or three times as
  // slow.
  maybe_pending: List<Int> = [],
}

pub type Accounts {
  by_label: Map<Text, Account>,
  next_rank: Size,
  // For proofs only: the labels, in the order of their first reports.
  pub readonly order: ProofOnly<List<Text>> = proof_only([]),
}
  claim every label: Text { @order.has(label) == @by_label.has(label) }
  claim every label in @order {
    @by_label.has(label) and rank_of(@by_label, label) < @next_rank
  }
  claim @order.strictly_sorted((a, b) => rank_of(@by_label, a) < rank_of(@by_label, b))

pub fn Accounts.new() -> Accounts { Accounts { by_label: Map(), next_rank: 0 } }

pub fn Accounts.tally(self, label: Str) -> Tally { @by_label.get(label)?.tally else Tally() }

pub fn Accounts.labels(self) -> List<Text> {
  claim result == @order

  var entries = List.filled_by(@by_label.size, index => index)
  entries.sort_by_int(index => @by_label.value_at(index).rank)
  labels = entries.map(index => copy @by_label.key_at(index))

  prove every index in 0..entries.size { labels.has(@by_label.key_at(index)) }
  proof same_members_sorted(labels, @order, (a, b) => rank_of(@by_label, a) < rank_of(@by_label, b))
  labels
}

pub fn Accounts.maybe_pending(self, label: Str) -> List<Int> {
  @by_label.get(label)?.maybe_pending else []
}

// Counts a new trigger. If its label is new too, that goes at the end of the list.
pub fn Accounts.admit(edit self, trigger: Trigger, admission: Admission) {
  spec known = old @order
  claim @order == if known.has(trigger.label) { known } else { known + [trigger.label] }
  claim every other: Trigger {
    @lists(other) == ((old self).lists(other) or (other == trigger and admission is :pending))
  }

  @order = proof_only(if @order.has(trigger.label) { @order } else { @order + [trigger.label] })
  edit account = @by_label.get_or_insert_by(trigger.label, () => {
    @next_rank += 1
    Account { rank: @next_rank - 1, tally: Tally() }
  })

  account.tally.admit(admission)
  if admission is :pending { account.maybe_pending.push(trigger.position) }
}

// Counts the verdict on a label's earliest pending trigger.
pub fn Accounts.settle(edit self, trigger: Trigger, verdict: Verdict) {
  proved require @tally(trigger.label).pending > 0

  claim @drops_only_settled(old self, trigger)

  edit account = @by_label.get(trigger.label) else never
  account.tally.settle(verdict)

  // Dropping positions is safe because this trigger was the label's earliest, so all that are still
  // pending come after it. It's cheap because it waits until most of the list is stale, so a pass
  // drops more positions than it keeps.
  if account.tally.pending == 0 {
    account.maybe_pending.clear()
  } else if account.maybe_pending.size > 2 * account.tally.pending {
    // Unlike `retain`, this gives back the memory.
    account.maybe_pending = account.maybe_pending.filter(position => position > trigger.position)
  }
}

// Forgets a label, and returns its tally. The other labels keep their order.
pub fn Accounts.remove(edit self, label: Str) -> Tally {
  claim identical(result, (old self).tally(label)) and identical(@tally(label), Tally())
  claim @order == (old @order).filter(other => other != label)
  claim every other: Text {
    other == label or identical(@tally(other), (old self).tally(other))
  }

  claim every other: Trigger {
    other.label == label or @lists(other) == (old self).lists(other)
  }

  @order = proof_only(@order.filter(other => other != label))
  account = @by_label.swap_remove(label) else return Tally()
  account.tally
}

// Whether a trigger's position is in its label's `maybe_pending`.
pub spec fn Accounts.lists(self, trigger: Trigger) -> Bool {
  @by_label.get(trigger.label) is some(account) and account.maybe_pending.has(trigger.position)
}

// No position was dropped that could still be a pending trigger's.
pub spec fn Accounts.drops_only_settled(self, was: Accounts, settled: Trigger) -> Bool {
  every other: Trigger {
    @lists(other)
      or not was.lists(other)
      or (other.label == settled.label
        and (other.position <= settled.position or @tally(settled.label).pending == 0))
  }
}

spec fn rank_of(by_label: Map<Text, Account>, label: Str) -> Int {
  by_label.get(label)?.rank else 0
}
