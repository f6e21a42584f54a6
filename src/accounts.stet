// What's kept of each label's triggers. A label is found or removed without visiting the others.

import ./tally { Tally }
import ./trigger { Admission, Trigger, Verdict }

type Account {
  // How many triggers came before its first. The Map loses that order when a label is removed.
  rank: Size,
  tally: Tally,
  // Those of its pending triggers, among at most as many that have had their verdicts. A Set of
  // just the pending ones makes every trigger two or three times as slow.
  positions: List<Int> = [],
}

pub type Accounts {
  by_label: Map<Text, Account>,
  trigger_count: Size,
  // For proofs only: the labels, in the order of their first reports.
  pub readonly order: ProofOnly<List<Text>> = proof_only([]),
}
  claim every label: Text { @order.has(label) == @by_label.has(label) }
  claim every label in @order {
    @by_label.has(label) and rank_of(@by_label, label) < @trigger_count
  }
  claim @order.strictly_sorted((a, b) => rank_of(@by_label, a) < rank_of(@by_label, b))

pub fn Accounts.new() -> Accounts { Accounts { by_label: Map(), trigger_count: 0 } }

pub fn Accounts.tally(self, label: Str) -> Tally { @by_label.get(label)?.tally else Tally() }

pub fn Accounts.labels(self) -> List<Text> {
  claim result == @order

  var entries = List.filled_by(@by_label.size, index => index)
  entries.sort_by_int(index => @by_label.value_at(index).rank)
  labels = entries.map(index => copy @by_label.key_at(index))

  prove every index in 0..entries.size { labels.has(@by_label.key_at(index)) }
  proof same_members_sorted(labels, @order, (a, b) => rank_of(@by_label, a) < rank_of(@by_label, b))
  labels
}

// Every position at which a label has a pending trigger, and some at which it had one, in no order.
pub fn Accounts.positions(self, label: Str) -> List<Int> { @by_label.get(label)?.positions else [] }

// Counts a new trigger. If its label is new too, that goes at the end of the list.
pub fn Accounts.admit(edit self, trigger: Trigger, admission: Admission) {
  spec known = old @order
  claim @order == if known.has(trigger.label) { known } else { known + [trigger.label] }
  claim every other: Trigger {
    @holds(other) == ((old self).holds(other) or (other == trigger and admission is :pending))
  }

  @order = proof_only(if @order.has(trigger.label) { @order } else { @order + [trigger.label] })
  edit account = @by_label.get_or_insert_by(trigger.label, () => {
    Account { rank: @trigger_count, tally: Tally() }
  })

  account.tally.admit(admission)
  if admission is :pending { account.positions.push(trigger.position) }
  @trigger_count += 1
}

// Counts the verdict on a label's earliest pending trigger.
pub fn Accounts.settle(edit self, trigger: Trigger, verdict: Verdict) {
  proved require @tally(trigger.label).pending > 0

  claim @drops_only_settled(old self, trigger)

  edit account = @by_label.get(trigger.label) else never
  account.tally.settle(verdict)
  if account.tally.pending == 0 {
    account.positions.clear()
  } else if account.positions.size > 2 * account.tally.pending {
    // Unlike `retain`, this gives back the memory.
    account.positions = account.positions.filter(position => position > trigger.position)
  }
}

// Forgets a label, and returns its tally. The other labels keep their order.
pub fn Accounts.remove(edit self, label: Str) -> Tally {
  claim identical(result, (old self).tally(label)) and identical(@tally(label), Tally())
  claim @order == (old @order).filter(other => other != label)
  claim every other: Text {
    other == label or identical(@tally(other), (old self).tally(other))
  }

  claim every other: Trigger {
    other.label == label or @holds(other) == (old self).holds(other)
  }

  @order = proof_only(@order.filter(other => other != label))
  account = @by_label.swap_remove(label) else return Tally()
  account.tally
}

// Whether a trigger's position is among those that are kept for its label.
pub spec fn Accounts.holds(self, trigger: Trigger) -> Bool {
  @by_label.get(trigger.label) is some(account) and account.positions.has(trigger.position)
}

// No position was dropped that could still be a pending trigger's.
pub spec fn Accounts.drops_only_settled(self, was: Accounts, settled: Trigger) -> Bool {
  every other: Trigger {
    @holds(other)
      or not was.holds(other)
      or (other.label == settled.label
        and (other.position <= settled.position or @tally(settled.label).pending == 0))
  }
}

spec fn rank_of(by_label: Map<Text, Account>, label: Str) -> Int {
  by_label.get(label)?.rank else 0
}
