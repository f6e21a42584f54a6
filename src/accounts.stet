// What's kept of each label's triggers. A label is found or removed without visiting the others.

import ./tally { Tally }
import ./trigger { Admission, Trigger, Verdict }

type Account {
  // How many triggers came before its first. The Map loses that order when a label is removed.
  rank: Size,
  tally: Tally,
}

pub type Accounts {
  by_label: Map<Text, Account>,
  trigger_count: Size,
  // For proofs only: the labels, in the order of their first reports.
  pub readonly order: ProofOnly<List<Text>> = proof_only([]),
}
  claim every label: Text { @order.has(label) == @by_label.has(label) }
  claim every label in @order { rank_of(@by_label, label) < @trigger_count }
  claim @order.strictly_sorted((a, b) => rank_of(@by_label, a) < rank_of(@by_label, b))

pub fn Accounts.new() -> Accounts { Accounts { by_label: Map(), trigger_count: 0 } }

pub fn Accounts.tally(self, label: Str) -> Tally { @by_label.get(label)?.tally else Tally() }

pub fn Accounts.labels(self) -> List<Text> {
  claim result == @order

  var ranked = @by_label.map((label, account) => (account.rank, copy label))
  ranked.sort_by_int(((rank, _)) => rank)
  ranked.map(((_, label)) => label)
}

// Counts a new trigger. If its label is new too, that goes at the end of the list.
pub fn Accounts.admit(edit self, trigger: Trigger, admission: Admission) {
  claim @order
    == if (old @order).has(trigger.label) { old @order } else { old @order + [trigger.label] }

  @order = proof_only(if @order.has(trigger.label) { @order } else { @order + [trigger.label] })
  edit account = @by_label.get_or_insert_by(trigger.label, () => Account {
    rank: @trigger_count,
    tally: Tally(),
  })

  account.tally.admit(admission)
  @trigger_count += 1
}

// Counts a pending trigger's verdict.
pub fn Accounts.settle(edit self, trigger: Trigger, verdict: Verdict) {
  proved require @tally(trigger.label).pending > 0

  edit account = @by_label.get(trigger.label) else never
  account.tally.settle(verdict)
}

// Forgets a label, and returns its tally. The other labels keep their order.
pub fn Accounts.remove(edit self, label: Str) -> Tally {
  claim @order == (old @order).filter(other => other != label)

  @order = proof_only(@order.filter(other => other != label))
  account = @by_label.swap_remove(label) else return Tally()
  account.tally
}

spec fn rank_of(by_label: Map<Text, Account>, label: Str) -> Int {
  by_label.get(label)?.rank else 0
}
