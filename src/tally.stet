// Counts what has become of one label's triggers.

import ./trigger { Admission, Reason, Verdict }

pub type Tally {
  pub readonly triggers: Size = 0,
  pub readonly accepted: Size = 0,
  pub readonly pending: Size = 0,
  pub readonly rejected: Size = 0,
  reasons: Map<Reason, Size> = Map(),
}
  // Every trigger is in exactly one of the three states, and every rejection has one reason.
  claim @triggers == @accepted + @pending + @rejected
  claim @rejected == @reasons.values().sum()

pub Tally is Equal

internal fn Tally.new() -> Tally { Tally {} }

// How many of the rejected triggers had this reason.
pub fn Tally.rejected_for(self, reason: Reason) -> Int { @reasons.get(reason) else 0 }

internal fn Tally.admit(edit self, admission: Admission) {
  claim every reason: Reason {
    @rejected_for(reason)
      == (old self).rejected_for(reason) + if admission == :rejected(reason) { 1 } else { 0 }
  }

  @triggers += 1
  match admission {
    :pending => @pending += 1
    :rejected(reason) => {
      @rejected += 1
      @reasons.get_or_insert(reason, 0) += 1
    }
  }
}

internal fn Tally.settle(edit self, verdict: Verdict) {
  require @pending > 0

  claim every reason: Reason {
    @rejected_for(reason)
      == (old self).rejected_for(reason) + if verdict == :rejected(reason) { 1 } else { 0 }
  }

  @pending -= 1
  match verdict {
    :accepted => @accepted += 1
    :rejected(reason) => {
      @rejected += 1
      @reasons.get_or_insert(reason, 0) += 1
    }
  }
}
