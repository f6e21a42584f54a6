// How an Averager's fields fit together, which settling relies on and keeps. Only claims use these.

import ./history { History }
import ./label_average { LabelAverage }
import ./ledger { Ledger }
import ./rules
import ./settings { Settings }

// No pending trigger's window has begun to leave the history.
pub spec fn holds_windows(history: History, ledger: Ledger, settings: Settings) -> Bool {
  every waiting in ledger.waiting() { waiting.position - settings.before >= history.start() }
}

// The latest past event isn't beyond any pending trigger's window, where it would hide a nearer
// one.
pub spec fn sees_overlaps(ledger: Ledger, settings: Settings) -> Bool {
  every waiting in ledger.waiting() {
    if ledger.past.latest is some(latest) { latest <= waiting.position + settings.after }
  }
}

// Every average has at least one window, and was made with these settings, which are valid.
pub spec fn fits_windows(averages: Map<Text, LabelAverage>, settings: Settings) -> Bool {
  rules.are_valid(settings) and every label: Text {
    if averages.get(label) is some(average) { average.count() > 0 and average.follows(settings) }
  }
}

// Each label's average has gained a window for each trigger that was accepted.
pub spec fn keeps_counts(
  ledger: Ledger,
  averages: Map<Text, LabelAverage>,
  old_ledger: Ledger,
  old_averages: Map<Text, LabelAverage>,
) -> Bool {
  every label: Text {
    (averages.get(label)?.count() else 0) - (old_averages.get(label)?.count() else 0)
      == ledger.accounts.tally(label).accepted - old_ledger.accounts.tally(label).accepted
  }
}

// The windows that a label's average is made of.
pub spec fn windows_of(averages: Map<Text, LabelAverage>, label: Str) -> [List<F64>] {
  if averages.get(label) is some(average) { average.windows } else { [] }
}
