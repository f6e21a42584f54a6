// Lemmas on taking one label's triggers out of the queue.

part of ledger

spec fn without_label(entries: [Entry<Trigger, ()>], label: Str) -> [Entry<Trigger, ()>] {
  entries.filter(entry => entry.key.label != label)
}

proof fn keys_without_label(entries: [Entry<Trigger, ()>], label: Str) {
  claim without_label(entries, label).map(entry => entry.key)
    == entries.map(entry => entry.key).filter(it => it.label != label)
}

proof fn count_is_size(entries: [Entry<Trigger, ()>], label: Str) {
  claim count_for(entries, label)
    == entries.map(entry => entry.key).filter(it => it.label == label).size
}

proof fn count_without_label(entries: [Entry<Trigger, ()>], label: Str, other: Str) {
  claim count_for(without_label(entries, label), other)
    == if other == label { 0 } else { count_for(entries, other) }
}
