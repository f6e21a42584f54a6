// A close-out should cost about the same whatever else is held. This times the same close-outs
// through the built package, alone and in each kind of crowd, in each kind of order.

import evoked { Averager, Settings }
import random
import ./timing { check_similar_cost }

type Crowd = labels | pending_triggers | labels_with_pending | closed_out_triggers
type Order = oldest_first | newest_first | shuffled

const closed_count = 10_000
const crowd_size = 300_000

fn main() {
  for crowd in Crowd.all {
    for order in Order.all {
      for has_pending in [false, true] {
        check_similar_cost(
          "closing out {order.name} among {crowd.name}",
          easy: time_close_outs(none, order, has_pending),
          hard: time_close_outs(crowd, order, has_pending),
        )
      }
    }
  }
}

fn time_close_outs(crowd: Crowd?, order: Order, has_pending: Bool) -> Duration {
  var averager = Averager(Settings { before: 1, after: 1 })
  var labels = List.filled_by(closed_count, index => "release {index}")

  // The crowd's labels and triggers are mixed in with those that will be closed out.
  share = crowd_size / closed_count
  for index, label in labels {
    averager.trigger(label, if has_pending { 1 + index * share } else { 0 })
    for other in index * share..(index + 1) * share {
      match crowd {
        some(:labels) => averager.trigger("other {other}", 0)
        some(:labels_with_pending) => averager.trigger("other {other}", 1 + other)
        some(:pending_triggers) | some(:closed_out_triggers) => averager.trigger("other", 1 + other)
        none => break
      }
    }
  }

  if crowd is some(:closed_out_triggers) { averager.close_out("other") }
  var rng = random.new(1)
  match order {
    :oldest_first => {}
    :newest_first => labels.reverse()
    :shuffled => rng.shuffle(edit labels)
  }

  start = Clock.monotonic()
  for label in labels {
    if averager.close_out(label).tally.triggers != 1 { panic("a report has the wrong tally") }
  }

  Clock.monotonic() - start
}
