// A live stream has to give the same answers as a recording of it whose triggers are given first.

import evoked { Averager, Outcome, Settings }
import random
import ./helpers { Few }

data Event { label: Text, position: Int, lag: Int }

const labels: List<Text> = ["door", "valve"]

test "how late triggers come makes no difference, so long as they're in time" (
  before: Few,
  after: Few,
  grace: Few,
  allows_overlap: Bool,
  seed: Int,
) {
  var rng = random.new(seed)
  readings = List.filled_by(120, _ => rng.normal())
  events = List.filled_by(15, _ => {
    Event {
      label: labels[rng.below(2)],
      position: rng.below(100),
      lag: rng.below(after + grace + 1),
    }
  })

  settings = Settings { before: before + 1, after, grace, allows_overlap }
  var live = Averager(settings), outcomes = List<Outcome>()
  for now, reading in readings {
    for event in events {
      if event.position + event.lag == now { live.trigger(event.label, event.position) }
    }

    outcomes.append(live.add(reading))
  }

  var recorded = Averager(settings)
  for event in events { recorded.trigger(event.label, event.position) }
  expect outcomes == recorded.add_all(readings)
  expect live.pending().is_empty()
  for label in labels {
    expect live.tally(label) == recorded.tally(label)
    expect live.response(label)?.points == recorded.response(label)?.points
  }
}
