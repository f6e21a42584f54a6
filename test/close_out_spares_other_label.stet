// Closes out a long run of labels through the built package, beside one that's never closed out.

import evoked { Averager, Settings }

const release_count = 500_000

fn main() {
  var averager = Averager(Settings { before: 1, after: 1 })
  for release in 0..release_count {
    (label, start, height) = ("release {release}", averager.position(), F64(release))
    averager.trigger(label, start + 1)
    averager.trigger("door", start + 4)

    // This one is still pending at the close-out, and overlaps the door after it.
    averager.trigger(label, start + 7)
    averager.trigger("door", start + 8)

    averager.add_all([0.0, height, 0.0, 0.0, 1.0])
    last = averager.close_out(label)
    averager.add_all([0.0, 0.0, height, 1.0, 0.0])
    if last.response?.at(0)?.mean != height or last.tally.rejected_for(:closed_out) != 1 {
      panic("{label} has the wrong report")
    }
  }

  averager.finish()
  door = averager.tally("door")
  if door.accepted != release_count or door.rejected_for(:overlapped) != release_count {
    panic("the door has {door.accepted} accepted and {door.rejected} rejected")
  }

  if averager.labels() != ["door"] { panic("the wrong labels are left") }
}
