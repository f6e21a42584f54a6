// Finds the extremes of one window after another, without reading again what they share.

import ./extremes { Extremes, joins }
import ./history { History }
import ./settings { Length }

// The extremes on each side of one reading, which give those of any window that includes it.
pub type Survey {
  pivot: Size = 0,
  // Item n is for the pivot and the n readings before it. It's empty until the first window.
  behind: List<Extremes> = [],
  // This is for the readings from the pivot until `end`.
  ahead: Extremes = Extremes(0.0),
  end: Size = 0,
}

pub fn Survey.new() -> Survey { Survey {} }

// Moves on to a window, and returns its extremes. If equally wide windows come in order, each
// reading is visited at most twice, however many of them share it.
pub fn Survey.move_to(edit self, from: Size, width: Length, history: History) -> Extremes {
  require history.start() <= from <= history.end - width
  proved require @describes(history)

  claim @describes(history)
  claim result.are_of(history.all[from..from + width], 0, width)

  to = from + width
  if 0 <= @pivot - from < @behind.size and @end <= to {
    @extend(to, history)
  } else {
    self = survey_of(from, to, history)
  }

  behind = @behind[@pivot - from]

  // The two sides share the pivot, and together cover the window.
  proof joins(behind, @ahead, history.all, from, @pivot + 1, @pivot, to)
  behind.join(@ahead)
}

// Takes in the readings until `to`, and keeps the pivot.
fn Survey.extend(edit self, to: Size, history: History) {
  require history.start() <= @end <= to <= history.end
  proved require @ahead.are_of(history.all, @pivot, @end)

  claim @ahead.are_of(history.all, @pivot, to) and @end == to

  for position in @end..to { @ahead = @ahead.join(Extremes(history.at(position))) }
  @end = to
}

// Surveys the positions from..to afresh. The last is the pivot, since the most later windows share
// it.
fn survey_of(from: Size, to: Size, history: History) -> Survey {
  require history.start() <= from < to <= history.end

  claim result.describes(history)
  claim result.pivot == to - 1 and result.end == to and result.behind.size == to - from

  pivot = to - 1
  ahead = Extremes(history.at(pivot))
  var whole = ahead, behind = List.filled(to - from, ahead)
  for back in 1..to - from {
    invariant behind.size == to - from and whole.are_of(history.all, to - back, to)

    whole = whole.join(Extremes(history.at(pivot - back)))
    behind[back] = whole
  }

  Survey { pivot, behind, ahead, end: to }
}

// What it holds is true of the history's readings, and covers no more of them than that has room
// for.
pub spec fn Survey.describes(self, history: History) -> Bool {
  @behind.size <= history.capacity
    and (@behind.size == 0 or @ahead.are_of(history.all, @pivot, @end))
    and every back, extremes in @behind { extremes.are_of(history.all, @pivot - back, @pivot + 1) }
}
