// The last few readings, found by their position among all that were ever added.

import ./extremes { Extremes, joins }
import ./settings { Length }

// The sum of three lengths, so it may not fit in a Size.
pub type Capacity = Int where it >= 1

pub type History {
  pub readonly capacity: Capacity,
  pub readonly end: Size,
  readings: Deque<F64>,
  // What's known of the last windows that `extremes` was asked about.
  survey: Survey? = none,
  // For proofs only: every reading that was ever added.
  pub readonly all: ProofOnly<List<F64>> = proof_only([]),
}
  // However many readings have been added, only the last few are held, as many as fit.
  claim @readings.size == min(@capacity, @end)
  claim @all.size == @end and identical(@readings.items(), @all[@end - @readings.size..])
  claim if @survey is some(survey) { survey.describes(@all) and survey.behind.size <= @capacity }

// The extremes on each side of one reading, which give those of any window that includes it.
type Survey {
  pivot: Size,
  // Item n is for the pivot and the n readings before it.
  behind: List<Extremes>,
  // This is for the readings from the pivot until `end`.
  ahead: Extremes,
  end: Size,
}

spec fn Survey.describes(self, all: [F64]) -> Bool {
  @ahead.are_of(all, @pivot, @end)
    and every back, extremes in @behind { extremes.are_of(all, @pivot - back, @pivot + 1) }
}

pub fn History.new(capacity: Capacity) -> History {
  History { capacity, end: 0, readings: Deque() }
}

// The position of the oldest reading that's held. `end` is the position that the next will have.
pub fn History.start(self) -> Int { @end - @readings.size }

pub fn History.add(edit self, reading: F64) {
  // The new reading is held, and so is every old one that there's room for, each at its position.
  claim @end == old @end + 1 and @start() == max((old self).start(), @end - @capacity)
  claim identical(@held(@start(), @end), (old self).held(@start(), old @end) + [reading])
  claim identical(@all, old @all + [reading])

  if @readings.size == @capacity { @readings.pop_front() }
  @readings.push_back(reading)
  @end += 1
  @all = proof_only(@all + [reading])
}

pub fn History.window(self, from: Int, width: Size) -> List<F64> {
  require @start() <= from <= @end - width

  claim identical(result[..], @held(from, from + width))
  claim identical(result[..], @all[from..from + width])

  skipped = from - @start()
  List.filled_by(width, index => @readings[skipped + index])
}

// Returns a window's extremes. If equally wide windows come in order, each reading is visited at
// most twice, however many of them share it.
pub fn History.extremes(edit self, from: Size, width: Length) -> Extremes {
  require @start() <= from <= @end - width

  claim result.are_of(@all[from..from + width], 0, width)

  to = from + width
  start = @start()
  if edit @survey is some(survey)
      and 0 <= survey.pivot - from < survey.behind.size
      and survey.end <= to {
    for position in survey.end..to {
      next = Extremes(@readings[position - start])
      survey.ahead = survey.ahead.join(next)
    }

    survey.end = to
    behind = survey.behind[survey.pivot - from]
    proof joins(behind, survey.ahead, @all, from, survey.pivot + 1, survey.pivot, to)
    return behind.join(survey.ahead)
  }

  // The last reading is the one that the most later windows will share.
  pivot = to - 1
  ahead = Extremes(@readings[pivot - start])
  var whole = ahead, behind = List.filled(width, ahead)
  for back in 1..width {
    invariant behind.size == width and whole.are_of(@all, to - back, to)

    next = Extremes(@readings[pivot - back - start])
    whole = whole.join(next)
    behind[back] = whole
  }

  @survey = Survey { pivot, behind, ahead, end: to }
  whole
}

// The readings at the positions from..to.
pub spec fn History.held(self, from: Int, to: Int) -> [F64] {
  require @start() <= from <= to <= @end

  @readings.items()[from - @start()..to - @start()]
}
