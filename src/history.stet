// The last few readings, found by their position among all that were ever added.

// The sum of three lengths, so it may not fit in a Size.
pub type Capacity = Int where it >= 1

pub type History {
  pub readonly capacity: Capacity,
  pub readonly end: Size,
  readings: Deque<F64>,
  // For proofs only: every reading that was ever added.
  pub readonly all: ProofOnly<List<F64>> = proof_only([]),
}
  // However many readings have been added, only the last few are held, as many as fit.
  claim @readings.size == min(@capacity, @end)
  claim @all.size == @end and identical(@readings.items(), @all[@end - @readings.size..])

pub fn History.new(capacity: Capacity) -> History {
  History { capacity, end: 0, readings: Deque() }
}

// The position of the oldest reading that's held. `end` is the position that the next will have.
pub fn History.start(self) -> Int { @end - @readings.size }

pub fn History.add(edit self, reading: F64) {
  // The new reading is held, and so is every old one that there's room for, each at its position.
  claim @end == old @end + 1 and @start() == max((old self).start(), @end - @capacity)
  claim identical(@all, old @all + [reading])

  if @readings.size == @capacity { @readings.pop_front() }
  @readings.push_back(reading)
  @end += 1
  @all = proof_only(@all + [reading])
}

pub fn History.at(self, position: Int) -> F64 {
  require @start() <= position < @end

  claim identical(result, @all[position])

  @readings[position - @start()]
}

pub fn History.window(self, from: Int, width: Size) -> List<F64> {
  require @start() <= from <= @end - width

  claim identical(result[..], @all[from..from + width])

  skipped = from - @start()
  List.filled_by(width, index => @readings[skipped + index])
}
