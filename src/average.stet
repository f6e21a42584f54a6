// The running mean and spread of equally long windows, at each place in the window.

// Welford's method, which stays accurate when the spread is tiny beside the mean. It keeps the root
// of the summed squared deviations, as the squares of very large or small readings don't fit an
// F64.
type Cell {
  mean: F64 = 0.0,
  // The sum of the values, less the count times the mean. It's what rounding has kept out of the
  // mean, and goes into the next step, so that errors don't pile up however many windows there are.
  remainder: F64 = 0.0,
  root_of_squares: F64 = 0.0,
}

// Returns the cell with one more value in it. The count includes that value.
fn Cell.including(self, value: F64, count: Size) -> Cell {
  deviation = value - @mean
  excess = deviation + @remainder
  mean = @mean + excess / F64(count)
  weight = (F64(count - 1) / F64(count)).sqrt()
  Cell {
    mean,
    remainder: excess - (mean - @mean) * F64(count),
    root_of_squares: @root_of_squares.hypot(deviation * weight),
  }
}

// There's one count for all the cells, because a window is only ever added whole.
pub type Average {
  pub readonly count: Size,
  cells: List<Cell>,
  // For proofs only: every window that was added.
  pub readonly windows: ProofOnly<List<List<F64>>> = proof_only([]),
}
  // Each cell is made of its own value from every window, and of nothing else.
  claim @windows.size == @count
  claim every window in @windows { window.size == @cells.size }
  claim every index, cell in @cells { identical(cell, cell_of(@windows, index, @count)) }

pub fn Average.new(width: Size) -> Average {
  Average { count: 0, cells: List.filled(width, Cell {}) }
}

pub fn Average.width(self) -> Size { @cells.size }

pub fn Average.add(edit self, window: [F64]) {
  require window.size == @width()

  claim @count == old @count + 1 and @width() == (old self).width()
  claim identical(@windows, old @windows + [window])

  @windows = proof_only(@windows + [window])
  @count += 1
  for i, value in window { @cells[i] = @cells[i].including(value, @count) }
}

pub fn Average.mean(self, index: Int) -> F64 {
  require 0 <= index < @width()

  claim identical(result, mean_of(@windows, index, @count))

  @cells[index].mean
}

// The sample standard deviation, which takes at least two windows.
pub fn Average.spread(self, index: Int) -> F64? {
  require 0 <= index < @width()

  claim identical(result, spread_of(@windows, index, @count))

  if @count < 2 { return none }
  @cells[index].root_of_squares / F64(@count - 1).sqrt()
}

// The cell that comes of taking in the first `count` windows' values at one index.
spec fn cell_of(windows: [List<F64>], index: Int, count: Size) -> Cell {
  require count <= windows.size, every window in windows { 0 <= index < window.size }

  if count == 0 { return Cell {} }
  cell_of(windows[..count - 1], index, count - 1).including(windows[count - 1][index], count)
}

// The running mean and spread of the windows at one index. These say which values go in, and use
// the code's own arithmetic, whose accuracy is only tested.
pub spec fn mean_of(windows: [List<F64>], index: Int, count: Size) -> F64 {
  require count <= windows.size, every window in windows { 0 <= index < window.size }

  cell_of(windows, index, count).mean
}

pub spec fn spread_of(windows: [List<F64>], index: Int, count: Size) -> F64? {
  require count <= windows.size, every window in windows { 0 <= index < window.size }

  if count < 2 { return none }
  cell_of(windows, index, count).root_of_squares / F64(count - 1).sqrt()
}
