// The running mean and spread of equally long windows, at each place in the window.

// Welford's method, which stays accurate when the spread is tiny beside the mean. It keeps the root
// of the summed squared deviations, as the squares of very large or small readings don't fit an
// F64.
type Cell { mean: F64 = 0.0, root_of_squares: F64 = 0.0 }

// Returns the cell with one more value in it. The count includes that value.
fn Cell.including(self, value: F64, count: Size) -> Cell {
  deviation = value - @mean
  weight = (F64(count - 1) / F64(count)).sqrt()
  Cell {
    mean: @mean + deviation / F64(count),
    root_of_squares: @root_of_squares.hypot(deviation * weight),
  }
}

// There's one count for all the cells, because a window is only ever added whole.
pub type Average { pub readonly count: Size, cells: List<Cell> }

pub fn Average.new(width: Size) -> Average {
  Average { count: 0, cells: List.filled(width, Cell {}) }
}

pub fn Average.width(self) -> Size { @cells.size }

pub fn Average.add(edit self, window: [F64]) {
  require window.size == @width()

  // Every cell takes in its own value of the window, once.
  claim @count == old @count + 1 and @width() == (old self).width()
  claim every i, value in window {
    identical(@cells[i], (old @cells)[i].including(value, @count))
  }

  @count += 1
  for i, value in window { @cells[i] = @cells[i].including(value, @count) }
}

pub fn Average.mean(self, index: Int) -> F64 {
  require 0 <= index < @width()

  @cells[index].mean
}

// The sample standard deviation, which takes at least two windows.
pub fn Average.spread(self, index: Int) -> F64? {
  require 0 <= index < @width()

  if @count < 2 { return none }
  @cells[index].root_of_squares / F64(@count - 1).sqrt()
}
