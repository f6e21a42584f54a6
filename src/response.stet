// The typical response to one label's triggers, as it stood when it was asked for.

import ./average { Average }

// The response at one offset, which is a number of readings from the trigger.
pub data Point {
  offset: Int,
  // How far the readings here were from their window's level, on average.
  mean: F64,
  // The sample standard deviation between windows. It's none until there are two.
  spread: F64?,
  // How uncertain the mean is: the spread over the square root of the count.
  standard_error: F64?,
}

pub type Response {
  // The number of windows behind every point.
  pub readonly count: Size,
  // One point for each offset, from -before to after.
  pub readonly points: List<Point>,
  before: Size,
} where before < points.size

pub fn of(average: Average, before: Size) -> Response {
  require before < average.width()

  points = List.filled_by(average.width(), index => {
    spread = average.spread(index)
    standard_error = spread.map(known => known / F64(average.count).sqrt())
    Point { offset: index - before, mean: average.mean(index), spread, standard_error }
  })

  Response { count: average.count, points, before }
}

// Returns the point at an offset, or none if that's outside the window.
pub fn Response.at(self, offset: Int) -> Point? { @points.get(try offset.checked_add(@before)) }
