// The lowest and highest of some readings. A window's flaws and magnitude depend on nothing else.

// Both are NaN if any of the readings is missing.
pub data Extremes { lowest: F64, highest: F64 }

pub fn Extremes.new(reading: F64) -> Extremes { Extremes { lowest: reading, highest: reading } }

// It compares for itself because `min` and `max`, which also order the two zeros, are slower.
pub fn Extremes.join(self, other: Extremes) -> Extremes {
  // A NaN on this side needs no test, since it fails both comparisons and so is kept.
  if other.highest.is_nan() { return other }
  Extremes {
    lowest: if other.lowest < @lowest { other.lowest } else { @lowest },
    highest: if other.highest > @highest { other.highest } else { @highest },
  }
}

// Whether these are the extremes of the readings at the positions from..to.
pub spec fn Extremes.are_of(self, readings: [F64], from: Int, to: Int) -> Bool {
  if not (0 <= from < to <= readings.size) { return false }
  if any at in from..to { readings[at].is_nan() } { return @lowest.is_nan() and @highest.is_nan() }
  (every at in from..to { @lowest <= readings[at] <= @highest })
    and (any at in from..to { readings[at] == @lowest })
    and (any at in from..to { readings[at] == @highest })
}

// Two runs of readings that meet or overlap make one.
pub proof fn joins(
  earlier: Extremes,
  later: Extremes,
  readings: [F64],
  from: Int,
  earlier_to: Int,
  later_from: Int,
  to: Int,
) {
  require earlier.are_of(readings, from, earlier_to), later.are_of(readings, later_from, to)
  require from <= later_from <= earlier_to <= to

  claim earlier.join(later).are_of(readings, from, to)
}
