// A sum of floats whose rounding error doesn't grow with the number of them.

pub type Sum {
  rounded: F64 = 0.0,
  // What rounding has left out of that so far.
  lost: F64 = 0.0,
}

pub fn Sum.new() -> Sum { Sum {} }

// Knuth's two-sum finds exactly what an addition loses, whichever of its terms is the larger.
pub fn Sum.plus(self, value: F64) -> Sum {
  rounded = @rounded + value
  added = rounded - @rounded
  Sum { rounded, lost: @lost + ((@rounded - (rounded - added)) + (value - added)) }
}

pub fn Sum.value(self) -> F64 { @rounded + @lost }
