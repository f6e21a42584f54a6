// The shape of a window, and what disqualifies one. Lengths are counted in readings.

pub type Length = Size where it >= 1
pub type Positive = F64 where it > 0.0

pub data Settings {
  // How many readings come before the trigger's own. Their mean is the level that's subtracted.
  before: Length,
  // How many readings come after the trigger's own. It should cover the whole response.
  after: Size,
  // A window is rejected if its highest and lowest readings are further apart than this.
  max_swing: Positive? = none,
  // An event is taken to affect its own reading and the next `after`. Unless this is true, a window
  // is rejected if any other event, of any label, affects one of its readings.
  allows_overlap: Bool = false,
  // A trigger can be reported up to `after` readings late, and this many more. Every verdict is
  // delayed by as many more.
  grace: Size = 0,
}

// The number of readings in a window, including the trigger's own.
pub fn Settings.width(self) -> Int { @before + 1 + @after }
