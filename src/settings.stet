// The shape of a window, what disqualifies one, and what's measured. Lengths count readings.

import ./rules

pub type Length = Size where it >= 1
pub type Positive = F64 where it > 0.0

pub data Settings {
  // How many readings come before the trigger's own. Their mean is the level that's subtracted.
  before: Length,
  // How many readings come after the trigger's own. It should cover the whole response.
  after: Size,
  // A window is rejected if its highest and lowest readings are further apart than this.
  max_swing: Positive? = none,
  // An event is taken to affect its own reading and the next `after`. Unless this is true, a window
  // is rejected if any other event, of any label, affects one of its readings.
  allows_overlap: Bool = false,
  // A trigger can be reported up to `after` readings late, and this many more. Every verdict is
  // delayed by as many more.
  grace: Size = 0,
  // Whether to subtract the least-squares line through the `before` readings, and not their mean.
  subtracts_trend: Bool = false,
}

// Why an Averager can't be made with some settings.
pub type SettingsProblem = too_short_for_trend

pub SettingsProblem is Shown {
  fn text(self) -> LogLine {
    match self {
      :too_short_for_trend => "a trend needs `before` to be at least 2"
    }
  }
}

// The number of readings in a window, including the trigger's own.
pub fn Settings.width(self) -> Int { @before + 1 + @after }

// Returns what's wrong with the settings, or none if an Averager can be made with them.
pub fn Settings.problem(self) -> SettingsProblem? {
  claim (result is none) == rules.are_valid(self)

  if @subtracts_trend and @before < 2 { return :too_short_for_trend }
  none
}
