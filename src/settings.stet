// The shape of a window, what disqualifies one, and what's measured. Lengths count readings.

import ./rules

pub type Length = Size where it >= 1
pub type Positive = F64 where it > 0.0

pub data Settings {
  // How many readings come before the trigger's own. Their mean is the level that's subtracted.
  before: Length,
  // How many readings come after the trigger's own. It should cover the whole response.
  after: Size,
  // A window is rejected if its highest and lowest readings are further apart than this.
  max_swing: Positive? = none,
  // An event is taken to affect its own reading and the next `after`. Unless this is true, a window
  // is rejected if any other event, of any label, affects one of its readings.
  allows_overlap: Bool = false,
  // A trigger can be reported up to `after` readings late, and this many more. Every verdict is
  // delayed by as many more.
  grace: Size = 0,
  // Whether to subtract the least-squares line through the `before` readings, and not their mean.
  subtracts_trend: Bool = false,
  // The parts of the window over which each label's effect is measured.
  spans: List<Span> = [],
}

// The offsets from `first` to `last`, both included. Any numbers can be written here, so that
// `Settings.problem` can say what's wrong with them.
pub data Span { name: Text, first: Int, last: Int }

// Why an Averager can't be made with some settings.
pub type SettingsProblem =
  | too_short_for_trend
  | reversed_span(Span)
  | span_outside_window(Span)
  | repeated_span_name(Span)

pub SettingsProblem is Shown {
  fn text(self) -> LogLine {
    match self {
      :too_short_for_trend => "a trend needs `before` to be at least 2"
      :reversed_span(span) =>
        "span {span.name} starts at {span.first}, after its end at {span.last}"
      :span_outside_window(span) =>
        "span {span.name}, from {span.first} to {span.last}, reaches outside the window"
      :repeated_span_name(span) => "more than one span is named {span.name}"
    }
  }
}

// The number of readings in a window, including the trigger's own.
pub fn Settings.width(self) -> Int { @before + 1 + @after }

// Returns what's wrong with the settings, or none if an Averager can be made with them.
pub fn Settings.problem(self) -> SettingsProblem? {
  claim (result is none) == rules.are_valid(self)

  // The problem is a real one, and the span that it names has it.
  claim match result {
    some(:too_short_for_trend) => @subtracts_trend and @before == 1
    some(:reversed_span(span)) => @spans.has(span) and span.first > span.last
    some(:span_outside_window(span)) =>
      @spans.has(span) and (span.first < -@before or span.last > @after)
    some(:repeated_span_name(span)) => any index, repeat in @spans {
      repeat == span and any earlier in @spans[..index] { earlier.name == span.name }
    }
    none => true
  }

  if @subtracts_trend and @before < 2 { return :too_short_for_trend }

  var names = Set<Text>()
  for index, span in @spans {
    invariant every name in names {
      any earlier in @spans[..index] { earlier.name == name }
    }

    if span.first > span.last { return :reversed_span(span) }
    if span.first < -@before or span.last > @after { return :span_outside_window(span) }
    if not names.add(span.name) { return :repeated_span_name(span) }
  }

  none
}
