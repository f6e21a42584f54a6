# evoked
This package finds out what an event typically does to a measurement. The effect of a deployment, a
door opening or a valve closing can be invisible in any one noisy trace, but it shows once many
occurrences are averaged.

You give it evenly spaced readings, and a labeled *trigger* for each event. It takes a *window* of
readings around each trigger, subtracts the level beforehand, and averages the windows of each label.
You get back the typical *response*, with its peak, its delay and its recovery time. It holds only a
short history of readings, and it rejects windows that are incomplete or disturbed.

## A first use
Make a project, and add this package to it:

```sh
stet new trial tool empty
cd trial
stet add PATH/TO/THIS/FOLDER local/evoked
```

Put this program in src/main.stet, and run it with `stet run`. A door opens three times, and the
temperature dips after each, but the sensor glitches the third time.

```stet
import local/evoked { Averager, Settings }

fn main() {
  var averager = Averager(Settings { before: 2, after: 3, max_swing: 50.0 })
  for position in [2, 8, 14] { averager.trigger("door", position) }

  averager.add_all([20.0, 20.0, 19.0, 16.1, 18.0, 20.0])
  averager.add_all([23.0, 23.0, 22.0, 18.9, 21.0, 22.9])
  averager.add_all([21.0, 21.0, 20.0, 999.0, 19.0, 21.0])  // The sensor glitched.
  averager.finish()

  tally = averager.tally("door")
  Console.print("{tally.accepted} accepted, {tally.rejected} rejected")

  if averager.response("door")?.peak(4.0) is some(peak) {
    Console.print("peak of {peak.height.to_fixed(1)}, {peak.delay} after the trigger")
    if peak.recovery is some(recovery) { Console.print("recovered {recovery} later") }
  }
}
```
```text
2 accepted, 1 rejected
peak of -4.0, 1 after the trigger
recovered 2 later
```

For a larger example, demo/main.stet streams a noisy day of latencies, and draws what deployments do
to them. In this package's folder, run `stet build demo/main.stet -o tmp/demo && tmp/demo`.

## Using it on your own data
**Time is counted in readings,** which are numbered from 0. A trigger's position is the number of the
reading at which it happened, so for a timestamp, divide the time since the first reading by the
interval. An offset is a distance from a trigger. Delays and recovery times are in readings too.

**With recorded data, give the triggers first.** They can come in any order, and as early as you
like. In a live stream, a trigger can be up to `after + grace` readings behind `position()`, which is
the next reading's number, and you get the same answers as if it had been on time.

**Call `finish()` when the data ends,** or the last windows will still be pending. It also rejects and
forgets triggers that are still to come, so give a further recording's triggers after it.

**Choose a generous margin.** The 4.0 in `peak(4.0)` is how many standard errors a mean has to be from
the level to stand out. With few windows, noise alone often gets that far, as "The peak" shows.

You have to set `before` and `after`, and the other settings have defaults.

| Setting | Meaning |
|-|-|
| `before` | Readings before the trigger's own, at least 1. Their mean is the level that's subtracted. |
| `after` | Readings after the trigger's own. Make it cover the whole response. |
| `max_swing` | The most that a window's highest and lowest readings may differ. There's no limit by default. |
| `allows_overlap` | Whether to accept a window that another event's response reaches into. False by default. |
| `grace` | Further readings to wait for late triggers, which delays each verdict as long. 0 by default. |
| `subtracts_trend` | Whether to subtract each window's trend in place of its level. It needs `before` to be at least 2. False by default. |
| `spans` | Ranges of offsets to measure the effect over, each a `Span { name, first, last }`. None by default. |

## What can mislead you
- With `allows_overlap`, windows that share readings count as separate evidence, so noise can pass
  for an effect.
- `max_swing` can reject just the windows that have the effect, and so hide it. Look at the tally's
  rejections.
- A drift can pass for an effect. `subtracts_trend` removes a straight one, but not a curved one.
- In noise, a lasting step can get a recovery time, though it never ends.
- A few windows of coarse readings, such as 0s and 1s, can agree by chance. Their spread is then 0,
  and no margin protects you from a false peak.
- Subtracting a constant, as "Rounding" advises, lowers the rounding limit but leaves the readings'
  own errors, so a straight line can then stand out.
- Two labels on one event overlap each other, so both triggers are rejected unless you allow overlap.
- With recorded data and a daily close-out, give the triggers a day at a time. A close-out rejects
  all of its label's pending triggers, including those of later days.

## What's proved, and what's tested
The proofs say which readings go into each level, trend, mean and spread. **That the formulas make the
right numbers of them is only tested.** So the rules on peaks and standing out are about the means as
they're computed, and not their exact values.

These rules are proved, for calls that return, and given what Stet's own libraries claim:
- **Every trigger is accounted for.** Each is counted once under its label, and a label's accepted,
  pending and rejected counts add up to its triggers. The pending count is the number that really
  are waiting, which is 0 after `finish()`. The other counts, including those by reason, follow the
  verdicts that you were given. `labels()` has each label once, in the order of first reports. A
  close-out starts all that afresh for its label.
- **You're told each outcome once, on time.** `add`, `add_missing`, `add_all`, `finish` and
  `close_out` return just the triggers that stopped being pending, in order of position and then of
  label. None waits longer than "Why a trigger is rejected" says, and only `finish` and `close_out`
  end a wait early.
- **A trigger is rejected just when the table of reasons says so,** for the first that applies. So an
  accepted window is whole, finite and within `max_swing`. Neither the trend nor any span changes a
  verdict, or when it comes.
- **No other event reaches into an accepted window,** unless you allow overlap. That covers the events
  that you report in time, during the window's own recording. It doesn't cover one that's too late, or
  that you report after `finish()`.
- **Only accepted windows reach an average.** A label's average gains the window around each of its
  accepted triggers, less the window's level or trend. Nothing else changes it, but for a close-out.
- **Closing out hands back the label's response and tally, and forgets them.** The response is as it
  stood, so it has no pending trigger's window. The tally counts those triggers as `closed_out`. The
  label is left with no average, a tally of zeros and no place in the list. A later response is made
  only of windows that are accepted later, which can include a pending one that you report again.
- **Closing out leaves other labels alone.** Their tallies, averages, pending triggers and order are as
  they were, and so are the readings and events that later verdicts go by.
- **A response has one point for each offset,** made from that offset of every accepted window. Its
  count is the label's number of accepted triggers, and each standard error is its point's spread
  over the square root of that count.
- **It has one effect for each span,** in the settings' order, made from that span's offsets of exactly
  the same windows as the points. Its standard error comes from the same count. `span(name)` finds an
  effect just when one has that name.
- **A point or span stands out** just when its mean is beyond both the margin and the rounding limit.
  That limit comes from the label's accepted windows that vary, and no others. That it covers every
  rounding error is only tested.
- **Bad settings are refused,** and `problem()` objects to no others. The span that it names really has
  that problem.
- **There's a peak just when some point from the trigger on stands out.** It's the earliest of the
  furthest such points, and its delay is that point's offset. Its recovery time is the least that
  fits the rule under "The peak", and is none only if no time fits.
- **The history** never holds more readings than "Memory and speed" says, and never lets go of one that
  a pending trigger's window needs.

It's also proved that no index or integer arithmetic inside the package can panic, unless a count of
readings or triggers passes 2^56. Nothing limits the memory that labels, or pending and closed-out
triggers, take.

These rules are only tested:
- The formulas for levels, trends, means and spreads are right. They're compared with textbook ones in
  a model that keeps everything, on random streams. That model checks the verdicts, counts, peaks and
  recovery times too, and that a span's mean is the mean of its points. The points are also compared
  with exact arithmetic, at huge and tiny levels and scales.
- A mean's rounding error doesn't grow with the number of windows, or the length of a span.
- With the trend on, adding a straight line to a window changes only the rounding, and a line alone
  never stands out. The line has to be straight to within its own readings' rounding.
- The largest readings give finite answers.
- A live stream whose triggers are late, but in time, gives the same answers as a recording of it.
- A whole run with close-outs gives another label the same answers, at the same times, as one without
  them. An accepted trigger is refused if it's reported again after a close-out.
- A burst of rejections isn't much slower in wide windows, nor is a close-out among many other labels
  and triggers. Scripts in test/ time both.
- After rounding, no two readings of a window differ by more than its highest and lowest do.

The settings, margins and shares that you pass are checked as the program runs, and one that's out of
range causes a panic. "The calls" says how to check them first.

## The calls
A call is a method of `Averager`, unless it's shown on another value.

| Call | What it does |
|-|-|
| `trigger(label, position)` | Returns `:pending` or `:rejected(reason)`. |
| `add(reading)`, `add_all(readings)` | Returns an outcome, accepted or rejected, for each trigger whose wait has just ended. |
| `add_missing()` | Does the same for a reading that never came. A NaN also counts as missing. |
| `finish()` | Ends the recording, and returns the outcome of every trigger that was still pending. |
| `close_out(label)` | Returns the label's last `tally` and `response`, with the `outcomes` of its pending triggers, and forgets it. |
| `tally(label)` | Counts the label's `triggers`, `accepted`, `pending` and `rejected`, and has `rejected_for(reason)`. |
| `labels()`, `pending()` | List the labels, and the triggers that are waiting. |
| `response(label)` | Returns none until a window is accepted. Then it has a `count`, and `points` (or `at(offset)`) with a `mean`, `spread` and `standard_error`. |
| `response.peak(margin, recovered_within = 0.1)` | Returns the peak's `height`, `standard_error`, `delay` and `recovery`, or none. |
| `response.spans`, `response.span(name)` | List each span's `Effect` in the settings' order, or return the one with exactly that name, or none. It has a `name`, `mean`, `spread` and `standard_error`. |
| `point.stands_out(margin)`, `effect.stands_out(margin)` | Whether the mean is more than `margin` standard errors out, and more than rounding error. That takes at least two windows. |
| `settings.problem()` | Returns what's wrong with the settings, or none. |

For a number from outside, use `Length.of`, `Size.of`, `Positive.of`, `Margin.of` or `Share.of`, which
return none if it's out of range. Handle that none, as in `Positive.of(limit) else fail …`, since
`max_swing` would take it to mean no limit.

**Bad settings** are refused: `Averager(settings)` panics. If they come from outside, first ask
`settings.problem()`, whose answer can be printed. It's `too_short_for_trend`, or else `reversed_span`,
`span_outside_window` or `repeated_span_name`, each of which holds the span at fault.

## Why a trigger is rejected
A trigger is pending until it gets its verdict. To allow for late triggers, that comes `after + grace`
readings after its window ends, or just `grace` if you allow overlap. A rejection gives the first of
these reasons that applies, and each has a `description` to print.

| Reason | Meaning |
|-|-|
| `before_start` | Its window begins before the recording does. |
| `too_late` | It was reported after its window and the grace period had passed. |
| `duplicate` | The same label is already pending at that position. |
| `closed_out` | Its label was closed out while it was pending, so its window was never judged. |
| `after_end` | The recording was finished before its window was complete. |
| `missing_reading` | A reading in its window is missing. |
| `reading_too_large` | A reading is infinite, or beyond ±1e290, where the sums could overflow. |
| `swing_too_large` | Its window swings by more than `max_swing`. |
| `overlapped` | Another event, of any label, is up to `before + after` readings earlier or `after` later. |

If you see `too_late`, raise `grace`. A window that such an event disturbed may already have been
accepted, and a verdict is final.

## The peak
A point stands out if its mean is more than `margin` standard errors out, which takes at least two
windows, and is more than rounding error. Of the points from the trigger on that stand out, the peak
is the furthest from the level, up or down, and the earliest of a tie. There's none only if none of
them stands out. `delay` runs from the trigger to the peak. `recovery` runs from the peak until
the mean is back within `recovered_within` of the peak's height, with no later point that's outside
that band and stands out by the margin. It's none if the window ends first.

The peak is the best of many points, so choose a generous margin, above all with few windows. This
is how often normal noise alone gave a peak, in 40,000 trials with `before: 20, after: 50`:

| Windows | Margin 3 | Margin 4 | Margin 5 |
|-:|-:|-:|-:|
| 5 | 87% | 56% | 31% |
| 30 | 24% | 2.1% | 0.14% |
| 300 | 14% | 0.4% | 0.01% |

For the same reason, its height overstates an effect in noise. With those settings and 30 windows, a
lasting step of 3 in noise of 5 gave peaks of 5.1 on average at margin 4. A span gave 3.0, with a
standard error of 0.24.

## The size of an effect, clear of drift
A span measures an effect over a range of offsets, and `subtracts_trend` takes out a steady drift.

```stet
import local/evoked { Averager, Settings, Span }

fn main() {
  next = Span { name: "next", first: 0, last: 2 }
  settings = Settings { before: 3, after: 2, subtracts_trend: true, spans: [next] }
  if settings.problem() is some(problem) { fail problem }

  var averager = Averager(settings)
  for position in [3, 9] { averager.trigger("deploy", position) }
  averager.add_all([10.0, 12.0, 14.0, 16.0, 23.0, 20.0])  // It was already climbing.
  averager.add_all([9.0, 8.0, 7.0, 6.0, 8.0, 4.0])  // It was already falling.
  averager.finish()

  if averager.response("deploy")?.span("next") is some(effect) {
    Console.print("effect of {effect.mean.to_fixed(2)}")
    if effect.standard_error is some(error) { Console.print("standard error {error.to_fixed(2)}") }
    if effect.stands_out(3.0) { Console.print("it stands out") }
  }
}
```
```text
effect of 1.33
standard error 0.33
it stands out
```

**A span** covers the offsets from `first` to `last`, both included, anywhere from `-before` to
`after`. Spans may overlap, and apply to every label. Each accepted window gives a span one value, its
mean over those offsets, and the effect has the mean, spread and standard error of those values.
It's given whether or not there's a peak.

**The trend** is the least-squares straight line through a window's own `before` readings, carried on
across the whole window. With it on, the points, peak and spans all come from what's left, so "the
level" above means that line. `max_swing` still judges the readings as they came. With it off, **a
steady drift can pass for an effect.** With `before: 20, after: 50` and 30 windows, a climb of 0.02 a
reading in noise of 1 gave a peak at margin 4 in all of 1,000 trials, and in 13 with the trend on.

**A trend widens the standard error,** since the noise in its slope grows as the line is carried on.
A longer `before` steadies the slope. These are the mean standard errors in 1,000 trials, with 30
windows, `after: 50` and normal noise of 1:

| `before` | Offset 50, trend off | Offset 50, trend on | Span 0 to 50, trend off | Span 0 to 50, trend on |
|-:|-:|-:|-:|-:|
| 10 | 0.19 | 1.13 | 0.062 | 0.614 |
| 20 | 0.19 | 0.46 | 0.048 | 0.254 |
| 50 | 0.18 | 0.23 | 0.036 | 0.097 |
| 100 | 0.18 | 0.19 | 0.031 | 0.056 |
| 200 | 0.18 | 0.18 | 0.028 | 0.040 |

**A curved drift can still pass for an effect,** and a longer `before` makes that worse. With the
trend on and a drift of 0.0001 n² added to reading n of those trials, the span stood out at margin 4
in 0.2% of them with `before: 20`, 11% with 50, and all with 100.

## Closing out a label
When a valve is replaced, a day's report is due or a release is retired, close out its label. You
can do that during a recording or after its end.

```stet
import local/evoked { Averager, Settings }

fn main() {
  var averager = Averager(Settings { before: 1, after: 1 })
  for position in [1, 4, 7] { averager.trigger("valve", position) }
  averager.add_all([10.0, 14.0, 10.0, 20.0, 26.0, 20.0, 20.0, 25.0])

  last = averager.close_out("valve")  // It's being replaced.
  Console.print("{last.tally.accepted} accepted, {last.outcomes.size} cut off")
  if last.response?.peak(3.0) is some(peak) { Console.print("peak of {peak.height}") }
  Console.print("{averager.labels().size} labels left")
}
```
```text
2 accepted, 1 cut off
peak of 5
0 labels left
```

You get a `FinalReport`, which never changes. Its `response` is none if no window was accepted. The
label is left with no response and a tally of zeros, isn't in `labels()`, and its average is freed. A
later trigger starts it afresh, at the end of the list. Labels are matched exactly, and closing out
an unknown one returns zeros and changes nothing.

**The label's pending triggers are rejected as `closed_out`.** The report's tally counts them, and its
`outcomes` list them. That includes those that are still to come, and those whose windows are complete
but have no verdict yet. To have them judged for the last report, wait for their verdicts first, or
call `finish()` if the data has ended. To give one to the fresh start, report it again while it's
still in time.

**The recording goes on.** Positions carry on, and a new window may use readings from before the call.
The label's events still happened, so they overlap other windows just as they would have, even those
of its own fresh start.

## Rounding
Rounding errors can be alike in every window, so they have no spread to give them away. So no point
or span stands out, at any margin, if the size of its mean is at most

    4e-15 × (before + 1 + after) × the size of the largest reading in the label's windows that vary

That's `response.rounding_limit`, and a mean within it, other than 0, is marked `may_be_rounding`. The
largest reading is taken to be at least 2.2e-308, below which errors stop shrinking. For 71 readings
near a billion, the limit is 0.0003. To find a smaller effect than that, subtract a constant from your
readings first.

Only accepted windows count. One whose readings are all equal is averaged like any other, but leaves
exactly zero, so it has no say in the limit. **A huge reading in a window that varies still raises the
limit,** and can hide every peak and effect until the label is closed out. So if your instrument sends
a value such as 9.9e37 for an overload, send it as missing, or set `max_swing` to reject the window.

The means themselves aren't altered, and are compared as they're computed. So of two that are equal
on paper, either may be the peak.

## Memory and speed
Memory doesn't grow with the length of a recording. An Averager holds `before + 1 + 2 * after + grace`
readings (`after` fewer if you allow overlap), and two more numbers for each reading of one window. It
also holds the pending triggers, and a tally and an average for each label. An average has a place
for each offset and span, so close out the labels that you're done with. Their room is kept for later
labels. Triggers that a close-out rejects are held until `finish()`, or until a later close-out once
their wait would have ended.

Expect about a hundred million readings a second if triggers are sparse. Each accepted window takes a
few passes over its readings, and each span adds one over its offsets. Rejected windows share their
passes, so a burst of them costs little however wide they are.

A close-out takes up to a few microseconds for each of the label's own pending triggers, and makes no
pass over other labels or theirs. So you can close labels out at any time and in any order. `labels()`
sorts the labels on each call, so call it once for a backlog, and not before each close-out.
