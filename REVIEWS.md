# Reviews

## 2027-01-08, at 9df2b57
Tried from a separate project, which took the package by `stet add`:
- 6,000 random streams against a new model in exact fractions. They mixed late, repeated and far-off
  triggers, close-outs, several recordings, missing readings, ties, trends and spans, at scales from
  5e-324 to 1e290. Every verdict, tally, mean, spread, peak and recovery time agreed.
- README.md's three examples, the largest settings, straight lines in windows of two million readings,
  a million triggers at one position, and a million closed out at once. All were right, and the last
  two took under a second.
- Known answers from up to 20 million windows, timings with and without `close_out`, and the gaps that
  README.md and NOTES.md name. Those gave what follows.

Unless it says otherwise, `before` and `after` are 1, and the other settings have their defaults.

### Bugs
**1. Closing out many labels takes minutes, even if you close them out as you go.**
- Input: recorded data with its triggers given first, as README.md says to. For i below 20,000 and k
  below 100, report "release {i}" at 300i + 3k + 1. Then for each i, add 0, 1, 0 a hundred times, and
  close out "release {i}", which has one trigger still pending.
- Right: seconds. With `response` in place of `close_out`, the whole run takes 0.6 s. The ticket asks
  for the call because labels pile up.
- Seen: the right counts, after 460 s. It took 2.3 s for 2,000 labels, 9.6 s for 4,000 and 38 s for
  8,000.
- It's slow with nothing pending too. 200,000 labels with one window each took 0.08 s to record and
  finish, and 243 s to close out in the order of `labels()`. README.md admits the cost of a backlog,
  but the first input follows its advice. (The two longest runs shared the machine.)

**2. With millions of windows, rounding error alone is reported as a peak.** This is minor, since it
takes a margin of almost 0. There's no peak at 1e-6.
- Input: `after` 0, and one label with a trigger at every odd position. Add 0, 1 a million times, then
  0, -1 a million times, finish, and ask for `peak(0.0)`.
- Right: none. The exact mean is 0, and by rule 7 of NOTES.md rounding error stands out at no margin.
- Seen: a peak. The mean is -1.6e-14, and the `rounding_limit` is 8e-15. With ten times the windows,
  the mean is 3.9e-14.

### For the owner to decide
Each of these follows README.md or NOTES.md, but could hurt a user.
1. **One glitch hides a clear peak.** With `after` 2, take 100 windows of 20, 25, 20, 20, with 25.1 for
   25 in every other one, and 999 for the third reading of just one. Offset 0 has a mean of 5.05, which
   is 1,000 standard errors out, but `peak(4.0)` is none, as only the furthest point is tried. There's
   no `max_swing` by default.
2. **A lasting step can be reported as recovered.** Take README.md's step of 3 in noise of 5, with
   `before` 20, `after` 50 and 30 windows. Of 730 peaks at margin 5 in 1,000 trials, 35 had a recovery
   time, though the step never ends. With 100 windows, none did.
3. **With `allows_overlap`, noise passes for an effect.** Windows that share readings are counted as
   separate evidence, and README.md doesn't warn of it. With `before` 20, `after` 50, ten triggers and
   only normal noise, a span from 0 to 50 stood out at margin 5 in 496 of 1,000 trials with the
   triggers 1 apart, 31 with them 5 apart, and none with them 71 apart.
4. **A daily close-out of recorded data drops the later days.** Report "door" at 1, 4, 7 and 10, add six
   readings, close out, add six more and finish. One window is accepted, and the second day has no
   response. Three are rejected as `closed_out`, though the one at 4 was complete. This is NOTES.md's
   open question.
5. **A window from before a close-out can be the fresh start's response.** With `grace` 5, report
   "valve" at 1, add 10, 14, 10, 10, close out, report it at 1 again and finish. The last report has no
   response, and the new one has the old valve's mean of 4. A feed that repeats an event would do
   that. Does "no window that was closed out" cover pending ones?
6. **An event can't be moved to a new label.** Report "old" at 4, close it out, report "new" at 4 and
   add eight readings. "new" is rejected as `overlapped`, by an event that no call lists any longer.
7. **No margin protects a few windows of coarse readings.** With `before` 20, `after` 50 and readings
   of 0 or 1 at random, there was a peak at margin 1,000 in 129 of 1,000 trials with two windows, 20
   with three, and none with five.

## 2027-01-08, at f8b50fa
A second look, where the review above didn't go. The code hasn't changed, so its two bugs are still
open. Tried from a separate project, which took the package by `stet add`:
- README.md's figures for noise, steps, trends and curved drift, with new seeds. All agreed, to within
  chance. A billion readings took 13.5 s, in a process of 1.7 MB.
- Memory and time: five million triggers in order, reversed and shuffled, 20,000 spans, and running on
  after a backlog of labels or triggers was closed out. None was slow. 300 labels with wide windows
  took 476 MB if kept, and 9 MB if closed out.
- Four tasks sharing one Averager, a copy made mid-window, triggers at Int's limits, odd labels and span
  names (empty, newlines, look-alike accents), labels of a megabyte, the demo, and `stet release`. All
  were right.
- Dense triggers in wide windows, spans whose exact mean is 0, and lines, limits and bands that meet
  rounding. Those gave what follows.

Unless it says otherwise, `before` and `after` are 1, and the other settings have their defaults.

### Bugs
**1. A burst of triggers in wide windows takes minutes, though none of them is averaged.**
- Input: a 1 kHz sensor with a minute on each side, whose switch sticks for ten minutes. That's `before`
  and `after` of 60,000, and 720,001 random readings from 0 to 1. Report "door" just before each of
  readings 60,000 to 659,999, and finish.
- Right: seconds. All 600,000 are `overlapped`, and the readings are under 6 MB. README.md names no cost
  for a rejected window. With `before` and `after` of 60, as many triggers take 0.2 s.
- Seen: the right verdicts, after 219 s, with nothing else running. With 6,000 on each side, it's 26 s.
  Spaced triggers do it too: 300,000 that are 60 apart, with 86,400 on each side, took 192 s on a shared
  machine.

**2. With only three windows, rounding error alone makes a long span stand out.** This is minor, since
it takes a margin of almost 0. It doesn't stand out at 1e-6. But unlike bug 2 above, and the exception
in README.md, it doesn't take millions of windows, and no point has any error.
- Input: `before` 2, `after` 86,400, trend on, and a span from 0 to 86,400. Three windows are all zeros,
  but for 78, 97 and -175 at offset -1. Finish, and ask whether the span `stands_out(0.0)`.
- Right: no. The exact mean is 0, as is every point's computed mean. See rules 7 and 9 of NOTES.md.
- Seen: it stands out. The mean is -8.4e-8, and the `rounding_limit` is 6.0e-8. That happened for 6 of
  2,314 random triples with a sum of 0, and for none at six other widths.

### For the owner to decide
Each of these follows README.md or NOTES.md, but could hurt a user.
1. **README.md's advice to subtract a constant can make a straight line stand out.** With `before` 20,
   `after` 50, trend on and triggers at 100, 200 and so on to 3,000, let reading n be 1e9 + 0.02 n. There's
   no peak. Subtract 1e9 from each, as "Rounding" says to, and there's a peak of -1.1e-7 at a margin of a
   million. The readings keep their errors, but the limit shrinks. The line 20.1 + 0.02 n also gives a
   peak at margin 5 if it's been through an F32, and one of -0.075 if it's rounded to tenths.
2. **One stuck window hides every peak until the label is closed out.** With `max_swing` 50, take 99
   windows of 20, 25, 20, and one that's all 9.9e37, which many instruments send for an overload. It has
   no swing, so it's accepted. The mean at offset 0 is 4.95, but the `rounding_limit` is 1.2e24, and
   `peak(4.0)` is none. With -9999 in its place, the peak is found.
3. **In a wide window, the rounding limit hides an exact effect.** With `before` 600 and `after` 3,000,
   take 30 windows of 1e12, with 10 more at offset 5. Every sum is exact, but the limit is 14.4, so
   there's no peak. README.md's cure is the advice in 1.
4. **`max_swing` can remove the effect that's being measured.** With `before` 20, `after` 50 and noise of
   4, let one event in five cause a lasting step of 20. Over 10,000 events, a span from 0 to 50 is 4.2.
   With `max_swing` 30, it's 0.00 with a standard error of 0.01. Only the tally's rejections hint at
   that, and README.md doesn't warn of it.
5. **Rounding decides the edge of a band or a limit.** With `after` 2, two windows of 100, 101, 100.1,
   100.1 have a recovery of 1, but two of 20, 21, 20.1, 20.1 have none. With `before` and `after` 2, two
   of 20.1, 20.3, 25, 20.2, 20.2 have none at `recovered_within` 0, though what's left is within the
   rounding limit. A `max_swing` of 0.3 accepts 20.1 to 20.4, and rejects 20 to 20.3.
6. **An event can't have two labels.** Report both "deploy" and "release 12" at 1 and at 4, add
   0, 5, 0 twice, and finish. All four are `overlapped`. The only way round it in one Averager is
   `allows_overlap`, which also lets disturbed windows in.
