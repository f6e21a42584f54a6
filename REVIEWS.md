# Reviews

## 2027-01-08, at 9df2b57
Tried from a separate project, which took the package by `stet add`:
- 6,000 random streams against a new model in exact fractions. They mixed late, repeated and far-off
  triggers, close-outs, several recordings, missing readings, ties, trends and spans, at scales from
  5e-324 to 1e290. Every verdict, tally, mean, spread, peak and recovery time agreed.
- README.md's three examples, the largest settings, straight lines in windows of two million readings,
  a million triggers at one position, and a million closed out at once. All were right, and the last
  two took under a second.
- Known answers from up to 20 million windows, timings with and without `close_out`, and the gaps that
  README.md and NOTES.md name. Those gave what follows.

Unless it says otherwise, `before` and `after` are 1, and the other settings have their defaults.

### Bugs
**1. Closing out many labels takes minutes, even if you close them out as you go.**
- Input: recorded data with its triggers given first, as README.md says to. For i below 20,000 and k
  below 100, report "release {i}" at 300i + 3k + 1. Then for each i, add 0, 1, 0 a hundred times, and
  close out "release {i}", which has one trigger still pending.
- Right: seconds. With `response` in place of `close_out`, the whole run takes 0.6 s. The ticket asks
  for the call because labels pile up.
- Seen: the right counts, after 460 s. It took 2.3 s for 2,000 labels, 9.6 s for 4,000 and 38 s for
  8,000.
- It's slow with nothing pending too. 200,000 labels with one window each took 0.08 s to record and
  finish, and 243 s to close out in the order of `labels()`. README.md admits the cost of a backlog,
  but the first input follows its advice. (The two longest runs shared the machine.)

**2. With millions of windows, rounding error alone is reported as a peak.** This is minor, since it
takes a margin of almost 0. There's no peak at 1e-6.
- Input: `after` 0, and one label with a trigger at every odd position. Add 0, 1 a million times, then
  0, -1 a million times, finish, and ask for `peak(0.0)`.
- Right: none. The exact mean is 0, and by rule 7 of NOTES.md rounding error stands out at no margin.
- Seen: a peak. The mean is -1.6e-14, and the `rounding_limit` is 8e-15. With ten times the windows,
  the mean is 3.9e-14.

### For the owner to decide
Each of these follows README.md or NOTES.md, but could hurt a user.
1. **One glitch hides a clear peak.** With `after` 2, take 100 windows of 20, 25, 20, 20, with 25.1 for
   25 in every other one, and 999 for the third reading of just one. Offset 0 has a mean of 5.05, which
   is 1,000 standard errors out, but `peak(4.0)` is none, as only the furthest point is tried. There's
   no `max_swing` by default.
2. **A lasting step can be reported as recovered.** Take README.md's step of 3 in noise of 5, with
   `before` 20, `after` 50 and 30 windows. Of 730 peaks at margin 5 in 1,000 trials, 35 had a recovery
   time, though the step never ends. With 100 windows, none did.
3. **With `allows_overlap`, noise passes for an effect.** Windows that share readings are counted as
   separate evidence, and README.md doesn't warn of it. With `before` 20, `after` 50, ten triggers and
   only normal noise, a span from 0 to 50 stood out at margin 5 in 496 of 1,000 trials with the
   triggers 1 apart, 31 with them 5 apart, and none with them 71 apart.
4. **A daily close-out of recorded data drops the later days.** Report "door" at 1, 4, 7 and 10, add six
   readings, close out, add six more and finish. One window is accepted, and the second day has no
   response. Three are rejected as `closed_out`, though the one at 4 was complete. This is NOTES.md's
   open question.
5. **A window from before a close-out can be the fresh start's response.** With `grace` 5, report
   "valve" at 1, add 10, 14, 10, 10, close out, report it at 1 again and finish. The last report has no
   response, and the new one has the old valve's mean of 4. A feed that repeats an event would do
   that. Does "no window that was closed out" cover pending ones?
6. **An event can't be moved to a new label.** Report "old" at 4, close it out, report "new" at 4 and
   add eight readings. "new" is rejected as `overlapped`, by an event that no call lists any longer.
7. **No margin protects a few windows of coarse readings.** With `before` 20, `after` 50 and readings
   of 0 or 1 at random, there was a peak at margin 1,000 in 129 of 1,000 trials with two windows, 20
   with three, and none with five.
