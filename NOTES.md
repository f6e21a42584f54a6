# Notes

## Open questions about the spec
None.

## Rules that must always hold
1. Each of my triggers is exactly one of accepted, pending, or rejected with a reason. None is lost
   or counted twice.
2. A window counts whole or not at all, so every offset has the same count.
3. An incomplete or disturbed window never touches my average, so long as I report each event in
   time, which is at most `after + grace` readings late.
4. A label's response is the mean and spread of its own accepted windows, each lined up on its
   trigger, less the level before that trigger. With the trend on, it's less the least-squares line
   through the window's `before` readings instead.
5. I'm told of a peak just when some point from the trigger on stands out from its standard error by
   the margin that I chose, and the peak is such a point.
6. However long I run, only a short history of readings is held.
7. A mean that's small enough to be only rounding error never stands out, at any margin, however
   long its span is and however many windows it has.
8. With the trend on, adding a straight line to a window changes nothing that it contributes, beyond
   rounding, if it's still accepted. A straight line alone never stands out.
9. A span is made of exactly the same windows as its label's points, and its mean is the mean of the
   points that it covers, to within rounding.
10. Neither the trend nor any span changes a verdict, or when it comes.
11. Any accepted window gives finite answers.
12. A trend with `before` of 1, a span that's reversed or outside the window, and two spans of one
    name are refused at the start. Nothing is clipped or ignored.
13. Closing out one label changes nothing for any other label. So its events, even those that were
    still pending, overlap other windows just as they would have.
14. No window that was in a closed-out label's report ever shows in a later response. Its pending
    triggers are rejected as `closed_out`, so their windows were in no report.
15. A window whose readings are all equal has no say in the rounding limit.
16. A burst of rejected triggers isn't much slower because their windows are wide.
17. A close-out isn't much slower because other labels, or their pending triggers, are many.

## Other rules that a user would notice
- Readings after `finish()` are a new recording. Its windows join the same averages and its positions
  carry on, but no window spans the two, and triggers reported before it overlap nothing in it.
- An event that's reported after `finish()`, at a position before it, belongs to the new recording.
  It's rejected as `before_start`, and can overlap that recording's first windows.
- An event that's reported before `finish()`, at a position after it, belongs to the old one. It's
  rejected as `after_end` and forgotten, so a new window around that position is accepted.
- A trigger's fate can't be looked up later. Each verdict is returned once, and counted by label.
- A rejected trigger still counts as an event that overlaps its neighbors. A duplicate doesn't.
- A second report of a pending trigger is `too_late`, and not `duplicate`, once it's too late. The
  first stays pending, and isn't disturbed by it.
- A closed-out label's events also overlap the windows of its own fresh start.
- A trigger that was rejected as `closed_out` can be reported again, while that's in time. It then
  belongs to the fresh start, and is neither a duplicate of its first report nor overlapped by it.
- Outcomes come in order of position, and then of label.
- Labels and the names of spans are compared exactly as they're written. Either may be empty.
- Of several problems with the settings, I'm told the trend's, or else that of the first bad span. A
  span that's both reversed and outside the window is called reversed.
- Where all the windows agree exactly, the standard error is 0, and any mean that's beyond the
  rounding limit stands out by any finite margin. Nothing stands out by an infinite one.
