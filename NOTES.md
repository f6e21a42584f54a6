# Notes

## Open questions about the spec
None.

## Rules that must always hold
1. Each of my triggers is exactly one of accepted, pending, or rejected with a reason. None is lost
   or counted twice. Its verdict, and when that comes, don't depend on the trend or on any span.
2. A window counts whole or not at all, so every offset and span is made of the same windows. A
   span's mean is the mean of the points that it covers, to within rounding.
3. An incomplete or disturbed window never touches my average, so long as I report each event in
   time, which is at most `after + grace` readings late.
4. A label's response is the mean and spread of its own accepted windows, each lined up on its
   trigger, less the level before that trigger. With the trend on, it's less the least-squares line
   through the window's `before` readings instead, so adding a straight line to a window that's still
   accepted changes nothing beyond rounding.
5. I'm told of a peak just when some point from the trigger on stands out from its standard error by
   the margin that I chose, and the peak is such a point.
6. A mean that's small enough to be only rounding error never stands out, at any margin, however long
   its span is and however many windows it has. So with the trend on, a straight line alone never
   does. A window whose readings are all equal has no say in how small that is.
7. Any accepted window gives finite answers.
8. A trend with `before` of 1, a span that's reversed or outside the window, and two spans of one
   name are refused at the start. Nothing is clipped or ignored.
9. Closing out one label changes nothing for any other label. So its events, even those that were
   still pending, overlap other windows just as they would have.
10. No window that was in a closed-out label's report ever shows in a later response. Its pending
    triggers are rejected as `closed_out`, so their windows were in no report.
11. However long I run, only a short history of readings is held.
12. A burst of rejected triggers isn't much slower because their windows are wide, and a close-out
    isn't much slower because other labels, or their pending triggers, are many.

## Other rules that a user would notice
- Readings after `finish()` are a new recording. Its windows join the same averages and its positions
  carry on, but no window spans the two.
- An event belongs to the recording that it's reported in, wherever its position is. So one that's
  reported before `finish()` overlaps nothing in the next recording. One that's reported after it, at
  an earlier position, is rejected as `before_start`, and can overlap the new first windows.
- A trigger's verdict can't be looked up once it has been returned.
- A rejected trigger still counts as an event that overlaps its neighbors. A duplicate doesn't.
- A second report of a pending trigger is `too_late`, and not `duplicate`, once it's too late. The
  first stays pending, and isn't disturbed by it.
- A `closed_out` trigger that's reported again is neither a duplicate of its first report nor
  overlapped by it.
- A label or the name of a span may be empty.
- Of several bad spans, I'm told of the first. One that's both reversed and outside the window is
  called reversed.
- Where all the windows agree exactly, the standard error is 0, and any mean that's beyond the
  rounding limit stands out by any finite margin. Nothing stands out by an infinite one.
