# Notes

## Open questions about the spec
- **What makes an occurrence "disturbed"?** Taken to be a swing larger than a limit that the user
  chooses, or another event's response reaching into the window. Overlap is rejected unless the
  user allows it, since a blend of two responses looks just like a clean one.
- **Should a verdict wait for late triggers?** Taken to be yes, unless overlap is allowed: it comes
  `after + grace` readings after its window ends. A sooner one can average a disturbed window. The
  alternative is a prompt verdict, and a rule that triggers may only be `grace` readings late.
- **Is "delay" the time to the response's onset, or to its peak?** Taken to be the peak, which
  needs no second threshold.
- **Where does "recovery time" start and end?** Taken to run from the peak until the mean is back
  within a share of the peak's height, a tenth by default, and doesn't clearly leave again.
- **Can a trigger's fate be looked up later?** No, since that would need a history that grows for
  ever. Each verdict is returned once, by the call that reaches it, and counts are kept by label.
- **Which recording has an event that's reported after `finish()`, at a position before it?** Taken to
  be the new one, as an event just before its start. It's rejected as `before_start`, and can overlap
  the new recording's first windows, since losing a window is safer than averaging a disturbed one.
- **And one that's reported before `finish()`, at a position after it?** Taken to be the old one. It's
  rejected as `after_end` and forgotten, so a new window around that position is accepted. The
  alternative is to keep it as an event, which is safer if the new recording carries straight on.
- **Should a trend be subtracted, as well as the level?** Taken to be no, as the spec names only the
  level. So a steady drift can be reported as a peak.
- **Should a peak allow for rounding?** Taken to be no, since a tolerance would be a made-up limit. So
  rounding can break a tie between peaks, or be the peak itself where windows agree exactly.

## Rules that must always hold
1. Each of my triggers is exactly one of accepted, pending, or rejected with a reason. None is lost
   or counted twice.
2. A window counts whole or not at all, so every offset has the same count.
3. An incomplete or disturbed window never touches my average, so long as I report each event in
   time, which is at most `after + grace` readings late.
4. A label's response is the mean and spread of its own accepted windows, each lined up on its
   trigger, less the level before that trigger.
5. I'm told of a peak only when it stands out from its standard error by the margin that I chose.
6. However long I run, only a short history of readings is held.

## Other rules that a user would notice
- Readings after `finish()` are a new recording. Its windows join the same averages and its positions
  carry on, but no window spans the two, and triggers reported before it overlap nothing in it.
- A rejected trigger still counts as an event that overlaps its neighbors. A duplicate doesn't.
- A second report of a pending trigger is `too_late`, and not `duplicate`, once it's too late. The
  first stays pending, and isn't disturbed by it.
- Outcomes come in order of position, and then of label.
- Labels are compared exactly as they're written.
- Of peaks whose computed means are equal, the earliest is taken. If the furthest point doesn't stand
  out, there's no peak, even when a smaller one does.
- Where all the windows agree exactly, the standard error is 0, and any mean but 0 stands out by
  any finite margin. Nothing stands out by an infinite one.
