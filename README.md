# evoked
Averages the readings before and after each trigger into one typical response. SPEC.md has the brief.
