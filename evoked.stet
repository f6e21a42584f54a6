// Averages the readings around each trigger into one typical response for the trigger's label.

pub module
