// One task, as the planner and its guarantees see it.
import ./closure { Closure }
import ./days_off { DaysOff }
import ./rule { Rule }

// A rule, with all that can hold its work up. `closures` may have some that don't apply to it.
pub data Job { rule: read Rule, closures: [Closure], days_off: read DaysOff }
