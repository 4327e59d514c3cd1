// What a lab supplies, apart from its tubes' histories.

import ./conditions { Condition, Name }
import ./hours { Hours }
import ./limits { Limits }

// One of the lab's tests.
pub data Assay { name: Name, limits: Limits, max_thaws: Size }

pub data Run { id: Name, start: Moment, tests: List<Name> }

// Many tubes are for the same test, so they share its Assay.
pub data Lab {
  conditions: List<Condition>,
  assays: List<Frozen<Assay>>,
  hours: Hours,
  runs: List<Run>,
}
