// What a closed interval is reported as.

import json { Json }
import ./tallies { Tally }

// A closed interval, which includes `start` and leaves out `end`.
pub data Report { number: Int, start: Moment, end: Moment, outcome: Outcome }

Report is Json

// A dropout's tally is kept in a case of its own, so that it can't be mistaken for a full count.
pub type Outcome = complete(Tally) | dropout(Dropout)

// `partial` has the vehicles that were detected anyway, which may be only some of the traffic.
pub data Dropout { silent_detectors: List<Text>, partial: Tally }

internal spec fn Report.tally(self) -> Tally {
  match @outcome {
    :complete(tally) => tally
    :dropout(dropout) => dropout.partial
  }
}

internal spec fn Report.blames(self, detector: Str) -> Bool {
  @outcome is :dropout(dropout) and dropout.silent_detectors.has(detector)
}
