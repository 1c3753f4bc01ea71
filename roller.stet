// Bins vehicle detections into fifteen-minute counts for each lane and class.

pub module

import ./intervals

pub const interval_length: Duration = intervals.interval_length

// Returns the number of the interval that a time belongs to. Number 0 starts at the origin.
pub fn interval_of(origin: Moment, at: Moment) -> Int { intervals.interval_of(origin, at) }
