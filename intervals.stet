// Divides time into fifteen-minute intervals. The one that starts at the origin is number 0, and
// those before it are negative. An interval includes its start, and leaves out its end.

pub const interval_length = 15m

// A Moment is at most this far from 1970, and a Duration at most this long. Stet's arithmetic on
// them stops at those ends instead of overflowing, which claims in microseconds have to allow for.
pub const max_moment_micros = 1 << 59
pub const max_duration_micros = 1 << 60

pub fn interval_of(origin: Moment, at: Moment) -> Int {
  claim is_within(origin, result, at)

  // No other interval has it.
  claim every number: Int { number == result or not is_within(origin, number, at) }

  (at - origin).micros().floor_div(interval_length.micros())
}

// When an interval starts, in microseconds since 1970.
pub spec fn start_micros(origin: Moment, number: Int) -> Int {
  origin.micros() + number * 15 * 60 * 1_000_000
}

pub spec fn is_within(origin: Moment, number: Int, at: Moment) -> Bool {
  start_micros(origin, number) <= at.micros() < start_micros(origin, number + 1)
}
