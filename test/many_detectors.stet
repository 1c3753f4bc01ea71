// Retires every other one of 200,000 detectors, all of which have been silent. The next interval
// has to name them all, in order, after another restart, and the one after it only those that
// remain.

import roller { Roller, Site }

fn main() -> u8 {
  origin = Moment.epoch()
  whole = Site { origin, detectors: List.filled_by(200_000, at => "loop {at}"), gap_threshold: 30s }
  half = Site { ..whole, detectors: List.filled_by(100_000, at => "loop {2 * at}") }
  closed = roller.run(() => {
    now = origin + 7m
    var counts = Roller.new(whole, origin, [])
    for _ in 0..2 { counts = Roller.resume(counts.save(now), half, now, []) }
    counts.roll(origin + 30m).closed
  })

  is_right = closed.size == 2
    and closed[0].outcome is :dropout(first)
    and first.silent_detectors == whole.detectors
    and closed[1].outcome is :dropout(second)
    and second.silent_detectors == half.detectors

  if is_right { 0 } else { 1 }
}
