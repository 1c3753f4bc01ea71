// Replays a year at a busy site, with ten million vehicles and a receiver that's always down. The
// messages all arrive before the first roll, newest first, which keeps the most in memory.
// It's saved and resumed while the whole year is open, and again while all of it is waiting.

import error
import roller { Detection, Roller, Site, Upload }

const seconds_in_year = 365 * 24 * 60 * 60

fn main() -> u8 {
  origin = Moment.epoch()
  site = Site { origin, detectors: ["a", "b", "c", "d"], gap_threshold: 30s }
  is_right = roller.run(() => {
    down = Upload { name: "down", send: _ => fail error.unavailable() }
    var counts = Roller.new(site, origin, [down])
    for step in reverse 0..seconds_in_year / 3 {
      at = origin + 3s * step
      lane = step % 4
      counts.detect(Detection {
        detector: site.detectors[lane],
        lane,
        class: "class {step % 13}",
        at,
      })

      if step % 10 == 0 {
        for detector in site.detectors { counts.heartbeat(detector, at) }
      }
    }

    end = origin + 1s * seconds_in_year
    counts = Roller.resume(counts.save(end), site, end, [down])
    closed = counts.roll(end).closed
    counts = Roller.resume(counts.save(end), site, end, [down])
    closed.size == 365 * 96
      and counts.pending().size == closed.size
      and closed.all(report => report.outcome is :complete(tally) and tally.total == 300)
  })

  if is_right { 0 } else { 1 }
}
