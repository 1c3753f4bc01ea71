// Compares a Roller that's restarted after every step with a twin that never stops.

import error
import json
import roller { Detection, Roller, Site, Upload }
import ./helpers { beat_every_minute, car, restart, site, time, working }

type Minute = Int where -5 <= it <= 50
type Lane = Int where 1 <= it <= 3
type Step = detect(Minute, Lane) | beat(Minute) | steady(Minute, Minute) | roll(Minute)

// Returns all that a caller can see of a step.
fn take_step(edit counts: Roller, step: Step) -> Text {
  match step {
    :detect(minute, lane) => counts.detect(Detection { ..car(time(minute)), lane }) catch e {
      return "{e}"
    }
    :beat(minute) => counts.heartbeat("north", time(minute))
    :steady(first, last) => beat_every_minute(edit counts, first, last)
    :roll(minute) => {
      rollover = counts.roll(time(minute))
      failed = rollover.failures.map(failure => failure.interval)
      waiting = counts.pending().map(pending => pending.report)
      return "{json.encode(rollover.closed)} {failed} {json.encode(waiting)}"
    }
  }

  ""
}

test "a Roller that's resumed at once after every step matches one that never stopped" (
  start: Minute,
  steps: List<(Step, Minute)>,
) {
  roller.run(() => {
    picky = Upload {
      name: "agency",
      send: report => if report.number % 3 != 0 { fail error.unavailable() },
    }

    var counts = Roller.new(site, time(start), [picky])
    var twin = Roller.new(site, time(start), [picky])
    for (step, saved_at) in steps + [(:roll(50), 0)] {
      twin = Roller.resume(twin.save(time(saved_at)), site, time(saved_at), [picky])
      expect take_step(edit twin, step) == take_step(edit counts, step)
    }
  })
}

test "after a retirement, a Roller that's resumed after every step matches one that isn't" (
  last_heard: Minute,
  retired_at: Minute,
  steps: List<(Step, Minute)>,
) {
  roller.run(() => {
    whole = Site { ..site, detectors: ["north", "ramp", "south"] }
    var first = Roller.new(whole, time(0), working())
    beat_every_minute(edit first, 0, last_heard, ["ramp"])
    text = first.save(time(retired_at))

    var counts = Roller.resume(text, site, time(retired_at), working())
    var twin = Roller.resume(text, site, time(retired_at), working())
    for (step, saved_at) in steps + [(:roll(50), 0)] {
      restart(edit twin, time(saved_at), time(saved_at))
      expect take_step(edit twin, step) == take_step(edit counts, step)
    }
  })
}
