// Checks what a Roller's counts and dropouts are after a save and a resume.

import error
import json
import roller { Detection, Roller, Site, Upload }
import ./helpers { beat_every_minute, car, close, restart, site, steady, time, working }

test "a short reboot keeps the counts, and makes its interval a dropout" {
  (down, first) =
    each((40s, "8:00 dropout of north and south with 15"), (0s, "8:00 complete with 15"))

  roller.run(() => {
    var counts = Roller.new(site, time(0), working())
    steady(edit counts, 0, 7)
    restart(edit counts, time(7) + 10s, time(7) + 10s + down)
    steady(edit counts, 8, 30)
    expect close(edit counts, 30) == [first, "8:15 complete with 15"]
  })
}

test "a long stop skips no interval, and a silence across it is measured from the last heartbeat" {
  (heard_at_nine, last) = each(
    (site.detectors[..], "9:00 complete with 15"),
    (site.detectors[1..], "9:00 dropout of north with 15"),
  )

  roller.run(() => {
    var counts = Roller.new(site, time(0), working())
    steady(edit counts, 0, 15)
    restart(edit counts, time(15), time(60))
    steady(edit counts, 60, 60, heard_at_nine)
    steady(edit counts, 61, 75)
    expect close(edit counts, 75) == [
      "8:00 complete with 15",
      "8:15 dropout of north and south with 1",
      "8:30 dropout of north and south with 0",
      "8:45 dropout of north and south with 0",
      last,
    ]
  })
}

test "time down in an interval's grace period makes it a dropout, and after that it doesn't" {
  (saved_at, report) =
    each((time(16), "8:00 dropout of north and south with 16"), (time(17), "8:00 complete with 16"))

  patient = Site { ..site, grace: 2m }
  roller.run(() => {
    var counts = Roller.new(patient, time(0), working())
    steady(edit counts, 0, 16)
    restart(edit counts, saved_at, saved_at + 30s, patient)
    counts.detect(car(time(14)))
    expect close(edit counts, 18) == [report]
  })
}

test "time down and a late start are remembered through another restart" {
  is_late = each(false, true)
  roller.run(() => {
    var counts = Roller.new(site, if is_late { time(0) + 1s } else { time(0) }, working())
    steady(edit counts, 0, 5)
    if not is_late { restart(edit counts, time(5) + 10s, time(5) + 20s) }
    steady(edit counts, 6, 20)
    restart(edit counts, time(20), time(20))
    steady(edit counts, 21, 30)
    expect close(edit counts, 30)
      == ["8:00 dropout of north and south with 15", "8:15 complete with 15"]
  })
}

test "a silence from before the save is still flagged, and a future car still counted" {
  roller.run(() => {
    var counts = Roller.new(site, time(0), working())
    steady(edit counts, 0, 2)
    steady(edit counts, 3, 5, ["south"])
    steady(edit counts, 6, 10)
    counts.detect(car(time(20)))
    restart(edit counts, time(10), time(10))
    steady(edit counts, 11, 30)
    expect close(edit counts, 30) == ["8:00 dropout of north with 15", "8:15 complete with 16"]
  })
}

test "the text doesn't grow over thirty days, with or without a reboot every hour" {
  reboots = each(false, true)
  roller.run(() => {
    var counts = Roller.new(site, time(0), working()), first_size = 0
    last = 30 * 24 * 60
    for minute in 0..=last {
      steady(edit counts, minute, minute)
      _ = counts.roll(time(minute))
      if minute == 60 { first_size = counts.save(time(minute)).size }
      if reboots and minute % 60 == 7 { restart(edit counts, time(minute), time(minute) + 40s) }
    }

    expect counts.save(time(last)).size < 2 * first_size
  })
}

type Minute = Int where -5 <= it <= 50
type Lane = Int where 1 <= it <= 3
type Step = detect(Minute, Lane) | beat(Minute) | steady(Minute, Minute) | roll(Minute)

// Returns all that a caller can see of a step.
fn take_step(edit counts: Roller, step: Step) -> Text {
  match step {
    :detect(minute, lane) => counts.detect(Detection { ..car(time(minute)), lane }) catch e {
      return "{e}"
    }
    :beat(minute) => counts.heartbeat("north", time(minute))
    :steady(first, last) => beat_every_minute(edit counts, first, last)
    :roll(minute) => {
      rollover = counts.roll(time(minute))
      failed = rollover.failures.map(failure => failure.interval)
      waiting = counts.pending().map(pending => pending.report)
      return "{json.encode(rollover.closed)} {failed} {json.encode(waiting)}"
    }
  }

  ""
}

test "a Roller that's resumed at once after every step matches one that never stopped" (
  start: Minute,
  steps: List<(Step, Minute)>,
) {
  roller.run(() => {
    picky = Upload {
      name: "agency",
      send: report => if report.number % 3 != 0 { fail error.unavailable() },
    }

    var counts = Roller.new(site, time(start), [picky])
    var twin = Roller.new(site, time(start), [picky])
    for (step, saved_at) in steps + [(:roll(50), 0)] {
      twin = Roller.resume(twin.save(time(saved_at)), site, time(saved_at), [picky])
      expect take_step(edit twin, step) == take_step(edit counts, step)
    }
  })
}

test "the same goes for one that has retired a detector" (
  last_heard: Minute,
  retired_at: Minute,
  steps: List<(Step, Minute)>,
) {
  roller.run(() => {
    whole = Site { ..site, detectors: ["north", "ramp", "south"] }
    var first = Roller.new(whole, time(0), working())
    beat_every_minute(edit first, 0, last_heard, ["ramp"])
    text = first.save(time(retired_at))

    var counts = Roller.resume(text, site, time(retired_at), working())
    var twin = Roller.resume(text, site, time(retired_at), working())
    for (step, saved_at) in steps + [(:roll(50), 0)] {
      restart(edit twin, time(saved_at), time(saved_at))
      expect take_step(edit twin, step) == take_step(edit counts, step)
    }
  })
}
