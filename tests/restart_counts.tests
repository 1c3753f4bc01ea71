// Checks what a Roller's counts and dropouts are after a save and a resume.

import roller { Roller, Site }
import ./helpers {
  beat_every_minute, car, close, one_detector, restart, site, steady, time, working,
}

test "a short reboot keeps the counts, and makes its interval a dropout" {
  (down, first) =
    each((40s, "8:00 dropout of north and south with 15"), (0s, "8:00 complete with 15"))

  roller.run(() => {
    var counts = Roller.new(site, time(0), working())
    steady(edit counts, 0, 7)
    restart(edit counts, time(7) + 10s, time(7) + 10s + down)
    steady(edit counts, 8, 30)
    expect close(edit counts, 30) == [first, "8:15 complete with 15"]
  })
}

test "a long stop skips no interval, and a silence across it is measured from the last heartbeat" {
  (heard_at_nine, last) = each(
    (site.detectors[..], "9:00 complete with 15"),
    (site.detectors[1..], "9:00 dropout of north with 15"),
  )

  roller.run(() => {
    var counts = Roller.new(site, time(0), working())
    steady(edit counts, 0, 15)
    restart(edit counts, time(15), time(60))
    steady(edit counts, 60, 60, heard_at_nine)
    steady(edit counts, 61, 75)
    expect close(edit counts, 75) == [
      "8:00 complete with 15",
      "8:15 dropout of north and south with 1",
      "8:30 dropout of north and south with 0",
      "8:45 dropout of north and south with 0",
      last,
    ]
  })
}

test "time down in an interval's grace period makes it a dropout, and after that it doesn't" {
  (saved_at, report) =
    each((time(16), "8:00 dropout of north and south with 16"), (time(17), "8:00 complete with 16"))

  patient = Site { ..site, grace: 2m }
  roller.run(() => {
    var counts = Roller.new(patient, time(0), working())
    steady(edit counts, 0, 16)
    restart(edit counts, saved_at, saved_at + 30s, patient)
    counts.detect(car(time(14)))
    expect close(edit counts, 18) == [report]
  })
}

test "time down and a late start are remembered through another restart" {
  is_late = each(false, true)
  roller.run(() => {
    var counts = Roller.new(site, if is_late { time(0) + 1s } else { time(0) }, working())
    steady(edit counts, 0, 5)
    if not is_late { restart(edit counts, time(5) + 10s, time(5) + 20s) }
    steady(edit counts, 6, 20)
    restart(edit counts, time(20), time(20))
    steady(edit counts, 21, 30)
    expect close(edit counts, 30)
      == ["8:00 dropout of north and south with 15", "8:15 complete with 15"]
  })
}

test "a silence from before the save is still flagged, and a future car still counted" {
  roller.run(() => {
    var counts = Roller.new(site, time(0), working())
    steady(edit counts, 0, 2)
    steady(edit counts, 3, 5, ["south"])
    steady(edit counts, 6, 10)
    counts.detect(car(time(20)))
    restart(edit counts, time(10), time(10))
    steady(edit counts, 11, 30)
    expect close(edit counts, 30) == ["8:00 dropout of north with 15", "8:15 complete with 16"]
  })
}

test "a save whose time is before an earlier roll reopens nothing, and spoils no later interval" {
  roller.run(() => {
    var counts = Roller.new(one_detector, time(0), [])
    beat_every_minute(edit counts, 0, 45, ["north"])
    _ = counts.roll(time(30))
    restart(edit counts, time(10), time(20), one_detector)
    expect close(edit counts, 45) == ["8:30 complete with 0"]
  })
}
