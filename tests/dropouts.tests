// Checks which intervals are dropouts, at a site with two detectors.

import roller { Roller, Site }
import ./helpers { beat_every_minute, car, close, one_detector, site, steady, time }

test "an interval that was joined late is a dropout, even within the threshold" {
  roller.run(() => {
    var counts = Roller.new(Site { ..site, gap_threshold: 10m }, time(9), [])
    steady(edit counts, 9, 30)
    expect close(edit counts, 30)
      == ["8:00 dropout of north and south with 6", "8:15 complete with 15"]
  })
}

test "a start is late by a microsecond, whatever heartbeats are stamped before it" {
  (late_by, outcome) =
    each((1us, "8:00 dropout of north and south with 1"), (0us, "8:00 complete with 1"))
  roller.run(() => {
    var counts = Roller.new(site, time(0) + late_by, [])
    beat_every_minute(edit counts, 0, 15)
    counts.detect(car(time(0)))
    expect close(edit counts, 15) == [outcome]
  })
}

test "a late start names every detector in the site's order, even if just one was silent" {
  roller.run(() => {
    var counts = Roller.new(Site { ..site, detectors: ["south", "west", "north"] }, time(1), [])
    beat_every_minute(edit counts, 1, 30, ["north", "south"])
    expect close(edit counts, 30)
      == ["8:00 dropout of south and west and north with 0", "8:15 dropout of west with 0"]
  })
}

test "with a threshold just under 15m, heartbeats at an interval's two ends aren't enough" {
  roller.run(() => {
    var counts = Roller.new(Site { ..site, gap_threshold: 14m + 59s }, time(0), [])
    for minute in [0, 15] { beat_every_minute(edit counts, minute, minute) }

    expect close(edit counts, 15) == ["8:00 dropout of north and south with 0"]
  })
}

test "a silence that's within the threshold at a rollover flags only the later interval" {
  roller.run(() => {
    var counts = Roller.new(Site { ..site, gap_threshold: 10m }, time(0), [])
    beat_every_minute(edit counts, 0, 30, ["south"])
    for minute in [0, 5, 16, 25, 30] { counts.heartbeat("north", time(minute)) }
    expect close(edit counts, 30) == ["8:00 complete with 0", "8:15 dropout of north with 0"]
  })
}

test "after a late start, silence is measured from the first interval's start until a heartbeat" {
  (is_heard_early, second) =
    each((false, "8:15 dropout of north with 0"), (true, "8:15 complete with 0"))
  roller.run(() => {
    var counts = Roller.new(one_detector, time(14) + 50s, [])
    if is_heard_early { counts.heartbeat("north", time(14) + 55s) }
    for minute in 15..30 { counts.heartbeat("north", time(minute) + 20s) }
    expect close(edit counts, 30) == ["8:00 dropout of north with 0", second]
  })
}
