// Checks which intervals are dropouts, at a site with two detectors.

import roller { Detection, Report, Roller, Site }

const eight_am = Moment.epoch() + 8h
const site = Site { origin: Moment.epoch(), detectors: ["north", "south"], gap_threshold: 90s }

fn time(minute: Int) -> Moment { eight_am + 1m * minute }
fn car(at: Moment) -> Detection { Detection { detector: "north", lane: 1, class: "car", at } }

fn beat_every_minute(edit counts: Roller, detectors: [Text], first: Int, last: Int) {
  for minute in first..=last {
    for detector in detectors { counts.heartbeat(detector, time(minute)) }
  }
}

// Rolls, and describes the intervals that closed.
fn close(edit counts: Roller, minute: Int) -> List<Text> {
  counts.roll(time(minute)).closed.map(report => match report.outcome {
    :complete(tally) => "complete with {tally.total}"
    :dropout(dropout) => {
      "dropout of {dropout.silent_detectors.join(" and ")} with {dropout.partial.total}"
    }
  })
}

test "an interval that was joined late is a dropout, even within the threshold" {
  roller.run(() => {
    var counts = Roller.new(Site { ..site, gap_threshold: 10m }, time(9), [])
    beat_every_minute(edit counts, site.detectors, 9, 30)
    for minute in 9..30 { counts.detect(car(time(minute))) }
    expect close(edit counts, 30) == ["dropout of north and south with 6", "complete with 15"]
  })
}

test "a start is late by a microsecond, whatever heartbeats are stamped before it" {
  (late_by, outcome) = each((1us, "dropout of north and south with 1"), (0us, "complete with 1"))
  roller.run(() => {
    var counts = Roller.new(site, eight_am + late_by, [])
    beat_every_minute(edit counts, site.detectors, 0, 15)
    counts.detect(car(eight_am))
    expect close(edit counts, 15) == [outcome]
  })
}

test "a late start names every detector in the site's order, even if just one was silent" {
  roller.run(() => {
    var counts = Roller.new(Site { ..site, detectors: ["south", "west", "north"] }, time(1), [])
    beat_every_minute(edit counts, ["north", "south"], 1, 30)
    expect close(edit counts, 30)
      == ["dropout of south and west and north with 0", "dropout of west with 0"]
  })
}

test "a threshold is refused if it would let a detector be dead for a whole interval" {
  lax = Site { ..site, gap_threshold: each(15m, 20m) }
  expect roller.run(() => { _ = Roller.new(lax, eight_am, []) }) fails :threshold_too_long
}

test "just under that threshold, heartbeats at an interval's two ends aren't enough" {
  roller.run(() => {
    var counts = Roller.new(Site { ..site, gap_threshold: 14m + 59s }, eight_am, [])
    for minute in [0, 15] {
      beat_every_minute(edit counts, site.detectors, minute, minute)
    }

    expect close(edit counts, 15) == ["dropout of north and south with 0"]
  })
}

test "a silence that's within the threshold at a rollover flags only the later interval" {
  roller.run(() => {
    var counts = Roller.new(Site { ..site, gap_threshold: 10m }, eight_am, [])
    beat_every_minute(edit counts, ["south"], 0, 30)
    for minute in [0, 5, 16, 25, 30] { counts.heartbeat("north", time(minute)) }
    expect close(edit counts, 30) == ["complete with 0", "dropout of north with 0"]
  })
}
