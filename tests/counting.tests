// Checks which messages are accepted, and how they're counted.

import roller { Bin, Detection, Refusal, Report, Roller, Site, Tally }

const noon = Moment.epoch() + 12h

// One heartbeat in the middle of an interval is enough to make it complete.
const site = Site { origin: Moment.epoch(), detectors: ["north"], gap_threshold: 10m }

fn complete(closed: [Report]) -> Tally {
  [report] = closed else panic("one interval should have closed")
  :complete(tally) = report.outcome else panic("the detector was never silent")
  tally
}

test "any number is a lane, and any text is a class" {
  lane = each(Int.min_value(), -1, 0, 1, 3, 12, Int.max_value())
  class = each("", "car", " Car ", "vélo")
  roller.run(() => {
    var counts = Roller.new(site, noon, [])
    counts.heartbeat("north", noon + 8m)
    counts.detect(Detection { detector: "north", lane, class, at: noon })
    tally = complete(counts.roll(noon + 15m).closed)
    expect tally.counts == Map.of_pairs([(Bin { lane, class }, 1)]) and tally.total == 1
  })
}

test "a refused message says why, and isn't counted" {
  roller.run(() => {
    var counts = Roller.new(site, noon, [])
    car = Detection { detector: "north", lane: 1, class: "car", at: noon }
    expect counts.detect(Detection { ..car, detector: "North" }) fails :unknown_detector
    expect counts.detect(Detection { ..car, at: noon - 1us }) fails :too_late
    expect counts.heartbeat("North", noon + 8m) fails :unknown_detector
    expect counts.roll(noon + 15m).closed is [report]
      and report.outcome is :dropout(dropout)
      and dropout.partial.total == 0
  })
}

test "a heartbeat's time is kept to the microsecond" {
  late_by = each(0us, 1us)
  roller.run(() => {
    var counts = Roller.new(site, noon, [])
    counts.heartbeat("north", noon + 10m + late_by)
    expect counts.roll(noon + 15m).closed is [report]
      and (report.outcome is :dropout(_)) == (late_by > 0us)
  })
}

test "a silence that began before the first interval is measured from its last heartbeat" {
  roller.run(() => {
    var counts = Roller.new(site, noon, [])
    for at in [noon - 9m, noon + 9m] { counts.heartbeat("north", at) }
    expect counts.roll(noon + 15m).closed is [report] and report.outcome is :dropout(_)
  })
}

test "counting starts with the interval that the time belongs to" {
  (now, start) = each((noon - 1us, noon - 15m), (noon, noon), (noon + 15m - 1us, noon))
  roller.run(() => {
    var counts = Roller.new(site, now, [])
    expect counts.roll(start + 15m).closed is [report] and report.start == start
  })
}

expect roller.interval_length == 15m

test "a refused message's reason is in words" {
  expect "{Refusal.unknown_detector}" == "the site has no detector with that name"
  expect "{Refusal.too_late}" == "the detection is from before the oldest open interval"
}
