// Checks that each action gets each interval, and what becomes of a report that fails.

import error
import roller { Detection, Pending, Roller, Site, Upload }
import ./agency { Agency, FakeAgency, numbered, stored, upload, waiting }

const midnight = Moment.epoch()
const site = Site { origin: midnight, detectors: ["north"], gap_threshold: 1m }

with Agency = FakeAgency { down: ["down"] }

test "each action gets each closed interval once, in order" {
  roller.run(() => {
    var counts = Roller.new(site, midnight, [upload("city"), upload("state")])
    expect counts.roll(midnight + 14m).closed.is_empty()
    expect counts.roll(midnight + 31m).closed.map(report => report.number) == [0, 1]
    expect counts.roll(midnight + 31m).closed.is_empty()
  })

  expect numbered(stored()) == [("city", 0), ("state", 0), ("city", 1), ("state", 1)]
}

test "an action that's down doesn't hold back or repeat another" {
  roller.run(() => {
    var counts = Roller.new(site, midnight, [upload("down"), upload("state")])
    for time in [15m, 20m, 30m] { _ = counts.roll(midnight + time) }
    expect numbered(stored()) == [("state", 0), ("state", 1)]
    expect counts.pending().map(pending => pending.upload) == ["down", "down"]
  })
}

test "whatever an action fails with is passed on, and the report is kept" {
  status: u16 = each(400, 401, 404, 409, 429, 500, 503)
  roller.run(() => {
    refused = Upload { name: "refused", send: _ => fail error.new(status, "no") }
    var counts = Roller.new(site, midnight, [refused])
    for time in [15m, 16m] {
      expect counts.roll(midnight + time).failures is [failure] and failure.error.status == status
      expect waiting(counts) == [0]
    }
  })
}

test "pending lists the reports of every action, just as they closed" {
  roller.run(() => {
    var counts = Roller.new(site, midnight, [upload("city"), upload("down"), upload("state")])
    counts.detect(Detection { detector: "north", lane: 3, class: "bus", at: midnight + 20m })
    Agency.rejected = [1]
    [first, second] = counts.roll(midnight + 30m).closed else panic("two intervals are due")
    expect counts.pending() == [
      Pending { upload: "city", report: second },
      Pending { upload: "down", report: first },
      Pending { upload: "down", report: second },
      Pending { upload: "state", report: second },
    ]
  })
}
