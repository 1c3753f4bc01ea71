// Checks when failed uploads are retried, and in what order.

import roller { Roller, Site, Upload }
import ./agency { Agency, FakeAgency, attempted, numbered, starts, stored, upload, waiting }
import ./helpers { one_detector, time }

const midnight = Moment.epoch()
const site = Site { origin: midnight, detectors: ["north"], gap_threshold: 1m }

with Agency = FakeAgency { down: ["down"] }

test "a failed upload is reported, and retried after its delay until it succeeds" {
  roller.run(() => {
    var counts = Roller.new(site, midnight, [upload("city")])
    Agency.rejected = [0]
    failures = counts.roll(midnight + 15m).failures
    expect failures is [failure] and failure.upload == "city" and failure.interval == 0
    expect counts.roll(midnight + 16m - 1us).failures.is_empty()
    expect counts.roll(midnight + 16m).failures.size == 1

    Agency.rejected = []
    _ = counts.roll(midnight + 17m - 1us)
    expect waiting(counts) == [0]
    for time in [17m, 18m, 19m] { _ = counts.roll(midnight + time) }
    expect waiting(counts) == [] and attempted() == [0, 0, 0]
  })
}

test "a new interval goes ahead of a retry" {
  roller.run(() => {
    var counts = Roller.new(site, midnight, [upload("city")])
    Agency.rejected = [0]
    for time in [15m, 30m] { _ = counts.roll(midnight + time) }
    expect attempted() == [0, 1, 0] and numbered(stored()) == [("city", 1)]
  })
}

test "a report that's always rejected doesn't block the other retries" {
  roller.run(() => {
    var counts = Roller.new(site, midnight, [upload("city")])
    Agency.rejected = [0, 1, 2]
    _ = counts.roll(midnight + 45m)
    Agency.rejected = [0]
    for time in [46m, 47m] { _ = counts.roll(midnight + time) }
    expect numbered(stored()) == [("city", 1), ("city", 2)] and waiting(counts) == [0]
  })
}

test "new failures don't put off a retry" {
  roller.run(() => {
    var counts = Roller.new(site, midnight, [upload("city")])
    Agency.rejected = [0]
    _ = counts.roll(midnight + 15m)
    Agency.rejected = [1]
    _ = counts.roll(midnight + 30m)
    expect numbered(stored()) == [("city", 0)]
  })
}

test "a day's backlog costs one attempt while the receiver is down, and then drains in batches" {
  roller.run(() => {
    var counts = Roller.new(site, midnight, [upload("city")])
    Agency.rejected = List.filled_by(96, number => number)
    _ = counts.roll(midnight + 24h)
    _ = counts.roll(midnight + 24h + 1m)
    expect attempted().size == 97

    Agency.rejected = []
    for remaining in [86, 76, 66, 56, 46, 36, 26, 16, 6, 0] {
      _ = counts.roll(midnight + 24h + 2m)
      expect counts.pending().size == remaining
    }
  })
}

test "an action's own delay and batch size are used after each failure" {
  roller.run(() => {
    patient = Upload { ..upload("city"), retry_delay: 5m, retries_per_roll: 2 }
    var counts = Roller.new(site, midnight, [patient])
    Agency.rejected = [0, 1, 2]
    for time in [45m, 50m - 1us, 50m] { _ = counts.roll(midnight + time) }
    expect attempted() == [0, 1, 2, 0]

    Agency.rejected = []
    for time in [55m - 1us, 55m] { _ = counts.roll(midnight + time) }
    expect numbered(stored()) == [("city", 1), ("city", 2)] and waiting(counts) == [0]
  })
}

test "an action whose retry fails doesn't hold back the retries of the others" {
  names = each(["down", "city", "state"], ["city", "down", "state"], ["city", "state", "down"])
  roller.run(() => {
    var counts = Roller.new(site, midnight, names.map(name => upload(name)))
    Agency.rejected = [0]
    expect counts.roll(midnight + 15m).failures.size == 3

    Agency.rejected = []
    expect counts.roll(midnight + 16m).failures is [failure] and failure.upload == "down"
    expect numbered(stored()) == [("city", 0), ("state", 0)]
  })
}

test "a new report that fails while another is waiting may be retried in the same roll" {
  roller.run(() => {
    var counts = Roller.new(one_detector, time(0), [upload("city")])
    Agency.rejected = [32]
    _ = counts.roll(time(15))

    Agency.rejected = [33]
    failures = counts.roll(time(30)).failures
    expect starts(Agency.attempts[1..]) == [time(15), time(0), time(15)]
    expect failures.map(failure => failure.interval) == [33, 33] and waiting(counts) == [33]
  })
}
