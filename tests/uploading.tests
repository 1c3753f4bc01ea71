import error
import roller { Detection, Pending, Roller, Site, Upload }
import sim
import tasks
import ./agency { Agency, FakeAgency, attempted, numbered, stored, upload, waiting }

const midnight = Moment.epoch()
const site = Site { origin: midnight, detectors: ["north"], gap_threshold: 1m }

with Agency = FakeAgency { down: ["down"] }

test "each action gets each closed interval once, in order" {
  roller.run(() => {
    var counts = Roller.new(site, midnight, [upload("city"), upload("state")])
    expect counts.roll(midnight + 14m).closed.is_empty()
    expect counts.roll(midnight + 31m).closed.map(report => report.number) == [0, 1]
    expect counts.roll(midnight + 31m).closed.is_empty()
  })

  expect numbered(stored()) == [("city", 0), ("state", 0), ("city", 1), ("state", 1)]
}

test "a failed upload is reported, and retried after its delay until it succeeds" {
  roller.run(() => {
    var counts = Roller.new(site, midnight, [upload("city")])
    Agency.rejected = [0]
    failures = counts.roll(midnight + 15m).failures
    expect failures is [failure] and failure.upload == "city" and failure.interval == 0
    expect counts.roll(midnight + 16m - 1us).failures.is_empty()
    expect counts.roll(midnight + 16m).failures.size == 1

    Agency.rejected = []
    _ = counts.roll(midnight + 17m - 1us)
    expect waiting(counts) == [0]
    for time in [17m, 18m, 19m] { _ = counts.roll(midnight + time) }
    expect waiting(counts) == [] and attempted() == [0, 0, 0]
  })
}

test "a new interval goes ahead of a retry" {
  roller.run(() => {
    var counts = Roller.new(site, midnight, [upload("city")])
    Agency.rejected = [0]
    for time in [15m, 30m] { _ = counts.roll(midnight + time) }
    expect attempted() == [0, 1, 0] and numbered(stored()) == [("city", 1)]
  })
}

test "an action that's down doesn't hold back or repeat another" {
  roller.run(() => {
    var counts = Roller.new(site, midnight, [upload("down"), upload("state")])
    for time in [15m, 20m, 30m] { _ = counts.roll(midnight + time) }
    expect numbered(stored()) == [("state", 0), ("state", 1)]
    expect counts.pending().map(pending => pending.upload) == ["down", "down"]
  })
}

test "a report that's always rejected doesn't block the other retries" {
  roller.run(() => {
    var counts = Roller.new(site, midnight, [upload("city")])
    Agency.rejected = [0, 1, 2]
    _ = counts.roll(midnight + 45m)
    Agency.rejected = [0]
    for time in [46m, 47m] { _ = counts.roll(midnight + time) }
    expect numbered(stored()) == [("city", 1), ("city", 2)] and waiting(counts) == [0]
  })
}

test "new failures don't put off a retry" {
  roller.run(() => {
    var counts = Roller.new(site, midnight, [upload("city")])
    Agency.rejected = [0]
    _ = counts.roll(midnight + 15m)
    Agency.rejected = [1]
    _ = counts.roll(midnight + 30m)
    expect numbered(stored()) == [("city", 0)]
  })
}

test "a day's backlog costs one attempt while the receiver is down, and then drains in batches" {
  roller.run(() => {
    var counts = Roller.new(site, midnight, [upload("city")])
    Agency.rejected = List.filled_by(96, number => number)
    _ = counts.roll(midnight + 24h)
    _ = counts.roll(midnight + 24h + 1m)
    expect attempted().size == 97

    Agency.rejected = []
    for remaining in [86, 76, 66, 56, 46, 36, 26, 16, 6, 0] {
      _ = counts.roll(midnight + 24h + 2m)
      expect counts.pending().size == remaining
    }
  })
}

test "an action that hangs is cut off, and counts as failed even if it then returns" {
  started = Clock.monotonic()
  roller.run(() => {
    hung = Upload { name: "hung", send: _ => { _ = tasks.sleep(24h) }, timeout: 5s }
    var counts = Roller.new(site, midnight, [hung, upload("state")])
    expect counts.roll(midnight + 15m).failures is [failure] and failure.error.status == 504
    expect waiting(counts) == [0] and numbered(stored()) == [("state", 0)]
  })

  expect Clock.monotonic() - started == 5s
}

test "by default, an action has thirty seconds" {
  started = Clock.monotonic()
  roller.run(() => {
    slow = Upload { name: "slow", send: _ => { _ = tasks.sleep(30s - 1ms) } }
    hung = Upload { name: "hung", send: _ => { _ = tasks.sleep(24h) } }
    var counts = Roller.new(site, midnight, [slow, hung])
    expect counts.roll(midnight + 15m).failures is [failure] and failure.upload == "hung"
  })

  expect Clock.monotonic() - started == 60s - 1ms
}

test "a retry has the same time limit as a first attempt" {
  roller.run(() => {
    hung = Upload { name: "hung", send: _ => { _ = tasks.sleep(24h) }, timeout: 5m }
    var counts = Roller.new(site, midnight, [hung])
    for time in [15m, 25m] {
      started = Clock.monotonic()
      expect counts.roll(midnight + time).failures.size == 1 and waiting(counts) == [0]
      expect Clock.monotonic() - started == 5m
    }
  })
}

test "whatever an action fails with is passed on, and the report is kept" {
  status: u16 = each(400, 401, 404, 409, 429, 500, 503)
  roller.run(() => {
    refused = Upload { name: "refused", send: _ => fail error.new(status, "no") }
    var counts = Roller.new(site, midnight, [refused])
    for time in [15m, 16m] {
      expect counts.roll(midnight + time).failures is [failure] and failure.error.status == status
      expect waiting(counts) == [0]
    }
  })
}

test "an Upload panics where it's made if a setting isn't positive" {
  sim.allow_panics(1)
  (timeout, retry_delay, retries_per_roll) = each((0s, 1m, 1), (1s, 0s, 1), (1s, 1m, 0))
  expect tasks.isolated(() => roller.run(() => {
    _ = Upload { name: "idle", send: _ => {}, timeout, retry_delay, retries_per_roll }
  })) fails tasks.StopReport { reason: :panic, .. }
}

test "a roll that's canceled keeps what it couldn't send" {
  roller.run(() => {
    slow = Upload { name: "slow", send: _ => { _ = tasks.sleep(2s) } }
    var counts = Roller.new(site, midnight, [slow])
    _ = tasks.within(3s, () => counts.roll(midnight + 45m))
    expect waiting(counts) == [1, 2]
    _ = counts.roll(midnight + 46m)
    expect waiting(counts) == []
  })
}

test "an action's own delay and batch size are used after each failure" {
  roller.run(() => {
    patient = Upload { ..upload("city"), retry_delay: 5m, retries_per_roll: 2 }
    var counts = Roller.new(site, midnight, [patient])
    Agency.rejected = [0, 1, 2]
    for time in [45m, 50m - 1us, 50m] { _ = counts.roll(midnight + time) }
    expect attempted() == [0, 1, 2, 0]

    Agency.rejected = []
    for time in [55m - 1us, 55m] { _ = counts.roll(midnight + time) }
    expect numbered(stored()) == [("city", 1), ("city", 2)] and waiting(counts) == [0]
  })
}

test "an action whose retry fails doesn't hold back the retries of the others" {
  names = each(["down", "city", "state"], ["city", "down", "state"], ["city", "state", "down"])
  roller.run(() => {
    var counts = Roller.new(site, midnight, names.map(name => upload(name)))
    Agency.rejected = [0]
    expect counts.roll(midnight + 15m).failures.size == 3

    Agency.rejected = []
    expect counts.roll(midnight + 16m).failures is [failure] and failure.upload == "down"
    expect numbered(stored()) == [("city", 0), ("state", 0)]
  })
}

test "pending lists the reports of every action, just as they closed" {
  roller.run(() => {
    var counts = Roller.new(site, midnight, [upload("city"), upload("down"), upload("state")])
    counts.detect(Detection { detector: "north", lane: 3, class: "bus", at: midnight + 20m })
    Agency.rejected = [1]
    [first, second] = counts.roll(midnight + 30m).closed else panic("two intervals are due")
    expect counts.pending() == [
      Pending { upload: "city", report: second },
      Pending { upload: "down", report: first },
      Pending { upload: "down", report: second },
      Pending { upload: "state", report: second },
    ]
  })
}
