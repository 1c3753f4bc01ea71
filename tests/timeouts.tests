// Checks attempts that time out or are canceled. test/time_limits.stet has those that need the real
// clock.

import roller { Roller, Site, Upload }
import tasks
import ./agency { Agency, FakeAgency, numbered, stored, upload, waiting }

const midnight = Moment.epoch()
const site = Site { origin: midnight, detectors: ["north"], gap_threshold: 1m }

with Agency = FakeAgency {}

test "an action that hangs is cut off, and counts as failed even if it then returns" {
  started = Clock.monotonic()
  roller.run(() => {
    hung = Upload { name: "hung", send: _ => { _ = tasks.sleep(24h) }, timeout: 5s }
    var counts = Roller.new(site, midnight, [hung, upload("state")])
    expect counts.roll(midnight + 15m).failures is [failure] and failure.error.status == 504
    expect waiting(counts) == [0] and numbered(stored()) == [("state", 0)]
  })

  expect Clock.monotonic() - started == 5s
}

test "by default, an action has thirty seconds" {
  started = Clock.monotonic()
  roller.run(() => {
    slow = Upload { name: "slow", send: _ => { _ = tasks.sleep(30s - 1ms) } }
    hung = Upload { name: "hung", send: _ => { _ = tasks.sleep(24h) } }
    var counts = Roller.new(site, midnight, [slow, hung])
    expect counts.roll(midnight + 15m).failures is [failure] and failure.upload == "hung"
  })

  expect Clock.monotonic() - started == 60s - 1ms
}

test "a retry has the same time limit as a first attempt" {
  roller.run(() => {
    hung = Upload { name: "hung", send: _ => { _ = tasks.sleep(24h) }, timeout: 5m }
    var counts = Roller.new(site, midnight, [hung])
    for time in [15m, 25m] {
      started = Clock.monotonic()
      expect counts.roll(midnight + time).failures.size == 1 and waiting(counts) == [0]
      expect Clock.monotonic() - started == 5m
    }
  })
}

test "a roll that's canceled keeps what it couldn't send" {
  roller.run(() => {
    slow = Upload { name: "slow", send: _ => { _ = tasks.sleep(2s) } }
    var counts = Roller.new(site, midnight, [slow])
    _ = tasks.within(3s, () => counts.roll(midnight + 45m))
    expect waiting(counts) == [1, 2]
    _ = counts.roll(midnight + 46m)
    expect waiting(counts) == []
  })
}
