// Checks that working through a backlog of retries doesn't hold back new intervals.

import error
import roller { Roller, Site, Upload }
import tasks
import ./agency { Agency, FakeAgency, stored }

const midnight = Moment.epoch()
const site = Site { origin: midnight, detectors: ["north"], gap_threshold: 1m }

with Agency = FakeAgency { down: ["city", "state", "county"] }

// It fails at once while the agency is down, and otherwise takes this long.
fn slow_upload(name: Str, latency: Duration) -> Upload {
  Upload {
    name,
    send: report => {
      if not Agency.store(name, report) { fail error.unavailable() }
      _ = tasks.sleep(latency)
    },
  }
}

test "a round of slow retries gives way to an interval that has come due" {
  roller.run(() => {
    var counts = Roller.new(site, midnight, [slow_upload("city", 25s)])
    _ = counts.roll(midnight + 3h)
    Agency.down = []

    started = Clock.monotonic()
    _ = counts.roll(midnight + 3h + 14m)
    expect Clock.monotonic() - started == 75s and counts.pending().size == 9
  })
}

type Latency = Int where 1 <= it <= 29
type Latencies = List<Latency> where 1 <= it.size <= 3
type Backlog = Int where 0 <= it <= 24
type Lead = Int where 1 <= it <= 600

// The agency comes back `lead` seconds before a rollover, and the program rolls every second.
test "whatever the backlog, a new interval waits for at most one retry of each action" (
  latencies: Latencies,
  backlog: Backlog,
  lead: Lead,
) {
  due = Clock.now() + 1m + 1s * lead
  origin = due - 15m * (backlog + 1)
  roller.run(() => {
    names = Agency.down
    uploads = List.filled_by(latencies.size, at => slow_upload(names[at], 1s * latencies[at]))
    var counts = Roller.new(Site { ..site, origin }, origin, uploads)
    expect counts.roll(Clock.now()).closed.size == backlog
    _ = tasks.sleep(1m)

    Agency.down = []
    while counts.roll(Clock.now()).closed.is_empty() { _ = tasks.sleep(1s) }
  })

  first = stored().first_where(attempt => attempt.report.number == backlog)
    else panic("the new interval was uploaded")

  expect first.at - due <= 1s + 1s * latencies.sum()
}

test "retries go on through the grace period, and allow for the time that new intervals took" {
  roller.run(() => {
    var counts = Roller.new(Site { ..site, grace: 1m }, midnight, [slow_upload("city", 20s)])
    _ = counts.roll(midnight + 3h + 1m)
    Agency.down = []

    // Interval 13 is due in two minutes.
    _ = counts.roll(midnight + 3h + 29m)
    expect stored().map(attempt => attempt.report.number) == [12, 0, 1, 2, 3, 4]
  })
}

test "each action still gets one retry when the next interval has come due" {
  roller.run(() => {
    var counts = Roller.new(site, midnight, [slow_upload("city", 25s), slow_upload("state", 25s)])
    _ = counts.roll(midnight + 3h)
    Agency.down = []
    _ = counts.roll(midnight + 3h + 15m - 1s)
    expect stored().map(attempt => attempt.upload) == ["city", "state"]
  })
}
