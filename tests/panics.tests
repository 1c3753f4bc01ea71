// Checks that a panic in an upload action is a failed attempt, and nothing worse.

import roller { Pending, Report, Roller, Rollover, Upload }
import sim
import ./agency { Agency, FakeAgency, stored }
import ./helpers { beat_every_minute, car, site, time }

with Agency = FakeAgency { down: ["city"] }

// It panics whenever the agency refuses a report.
fn panicky(name: Str) -> Upload {
  Upload { name, send: report => if not Agency.store(name, report) { panic("it was refused") } }
}

fn deliveries() -> List<(Text, Report)> {
  stored().map(attempt => (attempt.upload, attempt.report))
}

// Hands over half an hour of heartbeats, and a car for each of its two intervals.
fn receive(edit counts: Roller) {
  beat_every_minute(edit counts, 0, 30)
  for minute in [5, 15] { counts.detect(car(time(minute))) }
}

// Returns the one interval that closed, which has to be complete with one car.
fn only_report(rollover: Rollover, start: Moment) -> Report {
  [report] = rollover.closed else panic("one interval should have closed")
  expect report.start == start and report.outcome is :complete(tally) and tally.total == 1
  report
}

fn expect_city_panicked(rollover: Rollover, reports: [Report]) {
  expect rollover.failures.map(failure => failure.interval) == reports.map(report => report.number)
  for failure in rollover.failures {
    expect failure.upload == "city" and "{failure.error}" == "the upload action panicked"

    // The action may have sent the report before it panicked.
    expect not failure.error.had_no_effect()
  }
}

test "a panic is a failed attempt that's retried, and touches no count or other action" {
  sim.allow_panics(1)
  roller.run(() => {
    var counts = Roller.new(site, time(0), [panicky("city"), panicky("state")])
    receive(edit counts)
    rollover = counts.roll(time(15))
    first = only_report(rollover, time(0))
    expect_city_panicked(rollover, [first])
    expect deliveries() == [("state", first)]
    expect counts.pending() == [Pending { upload: "city", report: first }]

    Agency.down = []
    expect counts.roll(time(16)).failures.is_empty() and counts.pending().is_empty()
    expect deliveries() == [("state", first), ("city", first)]

    second = only_report(counts.roll(time(30)), time(15))
    expect deliveries()[2..] == [("city", second), ("state", second)]
  })
}

test "an action that always panics keeps all of its reports" {
  sim.allow_panics(4)
  roller.run(() => {
    var counts = Roller.new(site, time(0), [panicky("city"), panicky("state")])
    receive(edit counts)
    rollover = counts.roll(time(15))
    first = only_report(rollover, time(0))
    expect_city_panicked(rollover, [first])
    expect_city_panicked(counts.roll(time(16)), [first])

    later = counts.roll(time(30))
    second = only_report(later, time(15))
    expect_city_panicked(later, [second, first])
    expect counts.pending() == [second, first].map(report => Pending { upload: "city", report })
    expect deliveries() == [("state", first), ("state", second)]
  })
}
