// Checks on the real clock that an attempt ends at its timeout. A test's clock stands still while
// an action computes, so no test could.

import roller { Detection, Pending, Report, Roller, Site, Upload }
import tasks

const eight_am = Moment.epoch() + 8h
const site = Site { origin: Moment.epoch(), detectors: ["north"], gap_threshold: 90s }

shared port Agency = Received { store, numbers }
type Received { stored: List<Int> = [] }

fn Received.store(edit self, report: Report) { @stored.push(report.number) }
fn Received.numbers(self) -> List<Int> { @stored }

data Unmet { rule: Text }

fn check(rule: Str, holds: Bool) {
  if not holds { fail Unmet { rule } }
}

fn compute_for_ever() {
  var x = 1
  while x != 0 { x = (x * 7) % 1_000_003 }
}

// In this folder, an action can't call Clock.monotonic, since `Uploader.retry` has claims about it.
fn compute_for(time: Duration) {
  started = Clock.now()
  while Clock.now() - started < time {}
}

fn waiting(counts: Roller) -> List<Text> {
  counts.pending().map(pending => "{pending.upload} {pending.report.number}")
}

fn check_stuck_action() {
  with Agency = Received {} {
    roller.run(() => {
      stuck = Upload { name: "stuck", send: _ => compute_for_ever(), timeout: 1s }
      good = Upload { name: "good", send: report => Agency.store(report) }
      var counts = Roller.new(site, eight_am, [stuck, good])
      started = Clock.monotonic()
      failures = counts.roll(eight_am + 30m).failures
      check("two stuck attempts end in 5s", Clock.monotonic() - started < 5s)
      check("both fail", failures.map(failure => failure.upload) == ["stuck", "stuck"])
      check("both wait", waiting(counts) == ["stuck 32", "stuck 33"])
      check("the next action gets both", Agency.numbers() == [32, 33])
    })
  }
}

fn check_wait_and_loop() {
  roller.run(() => {
    late = Upload {
      name: "late",
      send: _ => {
        _ = tasks.sleep(2.5s)
        compute_for_ever()
      },
      timeout: 3s,
    }

    var counts = Roller.new(site, eight_am, [late])
    started = Clock.monotonic()
    failures = counts.roll(eight_am + 15m).failures
    check("a wait and a loop share one timeout", Clock.monotonic() - started < 4s)
    check("it fails and waits", failures.size == 1 and waiting(counts) == ["late 32"])
  })
}

fn check_busy_action() {
  roller.run(() => {
    busy = Upload { name: "busy", send: _ => compute_for(1s), timeout: 3s }
    var counts = Roller.new(site, eight_am, [busy])
    failures = counts.roll(eight_am + 15m).failures
    check("work that ends in time is delivered", failures.is_empty() and waiting(counts) == [])
  })
}

// The ways in which an action can outlast a timeout of 100ms.
type Overrun =
  | waits
  | loops
  | waits_and_loops
  | loops_after_its_wait_ends
  | loops_and_yields
  | loops_in_tasks
  | loops_in_isolation
  | loops_under_its_own_limit
  | returns_just_late

fn overrun(way: Overrun) {
  match way {
    :waits => { _ = tasks.sleep(1h) }
    :loops => compute_for_ever()
    :waits_and_loops => if tasks.sleep(80ms) is :woke { compute_for_ever() }
    :loops_after_its_wait_ends => if tasks.sleep(1h) is not :woke { compute_for_ever() }
    :loops_and_yields => {
      while tasks.yield_now() { compute_for(5ms) }
      compute_for_ever()
    }
    :loops_in_tasks => tasks.each_index(8, _ => compute_for_ever())
    :loops_in_isolation => tasks.isolated(() => compute_for_ever()) catch tasks.StopReport(_) {}
    :loops_under_its_own_limit => tasks.limit_waits(1h, () => compute_for_ever())
    :returns_just_late => compute_for(120ms)
  }
}

// However an attempt overruns, first or retried, it's a timeout that costs nothing but that time.
fn check_overrun(way: Overrun) {
  with Agency = Received {} {
    roller.run(() => {
      slow = Upload { name: "slow", send: _ => overrun(way), timeout: 100ms }
      good = Upload { name: "good", send: report => Agency.store(report) }
      var counts = Roller.new(site, eight_am, [slow, good]), closed = List<Report>()
      for minute in 0..30 {
        at = eight_am + 1m * minute
        counts.heartbeat("north", at)
        counts.detect(Detection { detector: "north", lane: 1, class: "car", at })
      }

      // These make a first attempt, a retry, and one of each.
      for (minute, attempts) in [(15, 1), (16, 1), (30, 2)] {
        started = Clock.monotonic()
        rollover = counts.roll(eight_am + 1m * minute)
        check("{way} ends within a second", Clock.monotonic() - started < 1.1s * attempts)
        check(
          "{way} is a timeout",
          rollover.failures.map(failure => "{failure.upload}: {failure.error}")
            == List<Text>.filled(attempts, "slow: the upload timed out or was canceled"),
        )

        closed.append(rollover.closed)
      }

      check(
        "{way} loses no count",
        closed.count(report => report.outcome is :complete(tally) and tally.total == 15) == 2,
      )

      check(
        "{way} loses no report",
        counts.pending() == closed.reversed().map(report => Pending { upload: "slow", report }),
      )

      check("{way} holds back no other action", Agency.numbers() == [32, 33])
    })
  }
}

fn main() {
  for way in Overrun.all { check_overrun(way) }
  check_stuck_action()
  check_wait_and_loop()
  check_busy_action()
}
