// Checks on the real clock that an attempt ends at its timeout. A test's clock stands still while
// an action computes, so no test could.

import roller { Report, Roller, Site, Upload }
import tasks

const eight_am = Moment.epoch() + 8h
const site = Site { origin: Moment.epoch(), detectors: ["north"], gap_threshold: 90s }

shared port Agency = Received { store, numbers }
type Received { stored: List<Int> = [] }

fn Received.store(edit self, report: Report) { @stored.push(report.number) }
fn Received.numbers(self) -> List<Int> { @stored }

data Unmet { rule: Text }

fn check(rule: Str, holds: Bool) {
  if not holds { fail Unmet { rule } }
}

fn compute_for_ever() {
  var x = 1
  while x != 0 { x = (x * 7) % 1_000_003 }
}

// In this folder, an action can't call Clock.monotonic, since `Uploader.retry` has claims about it.
fn compute_for(time: Duration) {
  started = Clock.now()
  while Clock.now() - started < time {}
}

fn waiting(counts: Roller) -> List<Text> {
  counts.pending().map(pending => "{pending.upload} {pending.report.number}")
}

fn check_stuck_action() {
  with Agency = Received {} {
    roller.run(() => {
      stuck = Upload { name: "stuck", send: _ => compute_for_ever(), timeout: 1s }
      good = Upload { name: "good", send: report => Agency.store(report) }
      var counts = Roller.new(site, eight_am, [stuck, good])
      started = Clock.monotonic()
      failures = counts.roll(eight_am + 30m).failures
      check("two stuck attempts end in 5s", Clock.monotonic() - started < 5s)
      check("both fail", failures.map(failure => failure.upload) == ["stuck", "stuck"])
      check("both wait", waiting(counts) == ["stuck 32", "stuck 33"])
      check("the next action gets both", Agency.numbers() == [32, 33])
    })
  }
}

fn check_wait_and_loop() {
  roller.run(() => {
    late = Upload {
      name: "late",
      send: _ => {
        _ = tasks.sleep(2.5s)
        compute_for_ever()
      },
      timeout: 3s,
    }

    var counts = Roller.new(site, eight_am, [late])
    started = Clock.monotonic()
    failures = counts.roll(eight_am + 15m).failures
    check("a wait and a loop share one timeout", Clock.monotonic() - started < 4s)
    check("it fails and waits", failures.size == 1 and waiting(counts) == ["late 32"])
  })
}

fn check_busy_action() {
  roller.run(() => {
    busy = Upload { name: "busy", send: _ => compute_for(1s), timeout: 3s }
    var counts = Roller.new(site, eight_am, [busy])
    failures = counts.roll(eight_am + 15m).failures
    check("work that ends in time is delivered", failures.is_empty() and waiting(counts) == [])
  })
}

fn main() {
  check_stuck_action()
  check_wait_and_loop()
  check_busy_action()
}
