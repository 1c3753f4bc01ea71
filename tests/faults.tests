// Checks uploads under simulated network faults.

import error
import roller { Detection, Report, Roller, Site, Upload }
import sim

const midnight = Moment.epoch()

// Unlike the one in agency.tests, this has a time limit, so a simulation can lose and delay calls.
port Agency {
  store(start: Moment, total: Int) within 5s -> stored | down
}

// `attempts` has what the upload action saw: each interval that it ran for, and whether it worked.
shared port Journal = Attempts { add, all }
type Attempts { attempts: List<(Int, Bool)> = [] }

fn Attempts.add(edit self, interval: Int, is_stored: Bool) { @attempts.push((interval, is_stored)) }
fn Attempts.all(self) -> List<(Int, Bool)> { @attempts }

shared type FlakyAgency { totals: Map<Moment, Int> = Map() }

FlakyAgency is Agency {
  fn store(edit self, start: Moment, total: Int) -> Agency.store {
    if sim.should_fail("store") { return :down }
    @totals[start] = total
    :stored
  }
}

with Agency = FlakyAgency {}, Journal = Attempts {}

fn send(report: Report) {
  :complete(tally) = report.outcome else panic("the detector was never silent")
  is_stored = Agency.store(report.start, tally.total) is :stored
  Journal.add(report.number, is_stored)
  if not is_stored { fail error.unavailable() }
}

test "whatever the network does, each interval is tried on time and succeeds just once" {
  roller.run(() => {
    site = Site { origin: midnight, detectors: ["north"], gap_threshold: 1m }
    var counts = Roller.new(site, midnight, [Upload { name: "agency", send }])

    // An attempt that's killed can't write its journal, so the next test has that fault.
    simulate(
      except: [:task_panic],
      () => for minute in 1..=45 {
        now = midnight + 1m * minute
        counts.detect(Detection { detector: "north", lane: 1, class: "car", at: now - 1s })
        counts.heartbeat("north", now)
        _ = counts.roll(now)
        expect Set.of(Journal.all().map(((interval, _)) => interval)).size == minute / 15
      },
    )

    // The faults are over, so one retry of each is enough.
    _ = counts.roll(midnight + 50m)
    expect counts.pending().is_empty()
  })

  attempts = Journal.all()
  expect Set.of(attempts.map(((interval, _)) => interval)).keys() == [0, 1, 2]
  for number in 0..3 {
    results =
      attempts.filter(((interval, _)) => interval == number).map(((_, is_stored)) => is_stored)
    expect results.find(true) == results.size - 1
    expect Agency.totals.get(midnight + 15m * number) == 15
  }
}

// It takes a canceled call for a success, which leaves the Roller to notice.
fn send_carelessly(report: Report) {
  :complete(tally) = report.outcome else panic("the detector was never silent")
  if Agency.store(report.start, tally.total) is not :stored | :canceled { fail error.unavailable() }
}

test "wherever an attempt is killed or canceled, its report is stored or still waiting" {
  roller.run(() => {
    site = Site { origin: midnight, detectors: ["north"], gap_threshold: 1m }
    var counts = Roller.new(site, midnight, [Upload { name: "agency", send: send_carelessly }])
    simulate(
      () => for minute in 1..=45 {
        now = midnight + 1m * minute
        counts.detect(Detection { detector: "north", lane: 1, class: "car", at: now - 1s })
        counts.heartbeat("north", now)
        _ = counts.roll(now)
        waiting = counts.pending().map(pending => pending.report.number)
        for number in 0..minute / 15 {
          expect waiting.has(number) or Agency.totals.has(midnight + 15m * number)
        }
      }
    )

    _ = counts.roll(midnight + 50m)
    expect counts.pending().is_empty()
  })

  expect Agency.totals == Map.of([0m, 15m, 30m], start => (midnight + start, 15))
}
