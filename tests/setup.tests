// Checks which sites and actions are refused, and why.

import roller { Roller, SetupError, Site, Upload }
import sim
import tasks
import ./helpers { site, time }

test "a site that's refused fails the whole run" {
  unusable = Site { ..site, detectors: [] }
  expect roller.run(() => { _ = Roller.new(unusable, time(0), []) }) fails :no_detectors
}

test "a threshold is refused if it would let a detector be dead for a whole interval" {
  lax = Site { ..site, gap_threshold: each(15m, 20m) }
  expect roller.run(() => { _ = Roller.new(lax, time(0), []) }) fails :threshold_too_long
}

// Returns why a Roller can't start at this site and time, or none if it can.
fn site_refusal(faulty: Site, now: Moment = time(0)) -> Text? {
  roller.run(() => { _ = Roller.new(faulty, now, []) }) catch e { return "{e}" }
  none
}

test "a refused site's reason is in words" {
  earliest = Moment.checked_from_micros(-(1 << 59)) else panic("it's in range")
  expect site_refusal(Site { ..site, detectors: [] }) == "a site needs at least one detector"
  expect site_refusal(Site { ..site, detectors: ["north", "north"] })
    == "two detectors are named north"
  expect site_refusal(Site { ..site, gap_threshold: 0s })
    == "the gap threshold has to be more than zero"
  expect site_refusal(Site { ..site, gap_threshold: 15m })
    == "the gap threshold has to be less than fifteen minutes"
  expect site_refusal(Site { ..site, grace: -1us }) == "the grace period can't be negative"
  expect site_refusal(site, earliest) == "the first interval would start before the earliest Moment"
}

fn start(at_site: Site, names: [Text]) {
  roller.run(() => {
    _ = Roller.new(at_site, time(0), names.map(name => Upload { name, send: _ => {} }))
  })
}

test "two actions with one name are refused, and the reason gives it" {
  expect start(site, ["agency", "state", "agency"]) fails :duplicate_upload("agency")
  expect start(site, ["city", "state", "state", "city"]) fails :duplicate_upload("state")
  expect "{SetupError.duplicate_upload("agency")}" == "two upload actions are named agency"
}

test "actions' names are compared exactly" { start(site, ["agency", "Agency", "agency ", ""]) }

test "a faulty site is the reason, even if two actions share a name" {
  names: List<Text> = ["agency", "agency"]
  expect start(Site { ..site, detectors: [] }, names) fails :no_detectors
  expect start(Site { ..site, gap_threshold: 15m }, names) fails :threshold_too_long
}

test "an Upload panics where it's made if a setting isn't positive" {
  sim.allow_panics(1)
  (timeout, retry_delay, retries_per_roll) = each((0s, 1m, 1), (1s, 0s, 1), (1s, 1m, 0))
  expect tasks.isolated(() => roller.run(() => {
    _ = Upload { name: "idle", send: _ => {}, timeout, retry_delay, retries_per_roll }
  })) fails tasks.StopReport { reason: :panic, .. }
}

const longest = Duration.from_seconds(Int.max_value())
const too_long = "the upload actions' timeouts have to add up to less than fifteen minutes"

type Entry = starting | resuming

fn saved_text() -> Text {
  roller.run(() => Roller.new(site, time(0), []).save(time(0)))
}

fn named(timeouts: [Duration]) -> List<(Text, Duration)> {
  List.filled_by(timeouts.size, at => ("action {at}", timeouts[at]))
}

// Returns why a Roller with these names and timeouts is refused, or none if it isn't.
fn refusal(
  entry: Entry,
  settings: [(Text, Duration)],
  at_site: Site = site,
  text: Str = saved_text(),
) -> Text? {
  roller.run(() => {
    actions = settings.map(((name, timeout)) => Upload { name, send: _ => {}, timeout })
    _ = match entry {
      :starting => Roller.new(at_site, time(0), actions)
      :resuming => Roller.resume(text, at_site, time(0), actions)
    }
  }) catch e {
    return "{e}"
  }

  none
}

test "timeouts that add up to less than fifteen minutes are accepted" {
  timeouts: List<Duration> = each([14m + 59s], [7m, 7m + 59s], List.filled(29, 30s), [15m - 1us])
  expect refusal(each(Entry.all), named(timeouts)) is none
}

test "timeouts that add up to fifteen minutes or more are refused" {
  timeouts: List<Duration> = each([15m], [10m, 10m], List.filled(30, 30s), [longest, longest])
  expect refusal(each(Entry.all), named(timeouts)) == too_long
}

test "a faulty site or a repeated name is the reason before the timeouts' total is" {
  entry = each(Entry.all)
  expect refusal(entry, [("a", 10m), ("a", 10m)]) == "two upload actions are named a"
  expect refusal(entry, [("a", 15m), ("b", 1s), ("b", 1s)]) == "two upload actions are named b"
  expect refusal(entry, named([15m]), Site { ..site, detectors: [] }) == "{SetupError.no_detectors}"
}

test "the timeouts' total is the reason before anything about the saved text is" {
  expect refusal(:resuming, named([10m, 10m]), text: saved_text()[1..]) == too_long
  expect refusal(:resuming, named([10m, 10m]), Site { ..site, grace: 1s }) == too_long
}
