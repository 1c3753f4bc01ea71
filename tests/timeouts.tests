// Checks that the actions' timeouts have to add up to less than an interval.

import roller { Roller, SetupError, Site, Upload }

const eight_am = Moment.epoch() + 8h
const site = Site { origin: Moment.epoch(), detectors: ["north"], gap_threshold: 90s }
const longest = Duration.from_seconds(Int.max_value())
const too_long = "the upload actions' timeouts have to add up to less than fifteen minutes"

type Entry = starting | resuming

fn saved_text() -> Text {
  roller.run(() => Roller.new(site, eight_am, []).save(eight_am))
}

fn named(timeouts: [Duration]) -> List<(Text, Duration)> {
  List.filled_by(timeouts.size, at => ("action {at}", timeouts[at]))
}

// Returns why a Roller with these names and timeouts is refused, or none if it isn't.
fn refusal(
  entry: Entry,
  settings: [(Text, Duration)],
  at_site: Site = site,
  text: Str = saved_text(),
) -> Text? {
  roller.run(() => {
    actions = settings.map(((name, timeout)) => Upload { name, send: _ => {}, timeout })
    _ = match entry {
      :starting => Roller.new(at_site, eight_am, actions)
      :resuming => Roller.resume(text, at_site, eight_am, actions)
    }
  }) catch e {
    return "{e}"
  }

  none
}

test "timeouts that add up to less than fifteen minutes are accepted" {
  timeouts: List<Duration> = each([14m + 59s], [7m, 7m + 59s], List.filled(29, 30s), [15m - 1us])
  expect refusal(each(Entry.all), named(timeouts)) is none
}

test "timeouts that add up to fifteen minutes or more are refused" {
  timeouts: List<Duration> = each([15m], [10m, 10m], List.filled(30, 30s), [longest, longest])
  expect refusal(each(Entry.all), named(timeouts)) == too_long
}

test "a faulty site or a repeated name is the reason before the total is" {
  entry = each(Entry.all)
  expect refusal(entry, [("a", 10m), ("a", 10m)]) == "two upload actions are named a"
  expect refusal(entry, [("a", 15m), ("b", 1s), ("b", 1s)]) == "two upload actions are named b"
  expect refusal(entry, named([15m]), Site { ..site, detectors: [] }) == "{SetupError.no_detectors}"
}

test "the total is the reason before anything about the saved text is" {
  expect refusal(:resuming, named([10m, 10m]), text: saved_text()[1..]) == too_long
  expect refusal(:resuming, named([10m, 10m]), Site { ..site, grace: 1s }) == too_long
}
