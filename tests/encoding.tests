import json
import roller { Detection, Report, Roller, Site }

// A complete interval with one bus, and then a dropout with nothing.
fn two_reports() -> List<Report> {
  midnight = Moment.epoch()
  site = Site { origin: midnight, detectors: ["north"], gap_threshold: 10m }
  roller.run(() => {
    var counts = Roller.new(site, midnight, [])
    counts.heartbeat("north", midnight + 8m)
    counts.detect(Detection { detector: "north", lane: 2, class: "bus", at: midnight })
    counts.roll(midnight + 30m).closed
  })
}

test "a report is written as JSON that tells a dropout from a count" {
  expect two_reports().map(report => json.encode(report)) == [
    `{"number":0,"start":"1970-01-01T00:00:00.000Z","end":"1970-01-01T00:15:00.000Z",`
      + `"outcome":{"complete":{"counts":[[{"lane":2,"class":"bus"},1]],"total":1}}}`,
    `{"number":1,"start":"1970-01-01T00:15:00.000Z","end":"1970-01-01T00:30:00.000Z",`
      + `"outcome":{"dropout":{"silent_detectors":["north"],"partial":{"counts":[],"total":0}}}}`,
  ]
}

test "a report reads back, unless its counts don't add up" {
  reports = two_reports()
  text = json.encode(reports)
  expect json.decode<List<Report>>(text) == reports
  expect json.try_decode<List<Report>>(text.replace(`"total":1`, `"total":2`)) is none
}

test "a report isn't read back with a count that isn't positive, even if its counts add up" {
  count = each(0, -1)
  text = json.encode(two_reports()).replace(`1]],"total":1`, "{count}]],\"total\":{count}")
  expect json.try_decode<List<Report>>(text) is none
}

test "a report that has lost its counts isn't read back as an empty road" {
  text = json.encode(two_reports()).replace(`"counts":[[{"lane":2,"class":"bus"},1]],"total":1`, "")
  expect json.try_decode<List<Report>>(text) is none
}

// Renaming a field takes it away, since one that isn't known is skipped.
test "a report isn't read back with any one of its fields missing" {
  text = json.encode(two_reports())
  name_end = each(0..text.size - 1)
  if text[name_end..].starts_with(`":`) {
    renamed = "{text[..name_end]}_{text[name_end..]}"
    expect json.try_decode<List<Report>>(renamed) is none
  }
}

fn reads_back(origin: Moment, now: Moment, lane: Int, class: Str) -> Bool {
  site = Site { origin, detectors: [class], gap_threshold: 10m }
  reports = roller.run(() => {
    var counts = Roller.new(site, now, []) catch :start_too_early { return [] }
    counts.detect(Detection { detector: class, lane, class, at: now })
    counts.roll(now + 15m).closed
  })

  json.decode<List<Report>>(json.encode(reports)) == reports
}

test "any report reads back" (origin: Moment, now: Moment, lane: Int, class: Text) {
  expect reads_back(origin, now, lane, class)
}

test "a report reads back with an odd origin, a distant date or a huge lane" {
  now = Moment.epoch() + 24h * 365 * each(-15_000, 57, 15_000)
  expect reads_back(Moment.epoch() + 1us, now, each(Int.min_value(), Int.max_value()), "\"é\n")
}
