import json
import roller { Detection, Report, Roller, Site }

// A complete interval with one bus, and then a dropout with nothing.
fn two_reports() -> List<Report> {
  midnight = Moment.epoch()
  site = Site { origin: midnight, detectors: ["north"], gap_threshold: 10m }
  roller.run(() => {
    var counts = Roller.new(site, midnight, [])
    counts.heartbeat("north", midnight + 8m)
    counts.detect(Detection { detector: "north", lane: 2, class: "bus", at: midnight })
    counts.roll(midnight + 30m).closed
  })
}

test "a report is written as JSON that tells a dropout from a count" {
  expect two_reports().map(report => json.encode(report)) == [
    `{"number":0,"start":"1970-01-01T00:00:00.000Z","end":"1970-01-01T00:15:00.000Z",`
      + `"outcome":{"complete":{"counts":[[{"lane":2,"class":"bus"},1]],"total":1}}}`,
    `{"number":1,"start":"1970-01-01T00:15:00.000Z","end":"1970-01-01T00:30:00.000Z",`
      + `"outcome":{"dropout":{"silent_detectors":["north"],"partial":{"counts":[],"total":0}}}}`,
  ]
}

test "a report reads back, unless its counts don't add up" {
  reports = two_reports()
  text = json.encode(reports)
  expect json.decode<List<Report>>(text) == reports
  expect json.try_decode<List<Report>>(text.replace(`"total":1`, `"total":2`)) is none
}

test "a report isn't read back with a count that isn't positive, even if its counts add up" {
  count = each(0, -1)
  text = json.encode(two_reports()).replace(`1]],"total":1`, "{count}]],\"total\":{count}")
  expect json.try_decode<List<Report>>(text) is none
}
