// Checks the size of a saved text, and that the texts of earlier versions are still resumed.

import roller { Bin, Detection, Roller, Site }
import ./agency { Agency, FakeAgency, described, roll, upload }
import ./helpers { beat_every_minute, restart, site, steady, time, working }

with Agency = FakeAgency {}

test "the text doesn't grow over thirty days, with or without a reboot every hour" {
  reboots = each(false, true)
  roller.run(() => {
    var counts = Roller.new(site, time(0), working()), first_size = 0
    last = 30 * 24 * 60
    for minute in 0..=last {
      steady(edit counts, minute, minute)
      _ = counts.roll(time(minute))
      if minute == 60 { first_size = counts.save(time(minute)).size }
      if reboots and minute % 60 == 7 { restart(edit counts, time(minute), time(minute) + 40s) }
    }

    expect counts.save(time(last)).size < 2 * first_size
  })
}

// Cabinets hold texts like this one, so every later version has to resume it.
const first_version = `0000000000000343407f50f0{"at":"1970-01-01T08:30:00.000Z","counter":{"site":`
  + `{"origin":"1970-01-01T00:00:00.000Z","detectors":["north","south"],"gap_threshold":90,`
  + `"grace":0},"start":"1970-01-01T08:30:00.000Z","began":"1970-01-01T08:00:00.000Z",`
  + `"running_since":"1970-01-01T08:00:00.000Z","interrupted":[],"tallies":[[34,{"counts":`
  + `[[{"lane":1,"class":"car"},1]],"total":1}]],"heartbeats":[["1970-01-01T08:30:00.000Z"],`
  + `["1970-01-01T08:30:00.000Z"]]},"uploaders":{"city":{"waiting":[{"number":33,`
  + `"start":"1970-01-01T08:15:00.000Z","end":"1970-01-01T08:30:00.000Z","outcome":{"complete":`
  + `{"counts":[[{"lane":1,"class":"car"},15]],"total":15}}},{"number":32,`
  + `"start":"1970-01-01T08:00:00.000Z","end":"1970-01-01T08:15:00.000Z","outcome":{"complete":`
  + `{"counts":[[{"lane":1,"class":"car"},15]],"total":15}}}],`
  + `"retry_at":"1970-01-01T08:31:00.000Z"},"state":{"waiting":[]}}}`

test "a text that the first version saved is resumed, with or without retiring a detector" {
  detectors = each(site.detectors[..], site.detectors[..1])
  roller.run(() => {
    var counts =
      Roller.resume(first_version, Site { ..site, detectors }, time(30), [upload("city")])
    steady(edit counts, 31, 45, detectors)
    expect described(roll(edit counts, time(45)))
      == ["city 8:30 complete with 15", "city 8:15 complete with 15", "city 8:00 complete with 15"]
  })
}

// The version that could first retire a detector saved this, in the steps of the next test.
const with_ramp_retired = `00000000000003c968969ceb{"at":"1970-01-01T08:20:00.000Z",`
  + `"counter":{"site":{"origin":"1970-01-01T00:00:00.000Z","detectors":["north","south"],`
  + `"gap_threshold":90,"grace":0},"start":"1970-01-01T08:15:00.000Z",`
  + `"began":"1970-01-01T08:00:00.000Z","running_since":"1970-01-01T08:00:00.000Z",`
  + `"interrupted":[],"tallies":[[33,{"counts":[[{"lane":3,"class":"truck"},1]],"total":1}]],`
  + `"heartbeats":[["1970-01-01T08:15:00.000Z","1970-01-01T08:18:00.000Z",`
  + `"1970-01-01T08:16:00.000Z","1970-01-01T08:19:00.000Z","1970-01-01T08:20:00.000Z",`
  + `"1970-01-01T08:17:00.000Z"],["1970-01-01T08:15:00.000Z","1970-01-01T08:17:00.000Z",`
  + `"1970-01-01T08:16:00.000Z"]],"retired":{"ramp":{"at":"1970-01-01T08:20:00.000Z",`
  + `"heartbeats":["1970-01-01T08:15:00.000Z","1970-01-01T08:16:00.000Z"]}},"order":["north",`
  + `"ramp","south"]},"uploaders":{"city":{"waiting":[{"number":32,`
  + `"start":"1970-01-01T08:00:00.000Z","end":"1970-01-01T08:15:00.000Z",`
  + `"outcome":{"complete":{"counts":[],"total":0}}}],"retry_at":"1970-01-01T08:16:00.000Z"}}}`

test "a Roller that has retired a detector is still saved as the same text" {
  Agency.down = ["city"]
  roller.run(() => {
    var counts =
      Roller.new(Site { ..site, detectors: ["north", "ramp", "south"] }, time(0), [upload("city")])
    for (detector, last) in [("north", 20), ("ramp", 16), ("south", 17)] {
      beat_every_minute(edit counts, 0, last, [detector])
    }

    counts.detect(Detection { detector: "ramp", lane: 3, class: "truck", at: time(16) })
    _ = counts.roll(time(15))
    counts = Roller.resume(counts.save(time(20)), site, time(20), [upload("city")])
    expect counts.save(time(20)) == with_ramp_retired
  })
}

test "a text with a retired detector is resumed with its silence, its truck and a waiting report" {
  roller.run(() => {
    var counts = Roller.resume(with_ramp_retired, site, time(20), [upload("city")])
    beat_every_minute(edit counts, 21, 30)
    attempts = roll(edit counts, time(30))
    expect described(attempts)
      == ["city 8:15 dropout of ramp and south with 1", "city 8:00 complete with 0"]
    expect attempts[0].report.outcome is :dropout(dropout)
      and dropout.partial.count(Bin { lane: 3, class: "truck" }) == 1
    expect counts.pending().is_empty()
  })
}
