// Checks the size of a saved text, and that the texts of earlier versions are still resumed.

import roller { Roller, Site }
import ./agency { Agency, FakeAgency, described, roll, upload }
import ./helpers { restart, site, steady, time, working }

with Agency = FakeAgency {}

test "the text doesn't grow over thirty days, with or without a reboot every hour" {
  reboots = each(false, true)
  roller.run(() => {
    var counts = Roller.new(site, time(0), working()), first_size = 0
    last = 30 * 24 * 60
    for minute in 0..=last {
      steady(edit counts, minute, minute)
      _ = counts.roll(time(minute))
      if minute == 60 { first_size = counts.save(time(minute)).size }
      if reboots and minute % 60 == 7 { restart(edit counts, time(minute), time(minute) + 40s) }
    }

    expect counts.save(time(last)).size < 2 * first_size
  })
}

// Cabinets hold texts like this one, so every later version has to resume it.
const first_version = `0000000000000343407f50f0{"at":"1970-01-01T08:30:00.000Z","counter":{"site":`
  + `{"origin":"1970-01-01T00:00:00.000Z","detectors":["north","south"],"gap_threshold":90,`
  + `"grace":0},"start":"1970-01-01T08:30:00.000Z","began":"1970-01-01T08:00:00.000Z",`
  + `"running_since":"1970-01-01T08:00:00.000Z","interrupted":[],"tallies":[[34,{"counts":`
  + `[[{"lane":1,"class":"car"},1]],"total":1}]],"heartbeats":[["1970-01-01T08:30:00.000Z"],`
  + `["1970-01-01T08:30:00.000Z"]]},"uploaders":{"city":{"waiting":[{"number":33,`
  + `"start":"1970-01-01T08:15:00.000Z","end":"1970-01-01T08:30:00.000Z","outcome":{"complete":`
  + `{"counts":[[{"lane":1,"class":"car"},15]],"total":15}}},{"number":32,`
  + `"start":"1970-01-01T08:00:00.000Z","end":"1970-01-01T08:15:00.000Z","outcome":{"complete":`
  + `{"counts":[[{"lane":1,"class":"car"},15]],"total":15}}}],`
  + `"retry_at":"1970-01-01T08:31:00.000Z"},"state":{"waiting":[]}}}`

test "a text that the first version saved is resumed, with or without retiring a detector" {
  detectors = each(site.detectors[..], site.detectors[..1])
  roller.run(() => {
    var counts =
      Roller.resume(first_version, Site { ..site, detectors }, time(30), [upload("city")])
    steady(edit counts, 31, 45, detectors)
    expect described(roll(edit counts, time(45)))
      == ["city 8:30 complete with 15", "city 8:15 complete with 15", "city 8:00 complete with 15"]
  })
}
