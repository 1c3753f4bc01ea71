// Checks what becomes of the upload actions in a resume, and when one is refused.

import roller { ResumeError, Roller, Site, Upload }
import ./agency { Agency, FakeAgency, described, roll, upload }
import ./helpers { car, describe, site, steady, time }

with Agency = FakeAgency { down: ["city"] }

// Saves at 8:30, when city has two reports waiting and state has none. After that, every action
// works.
fn saved_text() -> Text {
  text = roller.run(() => {
    var counts = Roller.new(site, time(0), [upload("city"), upload("state")])
    steady(edit counts, 0, 15)
    _ = counts.roll(time(15))
    steady(edit counts, 16, 30)
    _ = counts.roll(time(30))
    counts.save(time(30))
  })

  Agency.down = []
  Agency.attempts = []
  text
}

fn resume(text: [u8], at_site: Site, now: Moment, names: [Text]) {
  roller.run(() => {
    _ = Roller.resume(text, at_site, now, names.map(name => upload(name)))
  })
}

test "actions are matched by name, and a new one begins with the oldest open interval" {
  text = saved_text()
  roller.run(() => {
    actions = [upload("state"), upload("county"), upload("city")]
    var counts = Roller.resume(text, site, time(30) + 20s, actions)
    waiting: List<Text> = ["city 8:15 complete with 15", "city 8:00 complete with 15"]
    expect counts.pending().map(each => "{each.upload} {describe(each.report)}") == waiting
    expect Agency.attempts.is_empty()
    expect counts.detect(car(time(29))) fails :too_late
    expect roll(edit counts, time(30) + 30s).is_empty()
    expect described(roll(edit counts, time(31))) == waiting

    steady(edit counts, 31, 45)
    expect described(roll(edit counts, time(45))) == [
      "state 8:30 dropout of north and south with 15",
      "county 8:30 dropout of north and south with 15",
      "city 8:30 dropout of north and south with 15",
    ]
  })
}

test "an action takes its new settings, and keeps the retry that was planned" {
  text = saved_text()
  roller.run(() => {
    city = Upload { ..upload("city"), retry_delay: 5m, retries_per_roll: 1 }
    var counts = Roller.resume(text, site, time(30), [city])
    expect roll(edit counts, time(31) - 1us).is_empty()
    expect described(roll(edit counts, time(31))) == ["city 8:15 complete with 15"]

    Agency.down = ["city"]
    expect described(roll(edit counts, time(31))) == ["city 8:00 complete with 15"]
    expect roll(edit counts, time(36) - 1us).is_empty()
    expect described(roll(edit counts, time(36))) == ["city 8:00 complete with 15"]
  })
}

test "a text is damaged if it's cut short anywhere, or has any character changed" {
  text = saved_text()
  for at in 0..text.size {
    expect resume(text[..at], site, time(30), ["city"]) fails ResumeError.damaged
    for other in ["0", "1", "A", " ", "é", text[at..at + 1].upper_ascii()[..]] {
      changed = "{text[..at]}{other}{text[at + 1..]}"
      if changed == text { continue }
      expect resume(changed, site, time(30), ["city"]) fails ResumeError.damaged
    }
  }
}

test "anything else is damaged too" (text: List<u8>) {
  expect resume(text, site, time(30), []) fails ResumeError.damaged
}

test "a site that differs in any way but leaving detectors out is refused" {
  other = each(
    Site { ..site, gap_threshold: 2m },
    Site { ..site, detectors: ["south", "north"] },
    Site { ..site, detectors: ["north", "east"] },
    Site { ..site, detectors: ["north", "south", "east"] },
    Site { ..site, detectors: ["north"], grace: 1us },
    Site { ..site, detectors: ["north"], origin: site.origin + 15m },
    Site { ..site, grace: 1us },
    Site { ..site, origin: site.origin + 15m },
  )

  expect resume(saved_text(), other, time(30), ["city"]) fails ResumeError.different_site
}

test "a time before the save is refused, however early it is" {
  now = each(time(30) - 1s, time(30) - 1us, Moment.epoch(), Moment.epoch() - 24h * 365 * 20_000)
  expect resume(saved_text(), site, now, ["city"]) fails ResumeError.before_save
}

test "only an action with nothing waiting may be left out" {
  text = saved_text()
  expect resume(text, site, time(30), ["state"]) fails ResumeError.missing_upload("city")
  expect resume(text, site, time(30), ["city"]) succeeds
  expect "{ResumeError.missing_upload("city")}"
    == "the upload action city has waiting reports, and was left out"
}

test "of several actions that are left out, the reason names the first that was saved" {
  Agency.down = ["state", "city", "county"]
  text = roller.run(() => {
    var counts = Roller.new(site, time(0), ["idle", "state", "county", "city"].map(upload))
    _ = counts.roll(time(15))
    counts.save(time(15))
  })

  expect resume(text, site, time(15), []) fails ResumeError.missing_upload("state")
  expect resume(text, site, time(15), ["state"]) fails ResumeError.missing_upload("county")
}

test "the reason is the first that applies" {
  text = saved_text()
  lax = Site { ..site, gap_threshold: 2m }
  early = time(30) - 1s
  expect resume("", Site { ..site, detectors: [] }, early, ["a", "a"]) fails :no_detectors
  expect resume("", lax, early, ["a", "a"]) fails :duplicate_upload("a")
  expect resume(text[1..], lax, early, []) fails ResumeError.damaged
  expect resume(text, lax, early, []) fails ResumeError.different_site
  expect resume(text, site, early, []) fails ResumeError.before_save

  smaller = Site { ..site, detectors: ["north"] }
  expect resume(text, smaller, early, []) fails ResumeError.before_save
  expect resume(text, smaller, time(30), []) fails ResumeError.missing_upload("city")
}

// Cabinets hold texts like this one, so every later version has to resume it.
const first_version = `0000000000000343407f50f0{"at":"1970-01-01T08:30:00.000Z","counter":{"site":`
  + `{"origin":"1970-01-01T00:00:00.000Z","detectors":["north","south"],"gap_threshold":90,`
  + `"grace":0},"start":"1970-01-01T08:30:00.000Z","began":"1970-01-01T08:00:00.000Z",`
  + `"running_since":"1970-01-01T08:00:00.000Z","interrupted":[],"tallies":[[34,{"counts":`
  + `[[{"lane":1,"class":"car"},1]],"total":1}]],"heartbeats":[["1970-01-01T08:30:00.000Z"],`
  + `["1970-01-01T08:30:00.000Z"]]},"uploaders":{"city":{"waiting":[{"number":33,`
  + `"start":"1970-01-01T08:15:00.000Z","end":"1970-01-01T08:30:00.000Z","outcome":{"complete":`
  + `{"counts":[[{"lane":1,"class":"car"},15]],"total":15}}},{"number":32,`
  + `"start":"1970-01-01T08:00:00.000Z","end":"1970-01-01T08:15:00.000Z","outcome":{"complete":`
  + `{"counts":[[{"lane":1,"class":"car"},15]],"total":15}}}],`
  + `"retry_at":"1970-01-01T08:31:00.000Z"},"state":{"waiting":[]}}}`

test "a text that the first version saved is resumed, with or without retiring a detector" {
  detectors = each(site.detectors[..], site.detectors[..1])
  Agency.down = []
  roller.run(() => {
    var counts =
      Roller.resume(first_version, Site { ..site, detectors }, time(30), [upload("city")])
    steady(edit counts, 31, 45, detectors)
    expect described(roll(edit counts, time(45)))
      == ["city 8:30 complete with 15", "city 8:15 complete with 15", "city 8:00 complete with 15"]
  })
}
