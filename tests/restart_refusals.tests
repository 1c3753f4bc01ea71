// Checks when a resume is refused, and why.

import roller { ResumeError, Roller, Site }
import ./agency { Agency, FakeAgency, text_with_backlog, upload }
import ./helpers { site, time }

with Agency = FakeAgency {}

fn resume(text: [u8], at_site: Site, now: Moment, names: [Text]) {
  roller.run(() => {
    _ = Roller.resume(text, at_site, now, names.map(name => upload(name)))
  })
}

test "a text is damaged if it's cut short anywhere, or has any character changed" {
  text = text_with_backlog()
  for at in 0..text.size {
    expect resume(text[..at], site, time(30), ["city"]) fails ResumeError.damaged
    for other in ["0", "1", "A", " ", "é", text[at..at + 1].upper_ascii()[..]] {
      changed = "{text[..at]}{other}{text[at + 1..]}"
      if changed == text { continue }
      expect resume(changed, site, time(30), ["city"]) fails ResumeError.damaged
    }
  }
}

test "arbitrary bytes are refused as a damaged text" (text: List<u8>) {
  expect resume(text, site, time(30), []) fails ResumeError.damaged
}

test "a site that differs in any way but leaving detectors out is refused" {
  other = each(
    Site { ..site, gap_threshold: 2m },
    Site { ..site, detectors: ["south", "north"] },
    Site { ..site, detectors: ["north", "east"] },
    Site { ..site, detectors: ["north", "south", "east"] },
    Site { ..site, detectors: ["north"], grace: 1us },
    Site { ..site, detectors: ["north"], origin: site.origin + 15m },
    Site { ..site, grace: 1us },
    Site { ..site, origin: site.origin + 15m },
  )

  expect resume(text_with_backlog(), other, time(30), ["city"]) fails ResumeError.different_site
}

test "a time before the save is refused, however early it is" {
  now = each(time(30) - 1s, time(30) - 1us, Moment.epoch(), Moment.epoch() - 24h * 365 * 20_000)
  expect resume(text_with_backlog(), site, now, ["city"]) fails ResumeError.before_save
}

test "only an action with nothing waiting may be left out" {
  text = text_with_backlog()
  expect resume(text, site, time(30), ["state"]) fails ResumeError.missing_upload("city")
  expect resume(text, site, time(30), ["city"]) succeeds
  expect "{ResumeError.missing_upload("city")}"
    == "the upload action city has waiting reports, and was left out"
}

test "of several actions that are left out, the reason names the first that was saved" {
  Agency.down = ["state", "city", "county"]
  text = roller.run(() => {
    var counts = Roller.new(site, time(0), ["idle", "state", "county", "city"].map(upload))
    _ = counts.roll(time(15))
    counts.save(time(15))
  })

  expect resume(text, site, time(15), []) fails ResumeError.missing_upload("state")
  expect resume(text, site, time(15), ["state"]) fails ResumeError.missing_upload("county")
}

test "a resume is refused for the first reason that applies" {
  text = text_with_backlog()
  lax = Site { ..site, gap_threshold: 2m }
  early = time(30) - 1s
  expect resume("", Site { ..site, detectors: [] }, early, ["a", "a"]) fails :no_detectors
  expect resume("", lax, early, ["a", "a"]) fails :duplicate_upload("a")
  expect resume(text[1..], lax, early, []) fails ResumeError.damaged
  expect resume(text, lax, early, []) fails ResumeError.different_site
  expect resume(text, site, early, []) fails ResumeError.before_save

  smaller = Site { ..site, detectors: ["north"] }
  expect resume(text, smaller, early, []) fails ResumeError.before_save
  expect resume(text, smaller, time(30), []) fails ResumeError.missing_upload("city")
}

test "a refused resume's reason is in words" {
  expect "{ResumeError.damaged}" == "the text isn't a saved roller, or is damaged"
  expect "{ResumeError.different_site}" == "the site differs from the one that was saved"
  expect "{ResumeError.before_save}" == "the time is before the time of the save"
}
