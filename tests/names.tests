// Checks that every upload action has a name of its own.

import roller { Roller, SetupError, Site, Upload }
import ./helpers { site, time }

fn start(at_site: Site, names: [Text]) {
  roller.run(() => {
    _ = Roller.new(at_site, time(0), names.map(name => Upload { name, send: _ => {} }))
  })
}

test "two actions with one name are refused, and the reason gives it" {
  expect start(site, ["agency", "state", "agency"]) fails :duplicate_upload("agency")
  expect start(site, ["city", "state", "state", "city"]) fails :duplicate_upload("state")
  expect "{SetupError.duplicate_upload("agency")}" == "two upload actions are named agency"
}

test "names are compared exactly" { start(site, ["agency", "Agency", "agency ", ""]) }

test "a faulty site is the reason, even if two actions share a name" {
  names: List<Text> = ["agency", "agency"]
  expect start(Site { ..site, detectors: [] }, names) fails :no_detectors
  expect start(Site { ..site, gap_threshold: 15m }, names) fails :threshold_too_long
}
