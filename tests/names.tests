// Checks that every upload action has a name of its own.

import roller { Roller, Site, Upload }

const eight_am = Moment.epoch() + 8h
const site = Site { origin: Moment.epoch(), detectors: ["north", "south"], gap_threshold: 90s }

fn start(at_site: Site, names: [Text]) {
  roller.run(() => {
    _ = Roller.new(at_site, eight_am, names.map(name => Upload { name, send: _ => {} }))
  })
}

test "two actions with one name are refused, and the reason gives it" {
  start(site, ["agency", "state", "agency"]) catch e {
    expect "{e}" == "two upload actions are named agency"
    return
  }

  panic("they were accepted")
}

test "names are compared exactly" { start(site, ["agency", "Agency", "agency ", ""]) }

test "a faulty site is the reason, even if two actions share a name" {
  names: List<Text> = ["agency", "agency"]
  expect start(Site { ..site, detectors: [] }, names) fails :no_detectors
  expect start(Site { ..site, gap_threshold: 15m }, names) fails :threshold_too_long
}
