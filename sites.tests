import ./counters { Counter }

const noon = Moment.epoch() + 12h
const site = Site { origin: Moment.epoch(), detectors: ["north", "south"], gap_threshold: 1m }

test "a site that can't be counted is refused" {
  earliest = Moment.checked_from_micros(-(1 << 59)) else panic("it's in range")
  expect Counter.new(Site { ..site, detectors: [] }, noon) fails :no_detectors
  expect Counter.new(Site { ..site, detectors: ["a", "b", "a"] }, noon) fails :duplicate_detector(
    "a"
  )
  expect Counter.new(Site { ..site, gap_threshold: 0s }, noon) fails :threshold_not_positive
  expect Counter.new(Site { ..site, grace: -1us }, noon) fails :negative_grace
  expect Counter.new(site, earliest) fails :start_too_early
}

test "a threshold that's too long is the reason only if the site has no other fault" {
  lax = Site { ..site, gap_threshold: 15m }
  expect Counter.new(Site { ..lax, grace: -1us }, noon) fails :negative_grace
  expect Counter.new(Site { ..lax, detectors: ["a", "a"] }, noon) fails :duplicate_detector("a")
}

fn site_with(detectors: [Text]) -> Site { Site { ..site, detectors } }

test "a site may leave detectors out, but can't add or move any" {
  whole = site_with(["a", "b", "c"])
  names = each("", "a", "b", "c", "d") + each("", "a", "b", "c", "d") + each("", "a", "b", "c", "d")
  part = site_with(names.char_list().map(name => "{name}"))
  expect part.only_leaves_out(whole) == (names is "" | "a" | "b" | "c" | "ab" | "ac" | "bc" | "abc")
}
