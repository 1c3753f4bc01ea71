const site = Site { origin: Moment.epoch(), detectors: ["north", "south"], gap_threshold: 1m }

fn site_with(detectors: [Text]) -> Site { Site { ..site, detectors } }

test "a site may leave detectors out, but can't add or move any" {
  whole = site_with(["a", "b", "c"])
  names = each("", "a", "b", "c", "d") + each("", "a", "b", "c", "d") + each("", "a", "b", "c", "d")
  part = site_with(names.char_list().map(name => "{name}"))
  expect part.only_leaves_out(whole) == (names is "" | "a" | "b" | "c" | "ab" | "ac" | "bc" | "abc")
}
