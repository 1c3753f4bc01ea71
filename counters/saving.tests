fn Counter.restored(self) -> Counter { Counter.restore(@save()) else panic("it was just saved") }

test "a restored counter has the open counts, the heartbeats and the time down" {
  var counter = Counter.new(site, noon)
  counter.beat_every_minute("north", 60)
  counter.beat_every_minute("south", 50)
  for at in [1m, 16m, 17m, 46m] { counter.detect(car(noon + at)) }
  counter.add_time_down(noon + 31m, noon + 32m)
  _ = counter.close(noon + 15m)

  counter = counter.restored()
  expect counter.detect(car(noon + 1m)) fails :too_late
  reports = List.filled_by(3, _ => counter.close(noon + 1h))
  expect reports.map(report => report.total()) == [2, 0, 1]
  expect reports.map(report => report.silent().join(" ")) == ["", "north south", "south"]
}

test "time down is only saved while one of its intervals is open" {
  var counter = Counter.new(site, noon)
  counter.add_time_down(noon + 14m, noon + 16m)
  _ = counter.close(noon + 15m)
  expect counter.save().interrupted.size == 1
  _ = counter.close(noon + 30m)
  expect counter.save().interrupted.is_empty()
}

test "a retired detector is saved, in its place, only while it was watched in an open interval" {
  var counter = Counter.new(site, noon)
  counter.beat_every_minute("north", 16)
  counter.shrink_to(site_with(["south"]), noon + 30m)
  counter = counter.restored()
  expect counter.heartbeat("north", noon) fails :unknown_detector
  expect counter.close(noon + 15m).silent() == ["south"]

  counter = counter.restored()
  expect counter.close(noon + 30m).silent() == ["north", "south"]
  expect counter.save().retired.is_empty() and counter.save().order.is_empty()
}

test "a counter isn't restored from parts that don't fit together" {
  saved = Counter.new(site, noon).save()
  expect Counter.restore(SavedCounter { ..saved, site: Site { ..site, grace: -1us } }) is none
  expect Counter.restore(SavedCounter { ..saved, start: noon + 1us }) is none
  expect Counter.restore(SavedCounter { ..saved, began: noon + 15m }) is none
  expect Counter.restore(SavedCounter { ..saved, heartbeats: [[]] }) is none
  expect Counter.restore(SavedCounter { ..saved, order: ["north", "east", "south"] }) is none

  retired: Map<Text, Retired> = Map.of_pairs([("north", Retired { at: noon + 1m, heartbeats: [] })])
  expect Counter.restore(SavedCounter { ..saved, retired }) is none
}
