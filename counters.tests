const noon = Moment.epoch() + 12h
const site = Site { origin: Moment.epoch(), detectors: ["north", "south"], gap_threshold: 1m }

fn car(at: Moment) -> Detection { Detection { detector: "north", lane: 1, class: "car", at } }

fn Counter.close(edit self, now: Moment) -> Report {
  @close_next(now) else panic("an interval should be due")
}

fn Counter.beat_every_minute(edit self, detector: Str, minutes: Int) {
  for minute in 0..minutes { @heartbeat(detector, noon + 1m * minute) }
}

fn Report.total(self) -> Int {
  match @outcome {
    :complete(tally) => tally.total
    :dropout(dropout) => dropout.partial.total
  }
}

fn Report.silent(self) -> List<Text> {
  if @outcome is :dropout(dropout) { dropout.silent_detectors } else { [] }
}

test "an interval closes at its end, with the detections that belong to it" {
  var counter = Counter.new(site, noon)
  for at in [noon + 15m, noon, noon + 15m - 1us] { counter.detect(car(at)) }
  expect counter.close_next(noon + 15m - 1us) is none

  report = counter.close(noon + 15m)
  expect report.number == 48 and report.start == noon and report.end == noon + 15m
  expect report.total() == 2
  expect counter.close_next(noon + 15m) is none
  expect counter.close(noon + 30m).total() == 1
}

test "a detection is accepted during the grace period, and refused once its interval has closed" {
  var counter = Counter.new(Site { ..site, grace: 10s }, noon)
  expect counter.close_next(noon + 15m + 9s) is none
  counter.detect(car(noon + 14m))
  expect counter.close(noon + 15m + 10s).total() == 1
  expect counter.detect(car(noon + 14m)) fails :too_late
  expect counter.close(noon + 1h).total() == 0
}

test "a detection from the far future closes nothing, and nor does a clock that goes back" {
  var counter = Counter.new(site, noon)
  counter.detect(car(noon + 24h * 365 * 100))
  expect counter.close_next(noon - 24h) is none
  counter.detect(car(noon))
  expect counter.close(noon + 15m).total() == 1
}

test "an empty road is a zero, and a dead loop is a dropout" {
  var counter = Counter.new(site, noon)
  counter.beat_every_minute("north", 30)
  counter.beat_every_minute("south", 15)
  expect counter.close(noon + 1h).outcome is :complete(tally) and tally.total == 0
  expect counter.close(noon + 1h).silent() == ["south"]
  expect counter.close(noon + 1h).silent() == ["north", "south"]
}

test "detections don't stand in for heartbeats, but a dropout keeps them" {
  var counter = Counter.new(site, noon)
  counter.beat_every_minute("south", 15)
  for minute in 0..15 { counter.detect(car(noon + 1m * minute)) }
  report = counter.close(noon + 15m)
  expect report.silent() == ["north"] and report.total() == 15
}

test "an interval that was joined partway through is a dropout" {
  var counter = Counter.new(site, noon + 7m)
  for minute in 7..15 {
    for name in site.detectors { counter.heartbeat(name, noon + 1m * minute) }
  }

  expect counter.close(noon + 15m).silent() == ["north", "south"]
}

test "messages from an unlisted detector are refused" {
  var counter = Counter.new(site, noon)
  expect counter.heartbeat("east", noon) fails :unknown_detector
  expect counter.detect(Detection { ..car(noon), detector: "east" }) fails :unknown_detector
  expect counter.close(noon + 15m).total() == 0
}

test "a site that can't be counted is refused" {
  earliest = Moment.checked_from_micros(-(1 << 59)) else panic("it's in range")
  expect Counter.new(Site { ..site, detectors: [] }, noon) fails :no_detectors
  expect Counter.new(Site { ..site, detectors: ["a", "b", "a"] }, noon) fails :duplicate_detector(
    "a"
  )
  expect Counter.new(Site { ..site, gap_threshold: 0s }, noon) fails :threshold_not_positive
  expect Counter.new(Site { ..site, grace: -1us }, noon) fails :negative_grace
  expect Counter.new(site, earliest) fails :start_too_early
}

test "a threshold that's too long is the reason only if the site has no other fault" {
  lax = Site { ..site, gap_threshold: 15m }
  expect Counter.new(Site { ..lax, grace: -1us }, noon) fails :negative_grace
  expect Counter.new(Site { ..lax, detectors: ["a", "a"] }, noon) fails :duplicate_detector("a")
}

// Which of the four intervals from noon are dropouts, if every heartbeat arrives.
fn dropouts_after(grace: Duration, times_down: [(Duration, Duration)]) -> List<Int> {
  var counter = Counter.new(Site { ..site, grace }, noon)
  for name in site.detectors { counter.beat_every_minute(name, 60) }
  for (stopped, resumed) in times_down { counter.add_time_down(noon + stopped, noon + resumed) }
  var dropouts = List<Int>()
  for at in 0..4 {
    silent = counter.close(noon + 1h + grace).silent()
    if silent.is_empty() { continue }
    expect silent == site.detectors
    dropouts.push(at)
  }

  dropouts
}

test "time down includes its start and leaves out its end, however short it is" {
  expect dropouts_after(0s, [(20m, 20m)]) == []
  expect dropouts_after(0s, [(20m, 20m + 1us)]) == [1]
  expect dropouts_after(0s, [(15m, 45m)]) == [1, 2]
  expect dropouts_after(0s, [(15m - 1us, 45m + 1us)]) == [0, 1, 2, 3]
}

test "time down in a grace period counts against that interval too" {
  expect dropouts_after(2m, [(17m - 1us, 17m)]) == [0, 1]
  expect dropouts_after(2m, [(17m, 18m)]) == [1]
  expect dropouts_after(2m, [(16m, 16m)]) == []
  expect dropouts_after(24h * 365 * 1000, [(40m, 41m)]) == [0, 1, 2]
}

test "times down may come in any order, and leave the intervals between them complete" {
  expect dropouts_after(0s, [(50m, 51m), (1m, 2m)]) == [0, 3]
  expect dropouts_after(0s, [(-12h, 0m)]) == []
  expect dropouts_after(0s, [(-12h, 1us)]) == [0]
}

test "many restarts in one interval are recorded once" {
  var counter = Counter.new(site, noon)
  for second in 0..100 {
    counter.add_time_down(noon + 1s * second, noon + 1s * second + 1ms)
  }

  expect counter.interrupted.size == 1
}

fn site_with(detectors: [Text]) -> Site { Site { ..site, detectors } }

test "a retired detector's messages are refused, and its vehicles stay" {
  var counter = Counter.new(site, noon)
  counter.beat_every_minute("north", 5)
  counter.beat_every_minute("south", 30)
  for at in [1m, 16m] { counter.detect(car(noon + at)) }
  counter.shrink_to(site_with(["south"]), noon + 5m)

  at = noon + each(-1h, 1m, 1h)
  expect counter.heartbeat("north", at) fails :unknown_detector
  expect counter.detect(car(at)) fails :unknown_detector
  for _ in 0..2 {
    expect counter.close(noon + 1h).outcome is :complete(tally) and tally.total == 1
  }
}

test "a detector that was silent before its retirement is named in its old place" {
  var counter = Counter.new(site, noon)
  counter.shrink_to(site_with(["south"]), noon + 5m)
  expect counter.close(noon + 1h).silent() == ["north", "south"]
  expect counter.close(noon + 1h).silent() == ["south"]
}

fn Counter.restored(self) -> Counter { Counter.restore(@save()) else panic("it was just saved") }

test "a restored counter has the open counts, the heartbeats and the time down" {
  var counter = Counter.new(site, noon)
  counter.beat_every_minute("north", 60)
  counter.beat_every_minute("south", 50)
  for at in [1m, 16m, 17m, 46m] { counter.detect(car(noon + at)) }
  counter.add_time_down(noon + 31m, noon + 32m)
  _ = counter.close(noon + 15m)

  counter = counter.restored()
  expect counter.detect(car(noon + 1m)) fails :too_late
  reports = List.filled_by(3, _ => counter.close(noon + 1h))
  expect reports.map(report => report.total()) == [2, 0, 1]
  expect reports.map(report => report.silent().join(" ")) == ["", "north south", "south"]
}

test "time down is only saved while one of its intervals is open" {
  var counter = Counter.new(site, noon)
  counter.add_time_down(noon + 14m, noon + 16m)
  _ = counter.close(noon + 15m)
  expect counter.save().interrupted.size == 1
  _ = counter.close(noon + 30m)
  expect counter.save().interrupted.is_empty()
}

test "a retired detector is saved, in its place, only while it was watched in an open interval" {
  var counter = Counter.new(site, noon)
  counter.beat_every_minute("north", 16)
  counter.shrink_to(site_with(["south"]), noon + 30m)
  counter = counter.restored()
  expect counter.heartbeat("north", noon) fails :unknown_detector
  expect counter.close(noon + 15m).silent() == ["south"]

  counter = counter.restored()
  expect counter.close(noon + 30m).silent() == ["north", "south"]
  expect counter.save().retired.is_empty() and counter.save().order.is_empty()
}

test "a counter isn't restored from parts that don't fit together" {
  saved = Counter.new(site, noon).save()
  expect Counter.restore(SavedCounter { ..saved, site: Site { ..site, grace: -1us } }) is none
  expect Counter.restore(SavedCounter { ..saved, start: noon + 1us }) is none
  expect Counter.restore(SavedCounter { ..saved, began: noon + 15m }) is none
  expect Counter.restore(SavedCounter { ..saved, heartbeats: [[]] }) is none
  expect Counter.restore(SavedCounter { ..saved, order: ["north", "east", "south"] }) is none

  retired: Map<Text, Retired> = Map.of_pairs([("north", Retired { at: noon + 1m, heartbeats: [] })])
  expect Counter.restore(SavedCounter { ..saved, retired }) is none
}
