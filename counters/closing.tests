test "an interval closes at its end, with the detections that belong to it" {
  var counter = Counter.new(site, noon)
  for at in [noon + 15m, noon, noon + 15m - 1us] { counter.detect(car(at)) }
  expect counter.close_next(noon + 15m - 1us) is none

  report = counter.close(noon + 15m)
  expect report.number == 48 and report.start == noon and report.end == noon + 15m
  expect report.total() == 2
  expect counter.close_next(noon + 15m) is none
  expect counter.close(noon + 30m).total() == 1
}

test "a detection from the far future closes nothing, and nor does a clock that goes back" {
  var counter = Counter.new(site, noon)
  counter.detect(car(noon + 24h * 365 * 100))
  expect counter.close_next(noon - 24h) is none
  counter.detect(car(noon))
  expect counter.close(noon + 15m).total() == 1
}

test "an empty road is a zero, and a dead loop is a dropout" {
  var counter = Counter.new(site, noon)
  counter.beat_every_minute("north", 30)
  counter.beat_every_minute("south", 15)
  expect counter.close(noon + 1h).outcome is :complete(tally) and tally.total == 0
  expect counter.close(noon + 1h).silent() == ["south"]
  expect counter.close(noon + 1h).silent() == ["north", "south"]
}

test "detections don't stand in for heartbeats, but a dropout keeps them" {
  var counter = Counter.new(site, noon)
  counter.beat_every_minute("south", 15)
  for minute in 0..15 { counter.detect(car(noon + 1m * minute)) }
  report = counter.close(noon + 15m)
  expect report.silent() == ["north"] and report.total() == 15
}

test "an interval that was joined partway through is a dropout" {
  var counter = Counter.new(site, noon + 7m)
  for minute in 7..15 {
    for name in site.detectors { counter.heartbeat(name, noon + 1m * minute) }
  }

  expect counter.close(noon + 15m).silent() == ["north", "south"]
}

test "an interval that would be due after the latest Moment never closes" {
  latest = Moment.checked_from_micros(1 << 59) else panic("it's in range")
  (start, grace) = each((latest, 0s), (noon, Duration.from_seconds(Int.max_value())))
  var counter = Counter.new(Site { ..site, grace }, start)
  expect counter.due_at() == latest and counter.close_next(latest) is none
}
