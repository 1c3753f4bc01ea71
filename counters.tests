const noon = Moment.epoch() + 12h
const site = Site { origin: Moment.epoch() }

fn car(at: Moment) -> Detection { Detection { lane: 1, class: "car", at } }

fn Counter.close(edit self, now: Moment) -> Report {
  @close_next(now) else panic("an interval should be due")
}

test "an interval closes at its end, with the detections that belong to it" {
  var counter = Counter.new(site, noon)
  for at in [noon + 15m, noon, noon + 15m - 1us] { counter.detect(car(at)) }
  expect counter.close_next(noon + 15m - 1us) is none

  report = counter.close(noon + 15m)
  expect report.number == 48 and report.start == noon and report.end == noon + 15m
  expect report.tally.total == 2
  expect counter.close_next(noon + 15m) is none
  expect counter.close(noon + 30m).tally.total == 1
}

test "a detection is accepted during the grace period, and refused once its interval has closed" {
  var counter = Counter.new(Site { ..site, grace: 10s }, noon)
  expect counter.close_next(noon + 15m + 9s) is none
  counter.detect(car(noon + 14m))
  expect counter.close(noon + 15m + 10s).tally.total == 1
  expect counter.detect(car(noon + 14m)) fails :too_late
  expect counter.close(noon + 1h).tally.total == 0
}

test "a detection from the far future closes nothing, and nor does a clock that goes back" {
  var counter = Counter.new(site, noon)
  counter.detect(car(noon + 24h * 365 * 100))
  expect counter.close_next(noon - 24h) is none
  counter.detect(car(noon))
  expect counter.close(noon + 15m).tally.total == 1
}

test "a site that can't be counted is refused" {
  earliest = Moment.checked_from_micros(-(1 << 59)) else panic("it's in range")
  expect Counter.new(Site { ..site, grace: -1us }, noon) fails :negative_grace
  expect Counter.new(site, earliest) fails :start_too_early
}
