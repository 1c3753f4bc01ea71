const noon = Moment.epoch() + 12h
const site = Site { origin: Moment.epoch(), detectors: ["north", "south"], gap_threshold: 1m }

fn site_with(detectors: [Text]) -> Site { Site { ..site, detectors } }
fn car(at: Moment) -> Detection { Detection { detector: "north", lane: 1, class: "car", at } }

fn Counter.close(edit self, now: Moment) -> Report {
  @close_next(now) else panic("an interval should be due")
}

fn Counter.beat_every_minute(edit self, detector: Str, minutes: Int) {
  for minute in 0..minutes { @heartbeat(detector, noon + 1m * minute) }
}

fn Report.total(self) -> Int {
  match @outcome {
    :complete(tally) => tally.total
    :dropout(dropout) => dropout.partial.total
  }
}

fn Report.silent(self) -> List<Text> {
  if @outcome is :dropout(dropout) { dropout.silent_detectors } else { [] }
}

test "a detection is accepted during the grace period, and refused once its interval has closed" {
  var counter = Counter.new(Site { ..site, grace: 10s }, noon)
  expect counter.close_next(noon + 15m + 9s) is none
  counter.detect(car(noon + 14m))
  expect counter.close(noon + 15m + 10s).total() == 1
  expect counter.detect(car(noon + 14m)) fails :too_late
  expect counter.close(noon + 1h).total() == 0
}

test "messages from an unlisted detector are refused" {
  var counter = Counter.new(site, noon)
  expect counter.heartbeat("east", noon) fails :unknown_detector
  expect counter.detect(Detection { ..car(noon), detector: "east" }) fails :unknown_detector
  expect counter.close(noon + 15m).total() == 0
}

test "a site that can't be counted is refused" {
  earliest = Moment.checked_from_micros(-(1 << 59)) else panic("it's in range")
  expect Counter.new(Site { ..site, detectors: [] }, noon) fails :no_detectors
  expect Counter.new(Site { ..site, detectors: ["a", "b", "a"] }, noon) fails :duplicate_detector(
    "a"
  )
  expect Counter.new(Site { ..site, gap_threshold: 0s }, noon) fails :threshold_not_positive
  expect Counter.new(Site { ..site, grace: -1us }, noon) fails :negative_grace
  expect Counter.new(site, earliest) fails :start_too_early
}

test "a threshold that's too long is the reason only if the site has no other fault" {
  lax = Site { ..site, gap_threshold: 15m }
  expect Counter.new(Site { ..lax, grace: -1us }, noon) fails :negative_grace
  expect Counter.new(Site { ..lax, detectors: ["a", "a"] }, noon) fails :duplicate_detector("a")
}
