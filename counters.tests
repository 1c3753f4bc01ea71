const noon = Moment.epoch() + 12h
const site = Site { origin: Moment.epoch(), detectors: ["north", "south"], gap_threshold: 1m }

fn site_with(detectors: [Text]) -> Site { Site { ..site, detectors } }
fn car(at: Moment) -> Detection { Detection { detector: "north", lane: 1, class: "car", at } }

fn Counter.close(edit self, now: Moment) -> Report {
  @close_next(now) else panic("an interval should be due")
}

fn Counter.beat_every_minute(edit self, detector: Str, minutes: Int) {
  for minute in 0..minutes { @heartbeat(detector, noon + 1m * minute) }
}

fn Report.total(self) -> Int {
  match @outcome {
    :complete(tally) => tally.total
    :dropout(dropout) => dropout.partial.total
  }
}

fn Report.silent(self) -> List<Text> {
  if @outcome is :dropout(dropout) { dropout.silent_detectors } else { [] }
}

test "a detection is accepted during the grace period, and refused once its interval has closed" {
  var counter = Counter.new(Site { ..site, grace: 10s }, noon)
  expect counter.close_next(noon + 15m + 9s) is none
  counter.detect(car(noon + 14m))
  expect counter.close(noon + 15m + 10s).total() == 1
  expect counter.detect(car(noon + 14m)) fails :too_late
  expect counter.close(noon + 1h).total() == 0
}

test "messages from an unlisted detector are refused" {
  var counter = Counter.new(site, noon)
  expect counter.heartbeat("east", noon) fails :unknown_detector
  expect counter.detect(Detection { ..car(noon), detector: "east" }) fails :unknown_detector
  expect counter.close(noon + 15m).total() == 0
}
