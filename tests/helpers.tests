// What the tests of the public calls share: a site, its messages, and a short form of a report.

import roller { Detection, Report, Roller, Site, Upload }

pub const site = Site { origin: Moment.epoch(), detectors: ["north", "south"], gap_threshold: 90s }
pub const one_detector = Site { ..site, detectors: ["north"] }

// The time, in minutes after 8:00.
pub fn time(minute: Int) -> Moment { Moment.epoch() + 8h + 1m * minute }
pub fn car(at: Moment) -> Detection { Detection { detector: "north", lane: 1, class: "car", at } }

pub fn beat_every_minute(
  edit counts: Roller,
  first: Int,
  last: Int,
  detectors: [Text] = site.detectors,
) {
  for minute in first..=last {
    for detector in detectors { counts.heartbeat(detector, time(minute)) }
  }
}

// A heartbeat from each detector and one car at each whole minute.
pub fn steady(edit counts: Roller, first: Int, last: Int, detectors: [Text] = site.detectors) {
  beat_every_minute(edit counts, first, last, detectors)
  for minute in first..=last { counts.detect(car(time(minute))) }
}

pub fn describe(report: Report) -> Text {
  minutes = (report.start - Moment.epoch()) / 1m
  outcome = match report.outcome {
    :complete(tally) => "complete with {tally.total}"
    :dropout(dropout) => {
      "dropout of {dropout.silent_detectors.join(" and ")} with {dropout.partial.total}"
    }
  }

  "{minutes / 60}:{(minutes % 60).zero_pad(2)} {outcome}"
}

// Rolls, and describes the intervals that closed.
pub fn close(edit counts: Roller, minute: Int) -> List<Text> {
  counts.roll(time(minute)).closed.map(describe)
}

pub fn working() -> List<Upload> {
  [Upload { name: "agency", send: _ => {} }]
}

pub fn restart(edit counts: Roller, saved_at: Moment, now: Moment, at_site: Site = site) {
  counts = Roller.resume(counts.save(saved_at), at_site, now, working())
}
