// Compares a Roller with a slow model that keeps every message. The model's times are whole minutes
// from the origin, so it can look at each minute in turn.

import roller { Bin, Detection, Outcome, Roller, Site }

const origin = Moment.epoch() + 7m
const first_start = -15

type Minute = Int where -25 <= it <= 50
type LateStart = Int where first_start < it < first_start + 15
type Threshold = Int where 1 <= it <= 20
type Grace = Int where 0 <= it <= 20
type TimeDown = Int where 1 <= it <= 35
type Detector = north | ramp | south
type Lane = Int where 1 <= it <= 2
type Class = car | truck

data Vehicle { detector: Detector, lane: Lane, class: Class, minute: Minute }

// Single heartbeats alone would seldom make a complete interval, so `steady` sends a run of them.
// `restart` saves at a minute, and resumes after some time down, or at once. It may leave out a
// detector.
type Step =
  | detect(Vehicle)
  | beat(Detector, Minute)
  | steady(Minute, Minute)
  | roll(Minute)
  | restart(Minute, TimeDown?, Detector?)

type Model {
  threshold: Int,
  grace: Int,
  started: Int,
  open_from: Int = first_start,
  vehicles: List<Vehicle> = [],
  beats: List<(Detector, Int)> = [],
  minutes_down: List<Int> = [],
  retired_at: Map<Detector, Int> = Map(),
}

fn Model.is_watched(self, detector: Detector, minute: Int) -> Bool {
  not (@retired_at.get(detector) is some(retired) and retired < minute)
}

fn Model.remaining(self) -> List<Text> {
  Detector.all.filter(detector => not @retired_at.has(detector)).map(detector => detector.name)
}

fn Model.was_silent(self, detector: Detector) -> Bool {
  for minute in @open_from + 1..=@open_from + 15 {
    if not @is_watched(detector, minute) { break }
    earlier = @beats.filter(((who, at)) => who == detector and at < minute).map(((_, at)) => at)
    if minute - (earlier.max() else first_start) > @threshold { return true }
  }

  false
}

fn Model.close(edit self, outcome: Outcome) {
  is_late = @started > @open_from
  was_down = @minutes_down.any(minute => @open_from <= minute < @open_from + 15 + @grace)
  silent: List<Text> = if is_late or was_down {
    @remaining()
  } else {
    Detector.all.filter(detector => @was_silent(detector)).map(detector => detector.name)
  }

  tally = match outcome {
    :complete(counted) => {
      expect silent.is_empty()
      for detector in Detector.all {
        if not @is_watched(detector, @open_from + 15) { continue }
        expect @beats.any(((who, at)) => who == detector and @open_from <= at < @open_from + 15)
      }

      counted
    }
    :dropout(dropout) => {
      expect not silent.is_empty() and dropout.silent_detectors.join(" ") == silent.join(" ")
      dropout.partial
    }
  }

  vehicles = @vehicles.filter(vehicle => @open_from <= vehicle.minute < @open_from + 15)
  var counts = Map<Bin, Int>()
  for vehicle in vehicles {
    counts.increment(Bin { lane: vehicle.lane, class: vehicle.class.name })
  }

  expect tally.counts == counts and tally.total == vehicles.size
  @open_from += 15
}

fn time(minute: Int) -> Moment { origin + 1m * minute }

fn beat(edit counts: Roller, edit model: Model, detector: Detector, minute: Int) {
  if model.retired_at.has(detector) {
    expect counts.heartbeat(detector.name, time(minute)) fails :unknown_detector
  } else {
    counts.heartbeat(detector.name, time(minute))
    model.beats.push((detector, minute))
  }
}

test "a Roller agrees with the model" (
  threshold: Threshold,
  grace: Grace,
  late_start: LateStart?,
  steps: List<Step>,
) {
  started: Int = late_start else first_start
  site = Site {
    origin,
    detectors: ["north", "ramp", "south"],
    gap_threshold: 1m * threshold,
    grace: 1m * grace,
  }

  if threshold >= 15 {
    expect roller.run(() => { _ = Roller.new(site, time(started), []) }) fails :threshold_too_long
    return
  }

  roller.run(() => {
    var counts = Roller.new(site, time(started), []), model = Model { threshold, grace, started }
    for step in steps + [:roll(50)] {
      match step {
        :detect(vehicle) => {
          Vehicle { detector, lane, class, minute } = vehicle
          detection = Detection {
            detector: detector.name,
            lane,
            class: class.name,
            at: time(minute),
          }

          if model.retired_at.has(detector) {
            expect counts.detect(detection) fails :unknown_detector
          } else if minute < model.open_from {
            expect counts.detect(detection) fails :too_late
          } else {
            counts.detect(detection)
            model.vehicles.push(vehicle)
          }
        }
        :beat(detector, minute) => beat(edit counts, edit model, detector, minute)
        :steady(first, last) => for minute in first..=last {
          for detector in Detector.all { beat(edit counts, edit model, detector, minute) }
        }
        :restart(saved_at, time_down, left_out) => {
          resumed_at = saved_at + (time_down else 0)
          if left_out is some(detector) and model.remaining().size > 1 {
            _ = model.retired_at.get_or_insert(detector, resumed_at)
          }

          smaller = Site { ..site, detectors: model.remaining() }
          counts = Roller.resume(counts.save(time(saved_at)), smaller, time(resumed_at), [])
          for minute in saved_at..resumed_at { model.minutes_down.push(minute) }
        }
        :roll(minute) => {
          for report in counts.roll(time(minute)).closed {
            expect report.start == time(model.open_from)
              and report.end == time(model.open_from + 15)
            expect report.number * 15 == model.open_from
            expect roller.interval_of(origin, report.start) == report.number
            model.close(report.outcome)
            expect model.open_from + grace <= minute
          }

          expect minute < model.open_from + 15 + grace
        }
      }
    }
  })
}
