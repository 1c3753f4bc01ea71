// Compares the uploads of three actions with a plain model, attempt by attempt. The model's times
// are whole minutes from the origin, and it starts before the origin.

import error
import roller { Detection, Pending, Report, Roller, Site, Upload }

const origin = Moment.epoch()
const first_minute = -30

type Action = city | county | state
type Delay = Int where 1 <= it <= 20
type Batch = Int where 1 <= it <= 3
type Jump = Int where -5 <= it <= 50
type Remainder = Int where 0 <= it <= 2

data Settings { delay: Delay, batch: Batch }

// An action's receiver can be down, or can reject every third interval.
type Health = up | down | rejects(Remainder)
type Step = roll(Jump) | traffic | set_one(Action, Health) | set_all(Health)
type Steps = List<Step> where it.size <= 24

data Attempt { action: Action, report: Report, is_stored: Bool }

fn Health.accepts(self, report: Report) -> Bool {
  match self {
    :up => true
    :down => false
    :rejects(remainder) => report.number.floor_mod(3) != remainder
  }
}

port Agency {
  store(action: Action, report: Report) -> Bool
}

shared type FakeAgency {
  health: List<Health> = [:down, :down, :down],
  attempts: List<Attempt> = [],
}

FakeAgency is Agency {
  fn store(edit self, action: Action, report: Report) -> Bool {
    is_stored = @health[Int(action)].accepts(report)
    @attempts.push(Attempt { action, report, is_stored })
    is_stored
  }
}

with Agency = FakeAgency {}

type Queue { action: Action, settings: Settings, reports: List<Report> = [], resumes: Int = 0 }

// Returns the attempts that a roll should make.
fn expected_attempts(edit queues: List<Queue>, closed: [Report], minute: Int) -> List<Attempt> {
  var attempts = List<Attempt>()
  for report in closed {
    for edit queue in queues {
      is_stored = Agency.health[Int(queue.action)].accepts(report)
      attempts.push(Attempt { action: queue.action, report, is_stored })
      if is_stored { continue }
      if queue.reports.is_empty() { queue.resumes = minute + queue.settings.delay }
      queue.reports.push(report)
    }
  }

  for edit queue in queues {
    for _ in 0..queue.settings.batch {
      if queue.reports.is_empty() or minute < queue.resumes { break }
      report = queue.reports.remove(0)
      is_stored = Agency.health[Int(queue.action)].accepts(report)
      attempts.push(Attempt { action: queue.action, report, is_stored })
      if is_stored { continue }
      queue.reports.push(report)
      queue.resumes = minute + queue.settings.delay
    }
  }

  attempts
}

fn upload(action: Action, settings: Settings) -> Upload {
  Upload {
    name: action.name,
    send: report => if not Agency.store(action, report) { fail error.unavailable() },
    retry_delay: 1m * settings.delay,
    retries_per_roll: settings.batch,
  }
}

// Rolls both the Roller and the model, and returns the reports that closed.
fn roll(edit counts: Roller, edit queues: List<Queue>, minute: Int) -> List<Report> {
  earlier = Agency.attempts.size
  rollover = counts.roll(origin + 1m * minute)
  attempts = expected_attempts(edit queues, rollover.closed, minute)
  expect Agency.attempts[earlier..] == attempts

  failed = attempts.filter(attempt => not attempt.is_stored)
  expect rollover.failures.map(failure => "{failure.upload} {failure.interval}")
    == failed.map(attempt => "{attempt.action.name} {attempt.report.number}")

  expect counts.pending() == queues.flat_map(queue => {
    queue.reports.map(report => Pending { upload: queue.action.name, report })
  })

  rollover.closed
}

test "uploads agree with the model, and each is stored once in the end" (
  settings: [Settings; 3],
  steps: Steps,
) {
  roller.run(() => {
    site = Site { origin, detectors: ["north"], gap_threshold: 14m }
    uploads = Action.all.map(action => upload(action, settings[Int(action)]))
    var counts = Roller.new(site, origin + 1m * first_minute, uploads)
    var queues = Action.all.map(action => Queue { action, settings: settings[Int(action)] })
    var closed = List<Report>(), minute = first_minute, latest = first_minute
    for step in steps {
      match step {
        :roll(jump) => {
          minute += jump
          latest = max(latest, minute)
          closed.append(roll(edit counts, edit queues, minute))
        }
        :traffic => {
          at = origin + 1m * latest
          counts.heartbeat("north", at)
          counts.detect(Detection { detector: "north", lane: minute, class: "car", at })
        }
        :set_one(action, health) => Agency.health[Int(action)] = health
        :set_all(health) => Agency.health = [health, health, health]
      }
    }

    // Once the receivers are back and the longest delay is over, each roll shortens every backlog.
    Agency.health = [:up, :up, :up]
    for _ in 0..=closed.size { closed.append(roll(edit counts, edit queues, latest + 20)) }
    expect counts.pending().is_empty()
    for action in Action.all {
      stored = Agency.attempts.filter(attempt => attempt.action == action and attempt.is_stored)
      expect stored.map(attempt => attempt.report).sorted_by(report => report.number) == closed
    }
  })
}
