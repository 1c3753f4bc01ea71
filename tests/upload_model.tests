// Compares the uploads of three actions with a plain model, attempt by attempt. The model's times
// are whole minutes from the origin, and it starts before the origin.

import error
import roller { Detection, Pending, Report, Roller, Site, Upload }
import sim
import tasks

const origin = Moment.epoch()
const first_minute = -30
const site = Site { origin, detectors: ["north"], gap_threshold: 14m }

type Action = city | county | state
type Delay = Int where 1 <= it <= 20
type Batch = Int where 1 <= it <= 3
type Jump = Int where -5 <= it <= 50
type Remainder = Int where 0 <= it <= 2

data Settings { delay: Delay, batch: Batch }

// After a restart, one action comes last and has new settings.
data Restart { minutes_down: Delay?, moved: Action, settings: Settings }

// The ways in which an attempt can go wrong, and the error that `roll` should return for each.
table Fault        | error: Str {
  refuses          | "the agency said no"
  hangs            | "the upload timed out or was canceled"
  panics           | "the upload action panicked"
  hangs_and_panics | "the upload action panicked"
  panics_in_a_task | "the upload action panicked"
}

// An action can go wrong for every interval, or for every third one.
type Health = up | down(Fault) | rejects(Remainder, Fault)
type Step = roll(Jump) | traffic | set_one(Action, Health) | set_all(Health) | restart(Restart)
type Steps = List<Step> where it.size <= 24

data Attempt { action: Action, report: Report, fault: Fault? }

fn Health.fault_for(self, report: Report) -> Fault? {
  match self {
    :down(fault) => fault
    :rejects(remainder, fault) if report.number.floor_mod(3) == remainder => fault
    else => none
  }
}

// Unlike the one in agency.tests, this tells an action in which way to go wrong.
port Agency {
  store(action: Action, report: Report) -> Fault?
}

shared type ScriptedAgency {
  health: List<Health> = [:down(:refuses), :down(:hangs), :down(:panics)],
  attempts: List<Attempt> = [],
}

ScriptedAgency is Agency {
  fn store(edit self, action: Action, report: Report) -> Fault? {
    fault = @health[Int(action)].fault_for(report)
    @attempts.push(Attempt { action, report, fault })
    fault
  }
}

with Agency = ScriptedAgency {}

type Queue { action: Action, settings: Settings, reports: List<Report> = [], resumes: Int = 0 }

// Returns the attempts that a roll should make.
fn expected_attempts(edit queues: List<Queue>, closed: [Report], minute: Int) -> List<Attempt> {
  var attempts = List<Attempt>()
  for report in closed {
    for edit queue in queues {
      fault = Agency.health[Int(queue.action)].fault_for(report)
      attempts.push(Attempt { action: queue.action, report, fault })
      if fault is none { continue }
      if queue.reports.is_empty() { queue.resumes = minute + queue.settings.delay }
      queue.reports.push(report)
    }
  }

  for edit queue in queues {
    for _ in 0..queue.settings.batch {
      if queue.reports.is_empty() or minute < queue.resumes { break }
      report = queue.reports.remove(0)
      fault = Agency.health[Int(queue.action)].fault_for(report)
      attempts.push(Attempt { action: queue.action, report, fault })
      if fault is none { continue }
      queue.reports.push(report)
      queue.resumes = minute + queue.settings.delay
    }
  }

  attempts
}

fn send(action: Action, report: Report) {
  fault = Agency.store(action, report) else return
  match fault {
    :refuses => fail error.unavailable("the agency said no")
    :hangs => { _ = tasks.sleep(24h) }
    :panics => panic("a bug")
    :hangs_and_panics => if tasks.sleep(24h) is not :woke { panic("a bug") }
    :panics_in_a_task => tasks.each_index(2, index => if index == 1 { panic("a bug") })
  }
}

// The timeout is short, so that no round of retries runs into the next interval.
fn upload(action: Action, settings: Settings) -> Upload {
  Upload {
    name: action.name,
    send: report => send(action, report),
    timeout: 10ms,
    retry_delay: 1m * settings.delay,
    retries_per_roll: settings.batch,
  }
}

// Rolls both the Roller and the model, and returns the reports that closed.
fn roll(edit counts: Roller, edit queues: List<Queue>, minute: Int) -> List<Report> {
  earlier = Agency.attempts.size
  rollover = counts.roll(origin + 1m * minute)
  attempts = expected_attempts(edit queues, rollover.closed, minute)
  expect Agency.attempts[earlier..] == attempts

  expect rollover.failures.map(failure => "{failure.upload} {failure.interval} {failure.error}")
    == attempts.filter_map(attempt => {
      fault = try attempt.fault
      "{attempt.action.name} {attempt.report.number} {fault.error}"
    })

  expect counts.pending() == queues.flat_map(queue => {
    queue.reports.map(report => Pending { upload: queue.action.name, report })
  })

  rollover.closed
}

fn uploads_for(queues: [Queue]) -> List<Upload> {
  queues.map(queue => upload(queue.action, queue.settings))
}

// Saves and resumes the Roller, and returns the minute at which it resumed.
// `due` is the minute at which the oldest open interval closes.
fn restart(
  edit counts: Roller,
  edit queues: List<Queue>,
  minute: Int,
  due: Int,
  change: Restart,
) -> Int {
  resumed = minute + (change.minutes_down else 0)
  now = origin + 1m * resumed
  earlier = Agency.attempts.size
  var text = counts.save(origin + 1m * minute)
  at = queues.find_where(queue => queue.action == change.moved) else panic("each has a queue")
  moved = queues.remove(at)

  // If it can be left out, it is, and then comes back as a new action.
  if moved.reports.is_empty() {
    text = Roller.resume(text, site, now, uploads_for(queues)).save(now)
  } else {
    expect Roller.resume(text, site, now, uploads_for(queues)) fails :missing_upload(
      moved.action.name
    )
  }

  resumes = min(moved.resumes, due + change.settings.delay)
  queues.push(Queue { ..moved, settings: change.settings, resumes })
  counts = Roller.resume(text, site, now, uploads_for(queues))
  expect Agency.attempts.size == earlier
  resumed
}

test "uploads agree with the model, and each is stored once in the end" (
  settings: [Settings; 3],
  steps: Steps,
) {
  sim.allow_panics(1000)
  roller.run(() => {
    uploads = Action.all.map(action => upload(action, settings[Int(action)]))
    var counts = Roller.new(site, origin + 1m * first_minute, uploads)
    var queues = Action.all.map(action => Queue { action, settings: settings[Int(action)] })
    var closed = List<Report>(), minute = first_minute, latest = first_minute
    for step in steps {
      match step {
        :roll(jump) => {
          minute += jump
          latest = max(latest, minute)
          closed.append(roll(edit counts, edit queues, minute))
        }
        :traffic => {
          at = origin + 1m * latest
          counts.heartbeat("north", at)
          counts.detect(Detection { detector: "north", lane: minute, class: "car", at })
        }
        :set_one(action, health) => Agency.health[Int(action)] = health
        :set_all(health) => Agency.health = [health, health, health]
        :restart(change) => {
          due = first_minute + 15 * (closed.size + 1)
          minute = restart(edit counts, edit queues, minute, due, change)
          latest = max(latest, minute)
        }
      }
    }

    // Once the receivers are back and the longest delay is over, each roll shortens every backlog.
    Agency.health = [:up, :up, :up]
    for _ in 0..=closed.size { closed.append(roll(edit counts, edit queues, latest + 20)) }
    expect counts.pending().is_empty()
    for action in Action.all {
      stored = Agency.attempts.filter(attempt => attempt.action == action and attempt.fault is none)
      expect stored.map(attempt => attempt.report).sorted_by(report => report.number) == closed
    }

    // Nothing that an action did has cost a vehicle.
    counted = closed.sum(report => match report.outcome {
      :complete(tally) => tally.total
      :dropout(dropout) => dropout.partial.total
    })

    expect counted == steps.count(step => step is :traffic)
  })
}
