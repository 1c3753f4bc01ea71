// A fake receiver for the tests of uploads, which records every attempt.

import error
import roller { Report, Roller, Upload }
import ./helpers { describe, site, steady, time }

pub port Agency {
  store(upload: Str, report: Report) -> Bool
}

pub data Attempt { upload: Text, report: Report, at: Moment, is_stored: Bool }

pub shared type FakeAgency {
  // It refuses whatever the actions with these names send, and these intervals from any action.
  pub down: List<Text> = [],
  pub rejected: List<Int> = [],
  pub attempts: List<Attempt> = [],
}

pub FakeAgency is Agency {
  fn store(edit self, upload: Str, report: Report) -> Bool {
    is_stored = not @down.has(upload) and not @rejected.has(report.number)
    @attempts.push(Attempt { upload, report, at: Clock.now(), is_stored })
    is_stored
  }
}

// This lets the helpers below read the fake. Each file that uses them has a line of its own.
with Agency = FakeAgency {}

pub fn upload(name: Str) -> Upload {
  Upload { name, send: report => if not Agency.store(name, report) { fail error.unavailable() } }
}

// The attempts that have succeeded so far.
pub fn stored() -> List<Attempt> { Agency.attempts.filter(attempt => attempt.is_stored) }

// Returns the attempts that a roll made.
pub fn roll(edit counts: Roller, now: Moment) -> List<Attempt> {
  earlier = Agency.attempts.size
  _ = counts.roll(now)
  Agency.attempts[earlier..]
}

pub fn starts(attempts: [Attempt]) -> List<Moment> { attempts.map(attempt => attempt.report.start) }

pub fn described(attempts: [Attempt]) -> List<Text> {
  attempts.map(attempt => "{attempt.upload} {describe(attempt.report)}")
}

// Each attempt's action, and the number of its interval.
pub fn numbered(attempts: [Attempt]) -> List<(Text, Int)> {
  attempts.map(attempt => (attempt.upload, attempt.report.number))
}

// The numbers of all the intervals that have been attempted, and of those that are waiting.
pub fn attempted() -> List<Int> { Agency.attempts.map(attempt => attempt.report.number) }

pub fn waiting(counts: Roller) -> List<Int> {
  counts.pending().map(pending => pending.report.number)
}

// Saves at 8:30, when city has two reports waiting and state has none. After that, every action
// works.
pub fn text_with_backlog() -> Text {
  Agency.down = ["city"]
  text = roller.run(() => {
    var counts = Roller.new(site, time(0), [upload("city"), upload("state")])
    steady(edit counts, 0, 15)
    _ = counts.roll(time(15))
    steady(edit counts, 16, 30)
    _ = counts.roll(time(30))
    counts.save(time(30))
  })

  Agency.down = []
  Agency.attempts = []
  text
}
