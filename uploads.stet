// Runs an upload action for each closed interval, and retries those that fail.

import error
import tasks
import ./intervals { interval_length, max_duration_micros }
import ./reports { Report }
import ./setup_errors { SetupError }

pub data Upload {
  // Says which action a failure came from, so each needs its own.
  name: Text,
  send: later fn(Report) fails error.Error,

  // An attempt that's still waiting or computing after this long counts as failed. All the actions'
  // timeouts have to add up to less than fifteen minutes.
  timeout: Duration = 30s,

  // How long retries pause after a failure. First attempts never pause.
  retry_delay: Duration = 1m,

  // Keeps a long backlog from tying up one call of `roll`.
  retries_per_roll: Int = 10,
} where timeout > 0s, retry_delay > 0s, retries_per_roll > 0

// Fails unless one Roller can have all of these actions.
pub fn check_actions(actions: [Upload]) fails SetupError {
  claim if not has_distinct_names(actions) {
    fails :duplicate_upload(_)
  } else if not has_short_timeouts(actions) {
    fails :timeouts_too_long
  } else {
    succeeds
  }

  check_names(actions)
  check_timeouts(actions)
}

fn check_names(actions: [Upload]) fails SetupError {
  claim if has_distinct_names(actions) { succeeds } else { fails :duplicate_upload(_) }

  var names = Set<Text>()
  for at, upload in actions {
    invariant every name: Text {
      names.has(name) == any earlier in 0..at { actions[earlier].name == name }
    }

    if names.has(upload.name) { fail :duplicate_upload(upload.name) }
    names.add(upload.name)
  }
}

pub spec fn has_distinct_names(actions: [Upload]) -> Bool {
  every at, upload in actions {
    every earlier in 0..at { actions[earlier].name != upload.name }
  }
}

fn check_timeouts(actions: [Upload]) fails SetupError {
  claim if has_short_timeouts(actions) { succeeds } else { fails :timeouts_too_long }

  // A sum of Durations stops at the longest one, so it can't overflow.
  var total = 0s
  for at, upload in actions {
    invariant total.micros()
      == min(actions[..at].sum(each => each.timeout.micros()), max_duration_micros)

    total += upload.timeout
  }

  if total >= interval_length { fail :timeouts_too_long }
}

pub spec fn has_short_timeouts(actions: [Upload]) -> Bool {
  actions.sum(upload => upload.timeout.micros()) < 15m.micros()
}

pub data UploadFailure { upload: Text, interval: Int, error: error.Error }

pub type Uploader {
  pub readonly upload: Upload,

  // The intervals in first..next have had their first attempts since this was made or restored.
  pub readonly first: Int,
  pub readonly next: Int,

  // The reports whose latest attempts failed, in the order that they'll be retried.
  pub readonly waiting: Deque<Report> = Deque(),
  retry_at: Moment? = none,
  delivered: ProofOnly<List<Int>> = proof_only([]),

  // The report of each interval in first..next, as it was for its first attempt.
  pub readonly given: ProofOnly<List<Report>> = proof_only([]),

  // The reports of earlier intervals that were waiting when this was restored.
  pub readonly carried: ProofOnly<List<Report>> = proof_only([]),
}
  // Each of those intervals is either delivered or waiting, just once.
  claim @first <= @next and is_backlog(@carried, @first)
  claim every number: Int {
    @delivered.count(each => each == number)
        + @waiting.items().count(report => report.number == number)
      == if @first <= number < @next {
        1
      } else {
        @carried.count(report => report.number == number)
      }
  }

  // A report never changes while it waits.
  claim @given.size == @next - @first
  claim every report in @waiting.items() {
    identical(@given.get(report.number - @first), report)
      or any kept in @carried { identical(kept, report) }
  }

// All that an Uploader needs to carry on, apart from its action.
pub data SavedUploader { waiting: List<Report>, retry_at: Moment? }

pub fn Uploader.new(take upload: Upload, first: Int) -> Uploader {
  claim result.first == first and result.next == first and identical(result.upload, old upload)
  claim result.carried == []

  Uploader { upload, first, next: first }
}

// So a Roller's claim about its timeouts follows from `check_actions`.
pub proof fn timeouts_are_kept(actions: [Upload], uploaders: [Uploader]) {
  require uploaders.size == actions.size
  require every at, uploader in uploaders { uploader.upload.timeout == actions[at].timeout }

  claim uploaders.sum(uploader => uploader.upload.timeout.micros())
    == actions.sum(upload => upload.timeout.micros())
}

pub fn Uploader.save(self) -> SavedUploader {
  claim @is_saved_as(result) and is_backlog(result.waiting, @next)

  SavedUploader { waiting: @waiting.into_list(), retry_at: @retry_at }
}

// Whether each waiting report is of a different interval before `first`, as it is in any save.
pub fn SavedUploader.fits_before(self, first: Int) -> Bool {
  claim result == is_backlog(@waiting, first)

  var numbers = Set<Int>()
  for at, report in @waiting {
    invariant every number: Int {
      numbers.has(number) == (@waiting[..at].count(each => each.number == number) > 0)
    }

    prove @waiting.count(each => each.number == report.number)
      > @waiting[..at].count(each => each.number == report.number)

    if report.number >= first or numbers.has(report.number) { return false }
    numbers.add(report.number)
  }

  true
}

// `due` is when the interval `first` closes. No retry that was planned with this action's delay can
// be later than that delay after it, so only a delay that has been shortened moves one.
pub fn Uploader.restore(
  take upload: Upload,
  first: Int,
  saved: SavedUploader,
  due: Moment,
) -> Uploader {
  proved require is_backlog(saved.waiting, first)

  claim result.first == first and result.next == first and identical(result.upload, old upload)
  claim result.is_restored_from(saved, due)

  latest = due + upload.retry_delay
  Uploader {
    upload,
    first,
    next: first,
    waiting: Deque.of(saved.waiting),
    retry_at: saved.retry_at.map(planned => min(planned, latest)),
    carried: proof_only(saved.waiting),
  }
}

// Makes the first attempt at the next interval, whatever is waiting.
pub fn Uploader.send_new(edit self, report: Report, now: Moment) -> UploadFailure? {
  proved require report.number == @next

  claim attempt.calls.size == 1
  claim before attempt(_, sent) { sent == report and (old self).deliveries(sent.number) == 0 }
  claim @is_same_action(old self) and @next == old @next + 1
  claim identical(@given, old @given + [report])
  claim (result is none) == (attempt returned none)
  claim @waiting.items() == old @waiting.items() + if result is none { [] } else { [report] }
  claim @keeps_retry_of(old self)
  claim if result is some(failure) { @upload.failed_at(report, failure) }
  claim @retry_at
    == if result is not none and old @waiting.size == 0 {
      now + @upload.retry_delay
    } else {
      old @retry_at
    }

  failure = attempt(@upload, report)
  @next += 1
  @given = proof_only(@given + [report])
  if failure is none {
    @delivered = proof_only(@delivered + [report.number])
  } else {
    // If new failures put off a retry that's already planned, it might never come.
    if @waiting.is_empty() { @retry_at = now + @upload.retry_delay }
    @waiting.push_back(report)
  }

  failure
}

// Retries the waiting reports, if that's due. It stops at a failure, since the receiver is probably
// still down. Once `stop_at` has come, it stops after a success too.
pub fn Uploader.retry(edit self, now: Moment, stop_at: MonotonicTime) -> UploadFailure? {
  spec queue = old @waiting.items()
  spec is_due = (old self).is_retry_due(now)
  spec batch = if is_due { min(queue.size, old @upload.retries_per_roll) } else { 0 }

  claim (attempt called) == is_due
  claim @is_same_action(old self) and @next == old @next

  // It goes through the oldest reports, to the end of a batch, the first failure or `stop_at`.
  claim before attempt(_, sent) { queue.get(attempt.calls.size) == sent }
  claim before attempt(_, _) {
    attempt.calls.size == 0 or (last Clock.monotonic returned time and time < stop_at)
  }

  claim if result is none {
    tried = attempt.calls.size
    tried <= batch
      and (tried == batch or (last Clock.monotonic returned time and time >= stop_at))
      and @waiting.items() == queue[tried..]
      and @retry_at == old @retry_at
  }

  claim if result is some(failure) {
    tried = attempt.calls.size
    1 <= tried <= batch
      and @upload.failed_at(queue[tried - 1], failure)
      and @waiting.items() == queue[tried..] + [queue[tried - 1]]
      and @retry_at == now + @upload.retry_delay
  }

  // So the oldest one is always attempted.
  claim if is_due {
    @deliveries(queue[0].number) == 1
      or (result is some(failure) and @upload.failed_at(queue[0], failure))
  }

  // A report leaves the queue only for an attempt that succeeded.
  claim attempt.calls.count(call => call.result is some(none)) == queue.size - @waiting.size

  if @retry_at is some(due) and now < due { return none }
  for done in 0..min(@waiting.size, @upload.retries_per_roll) {
    invariant @is_same_action(old self) and @retry_at == old @retry_at
    invariant @waiting.items() == queue[done..]
    invariant done == 0 or @deliveries(queue[0].number) == 1
    invariant attempt.calls.size == done
    invariant attempt.calls.count(call => call.result is some(none)) == done

    // The first is made however late it is, or slow actions could starve this one's retries.
    if done > 0 and Clock.monotonic() >= stop_at { break }
    if @retry_first() is some(failure) {
      @retry_at = now + @upload.retry_delay
      return failure
    }
  }

  none
}

// A report that fails goes to the back, so one that's always rejected can't block the others.
fn Uploader.retry_first(edit self) -> UploadFailure? {
  proved require @waiting.size > 0

  spec queue = old @waiting.items()

  claim attempt.calls.size == 1
  claim before attempt(_, sent) { sent == queue[0] and (old self).deliveries(sent.number) == 0 }
  claim @is_same_action(old self) and @next == old @next and @retry_at == old @retry_at
  claim (result is none) == (attempt returned none)
  claim if result is some(failure) { @upload.failed_at(queue[0], failure) }
  claim @waiting.items() == queue[1..] + if result is none { [] } else { [queue[0]] }
  claim @delivered == old @delivered + if result is none { [queue[0].number] } else { [] }

  report = @waiting.remove(0)
  failure = attempt(@upload, report)
  if failure is none {
    @delivered = proof_only(@delivered + [report.number])
  } else {
    @waiting.push_back(report)
  }

  failure
}

// Returns none if the action succeeded.
fn attempt(upload: Upload, report: Report) -> UploadFailure? {
  claim send_in_time.calls.size == 1
  claim before send_in_time(_, sent) { sent == report }
  claim (result is none) == (send_in_time returned _)
  claim if result is some(failure) { upload.failed_at(report, failure) }

  send_in_time(upload, report) catch e {
    return UploadFailure { upload: upload.name, interval: report.number, error: e }
  }

  none
}

// A deadline only ends waits, so an action that runs on for this long after it is stopped. There's
// no limit on CPU time, since a caller with one couldn't be built as JavaScript.
const attempt_limits = tasks.Limits { stop_after_cancel: 250ms }

fn send_in_time(upload: Upload, report: Report) fails error.Error {
  deadline = Clock.monotonic() + upload.timeout

  // Isolated, a panic ends only this attempt. The deadline goes outside, where `attempt_limits` can
  // see it, and `within` goes inside, to see a cancel of that task.
  ending = tasks.limit_waits(upload.timeout, () => {
    tasks.isolated(attempt_limits, () => tasks.within(forever, () => upload.send(report)))
  }) catch tasks.StopReport(stop) {
    if stop.reason is :canceled and Clock.monotonic() > deadline { fail timeout_error() }
    fail stop_error(stop.reason)
  }

  // An action may ignore an interrupted wait and return as usual, with the report unsent. It may
  // also return late without having waited.
  if ending is :cut_short(_) or Clock.monotonic() > deadline { fail timeout_error() }
}

fn timeout_error() -> error.Error { error.new(504, "the upload timed out or was canceled") }

// The outcome is unknown, since the action may have sent the report before it was stopped.
fn stop_error(reason: tasks.StopReason) -> error.Error {
  if reason is :panic {
    return error.outcome_unknown("the upload action panicked", :app, :app)
  }

  error.outcome_unknown("the upload action was stopped: {reason}", :stopped, :system)
}

// Whether a report is waiting, and retries aren't paused.
pub spec fn Uploader.is_retry_due(self, now: Moment) -> Bool {
  @waiting.size > 0 and not (@retry_at is some(due) and now < due)
}

// Whether any planned retry is at most the action's delay after this time.
pub spec fn Uploader.retries_soon_after(self, time: Moment) -> Bool {
  if @retry_at is some(planned) {
    planned.micros() <= time.micros() + @upload.retry_delay.micros()
  }
}

pub spec fn Uploader.is_same_action(self, other: Uploader) -> Bool {
  identical(@upload, other.upload) and @first == other.first and identical(@carried, other.carried)
}

// Whether a save has just these waiting reports, in order, and this planned retry.
pub spec fn Uploader.is_saved_as(self, saved: SavedUploader) -> Bool {
  @waiting.items() == saved.waiting and @retry_at == saved.retry_at
}

// Whether this has a save's waiting reports, and its planned retry, brought forward if need be.
pub spec fn Uploader.is_restored_from(self, saved: SavedUploader, due: Moment) -> Bool {
  identical(@waiting.items(), saved.waiting)
    and identical(@carried, saved.waiting)
    and @has_brought_forward(saved.retry_at, due)
}

// Whether the retry is as it was planned, or at the action's delay after `due` if that's sooner.
spec fn Uploader.has_brought_forward(self, planned: Moment?, due: Moment) -> Bool {
  if planned is some(before) {
    @retry_at is some(after)
      and after.micros() == min(before.micros(), due.micros() + @upload.retry_delay.micros())
  } else {
    @retry_at is none
  }
}

// The promise to the user: this has the name, the waiting reports and the planned retry that the
// Uploader before the restart had. Only a shorter delay may have brought that retry forward.
pub spec fn Uploader.carries_on_from(self, before: Uploader, due: Moment) -> Bool {
  @upload.name == before.upload.name
    and @waiting.items() == before.waiting.items()
    and @has_brought_forward(before.retry_at, due)
    and (@retry_at == before.retry_at or @upload.retry_delay < before.upload.retry_delay)
}

// A save and then a restore keep that promise.
pub proof fn uploader_carries_on(
  before: Uploader,
  saved: SavedUploader,
  after: Uploader,
  due: Moment,
) {
  claim if before.is_saved_as(saved)
      and before.retries_soon_after(due)
      and after.is_restored_from(saved, due)
      and after.upload.name == before.upload.name {
    after.carries_on_from(before, due)
  }
}

// Whether these reports are of intervals before `first`, with no interval twice.
pub spec fn is_backlog(reports: [Report], first: Int) -> Bool {
  every number: Int {
    reports.count(report => report.number == number) <= if number < first { 1 } else { 0 }
  }
}

// Whether a failure names this action and this report.
pub spec fn Upload.failed_at(self, report: Report, failure: UploadFailure) -> Bool {
  failure.upload == @name and failure.interval == report.number
}

// How many attempts at this interval have succeeded.
spec fn Uploader.deliveries(self, number: Int) -> Int { @delivered.count(each => each == number) }

// Whether the report that was due for a retry, if any, is now delivered or has one of these
// failures.
pub spec fn Uploader.has_retried(
  self,
  before: Uploader,
  now: Moment,
  failures: [UploadFailure],
) -> Bool {
  if not before.is_retry_due(now) { return true }
  report = before.waiting.items()[0]
  @deliveries(report.number) == 1 or failures.any(failure => @upload.failed_at(report, failure))
}

// Whether a retry that was planned before is still planned, for the same report and time.
pub spec fn Uploader.keeps_retry_of(self, before: Uploader) -> Bool {
  before.waiting.size == 0
    or (@waiting.size > 0
      and identical(@waiting.items()[0], before.waiting.items()[0])
      and @retry_at == before.retry_at)
}
