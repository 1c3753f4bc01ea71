// Bins vehicle detections into fifteen-minute counts for each lane and class, and uploads each
// interval as it closes. An interval in which a detector went silent, or that was joined late or
// interrupted by a restart, is reported as a dropout.

pub module

part restart_proofs

import json
import runs
import ./counters { Counter }
import ./intervals
import ./reports
import ./saves { Save }
import ./setup_errors
import ./sites
import ./tallies
import ./uploads {
  SavedUploader, Uploader, check_actions, has_distinct_names, has_short_timeouts, is_backlog,
}

pub type Site = sites.Site
pub type SetupError = setup_errors.SetupError
pub type Detection = counters.Detection
pub type Refusal = counters.Refusal
pub type Report = reports.Report
pub type Outcome = reports.Outcome
pub type Dropout = reports.Dropout
pub type Tally = tallies.Tally
pub type Bin = tallies.Bin
pub type Upload = uploads.Upload
pub type UploadFailure = uploads.UploadFailure

pub const interval_length: Duration = intervals.interval_length

// Returns the number of the interval that a time belongs to. Number 0 starts at the origin.
pub fn interval_of(origin: Moment, at: Moment) -> Int {
  claim intervals.is_within(origin, result, at)

  intervals.interval_of(origin, at)
}

// It's unique because a copy would upload the same intervals again.
pub unique type Roller { counter: Counter, uploaders: List<Uploader> }
  claim every uploader in @uploaders { uploader.next == @counter.oldest }

  // The name on a failure or a pending report belongs to just one action.
  claim every at, uploader in @uploaders {
    every earlier in 0..at { @uploaders[earlier].upload.name != uploader.upload.name }
  }

  // If an interval's uploads could take as long as it does, a working action might never catch up.
  claim @uploaders.sum(uploader => uploader.upload.timeout.micros()) < 15m.micros()

  // No report waits on a delay that its action no longer has.
  claim every uploader in @uploaders { uploader.retries_soon_after(@counter.due_time()) }

// What one call of `roll` did.
pub data Rollover { closed: List<Report>, failures: List<UploadFailure> }

// A closed interval that an upload action has yet to deliver.
pub data Pending { upload: Text, report: Report }

// Why a saved text wasn't resumed. The first of these that applies is given.
pub type ResumeError = damaged | different_site | before_save | missing_upload(Text)

ResumeError is Shown {
  fn text(self) -> Text {
    match self {
      :damaged => "the text isn't a saved roller, or is damaged"
      :different_site => "the site differs from the one that was saved"
      :before_save => "the time is before the time of the save"
      :missing_upload(name) => "the upload action {name} has waiting reports, and was left out"
    }
  }
}

// Upload actions can only be stored and run inside this call, so make and use a Roller in `work`.
pub fn run<R: Owned, E>(work: scope fn() -> R fails E) -> R fails E { runs.keeping(work) }

// The first interval is the one that `now` belongs to. It's a dropout unless `now` is its start.
pub fn Roller.new(take site: Site, now: Moment, take actions: List<Upload>) -> Roller
    fails SetupError {
  spec is_usable = (old site).is_usable_at(now)
  spec is_named = has_distinct_names(old actions)

  claim succeeds == (is_usable and is_named and has_short_timeouts(old actions))
  claim (fails :duplicate_upload(_)) == (is_usable and not is_named)
  claim (fails :timeouts_too_long)
    == (is_usable and is_named and not has_short_timeouts(old actions))
  claim if succeeds { result.counter.is_new(old site, now) }
  claim if succeeds { result.uploaders.size == old actions.size }
  claim if succeeds {
    every at, uploader in result.uploaders {
      uploader.first == result.counter.oldest
        and identical(uploader.upload, (old actions)[at])
        and uploader.carried == []
    }
  }

  counter = Counter.new(site, now)
  check_actions(actions)
  uploaders = actions.map(upload => Uploader.new(upload, counter.oldest))
  proof uploads.timeouts_are_kept(actions, uploaders)
  Roller { counter, uploaders }
}

// Returns a text to store, for `Roller.resume`. Hand over the messages that had arrived by `now`
// first, since time down is counted from then.
pub fn Roller.save(self, now: Moment) -> Text {
  claim Save.read(result) is some(back) and back.at == now and back.fits() and @is_saved_as(back)

  uploaders = Map.of(@uploaders, uploader => (uploader.upload.name, uploader.save()))
  save = Save { at: now, counter: @counter.save(), uploaders }
  prove save.fits()
  prove @is_saved_as(save)
  text = save.text()
  proof copies_are_saves(self, save, Save.read(text))
  text
}

// Carries on from a text that `save` returned. Actions are matched by name. An open interval is a
// dropout if the time from the save up to `now` overlaps it or its grace period. Any detectors that
// the site leaves out are retired at `now`, for good. A planned retry is brought forward, if need
// be, to when the oldest open interval is due plus its action's new delay.
pub fn Roller.resume(text: [u8], site: Site, now: Moment, actions: [Upload]) -> Roller
    fails SetupError | ResumeError {
  claim never panics
  claim if not site.is_usable_at(site.origin) {
    fails SetupError(reason) and reason is not :duplicate_upload(_) | :timeouts_too_long
  } else if not has_distinct_names(actions) {
    fails SetupError.duplicate_upload(_)
  } else if not has_short_timeouts(actions) {
    fails SetupError.timeouts_too_long
  } else if Save.read(text) is some(save) and save.fits() {
    if not site.is_part_of(save.counter.site) {
      fails ResumeError.different_site
    } else if now < save.at {
      fails ResumeError.before_save
    } else if any name: Text { is_left_out(name, save, actions) } {
      fails ResumeError.missing_upload(name) and is_left_out(name, save, actions)
    } else {
      succeeds and result.is_resumed_from(save, site, now, actions)
    }
  } else {
    fails ResumeError.damaged
  }

  // The first interval is the saved one, so the origin stands in as a start that's never too early.
  site.check(site.origin, has_repeats: Set.of(site.detectors).size < site.detectors.size)
  check_actions(actions)

  save = Save.read(text) else fail ResumeError.damaged
  spec as_read = save
  var counter = Counter.restore(save.counter) else fail ResumeError.damaged
  if not save.uploaders.all((_, saved) => saved.fits_before(counter.oldest)) {
    fail ResumeError.damaged
  }

  if not site.only_leaves_out(counter.site) { fail ResumeError.different_site }
  if now < save.at { fail ResumeError.before_save }

  names = Set.of(actions.map(upload => upload.name))
  for name, saved in save.uploaders {
    if not saved.waiting.is_empty() and not names.has(name) {
      fail ResumeError.missing_upload(name)
    }
  }

  counter.add_time_down(save.at, now)
  counter.shrink_to(site, now)

  // A caller's release has to prove this function again, and only finds the proof in short steps.
  prove counter.is_resumed_from(as_read.counter, site, as_read.at, now)
  Roller.restore(counter, save.uploaders, actions)
}

// Gives each action what was saved under its name.
fn Roller.restore(
  take counter: Counter,
  backlogs: Map<Text, SavedUploader>,
  actions: [Upload],
) -> Roller {
  proved require has_distinct_names(actions) and has_short_timeouts(actions)
  proved require every _, saved in backlogs { is_backlog(saved.waiting, counter.oldest) }

  claim identical(result.counter, old counter) and result.has_uploaders_from(backlogs, actions)

  uploaders = actions.map(upload => match backlogs.get(upload.name) {
    some(saved) => Uploader.restore(upload, counter.oldest, saved, counter.due_at())
    none => Uploader.new(upload, counter.oldest)
  })

  proof uploads.timeouts_are_kept(actions, uploaders)
  Roller { counter, uploaders }
}

// Adds a vehicle to the interval of its timestamp.
pub fn Roller.detect(edit self, detection: Detection) fails Refusal {
  spec before = old @counter
  spec is_known = before.site.detectors.has(detection.detector)
  spec is_open = detection.at.micros() >= intervals.start_micros(before.site.origin, before.oldest)

  claim if not is_known {
    fails :unknown_detector
  } else if not is_open {
    fails :too_late
  } else {
    succeeds
  }

  claim if succeeds { @counter.accepted == before.accepted + [detection] }
  claim if fails { identical(@counter, before) }
  claim @counter.is_same_but_for_detections(before)
  claim identical(self, Roller { ..old self, counter: @counter })

  @counter.detect(detection)
}

// Records that a detector was alive at the time that it stamped on a heartbeat. The time of handing
// it over won't do, since a slow roll would then look like a silence.
pub fn Roller.heartbeat(edit self, detector: Str, at: Moment) fails Refusal {
  spec before = old @counter

  claim if before.site.detectors.has(detector) { succeeds } else { fails :unknown_detector }
  claim if succeeds { @counter.heard(detector) == before.heard(detector) + [at] }
  claim if fails { identical(@counter, before) }
  claim @counter.is_same_but_for_heartbeats_of(detector, before)
  claim identical(self, Roller { ..old self, counter: @counter })

  @counter.heartbeat(detector, at)
}

// Closes every interval that's due by `now`, and runs each upload action for it. Then it retries
// the uploads that are due. Call it every second or so.
pub fn Roller.roll(edit self, now: Moment) -> Rollover uses Clock.monotonic, tasks {
  claim @counter.oldest == old @counter.oldest + result.closed.size
  claim every at, report in result.closed { report.number == old @counter.oldest + at }
  claim every report in result.closed { @counter.is_due(report.number, now) }
  claim not @counter.is_due(@counter.oldest, now)
  claim every report in result.closed { (old @counter).is_true_report(report) }
  claim @counter.has_same_messages(old @counter) and @uploaders.size == old @uploaders.size

  // A silence over the threshold never looks like an empty road.
  claim every report in result.closed { (old @counter).hides_no_gap(report) }

  // Time that nobody watched never looks like a full count.
  claim every report in result.closed {
    if report.outcome is :complete(_) { (old @counter).has_watched(report) }
  }

  // No action starts over, which would forget the uploads that it owes.
  claim every at, uploader in @uploaders { uploader.is_same_action((old @uploaders)[at]) }

  // Every action whose retry is due gets it, whatever happens to the other actions.
  claim every at, uploader in @uploaders {
    uploader.has_retried((old @uploaders)[at], now, result.failures)
  }

  claim before Uploader.retry(_, time) { time == now }
  claim before Uploader.send_new(_, _, time) { time == now }

  // What's uploaded is what was closed.
  claim every at, uploader in @uploaders {
    identical(uploader.given, (old @uploaders)[at].given + result.closed)
  }

  claim before Uploader.send_new(_, report) { (old @counter).is_true_report(report) }

  spec latest = max(now, (old @counter).due_time())
  started = Clock.monotonic()
  var closed = List<Report>(), failures = List<UploadFailure>()
  while @counter.close_next(now) is some(report) {
    invariant @counter.has_same_messages(old @counter)
    invariant @counter.oldest == old @counter.oldest + closed.size
    invariant every each in closed { (old @counter).is_true_report(each) }
    invariant every each in closed { (old @counter).hides_no_gap(each) }
    invariant every each in closed {
      if each.outcome is :complete(_) { (old @counter).has_watched(each) }
    }

    invariant @uploaders.size == old @uploaders.size
    invariant every at, uploader in @uploaders { uploader.keeps_retry_of((old @uploaders)[at]) }
    invariant every uploader in @uploaders { uploader.retries_soon_after(latest) }

    decreases max(0, now.micros() - intervals.start_micros(@counter.site.origin, @counter.oldest))

    for edit uploader in @uploaders {
      if uploader.send_new(report, now) is some(failure) { failures.push(failure) }
    }

    closed.push(report)
  }

  // Retries come last, and give way to the next interval, so that a new one doesn't wait for them.
  prove latest <= @counter.due_time()
  next_due = started + @counter.time_until_due(now)
  for edit uploader in @uploaders {
    if uploader.retry(now, next_due) is some(failure) { failures.push(failure) }
  }

  Rollover { closed, failures }
}

// Lists the uploads that are waiting for a retry.
pub fn Roller.pending(self) -> List<Pending> {
  claim result.size == @uploaders.sum(uploader => uploader.waiting.size)
  claim every uploader in @uploaders {
    every report in uploader.waiting.items() {
      any pending in result {
        pending.upload == uploader.upload.name and pending.report == report
      }
    }
  }

  claim every pending in result {
    any uploader in @uploaders {
      pending.upload == uploader.upload.name and uploader.waiting.items().has(pending.report)
    }
  }

  @uploaders.flat_map(uploader => {
    uploader.waiting.map(report => Pending { upload: uploader.upload.name, report })
  })
}
