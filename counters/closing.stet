// Says when the oldest open interval is due, closes it, and judges whether it's a dropout.

part of counters

// How long it is until the oldest open interval can be closed. This isn't `@due_at() - now`, which
// stops at the latest Moment, and so would close an interval then that isn't yet due.
pub fn Counter.time_until_due(self, now: Moment) -> Duration {
  claim (result <= 0s) == @is_due(@oldest, now)

  @site.grace - (now - @start - interval_length)
}

// Whether an interval and its grace period are both over.
pub spec fn Counter.is_due(self, number: Int, now: Moment) -> Bool {
  now.micros() >= start_micros(@site.origin, number + 1) + @site.grace.micros()
}

// When the oldest open interval is due to close, or the latest Moment if that's sooner.
pub fn Counter.due_at(self) -> Moment {
  claim result == @due_time()

  @start + @time_until_due(@start)
}

// What `due_at` has to return, worked out from the interval's number.
pub spec fn Counter.due_time(self) -> Moment {
  exact = start_micros(@site.origin, @oldest + 1) + @site.grace.micros()
  Moment.epoch() + 1us * min(exact, max_moment_micros)
}

// Closes the oldest open interval, unless it or its grace period is still running.
pub fn Counter.close_next(edit self, now: Moment) -> Report? {
  claim (result is not none) == (old self).is_due(old @oldest, now)
  claim if result is none { identical(self, old self) }
  claim @has_same_messages(old self)
  claim if result is some(report) {
    report.number == old @oldest and @oldest == old @oldest + 1 and @is_true_report(report)
  }

  // A silence over the threshold never looks like an empty road.
  claim if result is some(report) { @hides_no_gap(report) }

  // Time that nobody watched never looks like a full count.
  claim if result is some(report) and report.outcome is :complete(_) { @has_watched(report) }

  if @time_until_due(now) > 0s { return none }
  end = @start + interval_length
  tally = @tallies.swap_remove(@oldest) else Tally.new()
  overdue = check_all(edit @watches, @start, end, @site.gap_threshold)

  // Before counting started, and in time down, no detector was being heard.
  was_unwatched =
    @start < @running_since or @interrupted.any(span => span.first <= @oldest <= span.last)

  silent_detectors = if was_unwatched { @site.detectors } else { overdue }
  outcome: Outcome = if silent_detectors.is_empty() {
    :complete(tally)
  } else {
    :dropout(Dropout { silent_detectors, partial: tally })
  }

  report = Report { number: @oldest, start: @start, end, outcome }
  @oldest += 1
  @start = end
  report
}

// Whether these differ only in how many intervals have closed.
pub spec fn Counter.has_same_messages(self, other: Counter) -> Bool {
  identical(self, Counter {
    ..other,
    oldest: @oldest,
    start: @start,
    tallies: @tallies,
    watches: @watches,
  })
    and (every name: Text { @heard(name) == other.heard(name) })
    and every name: Text { @retired_at(name) == other.retired_at(name) }
}

// Whether a report has the right times, counts and silent detectors, for all the messages so far.
pub spec fn Counter.is_true_report(self, report: Report) -> Bool {
  origin = @site.origin
  has_times = report.start.micros() == start_micros(origin, report.number)
    and report.end.micros() == start_micros(origin, report.number + 1)

  has_total = report.tally().total == @total(report.number)
  has_counts = every bin: Bin { report.tally().count(bin) == @count(report.number, bin) }

  has_silences = if report.start < @running_since or @was_interrupted(report.number) {
    report.outcome is :dropout(dropout) and dropout.silent_detectors == @site.detectors
  } else {
    every name: Text {
      report.blames(name) == @was_silent(name, report.start, report.end)
    }
  }

  has_cause = if report.outcome is :dropout(dropout) {
    dropout.silent_detectors.size > 0 and has_no_repeats(dropout.silent_detectors)
  } else {
    true
  }

  has_times and has_total and has_counts and has_silences and has_cause
}

// Whether a detector was overdue in this period, at a time when it hadn't been retired.
spec fn Counter.was_silent(self, detector: Text, start: Moment, end: Moment) -> Bool {
  until = if @retired_at(detector) is some(retired) and retired < end { retired } else { end }
  (@site.detectors.has(detector) or @retired_at(detector) is not none)
    and was_overdue(@heard(detector), @began, @site.gap_threshold, start, until)
}

// Whether a report is a dropout, or else has a heartbeat from every detector in each stretch that's
// longer than the threshold. A stretch ends in the interval, no later than the detector's
// retirement, and starts in the interval or at any heartbeat.
pub spec fn Counter.hides_no_gap(self, report: Report) -> Bool {
  report.outcome is :dropout(_) or every name: Text, first: Moment, last: Moment {
    has_start = report.start <= first or @heard(name).has(first)
    if @is_watched_until(name, last) and has_start and report.start < last <= report.end {
      last - first <= @site.gap_threshold or any beat in @heard(name) { first < beat < last }
    }
  }
}

// Whether counting had started by the start of a report's interval, no time down overlapped it, and
// every detector sent a heartbeat in it, unless it was retired before the end.
pub spec fn Counter.has_watched(self, report: Report) -> Bool {
  @running_since <= report.start and not @was_interrupted(report.number) and every name: Text {
    if @is_watched_until(name, report.end) {
      any beat in @heard(name) { report.start <= beat < report.end }
    }
  }
}

// Whether a detector is on the site, or wasn't retired before this time.
spec fn Counter.is_watched_until(self, detector: Text, end: Moment) -> Bool {
  @site.detectors.has(detector) or (@retired_at(detector) is some(retired) and end <= retired)
}

// Returns the detectors that have been overdue since the last check, which was at `start`.
fn check_all(
  edit watches: Map<Text, Watch>,
  start: Moment,
  end: Moment,
  threshold: Duration,
) -> List<Text> {
  proved require start < end and threshold > 0s
  proved require every _, watch in watches { watch.checked_until == start }

  claim every name: Text { watches.has(name) == (old watches).has(name) }
  claim every name, watch in watches {
    watch.checked_until == end
      and watch.heard == (old watches)[name].heard
      and watch.began == (old watches)[name].began
      and watch.retired_at == (old watches)[name].retired_at
  }

  claim has_no_repeats(result)
  claim every name: Text {
    result.has(name)
      == (watches.get(name) is some(watch) and watch.was_silent(threshold, start, end))
  }

  var silent = List<Text>()
  for name, edit watch in watches {
    invariant every other: Text {
      silent.has(other)
        == (not _rest.has(other)
          and (old watches).get(other) is some(before)
          and before.was_silent(threshold, start, end))
    }

    if watch.check_until(end, threshold) { silent.push(name) }
  }

  silent
}
