// Keeps the open intervals, and closes them in order. It uses no ports, so it's told the time.

import ./intervals { interval_length, interval_of, is_within, start_micros }
import ./reports { Dropout, Outcome, Report }
import ./setup_errors { SetupError }
import ./sites { Site, has_no_repeats }
import ./tallies { Bin, Tally }
import ./watches { Watch, is_enough, was_overdue }

// `at` is the time that the detector stamped on it.
pub data Detection { detector: Text, lane: Int, class: Text, at: Moment }

// Why a message wasn't accepted.
pub type Refusal = unknown_detector | too_late

Refusal is Shown {
  fn text(self) -> Text {
    match self {
      :unknown_detector => "the site has no detector with that name"
      :too_late => "the detection is from before the oldest open interval"
    }
  }
}

// The intervals from `first` to `last`, both included.
pub data Span { first: Int, last: Int }

pub type Counter {
  pub readonly site: Site,

  // The number and the start of the oldest open interval. All the later ones are open too.
  pub readonly oldest: Int,
  start: Moment,

  // The start of the first interval.
  pub readonly began: Moment,

  // When counting started, which may be partway through the first interval.
  pub readonly running_since: Moment,

  // The intervals that may have missed messages in time down.
  pub readonly interrupted: List<Span> = [],

  // By interval number, for the open intervals that have had a detection.
  tallies: Map<Int, Tally> = Map(),

  // In the site's order. A retired detector keeps its place, since it may have been silent in an
  // interval that's still open.
  watches: Map<Text, Watch>,

  // The tallies that it was restored with, and the detections that it has accepted since.
  pub readonly carried: ProofOnly<Map<Int, Tally>> = proof_only(Map()),
  pub readonly accepted: ProofOnly<List<Detection>> = proof_only([]),
}
  claim @site.grace >= 0s and 0s < @site.gap_threshold < interval_length
  claim @site.detectors.size > 0 and has_no_repeats(@site.detectors)
  claim @start.micros() == start_micros(@site.origin, @oldest)
  claim every name: Text {
    @site.detectors.has(name) == (@watches.get(name) is some(watch) and watch.retired_at is none)
  }
  claim every _, watch in @watches { watch.began == @began and watch.checked_until == @start }
  claim every number: Int {
    if number >= @oldest {
      total_of(@tallies, number)
        == total_of(@carried, number) + total_in(@accepted, @site.origin, number)
    }
  }
  claim every number: Int, bin: Bin {
    if number >= @oldest {
      count_of(@tallies, number, bin)
        == count_of(@carried, number, bin) + count_in(@accepted, @site.origin, number, bin)
    }
  }

// All that a Counter needs to close its open intervals. The fields mean what they do there.
pub data SavedCounter {
  site: Site,
  start: Moment,
  began: Moment,
  running_since: Moment,
  interrupted: List<Span>,
  tallies: Map<Int, Tally>,

  // Each detector's recent heartbeats, in the site's order.
  heartbeats: List<List<Moment>>,

  // The detectors that were retired after `start`, and so may have been silent in an open interval.
  retired: Map<Text, Retired> = Map(),

  // If there are any of those, their names and the site's, in the order that they had together.
  order: List<Text> = [],
}

pub data Retired { at: Moment, heartbeats: List<Moment> }

// The first interval is the one that `now` belongs to.
pub fn Counter.new(take site: Site, now: Moment) -> Counter fails SetupError {
  claim succeeds == (old site).is_usable_at(now)
  claim if succeeds { result.is_new(old site, now) }

  if site.detectors.is_empty() { fail :no_detectors }
  if site.gap_threshold <= 0s { fail :threshold_not_positive }
  if site.grace < 0s { fail :negative_grace }
  oldest = interval_of(site.origin, now)
  start = Moment.checked_from_micros(site.origin.micros() + oldest * interval_length.micros())
    else fail :start_too_early

  var watches = Map<Text, Watch>()
  for name in site.detectors {
    // With one name for two detectors, the live one's heartbeats would cover for the dead one.
    if watches.has(name) { fail :duplicate_detector(name) }
    watches[name] = Watch.new(start)
  }

  // A detector could be dead for a whole interval, which would look like an empty road.
  if site.gap_threshold >= interval_length { fail :threshold_too_long }

  Counter { site, oldest, start, began: start, running_since: now, watches }
}

pub fn Counter.save(self) -> SavedCounter {
  claim result.fits() and @is_saved_as(result)

  var retired = Map<Text, Retired>()
  for name, watch in @watches {
    if watch.retired_at is some(at) and at > @start {
      retired[name] = Retired { at, heartbeats: watch.recent_heartbeats() }
    }
  }

  order: List<Text> = if retired.is_empty() {
    []
  } else {
    @watches.keys().filter(name => @watches[name].retired_at is none or retired.has(name))
  }

  SavedCounter {
    site: @site,
    start: @start,
    began: @began,
    running_since: @running_since,
    interrupted: @interrupted.filter(span => span.last >= @oldest),
    tallies: @tallies,
    heartbeats: @site.detectors.map(name => @watches[name].recent_heartbeats()),
    retired,
    order,
  }
}

// Returns none if the parts don't fit together, as they do in whatever `save` returns.
pub fn Counter.restore(take saved: SavedCounter) -> Counter? {
  claim (result is not none) == (old saved).fits()
  claim if result is some(counter) {
    counter.is_restored_from(old saved) and counter.interrupted == old saved.interrupted
  }

  SavedCounter {
    site,
    start,
    began,
    running_since,
    interrupted,
    tallies,
    heartbeats,
    retired,
    order,
  } = take saved

  fresh = Counter.new(site, start) catch _ { return none }
  if fresh.start != start or began > start or heartbeats.size != site.detectors.size { return none }
  if retired.any((name, _) => fresh.watches.has(name)) { return none }
  if not order.all(name => fresh.watches.has(name) or retired.has(name)) { return none }

  // These watches only hold each name's place, and are all replaced.
  var watches = Map.of(order, name => (name, Watch.new(start)))
  for at, name in site.detectors {
    invariant every done in 0..at {
      watches.get(site.detectors[done]) is some(watch)
        and watch.is_restored(began, start, heartbeats[done], none)
    }

    invariant every other: Text {
      watches.has(other) == (order.has(other) or site.detectors[..at].has(other))
    }

    watches[name] = Watch.restore(began, start, heartbeats[at])
  }

  spec on_site = watches
  for name, detector in retired {
    invariant every other: Text {
      if not _rest.has(other) and retired.get(other) is some(done) {
        watches.get(other) is some(watch)
          and watch.is_restored(began, start, done.heartbeats, done.at)
      } else {
        identical(watches.get(other), on_site.get(other))
      }
    }

    watches[name] = Watch.restore(began, start, detector.heartbeats, detector.at)
  }

  Counter {
    ..fresh,
    began,
    running_since,
    interrupted,
    carried: proof_only(tallies),
    tallies,
    watches,
  }
}

pub fn Counter.detect(edit self, detection: Detection) fails Refusal {
  spec is_open = detection.at.micros() >= start_micros(old @site.origin, old @oldest)

  claim succeeds == (@site.detectors.has(detection.detector) and is_open)
  claim (fails :unknown_detector) == not @site.detectors.has(detection.detector)
  claim if succeeds { @accepted == old @accepted + [detection] } else { identical(self, old self) }
  claim @oldest == old @oldest and @site == old @site and identical(@watches, old @watches)
  claim @began == old @began and @running_since == old @running_since
  claim @interrupted == old @interrupted and identical(@carried, old @carried)

  // Nothing would notice if an unlisted detector died.
  watch = @watches.get(detection.detector) else fail :unknown_detector
  if watch.retired_at is not none { fail :unknown_detector }
  number = interval_of(@site.origin, detection.at)
  if number < @oldest { fail :too_late }
  edit tally = @tallies.get_or_insert_by(number, Tally.new)
  tally.add(Bin { lane: detection.lane, class: detection.class })
  @accepted = proof_only(@accepted + [detection])
}

// A heartbeat is never too late, since it may shorten a silence that reaches into an open interval.
pub fn Counter.heartbeat(edit self, detector: Str, at: Moment) fails Refusal {
  claim succeeds == @site.detectors.has(detector)
  claim if succeeds { @heard(detector) == (old self).heard(detector) + [at] }
  claim if fails { identical(self, old self) }
  claim every other: Text {
    other == detector or @heard(other) == (old self).heard(other)
  }

  claim @oldest == old @oldest and @site == old @site and @accepted == old @accepted
  claim @began == old @began and @running_since == old @running_since
  claim @interrupted == old @interrupted and identical(@carried, old @carried)
  claim every name: Text { @retired_at(name) == (old self).retired_at(name) }

  edit watch = @watches.get(detector) else fail :unknown_detector
  if watch.retired_at is not none { fail :unknown_detector }
  watch.hear(at)
}

// Retires the detectors that this site leaves out.
pub fn Counter.shrink_to(edit self, site: Site, now: Moment) {
  proved require site.is_usable_at(site.origin) and site.is_part_of(@site)

  claim identical(self, Counter { ..old self, site, watches: @watches })
  claim every name: Text { @heard(name) == (old self).heard(name) }
  claim every name: Text {
    if (old @site).detectors.has(name) and not site.detectors.has(name) {
      @retired_at(name) == now
    } else {
      @retired_at(name) == (old self).retired_at(name)
    }
  }

  retire_others(edit @watches, Set.of(site.detectors), now)
  @site = site
}

// A detector that's already retired keeps its time.
fn retire_others(edit watches: Map<Text, Watch>, remaining: Set<Text>, now: Moment) {
  claim every name: Text { watches.has(name) == (old watches).has(name) }
  claim every name, watch in watches {
    before = (old watches)[name]
    watch.heard == before.heard
      and watch.began == before.began
      and watch.checked_until == before.checked_until
      and if before.retired_at is none and not remaining.has(name) {
        watch.retired_at == now
      } else {
        watch.retired_at == before.retired_at
      }
  }

  for name, edit watch in watches {
    invariant every other, each in watches {
      before = (old watches)[other]
      if not _rest.has(other) and before.retired_at is none and not remaining.has(other) {
        each.retired_at == now
      } else {
        each.retired_at == before.retired_at
      }
    }

    if watch.retired_at is none and not remaining.has(name) { watch.retire(now) }
  }
}

// Records that nothing was listening from `stopped` up to, but not including, `resumed`.
pub fn Counter.add_time_down(edit self, stopped: Moment, resumed: Moment) {
  claim identical(self, Counter { ..old self, interrupted: @interrupted })
  claim every number: Int {
    if number >= @oldest {
      @was_interrupted(number)
        == ((old self).was_interrupted(number) or @site.is_overlapped(number, stopped, resumed))
    }
  }

  if resumed <= stopped { return }
  first = max(@oldest, interval_of(@site.origin, stopped - @site.grace))
  last = interval_of(@site.origin, resumed - 1us)

  // Without repeats, a cabinet that keeps rebooting can't fill the list.
  if first <= last { @interrupted.push_unique(Span { first, last }) }
}

// When the oldest open interval is due to close, or the latest Moment if that's sooner.
pub fn Counter.due_at(self) -> Moment {
  claim result.micros() == min(@due_micros(), 1 << 59)

  @start + interval_length + @site.grace
}

// How long it is until the oldest open interval can be closed.
pub fn Counter.time_until_due(self, now: Moment) -> Duration {
  claim (result <= 0s) == @is_due(@oldest, now)

  @site.grace - (now - @start - interval_length)
}

// Closes the oldest open interval, unless it or its grace period is still running.
pub fn Counter.close_next(edit self, now: Moment) -> Report? {
  claim (result is not none) == (old self).is_due(old @oldest, now)
  claim if result is none { identical(self, old self) }
  claim @has_same_messages(old self)
  claim if result is some(report) {
    report.number == old @oldest and @oldest == old @oldest + 1 and @is_true_report(report)
  }

  // A silence over the threshold never looks like an empty road.
  claim if result is some(report) { @hides_no_gap(report) }

  // Time that nobody watched never looks like a full count.
  claim if result is some(report) and report.outcome is :complete(_) { @has_watched(report) }

  if @time_until_due(now) > 0s { return none }
  end = @start + interval_length
  tally = @tallies.swap_remove(@oldest) else Tally.new()
  overdue = check_all(edit @watches, @start, end, @site.gap_threshold)

  // Before counting started, and in time down, no detector was being heard.
  was_unwatched =
    @start < @running_since or @interrupted.any(span => span.first <= @oldest <= span.last)

  silent_detectors = if was_unwatched { @site.detectors } else { overdue }
  outcome: Outcome = if silent_detectors.is_empty() {
    :complete(tally)
  } else {
    :dropout(Dropout { silent_detectors, partial: tally })
  }

  report = Report { number: @oldest, start: @start, end, outcome }
  @oldest += 1
  @start = end
  report
}

// Returns the detectors that have been overdue since the last check, which was at `start`.
fn check_all(
  edit watches: Map<Text, Watch>,
  start: Moment,
  end: Moment,
  threshold: Duration,
) -> List<Text> {
  proved require start < end and threshold > 0s
  proved require every _, watch in watches { watch.checked_until == start }

  claim every name: Text { watches.has(name) == (old watches).has(name) }
  claim every name, watch in watches {
    watch.checked_until == end
      and watch.heard == (old watches)[name].heard
      and watch.began == (old watches)[name].began
      and watch.retired_at == (old watches)[name].retired_at
  }

  claim has_no_repeats(result)
  claim every name: Text {
    result.has(name)
      == (watches.get(name) is some(watch) and watch.was_silent(threshold, start, end))
  }

  var silent = List<Text>()
  for name, edit watch in watches {
    invariant every other: Text {
      silent.has(other)
        == (not _rest.has(other)
          and (old watches).get(other) is some(before)
          and before.was_silent(threshold, start, end))
    }

    if watch.check_until(end, threshold) { silent.push(name) }
  }

  silent
}

// Whether a Counter could have saved this.
pub spec fn SavedCounter.fits(self) -> Bool {
  @site.is_usable_at(@start)
    and @start.micros() == start_micros(@site.origin, interval_of(@site.origin, @start))
    and @began <= @start
    and @heartbeats.size == @site.detectors.size
    and (every name, _ in @retired { not @site.detectors.has(name) })
    and every name in @order { @site.detectors.has(name) or @retired.has(name) }
}

// Whether a save has all that this Counter knows of its open intervals.
pub spec fn Counter.is_saved_as(self, saved: SavedCounter) -> Bool {
  saved.site == @site
    and saved.start == @start
    and saved.began == @began
    and saved.running_since == @running_since
    and saved.tallies == @tallies
    and saved.interrupted == @interrupted.filter(span => span.last >= @oldest)
    and saved.heartbeats.size == @site.detectors.size
    and (every at, name in @site.detectors {
      is_enough(saved.heartbeats[at], @heard(name), @start)
    })
    and (every name: Text { saved.retired.get(name)?.at == @recently_retired_at(name) })
    and every name, detector in saved.retired {
      is_enough(detector.heartbeats, @heard(name), @start)
    }
}

pub spec fn Counter.is_restored_from(self, saved: SavedCounter) -> Bool {
  @site == saved.site
    and @has_messages_of(saved)
    and every name: Text { @retired_at(name) == saved.retired.get(name)?.at }
}

// Whether this has a save's times, counts and heartbeats, and has had no messages since.
spec fn Counter.has_messages_of(self, saved: SavedCounter) -> Bool {
  @start == saved.start
    and @began == saved.began
    and @running_since == saved.running_since
    and identical(@carried, saved.tallies)
    and @accepted == []
    and saved.heartbeats.size == saved.site.detectors.size
    and (every at, name in saved.site.detectors { @heard(name) == saved.heartbeats[at] })
    and every name, detector in saved.retired { @heard(name) == detector.heartbeats }
}

// Whether this was restored from a save, has the time down since then as well, and has retired the
// detectors that this site leaves out.
pub spec fn Counter.is_resumed_from(
  self,
  saved: SavedCounter,
  site: Site,
  stopped: Moment,
  resumed: Moment,
) -> Bool {
  has_retirements = every name: Text {
    if saved.site.detectors.has(name) and not site.detectors.has(name) {
      @retired_at(name) == resumed
    } else {
      @retired_at(name) == saved.retired.get(name)?.at
    }
  }

  @site == site and @has_messages_of(saved) and has_retirements and every number: Int {
    if number >= @oldest {
      @was_interrupted(number)
        == (is_in_any(saved.interrupted, number) or @site.is_overlapped(number, stopped, resumed))
    }
  }
}

// Whether this knows what another Counter did of its open intervals, and of this time down too, and
// has retired the detectors that this site leaves out.
pub spec fn Counter.carries_on_from(
  self,
  before: Counter,
  site: Site,
  stopped: Moment,
  resumed: Moment,
) -> Bool {
  has_times = @site == site
    and @start == before.start
    and @oldest == before.oldest
    and @began == before.began
    and @running_since == before.running_since

  has_totals = every number: Int { number < @oldest or @total(number) == before.total(number) }
  has_counts = every number: Int, bin: Bin {
    number < @oldest or @count(number, bin) == before.count(number, bin)
  }

  has_heartbeats = every name: Text {
    if before.site.detectors.has(name) or before.recently_retired_at(name) is not none {
      is_enough(@heard(name), before.heard(name), @start)
    }
  }

  has_retirements = every name: Text {
    if before.site.detectors.has(name) and not site.detectors.has(name) {
      @retired_at(name) == resumed
    } else {
      @retired_at(name) == before.recently_retired_at(name)
    }
  }

  has_time_down = every number: Int {
    number < @oldest
      or @was_interrupted(number)
        == (before.was_interrupted(number) or @site.is_overlapped(number, stopped, resumed))
  }

  has_times and has_totals and has_counts and has_heartbeats and has_retirements and has_time_down
}

pub proof fn resumes_carry_on(
  before: Counter,
  saved: SavedCounter,
  after: Counter,
  site: Site,
  stopped: Moment,
  resumed: Moment,
) {
  require before.is_saved_as(saved) and after.is_resumed_from(saved, site, stopped, resumed)
  require site.is_part_of(saved.site)

  claim after.carries_on_from(before, site, stopped, resumed)

  prove after.oldest == before.oldest
  prove every number: Int {
    total_of(saved.tallies, number) == total_of(before.tallies, number)
  }

  prove every number: Int {
    total_of(saved.tallies, number) == total_of(after.carried, number)
  }

  prove every number: Int, bin: Bin {
    count_of(saved.tallies, number, bin) == count_of(before.tallies, number, bin)
  }

  prove every number: Int, bin: Bin {
    count_of(saved.tallies, number, bin) == count_of(after.carried, number, bin)
  }

  prove every number: Int {
    number < before.oldest or is_in_any(saved.interrupted, number) == before.was_interrupted(number)
  }
}

// Whether this has just started at a site, in the interval of `now`, and has had no messages.
pub spec fn Counter.is_new(self, site: Site, now: Moment) -> Bool {
  @site == site
    and is_within(site.origin, @oldest, now)
    and @carried.size == 0
    and @accepted == []
    and @began == @start
    and @running_since == now
    and @interrupted == []
    and every name: Text { @heard(name) == [] and @retired_at(name) is none }
}

// Whether an interval and its grace period are both over.
pub spec fn Counter.is_due(self, number: Int, now: Moment) -> Bool {
  now.micros() >= start_micros(@site.origin, number + 1) + @site.grace.micros()
}

// When the oldest open interval is due to close, in microseconds since 1970.
pub spec fn Counter.due_micros(self) -> Int {
  start_micros(@site.origin, @oldest + 1) + @site.grace.micros()
}

// Whether an interval is recorded as having been overlapped by time down.
pub spec fn Counter.was_interrupted(self, number: Int) -> Bool { is_in_any(@interrupted, number) }

spec fn is_in_any(spans: [Span], number: Int) -> Bool {
  any span in spans { span.first <= number <= span.last }
}

// Whether a report has the right times, counts and silent detectors, for all the messages so far.
pub spec fn Counter.is_true_report(self, report: Report) -> Bool {
  origin = @site.origin
  has_times = report.start.micros() == start_micros(origin, report.number)
    and report.end.micros() == start_micros(origin, report.number + 1)

  has_total = report.tally().total == @total(report.number)
  has_counts = every bin: Bin { report.tally().count(bin) == @count(report.number, bin) }

  has_silences = if report.start < @running_since or @was_interrupted(report.number) {
    report.outcome is :dropout(dropout) and dropout.silent_detectors == @site.detectors
  } else {
    every name: Text {
      report.blames(name) == @was_silent(name, report.start, report.end)
    }
  }

  has_cause = if report.outcome is :dropout(dropout) {
    dropout.silent_detectors.size > 0 and has_no_repeats(dropout.silent_detectors)
  } else {
    true
  }

  has_times and has_total and has_counts and has_silences and has_cause
}

// Whether a detector was overdue in this period, at a time when it hadn't been retired.
spec fn Counter.was_silent(self, detector: Text, start: Moment, end: Moment) -> Bool {
  until = if @retired_at(detector) is some(retired) and retired < end { retired } else { end }
  (@site.detectors.has(detector) or @retired_at(detector) is not none)
    and was_overdue(@heard(detector), @began, @site.gap_threshold, start, until)
}

// Whether a detector is on the site, or wasn't retired before this time.
spec fn Counter.is_watched_until(self, detector: Text, end: Moment) -> Bool {
  @site.detectors.has(detector) or (@retired_at(detector) is some(retired) and end <= retired)
}

// Whether a report is a dropout, or else has a heartbeat from every detector in each stretch that's
// longer than the threshold. A stretch ends in the interval, no later than the detector's
// retirement, and starts in the interval or at any heartbeat.
pub spec fn Counter.hides_no_gap(self, report: Report) -> Bool {
  report.outcome is :dropout(_) or every name: Text, first: Moment, last: Moment {
    has_start = report.start <= first or @heard(name).has(first)
    if @is_watched_until(name, last) and has_start and report.start < last <= report.end {
      last - first <= @site.gap_threshold or any beat in @heard(name) { first < beat < last }
    }
  }
}

// Whether counting had started by the start of a report's interval, no time down overlapped it, and
// every detector sent a heartbeat in it, unless it was retired before the end.
pub spec fn Counter.has_watched(self, report: Report) -> Bool {
  @running_since <= report.start and not @was_interrupted(report.number) and every name: Text {
    if @is_watched_until(name, report.end) {
      any beat in @heard(name) { report.start <= beat < report.end }
    }
  }
}

pub spec fn Counter.has_same_messages(self, other: Counter) -> Bool {
  @site == other.site
    and @began == other.began
    and @running_since == other.running_since
    and @interrupted == other.interrupted
    and identical(@carried, other.carried)
    and @accepted == other.accepted
    and (every name: Text { @heard(name) == other.heard(name) })
    and every name: Text { @retired_at(name) == other.retired_at(name) }
}

// How many vehicles have been accepted for an interval, before and since the last restart.
pub spec fn Counter.total(self, number: Int) -> Int {
  total_of(@carried, number) + total_in(@accepted, @site.origin, number)
}

pub spec fn Counter.count(self, number: Int, bin: Bin) -> Int {
  count_of(@carried, number, bin) + count_in(@accepted, @site.origin, number, bin)
}

// Every heartbeat that this detector has sent, but for those that a save didn't need.
pub spec fn Counter.heard(self, detector: Str) -> [Moment] {
  if @watches.get(detector) is some(watch) { watch.heard } else { [] }
}

// When a detector was retired, unless a save has since had no need of it.
pub spec fn Counter.retired_at(self, detector: Str) -> Moment? {
  if @watches.get(detector) is some(watch) { watch.retired_at } else { none }
}

// When a detector was retired, if it was watched in an interval that's still open.
spec fn Counter.recently_retired_at(self, detector: Str) -> Moment? {
  if @retired_at(detector) is some(at) and at > @start { at } else { none }
}

spec fn total_of(tallies: Map<Int, Tally>, number: Int) -> Int { tallies.get(number)?.total else 0 }

spec fn count_of(tallies: Map<Int, Tally>, number: Int, bin: Bin) -> Int {
  if tallies.get(number) is some(tally) { tally.count(bin) } else { 0 }
}

spec fn total_in(detections: [Detection], origin: Moment, number: Int) -> Int {
  detections.count(detection => is_within(origin, number, detection.at))
}

spec fn count_in(detections: [Detection], origin: Moment, number: Int, bin: Bin) -> Int {
  detections.count(detection => {
    is_within(origin, number, detection.at)
      and detection.lane == bin.lane
      and detection.class == bin.class
  })
}
