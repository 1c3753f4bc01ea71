// Keeps the open intervals, and closes them in order. It uses no ports, so it's told the time.
// This file starts a Counter and takes its messages, and each part does one other job.

part counters/closing, counters/time_down, counters/retiring, counters/saving
part counters/restart_proofs

import ./intervals { interval_length, interval_of, is_within, max_moment_micros, start_micros }
import ./reports { Dropout, Outcome, Report }
import ./setup_errors { SetupError }
import ./sites { Site, has_no_repeats }
import ./tallies { Bin, Tally }
import ./watches { Watch, is_enough, is_overdue, silences_are_kept, was_overdue }

pub type Counter {
  pub readonly site: Site,

  // The number and the start of the oldest open interval. All the later ones are open too.
  pub readonly oldest: Int,
  start: Moment,

  // The start of the first interval.
  pub readonly began: Moment,

  // When counting started, which may be partway through the first interval.
  pub readonly running_since: Moment,

  // The intervals that may have missed messages in time down.
  pub readonly interrupted: List<Span> = [],

  // By interval number, for the open intervals that have had a detection.
  tallies: Map<Int, Tally> = Map(),

  // In the site's order. A retired detector keeps its place, since it may have been silent in an
  // interval that's still open.
  watches: Map<Text, Watch>,

  // The tallies that it was restored with, and the detections that it has accepted since.
  pub readonly carried: ProofOnly<Map<Int, Tally>> = proof_only(Map()),
  pub readonly accepted: ProofOnly<List<Detection>> = proof_only([]),
}
  claim @site.grace >= 0s and 0s < @site.gap_threshold < interval_length
  claim @site.detectors.size > 0 and has_no_repeats(@site.detectors)
  claim @start.micros() == start_micros(@site.origin, @oldest)
  claim every name: Text {
    @site.detectors.has(name) == (@watches.get(name) is some(watch) and watch.retired_at is none)
  }
  claim every _, watch in @watches { watch.began == @began and watch.checked_until == @start }
  claim every number: Int {
    if number >= @oldest {
      total_of(@tallies, number)
        == total_of(@carried, number) + total_in(@accepted, @site.origin, number)
    }
  }
  claim every number: Int, bin: Bin {
    if number >= @oldest {
      count_of(@tallies, number, bin)
        == count_of(@carried, number, bin) + count_in(@accepted, @site.origin, number, bin)
    }
  }

// The first interval is the one that `now` belongs to.
pub fn Counter.new(take site: Site, now: Moment) -> Counter fails SetupError {
  claim succeeds == (old site).is_usable_at(now)
  claim if succeeds { result.is_new(old site, now) }

  oldest = interval_of(site.origin, now)
  start = site.origin + interval_length * oldest
  var watches = Map<Text, Watch>()
  for at, name in site.detectors {
    invariant every other: Text { watches.has(other) == site.detectors[..at].has(other) }
    invariant watches.size <= at and (watches.size == at) == has_no_repeats(site.detectors[..at])

    watches[name] = Watch.new(start)
  }

  site.check(now, has_repeats: watches.size < site.detectors.size)
  Counter { site, oldest, start, began: start, running_since: now, watches }
}

// Whether this has just started at a site, in the interval of `now`, and has had no messages.
pub spec fn Counter.is_new(self, site: Site, now: Moment) -> Bool {
  @site == site
    and is_within(site.origin, @oldest, now)
    and @carried.size == 0
    and @accepted == []
    and @began == @start
    and @running_since == now
    and @interrupted == []
    and every name: Text { @heard(name) == [] and @retired_at(name) is none }
}

// `at` is the time that the detector stamped on it.
pub data Detection { detector: Text, lane: Int, class: Text, at: Moment }

// Why a message wasn't accepted.
pub type Refusal = unknown_detector | too_late

Refusal is Shown {
  fn text(self) -> Text {
    match self {
      :unknown_detector => "the site has no detector with that name"
      :too_late => "the detection is from before the oldest open interval"
    }
  }
}

pub fn Counter.detect(edit self, detection: Detection) fails Refusal {
  spec is_open = detection.at.micros() >= start_micros(old @site.origin, old @oldest)

  claim succeeds == (@site.detectors.has(detection.detector) and is_open)
  claim (fails :unknown_detector) == not @site.detectors.has(detection.detector)
  claim if succeeds { @accepted == old @accepted + [detection] } else { identical(self, old self) }
  claim @is_same_but_for_detections(old self)

  // Nothing would notice if an unlisted detector died.
  watch = @watches.get(detection.detector) else fail :unknown_detector
  if watch.retired_at is not none { fail :unknown_detector }
  number = interval_of(@site.origin, detection.at)
  if number < @oldest { fail :too_late }
  edit tally = @tallies.get_or_insert_by(number, Tally.new)
  tally.add(Bin { lane: detection.lane, class: detection.class })
  @accepted = proof_only(@accepted + [detection])
}

pub spec fn Counter.is_same_but_for_detections(self, before: Counter) -> Bool {
  identical(self, Counter { ..before, accepted: @accepted, tallies: @tallies })
}

// How many vehicles have been accepted for an interval, before and since the last restart.
pub spec fn Counter.total(self, number: Int) -> Int {
  total_of(@carried, number) + total_in(@accepted, @site.origin, number)
}

pub spec fn Counter.count(self, number: Int, bin: Bin) -> Int {
  count_of(@carried, number, bin) + count_in(@accepted, @site.origin, number, bin)
}

spec fn total_of(tallies: Map<Int, Tally>, number: Int) -> Int { tallies.get(number)?.total else 0 }

spec fn count_of(tallies: Map<Int, Tally>, number: Int, bin: Bin) -> Int {
  if tallies.get(number) is some(tally) { tally.count(bin) } else { 0 }
}

spec fn total_in(detections: [Detection], origin: Moment, number: Int) -> Int {
  detections.count(detection => is_within(origin, number, detection.at))
}

spec fn count_in(detections: [Detection], origin: Moment, number: Int, bin: Bin) -> Int {
  detections.count(detection => {
    is_within(origin, number, detection.at)
      and detection.lane == bin.lane
      and detection.class == bin.class
  })
}

// A heartbeat is never too late, since it may shorten a silence that reaches into an open interval.
pub fn Counter.heartbeat(edit self, detector: Str, at: Moment) fails Refusal {
  claim succeeds == @site.detectors.has(detector)
  claim if succeeds { @heard(detector) == (old self).heard(detector) + [at] }
  claim if fails { identical(self, old self) }
  claim @is_same_but_for_heartbeats_of(detector, old self)

  edit watch = @watches.get(detector) else fail :unknown_detector
  if watch.retired_at is not none { fail :unknown_detector }
  watch.hear(at)
}

pub spec fn Counter.is_same_but_for_heartbeats_of(self, detector: Str, before: Counter) -> Bool {
  identical(self, Counter { ..before, watches: @watches })
    and (every name: Text { name == detector or @heard(name) == before.heard(name) })
    and every name: Text { @retired_at(name) == before.retired_at(name) }
}

// Every heartbeat that this detector has sent, but for those that a save didn't need.
pub spec fn Counter.heard(self, detector: Str) -> [Moment] {
  if @watches.get(detector) is some(watch) { watch.heard } else { [] }
}
