// Keeps the open intervals, and closes them in order. It uses no ports, so it's told the time.

import ./intervals { interval_length, interval_of, is_within, start_micros }
import ./tallies { Bin, Tally }

pub data Site {
  // Any time at which an interval starts. It may be in the past or the future.
  origin: Moment,

  // How long an interval stays open after its end, for messages that are still on their way.
  grace: Duration = 0s,
}

pub type SetupError = negative_grace | start_too_early

SetupError is Shown {
  fn text(self) -> Text {
    match self {
      :negative_grace => "the grace period can't be negative"
      :start_too_early => "the first interval would start before the earliest Moment"
    }
  }
}

pub data Detection { lane: Int, class: Text, at: Moment }

// Why a message wasn't accepted.
pub type Refusal = too_late

Refusal is Shown {
  fn text(self) -> Text {
    match self {
      :too_late => "the detection is from before the oldest open interval"
    }
  }
}

// A closed interval, which includes `start` and leaves out `end`.
pub data Report { number: Int, start: Moment, end: Moment, tally: Tally }

pub type Counter {
  pub readonly site: Site,

  // The number and the start of the oldest open interval. All the later ones are open too.
  pub readonly oldest: Int,
  start: Moment,

  // By interval number, for the open intervals that have had a detection.
  tallies: Map<Int, Tally> = Map(),
  pub readonly accepted: ProofOnly<List<Detection>> = proof_only([]),
}
  claim @site.grace >= 0s and @start.micros() == start_micros(@site.origin, @oldest)
  claim every number: Int {
    if number >= @oldest {
      (@tallies.get(number)?.total else 0) == total_in(@accepted, @site.origin, number)
    }
  }
  claim every number: Int, bin: Bin {
    if number >= @oldest {
      (if @tallies.get(number) is some(tally) { tally.count(bin) } else { 0 })
        == count_in(@accepted, @site.origin, number, bin)
    }
  }

// The first interval is the one that `now` belongs to.
pub fn Counter.new(take site: Site, now: Moment) -> Counter fails SetupError {
  claim if succeeds {
    is_within(result.site.origin, result.oldest, now) and result.accepted == []
  }

  if site.grace < 0s { fail :negative_grace }
  oldest = interval_of(site.origin, now)
  start = Moment.checked_from_micros(site.origin.micros() + oldest * interval_length.micros())
    else fail :start_too_early

  Counter { site, oldest, start }
}

pub fn Counter.detect(edit self, detection: Detection) fails Refusal {
  claim fails == (detection.at.micros() < start_micros(@site.origin, @oldest))
  claim if succeeds { @accepted == old @accepted + [detection] } else { identical(self, old self) }
  claim @oldest == old @oldest and @site == old @site

  number = interval_of(@site.origin, detection.at)
  if number < @oldest { fail :too_late }
  edit tally = @tallies.get_or_insert_by(number, Tally.new)
  tally.add(Bin { lane: detection.lane, class: detection.class })
  @accepted = proof_only(@accepted + [detection])
}

// Closes the oldest open interval, unless it or its grace period is still running.
pub fn Counter.close_next(edit self, now: Moment) -> Report? {
  spec origin = old @site.origin
  spec end_micros = start_micros(origin, old @oldest + 1)

  claim (result is not none) == (now.micros() >= end_micros + @site.grace.micros())
  claim if result is none { identical(self, old self) }
  claim @accepted == old @accepted and @site == old @site
  claim if result is some(report) {
    report.number == old @oldest
      and @oldest == old @oldest + 1
      and report.start.micros() == start_micros(origin, report.number)
      and report.end.micros() == end_micros
  }

  claim if result is some(report) {
    report.tally.total == total_in(@accepted, origin, report.number) and every bin: Bin {
      report.tally.count(bin) == count_in(@accepted, origin, report.number, bin)
    }
  }

  if now - @start - interval_length < @site.grace { return none }
  end = @start + interval_length
  tally = @tallies.swap_remove(@oldest) else Tally.new()
  report = Report { number: @oldest, start: @start, end, tally }
  @oldest += 1
  @start = end
  report
}

spec fn total_in(detections: [Detection], origin: Moment, number: Int) -> Int {
  detections.count(detection => is_within(origin, number, detection.at))
}

spec fn count_in(detections: [Detection], origin: Moment, number: Int, bin: Bin) -> Int {
  detections.count(detection => {
    is_within(origin, number, detection.at)
      and detection.lane == bin.lane
      and detection.class == bin.class
  })
}
