// What's proved of a Counter that's saved and resumed. No program runs any of this.
// The top of ../restart_proofs.stet says how these terms build on each other.

part of counters

// What a resume makes of a save. It has the save's messages, as a restored Counter does, but also
// the time down since then, and has retired the detectors that this site leaves out.
pub spec fn Counter.is_resumed_from(
  self,
  saved: SavedCounter,
  site: Site,
  stopped: Moment,
  resumed: Moment,
) -> Bool {
  has_retirements = every name: Text {
    if saved.site.detectors.has(name) and not site.detectors.has(name) {
      @retired_at(name) == resumed
    } else {
      @retired_at(name) == saved.retired.get(name)?.at
    }
  }

  @site == site and @has_messages_of(saved) and has_retirements and every number: Int {
    if number >= @oldest {
      @was_interrupted(number)
        == (is_in_any(saved.interrupted, number) or @site.is_overlapped(number, stopped, resumed))
    }
  }
}

// The promise to the user: this knows what the Counter before the restart did of its open
// intervals, and of this time down too, and has retired the detectors that this site leaves out.
pub spec fn Counter.carries_on_from(
  self,
  before: Counter,
  site: Site,
  stopped: Moment,
  resumed: Moment,
) -> Bool {
  has_times = @site == site
    and @start == before.start
    and @oldest == before.oldest
    and @began == before.began
    and @running_since == before.running_since

  has_totals = every number: Int { number < @oldest or @total(number) == before.total(number) }
  has_counts = every number: Int, bin: Bin {
    number < @oldest or @count(number, bin) == before.count(number, bin)
  }

  has_heartbeats = every name: Text {
    if before.is_still_judged(name) {
      is_enough(@heard(name), before.heard(name), @start) and @has_silences_of(before, name)
    }
  }

  has_retirements = every name: Text {
    if before.site.detectors.has(name) and not site.detectors.has(name) {
      @retired_at(name) == resumed
    } else {
      @retired_at(name) == before.recently_retired_at(name)
    }
  }

  has_time_down = every number: Int {
    number < @oldest
      or @was_interrupted(number)
        == (before.was_interrupted(number) or @site.is_overlapped(number, stopped, resumed))
  }

  has_times and has_totals and has_counts and has_heartbeats and has_retirements and has_time_down
}

// Whether a detector's silence could make an open interval a dropout.
spec fn Counter.is_still_judged(self, detector: Text) -> Bool {
  @site.detectors.has(detector) or @recently_retired_at(detector) is not none
}

// Whether a detector is overdue in the open intervals just when it would be for another Counter,
// whatever heartbeats they're both given next.
spec fn Counter.has_silences_of(self, before: Counter, detector: Text) -> Bool {
  every next: List<Moment>, at: Moment {
    at <= @start
      or is_overdue(@heard(detector) + next, @began, @site.gap_threshold, at)
        == is_overdue(before.heard(detector) + next, @began, @site.gap_threshold, at)
  }
}

// A save and then a resume keep the promise.
pub proof fn counter_carries_on(
  before: Counter,
  saved: SavedCounter,
  after: Counter,
  site: Site,
  stopped: Moment,
  resumed: Moment,
) {
  require before.is_saved_as(saved) and after.is_resumed_from(saved, site, stopped, resumed)
  require site.is_part_of(saved.site)

  claim after.carries_on_from(before, site, stopped, resumed)

  prove after.oldest == before.oldest
  prove every name: Text, next: List<Moment>, at: Moment {
    if is_enough(after.heard(name), before.heard(name), after.start) and at > after.start {
      is_overdue(after.heard(name) + next, after.began, site.gap_threshold, at)
        == is_overdue(before.heard(name) + next, after.began, site.gap_threshold, at)
    }
  } by {
    silences_are_kept(
      after.heard(name),
      before.heard(name),
      next,
      after.began,
      site.gap_threshold,
      after.start,
      at,
    )
  }

  prove every number: Int {
    total_of(saved.tallies, number) == total_of(before.tallies, number)
  }

  prove every number: Int {
    total_of(saved.tallies, number) == total_of(after.carried, number)
  }

  prove every number: Int, bin: Bin {
    count_of(saved.tallies, number, bin) == count_of(before.tallies, number, bin)
  }

  prove every number: Int, bin: Bin {
    count_of(saved.tallies, number, bin) == count_of(after.carried, number, bin)
  }

  prove every number: Int {
    number < before.oldest or is_in_any(saved.interrupted, number) == before.was_interrupted(number)
  }
}
