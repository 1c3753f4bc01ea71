// The form in which a Counter is saved, and the way back from it.

part of counters

// All that a Counter needs to close its open intervals. The fields mean what they do there.
pub data SavedCounter {
  site: Site,
  start: Moment,
  began: Moment,
  running_since: Moment,
  interrupted: List<Span>,
  tallies: Map<Int, Tally>,

  // Each detector's recent heartbeats, in the site's order.
  heartbeats: List<List<Moment>>,

  // The detectors that were retired after `start`, and so may have been silent in an open interval.
  retired: Map<Text, Retired> = Map(),

  // If there are any of those, their names and the site's, in the order that they had together.
  order: List<Text> = [],
}

pub data Retired { at: Moment, heartbeats: List<Moment> }

// Whether a Counter could have saved this.
pub spec fn SavedCounter.fits(self) -> Bool {
  @site.is_usable_at(@start)
    and @start.micros() == start_micros(@site.origin, interval_of(@site.origin, @start))
    and @began <= @start
    and @heartbeats.size == @site.detectors.size
    and (every name, _ in @retired { not @site.detectors.has(name) })
    and every name in @order { @site.detectors.has(name) or @retired.has(name) }
}

pub fn Counter.save(self) -> SavedCounter {
  claim result.fits() and @is_saved_as(result)

  var retired = Map<Text, Retired>()
  for name, watch in @watches {
    if watch.retired_at is some(at) and at > @start {
      retired[name] = Retired { at, heartbeats: watch.recent_heartbeats() }
    }
  }

  order: List<Text> = if retired.is_empty() {
    []
  } else {
    @watches.keys().filter(name => @watches[name].retired_at is none or retired.has(name))
  }

  SavedCounter {
    site: @site,
    start: @start,
    began: @began,
    running_since: @running_since,
    interrupted: @interrupted.filter(span => span.last >= @oldest),
    tallies: @tallies,
    heartbeats: @site.detectors.map(name => @watches[name].recent_heartbeats()),
    retired,
    order,
  }
}

// Whether a save has all that this Counter knows of its open intervals.
pub spec fn Counter.is_saved_as(self, saved: SavedCounter) -> Bool {
  saved.site == @site
    and saved.start == @start
    and saved.began == @began
    and saved.running_since == @running_since
    and saved.tallies == @tallies
    and saved.interrupted == @interrupted.filter(span => span.last >= @oldest)
    and saved.heartbeats.size == @site.detectors.size
    and (every at, name in @site.detectors {
      is_enough(saved.heartbeats[at], @heard(name), @start)
    })
    and (every name: Text { saved.retired.get(name)?.at == @recently_retired_at(name) })
    and every name, detector in saved.retired {
      is_enough(detector.heartbeats, @heard(name), @start)
    }
}

// Returns none if the parts don't fit together, as they do in whatever `save` returns.
pub fn Counter.restore(take saved: SavedCounter) -> Counter? {
  claim (result is not none) == (old saved).fits()
  claim if result is some(counter) {
    counter.is_restored_from(old saved) and counter.interrupted == old saved.interrupted
  }

  SavedCounter {
    site,
    start,
    began,
    running_since,
    interrupted,
    tallies,
    heartbeats,
    retired,
    order,
  } = take saved

  fresh = Counter.new(site, start) catch _ { return none }
  if fresh.start != start or began > start or heartbeats.size != site.detectors.size { return none }
  if retired.any((name, _) => fresh.watches.has(name)) { return none }
  if not order.all(name => fresh.watches.has(name) or retired.has(name)) { return none }

  // These watches only hold each name's place, and are all replaced.
  var watches = Map.of(order, name => (name, Watch.new(start)))
  for at, name in site.detectors {
    invariant every done in 0..at {
      watches.get(site.detectors[done]) is some(watch)
        and watch.is_restored(began, start, heartbeats[done], none)
    }

    invariant every other: Text {
      watches.has(other) == (order.has(other) or site.detectors[..at].has(other))
    }

    watches[name] = Watch.restore(began, start, heartbeats[at])
  }

  spec on_site = watches
  for name, detector in retired {
    invariant every other: Text {
      if not _rest.has(other) and retired.get(other) is some(done) {
        watches.get(other) is some(watch)
          and watch.is_restored(began, start, done.heartbeats, done.at)
      } else {
        identical(watches.get(other), on_site.get(other))
      }
    }

    watches[name] = Watch.restore(began, start, detector.heartbeats, detector.at)
  }

  Counter {
    ..fresh,
    began,
    running_since,
    interrupted,
    carried: proof_only(tallies),
    tallies,
    watches,
  }
}

// Whether this has a save's messages, and also its site and its retirements, as before a resume
// changes those.
pub spec fn Counter.is_restored_from(self, saved: SavedCounter) -> Bool {
  @site == saved.site
    and @has_messages_of(saved)
    and every name: Text { @retired_at(name) == saved.retired.get(name)?.at }
}

// Whether this has a save's times, counts and heartbeats, and has had no messages since.
spec fn Counter.has_messages_of(self, saved: SavedCounter) -> Bool {
  @start == saved.start
    and @began == saved.began
    and @running_since == saved.running_since
    and identical(@carried, saved.tallies)
    and @accepted == []
    and saved.heartbeats.size == saved.site.detectors.size
    and (every at, name in saved.site.detectors { @heard(name) == saved.heartbeats[at] })
    and every name, detector in saved.retired { @heard(name) == detector.heartbeats }
}
