// Follows one detector's heartbeats, which may arrive in any order, and finds its silences.

pub type Watch {
  // Silence is measured from this until the first heartbeat, which may be from before it.
  pub readonly began: Moment,
  pub readonly checked_until: Moment,

  // Silence after this doesn't count.
  pub readonly retired_at: Moment? = none,

  // The latest heartbeat that a check has passed, and those that none has.
  last_heard: Moment? = none,
  unchecked: Heap<Moment> = Heap(),

  // Every heartbeat so far, starting with those that it was restored with.
  pub readonly heard: ProofOnly<List<Moment>> = proof_only([]),
}
  claim is_heap(@unchecked.items(), is_earlier)
  claim @began <= @checked_until
  claim if @last_heard is some(last) { last <= @checked_until and @heard.has(last) }
  claim every beat in @heard {
    (@last_heard is some(last) and beat <= last) or @unchecked.items().has(beat)
  }
  claim every beat in @unchecked.items() { @heard.has(beat) }

pub fn Watch.new(start: Moment) -> Watch {
  claim result.began == start and result.checked_until == start and result.heard == []
  claim result.retired_at is none

  Watch { began: start, checked_until: start }
}

// Carries on from another watch's `recent_heartbeats`.
pub fn Watch.restore(
  began: Moment,
  checked_until: Moment,
  heartbeats: [Moment],
  retired_at: Moment? = none,
) -> Watch {
  proved require began <= checked_until

  claim result.is_restored(began, checked_until, heartbeats, retired_at)

  unchecked = Heap.of(copy heartbeats, is_earlier)
  Watch { began, checked_until, retired_at, unchecked, heard: proof_only(heartbeats) }
}

// The heartbeats that a later check may need, in no order.
pub fn Watch.recent_heartbeats(self) -> List<Moment> {
  claim is_enough(result, @heard, @checked_until)

  var heartbeats = copy @unchecked.unordered()
  if @last_heard is some(last) { heartbeats.push(last) }
  heartbeats
}

pub fn Watch.hear(edit self, at: Moment) {
  claim @heard == old @heard + [at]
    and @began == old @began
    and @checked_until == old @checked_until
    and @retired_at == old @retired_at

  @unchecked.push(at, is_earlier)
  @heard = proof_only(@heard + [at])
}

pub fn Watch.retire(edit self, now: Moment) {
  claim identical(self, Watch { ..old self, retired_at: now })

  @retired_at = now
}

// Says whether the detector has been overdue at any time since the last check, up to `end` or its
// retirement, whichever is first.
pub fn Watch.check_until(edit self, end: Moment, threshold: Duration) -> Bool {
  proved require end > @checked_until and threshold > 0s

  claim result == (old self).was_silent(threshold, old @checked_until, end)
  claim @heard == old @heard and @began == old @began and @checked_until == end
  claim @retired_at == old @retired_at

  until = min(end, @retired_at else end)
  if until <= @checked_until {
    @checked_until = end
    return false
  }

  var has_gap = false
  while @unchecked.peek() is some(next) and next <= until {
    invariant if @last_heard is some(last) { last <= until and @heard.has(last) }
    invariant has_gap
      == was_overdue(@heard, @began, threshold, @checked_until, @last_heard else @began)
    decreases @unchecked.size

    beat = @unchecked.pop(is_earlier) else panic("the heap has an item")

    // A gap that ended by the last check belongs to an earlier interval.
    if beat > @checked_until and beat - (@last_heard else @began) > threshold { has_gap = true }
    @last_heard = max(@last_heard else beat, beat)
  }

  @checked_until = end
  has_gap or until - (@last_heard else @began) > threshold
}

fn is_earlier(a: Moment, b: Moment) -> Bool { a < b }

// Whether every heartbeat before this time is more than the threshold before it. Only if there's
// none is the silence measured from when the watch began.
pub spec fn is_overdue(heard: [Moment], began: Moment, threshold: Duration, at: Moment) -> Bool {
  has_been_heard = any beat in heard { beat < at }
  (has_been_heard or at - began > threshold)
    and every beat in heard { beat >= at or at - beat > threshold }
}

pub spec fn was_overdue(
  heard: [Moment],
  began: Moment,
  threshold: Duration,
  start: Moment,
  end: Moment,
) -> Bool {
  any at: Moment {
    start < at <= end and is_overdue(heard, began, threshold, at)
  }
}

pub spec fn Watch.is_restored(
  self,
  began: Moment,
  checked_until: Moment,
  heartbeats: [Moment],
  retired_at: Moment?,
) -> Bool {
  @began == began
    and @checked_until == checked_until
    and @heard == heartbeats
    and @retired_at == retired_at
}

// Whether the detector was overdue in this period, at a time when it hadn't been retired.
pub spec fn Watch.was_silent(self, threshold: Duration, start: Moment, end: Moment) -> Bool {
  until = if @retired_at is some(retired) and retired < end { retired } else { end }
  was_overdue(@heard, @began, threshold, start, until)
}

// Whether `kept` has only real heartbeats, and lacks none but those that a later one, up to
// `since`, has replaced.
pub spec fn is_enough(kept: [Moment], heard: [Moment], since: Moment) -> Bool {
  (every beat in kept { heard.has(beat) }) and every beat in heard {
    kept.has(beat) or any later in kept { beat < later <= since }
  }
}

// The heartbeats that a save leaves out never change a later check, whatever is heard next. The
// promise that a restart forgets no silence rests on this, by way of `counter_carries_on`.
pub proof fn silences_are_kept(
  kept: [Moment],
  heard: [Moment],
  next: [Moment],
  began: Moment,
  threshold: Duration,
  since: Moment,
  at: Moment,
) {
  require is_enough(kept, heard, since) and at > since

  claim is_overdue(kept + next, began, threshold, at)
    == is_overdue(heard + next, began, threshold, at)
}
