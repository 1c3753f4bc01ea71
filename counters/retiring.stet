// Stops watching the detectors that a smaller site leaves out.

part of counters

// Retires the detectors that this site leaves out.
pub fn Counter.shrink_to(edit self, site: Site, now: Moment) {
  proved require site.is_usable_at(site.origin) and site.is_part_of(@site)

  claim identical(self, Counter { ..old self, site, watches: @watches })
  claim every name: Text { @heard(name) == (old self).heard(name) }
  claim every name: Text {
    if (old @site).detectors.has(name) and not site.detectors.has(name) {
      @retired_at(name) == now
    } else {
      @retired_at(name) == (old self).retired_at(name)
    }
  }

  retire_others(edit @watches, Set.of(site.detectors), now)
  @site = site
}

// A detector that's already retired keeps its time.
fn retire_others(edit watches: Map<Text, Watch>, remaining: Set<Text>, now: Moment) {
  claim every name: Text { watches.has(name) == (old watches).has(name) }
  claim every name, watch in watches {
    before = (old watches)[name]
    watch.heard == before.heard
      and watch.began == before.began
      and watch.checked_until == before.checked_until
      and if before.retired_at is none and not remaining.has(name) {
        watch.retired_at == now
      } else {
        watch.retired_at == before.retired_at
      }
  }

  for name, edit watch in watches {
    invariant every other, each in watches {
      before = (old watches)[other]
      if not _rest.has(other) and before.retired_at is none and not remaining.has(other) {
        each.retired_at == now
      } else {
        each.retired_at == before.retired_at
      }
    }

    if watch.retired_at is none and not remaining.has(name) { watch.retire(now) }
  }
}

// When a detector was retired, unless a save has since had no need of it.
pub spec fn Counter.retired_at(self, detector: Str) -> Moment? {
  if @watches.get(detector) is some(watch) { watch.retired_at } else { none }
}

// When a detector was retired, if it was watched in an interval that's still open.
spec fn Counter.recently_retired_at(self, detector: Str) -> Moment? {
  if @retired_at(detector) is some(at) and at > @start { at } else { none }
}
