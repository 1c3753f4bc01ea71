// Remembers which intervals may have missed messages between a save and a resume.

part of counters

// The intervals from `first` to `last`, both included.
pub data Span { first: Int, last: Int }

// Records that nothing was listening from `stopped` up to, but not including, `resumed`.
pub fn Counter.add_time_down(edit self, stopped: Moment, resumed: Moment) {
  claim identical(self, Counter { ..old self, interrupted: @interrupted })
  claim every number: Int {
    if number >= @oldest {
      @was_interrupted(number)
        == ((old self).was_interrupted(number) or @site.is_overlapped(number, stopped, resumed))
    }
  }

  if resumed <= stopped { return }
  first = max(@oldest, interval_of(@site.origin, stopped - @site.grace))
  last = interval_of(@site.origin, resumed - 1us)

  // Without repeats, a cabinet that keeps rebooting can't fill the list.
  if first <= last { @interrupted.push_unique(Span { first, last }) }
}

// Whether an interval is recorded as having been overlapped by time down.
pub spec fn Counter.was_interrupted(self, number: Int) -> Bool { is_in_any(@interrupted, number) }

spec fn is_in_any(spans: [Span], number: Int) -> Bool {
  any span in spans { span.first <= number <= span.last }
}
