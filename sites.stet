// A site's detectors and settings, and which sites can be counted or resumed as one another.

import time
import ./intervals { interval_length, interval_of, max_moment_micros, start_micros }
import ./setup_errors { SetupError }

pub data Site {
  // Any time at which an interval starts. It may be in the past or the future.
  origin: Moment,

  // The names of all the detectors, each of which has to send heartbeats.
  detectors: List<Text>,

  // The longest silence that isn't a dropout. It has to be under fifteen minutes.
  gap_threshold: time.Seconds,

  // How long an interval stays open after its end, for messages that are still on their way.
  grace: time.Seconds = 0s,
}

// Fails unless counting can start at this site, in the interval that `now` belongs to. It's told
// whether a name is repeated, since a new Counter learns that from its map at no extra cost.
internal fn Site.check(self, now: Moment, has_repeats: Bool) fails SetupError {
  proved require has_repeats == not has_no_repeats(@detectors)

  claim if @is_usable_at(now) {
    succeeds
  } else {
    fails reason and reason is not :duplicate_upload(_) | :timeouts_too_long
  }

  if @detectors.is_empty() { fail :no_detectors }
  if @gap_threshold <= 0s { fail :threshold_not_positive }
  if @grace < 0s { fail :negative_grace }
  start = @origin.micros() + interval_of(@origin, now) * interval_length.micros()
  if Moment.checked_from_micros(start) is none { fail :start_too_early }

  // With one name for two detectors, the live one's heartbeats would cover for the dead one.
  if has_repeats {
    var names = Set<Text>()
    for name in @detectors {
      if not names.add(name) { fail :duplicate_detector(name) }
    }
  }

  // A detector could be dead for a whole interval, which would look like an empty road.
  if @gap_threshold >= interval_length { fail :threshold_too_long }
}

// Whether counting can start at this site and time.
pub spec fn Site.is_usable_at(self, now: Moment) -> Bool {
  has_names = @detectors.size > 0 and has_no_repeats(@detectors)
  has_start = start_micros(@origin, interval_of(@origin, now)) >= -max_moment_micros
  has_names and 0s < @gap_threshold < 15m and @grace >= 0s and has_start
}

pub spec fn has_no_repeats(names: [Text]) -> Bool {
  every i in 0..names.size { not names[..i].has(names[i]) }
}

// Whether this is the same as another site, but for any detectors that it leaves out.
pub fn Site.only_leaves_out(self, whole: Site) -> Bool {
  claim result == @is_part_of(whole)

  names = Set.of(@detectors)
  self == Site { ..whole, detectors: whole.detectors.filter(name => names.has(name)) }
}

// Whether this has only detectors of another site, in the same order, and nothing else differs.
pub spec fn Site.is_part_of(self, whole: Site) -> Bool {
  @origin == whole.origin
    and @gap_threshold == whole.gap_threshold
    and @grace == whole.grace
    and @detectors == whole.detectors.filter(name => @detectors.has(name))
}

// A sound site is part of itself, and each of its parts that has a detector is sound.
pub proof fn parts_are_usable(site: Site, whole: Site) {
  require whole.is_usable_at(whole.origin)

  claim if site == whole { site.is_part_of(whole) }
  claim if site.detectors.size > 0 and site.is_part_of(whole) { site.is_usable_at(site.origin) }
}

// Whether any time from `stopped` up to `resumed` is in an interval or its grace period.
pub spec fn Site.is_overlapped(self, number: Int, stopped: Moment, resumed: Moment) -> Bool {
  max(stopped.micros(), start_micros(@origin, number))
    < min(resumed.micros(), start_micros(@origin, number + 1) + @grace.micros())
}
