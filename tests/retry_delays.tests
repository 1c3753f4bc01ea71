// Checks that a resume can correct a retry delay that was too long.

import roller { Roller, Site, Upload }
import ./agency { Agency, FakeAgency, roll, starts, upload }
import ./helpers { time }

const site = Site { origin: Moment.epoch(), detectors: ["north"], gap_threshold: 90s }

with Agency = FakeAgency { down: ["city"] }

fn with_delay(retry_delay: Duration) -> Upload { Upload { ..upload("city"), retry_delay } }

// The action fails as 8:00 and 8:15 close. The Roller is then saved and resumed, and it works.
fn resumed(old_delay: Duration, new_delay: Duration, grace: Duration = 0s) -> Roller {
  patient = Site { ..site, grace }
  var counts = Roller.new(patient, time(0), [with_delay(old_delay)])
  for minute in [15, 30] { _ = counts.roll(time(minute) + grace) }
  Agency.down = []
  now = time(30) + grace
  Roller.resume(counts.save(now), patient, now, [with_delay(new_delay)])
}

test "a retry is brought forward to when the oldest open interval is due, plus the new delay" {
  grace = each(0s, 5m)
  old_delay = each(24h, Duration.from_seconds(Int.max_value()))
  roller.run(() => {
    var counts = resumed(old_delay, 1m, grace)
    expect starts(roll(edit counts, time(45) + grace)) == [time(30)]
    expect roll(edit counts, time(45) + 59s + grace).is_empty()
    expect starts(roll(edit counts, time(46) + grace)) == [time(0), time(15)]
    expect counts.pending().is_empty()
  })
}

test "a retry stays as it was planned if the delay is the same" {
  roller.run(() => {
    var counts = resumed(24h, 24h)
    expect starts(roll(edit counts, time(15) + 24h - 1s)).all(start => start >= time(30))
    expect starts(roll(edit counts, time(15) + 24h)) == [time(0) + 24h, time(0), time(15)]
  })
}

test "a retry that's planned for an earlier time stays as it is" {
  roller.run(() => {
    var counts = resumed(5m, 1m)
    expect roll(edit counts, time(34) + 59s).is_empty()
    expect starts(roll(edit counts, time(35))) == [time(15), time(0)]
  })
}

test "after time down, a corrected retry may be due at once" {
  roller.run(() => {
    var counts = Roller.new(site, time(0), [with_delay(24h)])
    _ = counts.roll(time(15))
    Agency.down = []
    counts = Roller.resume(counts.save(time(15)), site, time(60), [with_delay(1m)])
    expect starts(roll(edit counts, time(60))) == [time(15), time(30), time(45), time(0)]
  })
}
