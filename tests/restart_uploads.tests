// Checks what becomes of the upload actions and their waiting reports in a resume.

import roller { Roller, Site, Upload }
import ./agency { Agency, FakeAgency, described, roll, starts, text_with_backlog, upload }
import ./helpers { car, describe, one_detector, site, steady, time }

with Agency = FakeAgency { down: ["city"] }

test "actions are matched by name, and a new one begins with the oldest open interval" {
  text = text_with_backlog()
  roller.run(() => {
    actions = [upload("state"), upload("county"), upload("city")]
    var counts = Roller.resume(text, site, time(30) + 20s, actions)
    waiting: List<Text> = ["city 8:15 complete with 15", "city 8:00 complete with 15"]
    expect counts.pending().map(each => "{each.upload} {describe(each.report)}") == waiting
    expect Agency.attempts.is_empty()
    expect counts.detect(car(time(29))) fails :too_late
    expect roll(edit counts, time(30) + 30s).is_empty()
    expect described(roll(edit counts, time(31))) == waiting

    steady(edit counts, 31, 45)
    expect described(roll(edit counts, time(45))) == [
      "state 8:30 dropout of north and south with 15",
      "county 8:30 dropout of north and south with 15",
      "city 8:30 dropout of north and south with 15",
    ]
  })
}

test "an action takes its new settings, and keeps the retry that was planned" {
  text = text_with_backlog()
  roller.run(() => {
    city = Upload { ..upload("city"), retry_delay: 5m, retries_per_roll: 1 }
    var counts = Roller.resume(text, site, time(30), [city])
    expect roll(edit counts, time(31) - 1us).is_empty()
    expect described(roll(edit counts, time(31))) == ["city 8:15 complete with 15"]

    Agency.down = ["city"]
    expect described(roll(edit counts, time(31))) == ["city 8:00 complete with 15"]
    expect roll(edit counts, time(36) - 1us).is_empty()
    expect described(roll(edit counts, time(36))) == ["city 8:00 complete with 15"]
  })
}

fn with_delay(retry_delay: Duration) -> Upload { Upload { ..upload("city"), retry_delay } }

// The action fails as 8:00 and 8:15 close. The Roller is then saved and resumed, and it works.
fn resumed(old_delay: Duration, new_delay: Duration, grace: Duration = 0s) -> Roller {
  patient = Site { ..one_detector, grace }
  var counts = Roller.new(patient, time(0), [with_delay(old_delay)])
  for minute in [15, 30] { _ = counts.roll(time(minute) + grace) }
  Agency.down = []
  now = time(30) + grace
  Roller.resume(counts.save(now), patient, now, [with_delay(new_delay)])
}

test "a retry is brought forward to when the oldest open interval is due, plus the new delay" {
  grace = each(0s, 5m)
  old_delay = each(24h, Duration.from_seconds(Int.max_value()))
  roller.run(() => {
    var counts = resumed(old_delay, 1m, grace)
    expect starts(roll(edit counts, time(45) + grace)) == [time(30)]
    expect roll(edit counts, time(45) + 59s + grace).is_empty()
    expect starts(roll(edit counts, time(46) + grace)) == [time(0), time(15)]
    expect counts.pending().is_empty()
  })
}

test "a retry stays as it was planned if the delay is the same" {
  roller.run(() => {
    var counts = resumed(24h, 24h)
    expect starts(roll(edit counts, time(15) + 24h - 1s)).all(start => start >= time(30))
    expect starts(roll(edit counts, time(15) + 24h)) == [time(0) + 24h, time(0), time(15)]
  })
}

test "a retry that's planned for an earlier time stays as it is" {
  roller.run(() => {
    var counts = resumed(5m, 1m)
    expect roll(edit counts, time(34) + 59s).is_empty()
    expect starts(roll(edit counts, time(35))) == [time(15), time(0)]
  })
}

test "after time down, a corrected retry may be due at once" {
  roller.run(() => {
    var counts = Roller.new(one_detector, time(0), [with_delay(24h)])
    _ = counts.roll(time(15))
    Agency.down = []
    counts = Roller.resume(counts.save(time(15)), one_detector, time(60), [with_delay(1m)])
    expect starts(roll(edit counts, time(60))) == [time(15), time(30), time(45), time(0)]
  })
}

test "a retry that was brought forward isn't put off again by a longer delay" {
  roller.run(() => {
    var counts = Roller.new(one_detector, time(0), [with_delay(24h)])
    _ = counts.roll(time(15))
    Agency.down = []
    for delay in [1m, 24h] {
      counts = Roller.resume(counts.save(time(15)), one_detector, time(15), [with_delay(delay)])
    }

    expect starts(roll(edit counts, time(30))) == [time(15)]
    expect roll(edit counts, time(30) + 59s).is_empty()
    expect starts(roll(edit counts, time(31))) == [time(0)] and counts.pending().is_empty()
  })
}
