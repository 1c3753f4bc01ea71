const noon = Moment.epoch() + 12h

// Checks two periods of three minutes, with a threshold of one minute.
fn overdue_periods(beats: [Duration], retired_after: Duration? = none) -> (Bool, Bool) {
  var watch = Watch.new(noon)
  for beat in beats { watch.hear(noon + beat) }
  if retired_after is some(wait) { watch.retire(noon + wait) }
  first = watch.check_until(noon + 3m, 1m)
  (first, watch.check_until(noon + 6m, 1m))
}

test "a gap has to be longer than the threshold" {
  expect overdue_periods([1m, 2m, 3m, 4m, 5m]) == (false, false)
  expect overdue_periods([1m, 2m + 1us, 3m, 4m, 5m]) == (true, false)
}

test "silence counts at either end of a period, and all through it" {
  expect overdue_periods([61s, 2m, 3m, 4m, 5m]) == (true, false)
  expect overdue_periods([1m, 2m, 3m, 4m, 299s]) == (false, true)
  expect overdue_periods([]) == (true, true)
}

test "a gap across a boundary counts wherever it has passed the threshold" {
  expect overdue_periods([1m, 2m, 140s, 220s, 4m, 5m]) == (false, true)
  expect overdue_periods([1m, 181s, 4m, 5m]) == (true, true)
  expect overdue_periods([1m, 3m, 4m, 5m]) == (true, false)
}

test "heartbeats may be repeated or out of order" {
  expect overdue_periods([5m, 2m, 2m, 4m, 0m, -1h, 1m, 3m]) == (false, false)
  expect overdue_periods([5m, 2m, 2m, 4m, -1h, 1m, 3m]) == (true, false)
}

test "silence is measured from a heartbeat that came before the watch began" {
  expect overdue_periods([-20s, 40s, 1m, 2m, 3m, 4m, 5m]) == (false, false)
  expect overdue_periods([-21s, 40s, 1m, 2m, 3m, 4m, 5m]) == (true, false)
}

test "a heartbeat from the far future doesn't hide a silence" {
  expect overdue_periods([24h * 365, 1m, 2m, 3m]) == (false, true)
}

test "a heartbeat that missed its check still shortens the silence in the next period" {
  var watch = Watch.new(noon)
  expect watch.check_until(noon + 3m, 1m)
  for beat in [170s, 220s, 270s, 320s] { watch.hear(noon + beat) }
  expect not watch.check_until(noon + 6m, 1m)
}

test "a retired detector's silence counts up to its retirement, and no later" {
  expect overdue_periods([1m], retired_after: 2m) == (false, false)
  expect overdue_periods([1m], retired_after: 2m + 1us) == (true, false)
  expect overdue_periods([1m], retired_after: 3m) == (true, false)
  expect overdue_periods([1m], retired_after: 3m + 1us) == (true, true)
  expect overdue_periods([-1h], retired_after: each(-1m, 0m)) == (false, false)
}

test "a heartbeat from after a retirement neither makes a gap nor hides one" {
  expect overdue_periods([1m, 170s, 5m], retired_after: 2m) == (false, false)
  expect overdue_periods([1m, 170s, 5m], retired_after: 150s) == (true, false)
}

fn Watch.restored(self) -> Watch {
  Watch.restore(@began, @checked_until, @recent_heartbeats(), @retired_at)
}

test "of the heartbeats that a check has passed, only the latest is still needed" {
  var watch = Watch.new(noon)
  for beat in [1m, 4m, 2m, 170s] { watch.hear(noon + beat) }
  _ = watch.check_until(noon + 3m, 1m)
  expect watch.recent_heartbeats().sorted() == [noon + 170s, noon + 4m]
}

type HalfMinute = Int where -3 <= it <= 19

test "a restored watch finds the same silences" (
  periods: [List<HalfMinute>; 3],
  retired: HalfMinute?,
) {
  var watch = Watch.new(noon)
  if retired is some(at) { watch.retire(noon + 30s * at) }
  var twin = copy watch
  for beats in periods {
    for beat in beats {
      watch.hear(noon + 30s * beat)
      twin.hear(noon + 30s * beat)
    }

    end = watch.checked_until + 3m
    twin = twin.restored()
    expect twin.check_until(end, 2m) == watch.check_until(end, 2m)
    twin = twin.restored()
  }
}
