// Which of the four intervals from noon are dropouts, if every heartbeat arrives.
fn dropouts_after(grace: Duration, times_down: [(Duration, Duration)]) -> List<Int> {
  var counter = Counter.new(Site { ..site, grace }, noon)
  for name in site.detectors { counter.beat_every_minute(name, 60) }
  for (stopped, resumed) in times_down { counter.add_time_down(noon + stopped, noon + resumed) }
  var dropouts = List<Int>()
  for at in 0..4 {
    silent = counter.close(noon + 1h + grace).silent()
    if silent.is_empty() { continue }
    expect silent == site.detectors
    dropouts.push(at)
  }

  dropouts
}

test "time down includes its start and leaves out its end, however short it is" {
  expect dropouts_after(0s, [(20m, 20m)]) == []
  expect dropouts_after(0s, [(20m, 20m + 1us)]) == [1]
  expect dropouts_after(0s, [(15m, 45m)]) == [1, 2]
  expect dropouts_after(0s, [(15m - 1us, 45m + 1us)]) == [0, 1, 2, 3]
}

test "time down in a grace period counts against that interval too" {
  expect dropouts_after(2m, [(17m - 1us, 17m)]) == [0, 1]
  expect dropouts_after(2m, [(17m, 18m)]) == [1]
  expect dropouts_after(2m, [(16m, 16m)]) == []
  expect dropouts_after(24h * 365 * 1000, [(40m, 41m)]) == [0, 1, 2]
}

test "times down may come in any order, and leave the intervals between them complete" {
  expect dropouts_after(0s, [(50m, 51m), (1m, 2m)]) == [0, 3]
  expect dropouts_after(0s, [(-12h, 0m)]) == []
  expect dropouts_after(0s, [(-12h, 1us)]) == [0]
}

test "many restarts in one interval are recorded once" {
  var counter = Counter.new(site, noon)
  for second in 0..100 {
    counter.add_time_down(noon + 1s * second, noon + 1s * second + 1ms)
  }

  expect counter.interrupted.size == 1
}
