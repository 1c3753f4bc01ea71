test "a retired detector's messages are refused, and its vehicles stay" {
  var counter = Counter.new(site, noon)
  counter.beat_every_minute("north", 5)
  counter.beat_every_minute("south", 30)
  for at in [1m, 16m] { counter.detect(car(noon + at)) }
  counter.shrink_to(site_with(["south"]), noon + 5m)

  at = noon + each(-1h, 1m, 1h)
  expect counter.heartbeat("north", at) fails :unknown_detector
  expect counter.detect(car(at)) fails :unknown_detector
  for _ in 0..2 {
    expect counter.close(noon + 1h).outcome is :complete(tally) and tally.total == 1
  }
}

test "a detector that was silent before its retirement is named in its old place" {
  var counter = Counter.new(site, noon)
  counter.shrink_to(site_with(["south"]), noon + 5m)
  expect counter.close(noon + 1h).silent() == ["north", "south"]
  expect counter.close(noon + 1h).silent() == ["south"]
}
