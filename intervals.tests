const origin = Moment.epoch() + 7m

test "a boundary belongs to the interval that it starts" {
  expect interval_of(origin, origin) == 0
  expect interval_of(origin, origin + 15m - 1us) == 0
  expect interval_of(origin, origin + 15m) == 1
}

test "times before the origin round down, and not toward it" {
  expect interval_of(origin, origin - 1us) == -1
  expect interval_of(origin, origin - 15m) == -1
  expect interval_of(origin, origin - 15m - 1us) == -2
}

test "the two ends of time have intervals" {
  earliest = Moment.checked_from_micros(-(1 << 59)) else panic("it's in range")
  latest = Moment.checked_from_micros(1 << 59) else panic("it's in range")
  expect interval_of(earliest, latest) == 1_281_023_894
  expect interval_of(latest, earliest) == -1_281_023_895
}
