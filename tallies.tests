test "each lane and class is counted separately" {
  var tally = Tally.new()
  for (lane, class) in [(1, "car"), (2, "car"), (1, "bus"), (1, "car")] {
    tally.add(Bin { lane, class })
  }

  expect tally.count(Bin { lane: 1, class: "car" }) == 2
  expect tally.count(Bin { lane: 1, class: "bus" }) == 1
  expect tally.count(Bin { lane: 2, class: "car" }) == 1
  expect tally.count(Bin { lane: 2, class: "bus" }) == 0
  expect tally.total == 4
}
