import system { FakeLog, FakeStdout }

test "the demo shows a retry, an empty road and a dropout" {
  var stdout = FakeStdout.new()
  code = with Console, Stdout = edit stdout, Log = FakeLog.new() { main() }
  expect code == 0
  expect stdout.out.utf8_lossy().lines() == [
    "agency will be retried: the agency's server is down",
    "2027-01-07T08:15:00.000Z: 0 vehicles, with 0 trucks in lane 1",
    "2027-01-07T08:00:00.000Z: 30 vehicles, with 3 trucks in lane 1",
    "2027-01-07T08:30:00.000Z: dropout at south",
    "2027-01-07T08:45:00.000Z: 30 vehicles, with 3 trucks in lane 1",
  ]
}
