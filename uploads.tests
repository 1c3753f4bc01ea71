import runs
import ./tallies { Tally }

const midnight = Moment.epoch()

fn report(number: Int) -> Report {
  start = midnight + 15m * number
  Report { number, start, end: start + 15m, outcome: :complete(Tally.new()) }
}

test "a restored uploader keeps its waiting reports in order, and its planned retry" {
  runs.keeping(() => {
    down = Upload { name: "city", send: _ => fail error.unavailable() }
    var uploader = Uploader.new(down, 0)
    for number in 0..2 { _ = uploader.send_new(report(number), midnight + 30m) }
    _ = uploader.retry(midnight + 31m, Clock.monotonic() + 1m)

    var restored =
      Uploader.restore(Upload { name: "city", send: _ => {} }, 2, uploader.save(), midnight + 45m)
    _ = restored.retry(midnight + 32m - 1us, Clock.monotonic() + 1m)
    expect restored.waiting.into_list() == [report(1), report(0)]
    _ = restored.retry(midnight + 32m, Clock.monotonic() + 1m)
    expect restored.waiting.is_empty()
  })
}

fn fits(numbers: [Int], first: Int) -> Bool {
  SavedUploader { waiting: numbers.map(report), retry_at: none }.fits_before(first)
}

test "saved reports don't fit if an interval would be sent twice" {
  expect fits([], 0) and fits([1, -1, 0], 2)
  expect not fits([0, 2], 2)
  expect not fits([0, 1, 0], 2)
}
