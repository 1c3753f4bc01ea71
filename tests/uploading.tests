import error
import roller { Detection, Report, Roller, Site, Upload }

const midnight = Moment.epoch()
const site = Site { origin: midnight, detectors: ["north"], gap_threshold: 1m }

port Agency {
  store(upload: Str, interval: Int) -> Bool
}

shared type FakeAgency { stored: List<(Text, Int)> = [] }

FakeAgency is Agency {
  fn store(edit self, upload: Str, interval: Int) -> Bool {
    @stored.push((upload, interval))
    true
  }
}

with Agency = FakeAgency {}

fn upload(name: Str) -> Upload {
  Upload {
    name,
    send: report => if not Agency.store(name, report.number) { fail error.unavailable() },
  }
}

test "each action gets each closed interval once, in order" {
  roller.run(() => {
    var counts = Roller.new(site, midnight, [upload("city"), upload("state")])
    expect counts.roll(midnight + 14m).closed.is_empty()
    expect counts.roll(midnight + 31m).closed.map(report => report.number) == [0, 1]
    expect counts.roll(midnight + 31m).closed.is_empty()
  })

  expect Agency.stored == [("city", 0), ("city", 1), ("state", 0), ("state", 1)]
}
