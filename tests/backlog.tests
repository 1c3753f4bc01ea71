// Checks that working through a backlog of retries doesn't hold back new intervals.

import error
import roller { Report, Roller, Site, Upload }
import tasks

const midnight = Moment.epoch()
const site = Site { origin: midnight, detectors: ["north"], gap_threshold: 1m }

port Agency {
  store(upload: Str, interval: Int) -> Bool
}

data Arrival { upload: Text, interval: Int, at: Moment }
shared type FakeAgency { is_up: Bool = false, arrivals: List<Arrival> = [] }

FakeAgency is Agency {
  fn store(edit self, upload: Str, interval: Int) -> Bool {
    if @is_up {
      @arrivals.push(Arrival { upload, interval, at: Clock.now() })
    }

    @is_up
  }
}

with Agency = FakeAgency {}

// It fails at once while the agency is down, and otherwise takes this long.
fn slow_upload(name: Str, latency: Duration) -> Upload {
  Upload {
    name,
    send: report => {
      if not Agency.store(name, report.number) { fail error.unavailable() }
      _ = tasks.sleep(latency)
    },
  }
}

test "a round of slow retries gives way to an interval that has come due" {
  roller.run(() => {
    var counts = Roller.new(site, midnight, [slow_upload("city", 25s)])
    _ = counts.roll(midnight + 3h)
    Agency.is_up = true

    started = Clock.monotonic()
    _ = counts.roll(midnight + 3h + 14m)
    expect Clock.monotonic() - started == 75s and counts.pending().size == 9
  })
}
