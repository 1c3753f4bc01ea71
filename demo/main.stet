// Replays an hour on a two-lane road. The road is empty from 8:15 to 8:30, the south loop is dead
// from 8:35 to 8:42, and the agency's server is down for the first upload.

import error
import io
import roller { Bin, Detection, Report, Roller, Site, Upload }

const eight_am = Moment.from_seconds(1_799_308_800)

// This stands in for a server. A real action would send json.encode(report) with a web.Client.
shared port Agency = FlakyAgency { accepts }
type FlakyAgency { requests: Int = 0 }

fn FlakyAgency.accepts(edit self) -> Bool {
  @requests += 1
  @requests > 1
}

fn send(report: Report) {
  if not Agency.accepts() { fail error.unavailable("the agency's server is down") }
  summary = match report.outcome {
    :complete(tally) => {
      trucks = tally.count(Bin { lane: 1, class: "truck" })
      "{tally.total} vehicles, with {trucks} trucks in lane 1"
    }
    :dropout(dropout) => "dropout at {dropout.silent_detectors.join(", ")}"
  }

  io.write_stdout("{report.start}: {summary}\n") catch e { fail e.error() }
}

// Delivers the messages that the detectors sent in one minute.
fn receive(edit counts: Roller, minute: Int) {
  at = eight_am + 1m * minute
  for (detector, lane) in [("north", 1), ("south", 2)] {
    if detector == "south" and 35 <= minute < 42 { continue }
    counts.heartbeat(detector, at)
    if 15 <= minute < 30 { continue }
    class = if minute % 5 == 0 { "truck" } else { "car" }
    counts.detect(Detection { detector, lane, class, at })
  }
}

fn main() {
  site = Site { origin: Moment.epoch(), detectors: ["north", "south"], gap_threshold: 90s }
  with Agency = FlakyAgency {} {
    roller.run(() => {
      var counts = Roller.new(site, eight_am, [Upload { name: "agency", send, retry_delay: 20m }])
      for minute in 0..=60 {
        receive(edit counts, minute)
        for failure in counts.roll(eight_am + 1m * minute).failures {
          Console.print("{failure.upload} will be retried: {failure.error}")
        }
      }
    })
  }
}
