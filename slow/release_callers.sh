#!/bin/sh
# Whatever a program uses of the package, it can be proved and released. A caller proves the
# package's claims again, and doesn't get proofs/found/, so here nothing is taken from a cache.
# Run it from the package's folder, after any change to a claim or to the code under one.

set -e
. test/callers.sh

awk '/^## / { heading = substr($0, 4) } /^```stet/ { print heading }' README.md | while read -r heading; do
  readme_block stet "$heading" > "$projects/readme_$(echo "$heading" | tr -c 'A-Za-z\n' _).stet"
done

cat > "$projects/every_call.stet" <<'END'
import error
import traffic/roller { Bin, Detection, Roller, Site, Upload }

fn main() {
  site = Site { origin: Moment.epoch(), detectors: ["north", "south"], gap_threshold: 90s }
  start = site.origin + 8h
  end = start + roller.interval_length
  roller.run(() => {
    actions: List<Upload> = [
      Upload { name: "city", send: report => Log.line("{report.number}") },
      Upload { name: "state", send: _ => fail error.unavailable() },
    ]

    var counts = Roller.new(site, start, actions)
    counts.heartbeat("south", start)
    counts.detect(Detection { detector: "south", lane: 1, class: "car", at: start })
    _ = counts.roll(end)
    counts = Roller.resume(counts.save(end), Site { ..site, detectors: ["north"] }, end, actions)
    for pending in counts.pending() {
      if pending.report.outcome is :dropout(dropout) {
        cars = dropout.partial.count(Bin { lane: 1, class: "car" })
        Console.print("{roller.interval_of(site.origin, pending.report.start)}: {cars}")
      }
    }
  })
}
END

cat > "$projects/only_resumes.stet" <<'END'
import io
import traffic/roller { Roller, Site }

fn main() {
  site = Site { origin: Moment.epoch(), detectors: ["north"], gap_threshold: 90s }
  roller.run(() => {
    Console.print(Roller.resume(io.read_stdin(), site, Clock.now(), []).save(Clock.now()))
  })
}
END

for program in "$projects"/*.stet; do
  echo "== ${program##*/}"
  new_caller "$program"
  stet prove --fresh
  stet release
  test -x out/main
done

# This covers the claims that none of those programs relies on.
stet prove deps --fresh
