// Checks what happens when a resume leaves detectors out.

import json
import roller { Bin, Detection, ResumeError, Roller, Site }
import ./agency { Agency, FakeAgency, roll, stored, upload }
import ./helpers { beat_every_minute, close, describe, restart, steady, time, working }

const all_three: List<Text> = ["north", "ramp", "south"]
const without_ramp: List<Text> = ["north", "south"]

fn site(detectors: [Text]) -> Site {
  Site { origin: Moment.epoch(), detectors, gap_threshold: 90s }
}

fn truck(at: Moment) -> Detection { Detection { detector: "ramp", lane: 3, class: "truck", at } }

// Saves and resumes with these detectors, with no time down.
fn keep_only(edit counts: Roller, detectors: [Text], now: Moment) {
  restart(edit counts, now, now, site(detectors))
}

test "once a dead detector is retired, the intervals are complete again" {
  roller.run(() => {
    var counts = Roller.new(site(all_three), time(0), working())
    steady(edit counts, 0, 15, without_ramp)
    expect close(edit counts, 15) == ["8:00 dropout of ramp with 15"]
    keep_only(edit counts, without_ramp, time(15))
    steady(edit counts, 16, 45, without_ramp)
    expect close(edit counts, 45) == ["8:15 complete with 15", "8:30 complete with 15"]
  })
}

// Returns a Roller at 8:07, whose ramp has detected three trucks.
fn with_trucks() -> Roller {
  var counts = Roller.new(site(all_three), time(0), working())
  steady(edit counts, 0, 7, all_three)
  for _ in 0..3 { counts.detect(truck(time(5))) }
  counts
}

test "a retired detector's vehicles stay, and its messages are refused whatever their time" {
  stamp = each(time(6), time(-1), time(20))
  roller.run(() => {
    var counts = with_trucks()
    keep_only(edit counts, without_ramp, time(7))
    expect counts.heartbeat("ramp", stamp) fails :unknown_detector
    expect counts.detect(truck(stamp)) fails :unknown_detector

    steady(edit counts, 8, 15, without_ramp)
    closed = counts.roll(time(15)).closed
    expect closed.map(describe) == ["8:00 complete with 18"]
    expect closed[0].outcome is :complete(tally)
      and tally.count(Bin { lane: 1, class: "car" }) == 15
      and tally.count(Bin { lane: 3, class: "truck" }) == 3
  })
}

test "a dropout for time down names the detectors that remain, even if the retired one was silent" {
  heard = each(all_three[..], without_ramp[..])
  roller.run(() => {
    var counts = Roller.new(site(all_three), time(0), working())
    steady(edit counts, 0, 7, heard)
    restart(edit counts, time(7) + 10s, time(7) + 50s, site(without_ramp))
    steady(edit counts, 8, 30, without_ramp)
    expect close(edit counts, 30)
      == ["8:00 dropout of north and south with 15", "8:15 complete with 15"]
  })
}

test "a dropout for a late start or an earlier time down names the detectors that remain" {
  is_late = each(false, true)
  roller.run(() => {
    var counts =
      Roller.new(site(all_three), if is_late { time(0) + 1s } else { time(0) }, working())
    if not is_late { restart(edit counts, time(0), time(0) + 1s, site(all_three)) }
    steady(edit counts, 0, 7, all_three)
    keep_only(edit counts, without_ramp, time(7))
    steady(edit counts, 8, 15, without_ramp)
    expect close(edit counts, 15) == ["8:00 dropout of north and south with 15"]
  })
}

test "a waiting report that names a retired detector is delivered unchanged"
    with Agency = FakeAgency { down: ["city"] } {
  roller.run(() => {
    var counts = Roller.new(site(all_three), time(0), [upload("city")])
    steady(edit counts, 0, 15, without_ramp)
    closed = counts.roll(time(15)).closed
    expect closed.map(describe) == ["8:00 dropout of ramp with 15"]

    Agency.down = []
    counts = Roller.resume(counts.save(time(15)), site(without_ramp), time(15), [upload("city")])
    expect counts.pending().map(pending => pending.report) == closed
    expect roll(edit counts, time(15) + 30s).is_empty()
    _ = counts.roll(time(16))
    expect stored().map(attempt => json.encode(attempt.report)) == [json.encode(closed[0])]
    expect counts.pending().is_empty()
  })
}

test "the detectors that remain are watched as before, and more can be retired later" {
  roller.run(() => {
    var counts = Roller.new(site(all_three), time(0), working())
    steady(edit counts, 0, 2, all_three)
    steady(edit counts, 3, 5, ["north", "ramp"])
    steady(edit counts, 6, 7, all_three)
    keep_only(edit counts, without_ramp, time(7))
    steady(edit counts, 8, 20, without_ramp)
    expect close(edit counts, 20) == ["8:00 dropout of south with 15"]

    keep_only(edit counts, ["north"], time(20))
    steady(edit counts, 21, 32, ["north"])
    steady(edit counts, 33, 35, [])
    steady(edit counts, 36, 45, ["north"])
    expect close(edit counts, 45) == ["8:15 complete with 15", "8:30 dropout of north with 15"]
  })
}

test "a smaller site that differs otherwise is refused, and a retired detector can't come back" {
  roller.run(() => {
    text = with_trucks().save(time(7))
    expect Roller.resume(text, site(["south"]), time(7), working()) succeeds
    lax = Site { ..site(without_ramp), gap_threshold: 2m }
    for other in [site(["south", "north"]), site(["north", "south", "east"]), lax] {
      expect Roller.resume(text, other, time(7), working()) fails ResumeError.different_site
    }

    expect Roller.resume(text, site([]), time(7), working()) fails :no_detectors
    expect Roller.resume(
      text,
      site(without_ramp),
      time(7) - 1s,
      working(),
    ) fails ResumeError.before_save

    later = Roller.resume(text, site(without_ramp), time(7), working()).save(time(7))
    expect Roller.resume(later, site(without_ramp), time(7), working()) succeeds
    expect Roller.resume(
      later,
      site(all_three),
      time(7),
      working(),
    ) fails ResumeError.different_site
  })
}

test "a loop that was dead before its retirement still isn't taken for an empty road" {
  (retired_at, second) =
    each((time(15), "8:15 complete with 15"), (time(15) + 1us, "8:15 dropout of ramp with 15"))

  roller.run(() => {
    var counts = Roller.new(site(all_three), time(0), working())
    steady(edit counts, 0, 15, without_ramp)
    keep_only(edit counts, without_ramp, retired_at)
    steady(edit counts, 16, 45, without_ramp)
    expect close(edit counts, 45)
      == ["8:00 dropout of ramp with 15", second, "8:30 complete with 15"]
  })
}

test "a silence that's within the threshold at a retirement is never flagged" {
  (retired_at, report) = each(
    (time(15) + 30s, "8:15 complete with 15"),
    (time(15) + 30s + 1us, "8:15 dropout of ramp with 15"),
  )

  roller.run(() => {
    var counts = Roller.new(site(all_three), time(0), working())
    steady(edit counts, 0, 14, all_three)
    steady(edit counts, 15, 15, without_ramp)
    keep_only(edit counts, without_ramp, retired_at)
    steady(edit counts, 16, 30, without_ramp)
    expect close(edit counts, 30) == ["8:00 complete with 15", report]
  })
}

test "retired detectors' silences are remembered through more restarts, in the site's order" {
  roller.run(() => {
    var counts = Roller.new(site(all_three), time(0), working())
    steady(edit counts, 0, 7, [])
    keep_only(edit counts, without_ramp, time(5))
    keep_only(edit counts, ["south"], time(6))
    keep_only(edit counts, ["south"], time(7))
    beat_every_minute(edit counts, 8, 30, ["south"])
    expect close(edit counts, 30)
      == ["8:00 dropout of north and ramp and south with 8", "8:15 complete with 0"]
    expect not counts.save(time(30)).contains("ramp")
  })
}

test "a detector that's retired in a grace period is judged without the heartbeats still to come" {
  roller.run(() => {
    var counts = Roller.new(Site { ..site(["north", "ramp"]), grace: 5m }, time(0), [])
    beat_every_minute(edit counts, 0, 50, ["north"])
    beat_every_minute(edit counts, 0, 13, ["ramp"])
    restart(edit counts, time(16), time(16), Site { ..site(["north"]), grace: 5m })
    expect counts.heartbeat("ramp", time(14)) fails :unknown_detector
    expect close(edit counts, 50)
      == ["8:00 dropout of ramp with 0", "8:15 dropout of ramp with 0", "8:30 complete with 0"]
  })
}
