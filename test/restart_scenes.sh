#!/bin/sh
# Runs README.md's restart program on a simulated machine. Whatever becomes of its output, it loses
# no report, and however long it's held up, a working detector isn't taken for a dead one.

set -e
. test/callers.sh

readme_block stet Restarts > "$projects/restart.stet"
new_caller "$projects/restart.stet"

cat > src/main.tests <<'END'
import json
import server/scenarios { HostProcess, main_host, move_clock, read_file, start_command, wait }
import traffic/roller { Report }

fn delivered(program: HostProcess) -> List<Report> {
  program.stdout().lines().filter_map(line => json.try_decode<Report>(line))
}

// Sends a heartbeat and a car each minute. Each line arrives in two pieces.
fn drive(program: HostProcess, minutes: Int) {
  for _ in 0..minutes {
    at = Clock.now()
    program.type_text(`{"heartbeat":{"detector":"north",`)
    wait(30s)
    program.type_text(`"at":"` + "{at}\"}}\n")
    program.type_text(`{"detection":{"detector":"north","lane":1,"class":"car","at":"`)
    program.type_text("{Clock.now()}\"}}\n")
    wait(30s)
  }
}

fn stop(program: HostProcess) {
  program.signal(:kill)
  _ = program.wait_for_exit(1m)
}

test "reports that can't be written stay waiting, and are each delivered once later" with scenarios {
  intervals = each(1, 11, 96)
  scenarios.run(main, autostart: false, () => {
    wait(Clock.now().round_up(15m) + 1m - Clock.now())
    first = roller.interval_of(Moment.epoch(), Clock.now())
    saver = start_command("")
    wait(10s)
    stop(saver)
    move_clock(15m * intervals)

    broken = start_command("")
    broken.close_output()
    wait(30s)
    stop(broken)
    expect broken.stderr().count("will retry") == intervals
    expect read_file("roller.save") is some(text) and text.count(`"number"`) == intervals

    for count in [intervals, 0] {
      working = start_command("")
      wait(5m)
      stop(working)
      expect delivered(working).map(report => report.number)
        == List.filled_by(count, at => first + at)
    }
  })
}

test "a report can be read even after a write that was left unfinished" with scenarios {
  scenarios.run(main, autostart: false, () => {
    program = start_command("")
    wait(16m)
    stop(program)
    lines = (`{"number":1,"sta` + program.stdout()).lines()
    expect lines.filter_map(line => json.try_decode<Report>(line)) == delivered(program)
    expect not delivered(program).is_empty()
  })
}

test "an interval is a dropout for a silent detector, and never for a delay" with scenarios {
  set_time_limit(120s)
  delay = each(0s, 2m, 14m, 50m)
  scenarios.run(main, autostart: false, () => {
    wait(Clock.now().round_up(15m) + 13m + 10s - Clock.now())
    program = start_command("")
    drive(program, 20)
    main_host().pause(delay)
    drive(program, 57)
    program.type_text("not a message\n")
    wait(16m)
    stop(program)

    // The first had a late start, and the detector was dead for most of the last.
    outcomes = delivered(program).map(report => match report.outcome {
      :complete(tally) => "{tally.total}"
      :dropout(_) => "dropout"
    })

    expect outcomes == ["dropout", "15", "15", "15", "15", "15", "dropout"]
  })
}
END

stet test

# The last scene goes the same way with two more actions, whose receivers hang.
hang='Upload { name, send: _ => { _ = tasks.sleep(24h) } }'
sed "s/\[print\]/[print] + [\"a\", \"b\"].map(name => $hang)/" "$projects/restart.stet" > src/main.stet
if cmp -s "$projects/restart.stet" src/main.stet; then echo "no actions were added"; exit 1; fi
stet test --only "never for a delay"
