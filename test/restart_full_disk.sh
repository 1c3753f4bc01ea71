#!/bin/sh
# README.md's restart program resumes a day-old save with its output on a full disk. It has to log
# each of the 96 reports as failed, and save them all as waiting.

set -e
. test/callers.sh
[ -c /dev/full ] || { echo "there's no /dev/full" > "$SKIP_FILE"; exit 0; }

readme_block stet Restarts > "$projects/restart.stet"
new_caller "$projects/restart.stet"
stet build src/main.stet --dev -o restart

cat > src/old_save.stet <<'END'
import tasks
import traffic/roller { Roller, Site }

fn main() {
  site = Site { origin: Moment.epoch(), detectors: ["north"], gap_threshold: 90s, grace: 5s }

  // Near a rollover, it couldn't be known how many intervals will be due.
  while not (10s < (Clock.now() - site.origin) % 15m < 14m + 30s) and tasks.sleep(1s) is :woke {}

  then = Clock.now() - 24h
  Console.print(roller.run(() => Roller.new(site, then, []).save(then)))
}
END

printf %s "$(stet run src/old_save.stet)" > roller.save
cp roller.save old.save

timeout 30 ./restart < /dev/null > /dev/full 2> log &
program=$!
while cmp -s roller.save old.save && kill -0 $program; do sleep 0.1; done
kill $program

logged=$(grep -c 'will retry' log || true)
waiting=$(grep -o '"number"' roller.save | wc -l)
echo "$logged failures were logged, and $waiting reports are waiting"
[ "$logged" -eq 96 ] && [ "$waiting" -eq 96 ]
