#!/bin/sh
# A copy of a Roller would upload the same intervals again, so a program that makes one mustn't compile.

mkdir -p tmp
trap 'rm -f tmp/no_copy.stet' EXIT
cat > tmp/no_copy.stet <<'END'
import roller { Roller, Site }

fn main() {
  site = Site { origin: Moment.epoch(), detectors: ["north"], gap_threshold: 90s }
  roller.run(() => {
    var counts = Roller.new(site, site.origin, [])
    var twin = copy counts
    _ = counts.roll(site.origin + 15m)
    _ = twin.roll(site.origin + 15m)
  })
}
END

output=$(stet check tmp/no_copy.stet 2>&1)
case $output in
  *'`Roller` is a `unique` type'*) ;;
  *) echo "copying a Roller wasn't refused: $output"; exit 1 ;;
esac
