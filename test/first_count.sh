#!/bin/sh
# README.md's first program runs as it's shown, and prints what README.md says.

set -e
. test/callers.sh

readme_block stet "A first count" > "$projects/first.stet"
readme_block text "A first count" > "$projects/expected"
new_caller "$projects/first.stet"
stet run src/main.stet > "$projects/printed"
diff "$projects/expected" "$projects/printed"
