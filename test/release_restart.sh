#!/bin/sh
# README.md's restart program can be proved and released from a project of its own.

set -e
. test/callers.sh

readme_block stet Restarts > "$projects/restart.stet"
new_caller "$projects/restart.stet"
stet prove
stet release
test -x out/main
