#!/bin/sh
# The programs time themselves, so they're built first. A script in Stet would run without
# optimization.
set -e
built=$(mktemp -d)
trap 'rm -rf "$built"' EXIT
for program in many_failures long_trials; do
  stet build "test/programs/$program.stet" -o "$built/$program"
  "$built/$program"
done
