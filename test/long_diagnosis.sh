#!/bin/sh
# The program times itself, so it's built first. A script in Stet would run without optimization.
set -e
built=$(mktemp -d)
trap 'rm -rf "$built"' EXIT
stet build test/programs/long_diagnosis.stet -o "$built/long_diagnosis"
"$built/long_diagnosis"
