#!/bin/sh
# Gives each input in bench/ordinary.stet ten seconds, in an optimized build. The limit is on
# processor time, since other scripts run beside this one.
set -e
cd "$(dirname "$0")/.."
built=$(mktemp -d)
trap 'rm -rf "$built"' EXIT

stet build bench/ordinary.stet -o "$built/ordinary"
for input in grid sweep saved_sweep countries flags; do
  (ulimit -t 10; exec "$built/ordinary" $input) || { echo "$input is wrong or too slow"; exit 1; }
done
