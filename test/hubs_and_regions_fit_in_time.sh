#!/bin/sh
# Fits drawn hubs of 8 lines, and drawn regions of 40 lines and 150 transfers, with and without a
# clash. Each has ten seconds, though none needs one.
set -eu
. test/support/build.sh

build bench/hubs_and_regions.stet
for kind in hub region; do
  timeout 120 "$program" "$kind" 4 > "$work/times"
  slowest=$(sed -n 's/^slowest: \([0-9]*\) ms$/\1/p' "$work/times")
  [ "$slowest" -le 10000 ] || { echo "FAILED: a $kind took too long"; cat "$work/times"; exit 1; }
done
