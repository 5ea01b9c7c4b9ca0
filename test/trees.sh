#!/bin/sh
# Fits drawn chains and trees of 40 lines, with and without a clash. Each has five seconds.
set -eu

work=$(mktemp -d)
trap 'rm -rf "$work"' EXIT

stet build bench/trees.stet -o "$work/trees" > "$work/said" 2>&1 || { cat "$work/said"; exit 1; }
"$work/trees" 40
