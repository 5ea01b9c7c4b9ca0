#!/bin/sh
# Checks that groups of lines that no transfers join take about as long together as they do apart.
set -eu

work=$(mktemp -d)
trap 'rm -rf "$work"' EXIT

stet build bench/groups.stet -o "$work/groups" > "$work/said" 2>&1 || { cat "$work/said"; exit 1; }
"$work/groups"
