#!/bin/sh
# Lists a hub of a thousand lines, and then lists it again. That takes under a second, and would take
# hours if each pair were looked for among all the others.
set -eu

work=$(mktemp -d)
trap 'rm -rf "$work"' EXIT

stet build bench/hub.stet -o "$work/hub" > "$work/said" 2>&1 || { cat "$work/said"; exit 1; }
timeout 60 "$work/hub" > "$work/printed"
printf '999000\n0\n' | diff - "$work/printed"
