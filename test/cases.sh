#!/bin/sh
# Gives ten seconds to each of the plans in bench/cases.stet, which once took minutes.
set -eu

work=$(mktemp -d)
trap 'rm -rf "$work"' EXIT

stet build bench/cases.stet -o "$work/cases" > "$work/said" 2>&1 || { cat "$work/said"; exit 1; }
"$work/cases"
