#!/bin/sh
# Fits drawn chains and trees of 40 lines, with and without a clash. Each has five seconds.
set -eu
. test/support/build.sh

build bench/trees.stet
"$program" 40
