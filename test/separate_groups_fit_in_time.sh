#!/bin/sh
# Checks that groups of lines that no transfers join take about as long together as they do apart.
set -eu
. test/support/build.sh

build test_programs/fit_separate_groups.stet
"$program"
