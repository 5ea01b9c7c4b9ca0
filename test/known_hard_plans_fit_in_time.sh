#!/bin/sh
# Gives ten seconds to each of some hubs and chains that once took minutes to fit.
set -eu
. test/support/build.sh

build test_programs/fit_known_hard_plans.stet
"$program"
