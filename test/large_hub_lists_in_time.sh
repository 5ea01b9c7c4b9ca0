#!/bin/sh
# Lists a hub of a thousand lines, and then lists it again. That takes under a second, and would take
# hours if each pair were looked for among all the others.
set -eu
. test/support/build.sh

build test_programs/list_large_hub.stet
timeout 60 "$program" > "$work/printed"
printf '999000\n0\n' | diff - "$work/printed"
