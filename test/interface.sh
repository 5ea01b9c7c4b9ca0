#!/bin/sh
# Plan's `every method` claims only cover methods that take `edit self`, and the claims on a
# timetable are only on `build` and `fit`. A plain function, a method that returns a changed copy,
# or a format such as JSON would get round them. So this lists every other public way to get or change
# either, or the times and waits in a timetable. The `pub` methods of an aliased type are public too.
#
# If it names something that you added, mark it `internal`, or make it a method that edits a Plan or
# only reads. Otherwise give it claims that keep the rules in NOTES.md, and then list it here.
set -eu

checked='Plan|Fit|Timetable|LineTimes|LegTimes|Waits|Connection|CantMeet'
expected='Plan.new(cycle: Int) -> Plan fails Refusal
Plan.build(self) -> Timetable fails CantMeet
Plan.fit(self) -> Fit fails Clash'

modules=$(grep -l '^pub module' ./*.stet)

# `stet doc` leaves out a type's formats, so those come from the source.
interface=$(
  for module in $modules; do stet doc "$module" --quiet; done
  grep -hE '^(pub )?(Plan|Fit|Timetable) is ' ./*.stet || true
)

# A receiver that's safe is renamed for a moment, so that only the rest of its line counts.
found=$(
  echo "$interface" \
    | sed -E -e 's/^pub (restricted )?fn //' \
      -e "s/^($checked)"'(\.[a-z0-9_]+\(self)/\1_\2/' \
      -e 's/^(Plan)(\.[a-z0-9_]+\(edit self)/\1_\2/' \
    | grep -Ew "$checked" \
    | grep -Ev "^pub (type|data) ($checked) [{=]| is (Shown|Equal)" \
    | sed 's/_\././'
)

status=0
if [ "$found" != "$expected" ]; then
  printf 'FAILED: the ways to get or change a plan, times or waits should be:\n%s\n' "$expected"
  printf '\nBut they are:\n%s\n' "$found"
  status=1
fi

# `must only panic explicitly` shows that no guard fails, but only for calls that meet their
# `require`. So a public function can't have one, and has to refuse what it can't take.
requiring=$(
  for module in $modules; do stet doc "$module"; done \
    | sed 's|//.*||' \
    | grep -w require || true
)

if [ -n "$requiring" ]; then
  printf 'FAILED: these can crash their caller, and should fail with a Refusal:\n%s\n' "$requiring"
  status=1
fi

exit $status
