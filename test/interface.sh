#!/bin/sh
# Plan's `every method` claims only cover methods that take `edit self`, and the claims on a
# timetable are only on `build`. A plain function, a method that returns a changed copy, or a format
# such as JSON would get round them. So this lists every other public way to get or change either.
#
# If it names something that you added, make that a method on `edit self`, or one that only reads.
# Otherwise give it claims that keep the rules in NOTES.md, and then list it here.
set -eu

expected='Plan.new(cycle: Int) -> Plan fails Refusal
Plan.build(self) -> Timetable fails CantMeet'

# `stet doc` leaves out a type's formats, so those come from the source.
interface=$(
  for module in $(grep -l '^pub module' ./*.stet); do stet doc "$module" --quiet; done
  grep -hE '^(pub )?(Plan|Timetable) is ' ./*.stet || true
)

# A receiver that's safe is renamed for a moment, so that only the rest of its line counts.
found=$(
  echo "$interface" \
    | sed -E -e 's/^pub (restricted )?fn //' \
      -e 's/^(Plan|Timetable)(\.[a-z0-9_]+\(self)/\1_\2/' \
      -e 's/^(Plan)(\.[a-z0-9_]+\(edit self)/\1_\2/' \
    | grep -Ew 'Plan|Timetable' \
    | grep -Ev '^pub type (Plan|Timetable) \{| is (Shown|Equal)' \
    | sed 's/_\././'
)

if [ "$found" != "$expected" ]; then
  printf 'FAILED: the ways to get or change a Plan or a Timetable should be:\n%s\n' "$expected"
  printf '\nBut they are:\n%s\n' "$found"
  exit 1
fi
