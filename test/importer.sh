#!/bin/sh
# Adds the package to a new program, and checks what only an importer can see: README.md's examples
# run, the marked call is marked and can be banned, writing to a plan can't take its place, an
# older program still compiles, and one that must terminate is released.
set -eu

package=$PWD
readme=$package/README.md
work=$(mktemp -d)
trap 'rm -rf "$work"' EXIT

mkdir -p "$work/program/src"
cd "$work/program"
head -n 1 "$package/package.stet" > package.stet
stet add "$package" transit/clockface > ../said 2>&1 || { cat ../said; exit 1; }
cp package.stet ../no-limits

fail() {
  echo "FAILED: $1"
  cat ../said
  exit 1
}

# `stet add` reports on all of the package's code, whatever a program calls. An importer can't count
# on our claims to show that a loop or a recursion ends, so each has to end plainly, without them.
if grep -q 'may not terminate' ../said; then fail "everything in the package should plainly end"; fi

# accepted WHAT
accepted() { stet check > ../said 2>&1 || fail "$1 should be accepted"; }

# refused WHAT PATTERN. The pattern keeps some other error from passing for the right one.
refused() {
  if stet check > ../said 2>&1; then fail "$1 should be refused"; fi
  grep -q "$2" ../said || fail "$1 was refused for another reason"
}

limit() { { cat ../no-limits; printf '\nlimits src/main.stet\n  %s\n' "$1"; } > package.stet; }

no_limit() { cp ../no-limits package.stet; }

# Writes a main that runs one statement on a plan. A second argument is one more import.
main_with() {
  cat > src/main.stet <<STET
import transit/clockface { Plan, Timetable, Transfer }
${2:-}

const change = Transfer { hub: "Olten", from: "IC", to: "S3" }

fn main() {
  var plan = Plan.new(cycle: 60)
  $1
}
STET
}

# These come from README.md itself, so that it can't drift from what works.
: > ../said
ban=$(grep '^    nobody may use ' "$readme" | cut -c 5-)
keep=$(grep '^    only src/exceptions may use ' "$readme" | cut -c 5-)
[ -n "$ban" ] && [ -n "$keep" ] || fail "README.md should have both lines for limits"

# example NUMBER PRINTS
example() {
  awk -v want="$1" '/^```/ { inside = /stet/ && ++seen == want; next } inside' "$readme" > src/main.stet

  # The examples make every other call, so none of those needs the marked one.
  for line in "$ban" "nobody may use other opt-outs"; do
    limit "$line"
    accepted "README.md's example $1 under '$line'"
  done

  stet run src/main.stet > ../printed 2> ../said || fail "README.md's example $1 should run"
  printf '%b' "$2" | diff - ../printed > ../said \
    || fail "README.md's example $1 should print what its comments say"
}

example 1 '[2, 32]\n28 to 33: 5 min\n58 to 3: 5 min\n'
example 2 '[32, 32, 52, 12]\n[22, 7, 12, 17]\n'
example 3 'A to C at H\nB to C at H\n3\n'
example 4 'C -2\nD 3\nE 0\n[12]\nno shifts let all of these meet:\nC to D at H\nC to E at H\n'
example 5 'time ran out\n[0, 6, -6, 12, -12, 18, -18, 24, -24]\na clash of 6 transfers\n'

# That example's way of fitting gets control back within a second of its deadline, in a built program.
sed -e '/^fn main/,$d' -e 's/Line, Plan }/Line, Plan, Transfer }/' src/main.stet > ../edited
cat ../edited - > src/main.stet <<'STET'
fn main() {
  slow = hub(lines: 14, walk: 5)
  start = Clock.monotonic()
  said = try_to_fit(slow)
  Console.print("{said} {Clock.monotonic() - start < 3s} {slow == hub(lines: 14, walk: 5)}")
  Console.print(try_to_fit(hub(lines: 9, walk: 6)))

  var plan = Plan.new(cycle: 60)
  for (name, first_departure, origin, to) in [
    ("C", 0, "X", "H"),
    ("D", 9, "H", "Y"),
    ("E", 12, "H", "Y"),
    ("P", 0, "W", "K"),
    ("Q", 9, "K", "Z"),
  ] {
    plan.add_line(Line { name, headway: 60, first_departure, origin, legs: [Leg { to, running_time: 10 }] })
  }

  plan.set_leeway("C", 10, 10)
  plan.add_transfer_with_longest_wait(Transfer { hub: "H", from: "C", to: "E" }, 2, 5)
  plan.add_transfer_with_longest_wait(Transfer { hub: "H", from: "C", to: "D" }, 4, 15)
  plan.add_transfer_with_longest_wait(Transfer { hub: "K", from: "P", to: "Q" }, 4, 15)
  Console.print(try_to_fit(plan))
}
STET
stet build -o ../deadline > ../said 2>&1 || fail "a fit under a deadline should build"
timeout 30 ../deadline > ../printed 2> ../said || fail "a fit under a deadline should run"
printf 'time ran out true true\n[0, 6, -6, 12, -12, 18, -18, 24, -24]\na clash of 2 transfers\n' \
  | diff - ../printed > ../said || fail "a fit should stop at its deadline, and only then"

main_with "plan.allow_short_transfer(change)"
no_limit
accepted "the marked call with no limits"
for line in "$ban" "$keep"; do
  limit "$line"
  refused "the marked call under '$line'" "over-limits: .*Plan.allow_short_transfer"
done

# Those lines can name any function. This one only catches a function that has `weakens`.
limit "nobody may use other opt-outs"
refused "the marked call under a ban on opt-outs" "over-limits: .*Plan.allow_short_transfer"

cat > src/exceptions.stet <<'STET'
import transit/clockface { Plan, Transfer }

pub fn allow(edit plan: Plan, change: Transfer) { plan.allow_short_transfer(change) }
STET
main_with "exceptions.allow(edit plan, change)" "import ./exceptions"
limit "$keep"
accepted "the marked call from the module that may make it"
limit "$ban"
refused "the marked call from another module under '$ban'" "over-limits: .*Plan.allow_short_transfer"

# A `uses` list only has to name a function that's `restricted`.
no_limit
sed 's/) {/) uses nothing {/' src/exceptions.stet > ../edited
mv ../edited src/exceptions.stet
refused "the marked call under 'uses nothing'" "missing-uses: .*Plan.allow_short_transfer"
rm src/exceptions.stet

for statement in \
  "plan.allowed_short.add(change)" \
  "plan.minimum_walks[change] = 0" \
  "plan.longest_waits[change] = 90" \
  "plan.leeways.clear()" \
  "plan = Plan { ..plan, minimum_walks: Map() }" \
  "var timetable = plan.build(); timetable.cycle = 45" \
  "var timetable = plan.build(); timetable.lines.clear()" \
  "var timetable = plan.build(); timetable.transfers.clear()" \
  "var fit = plan.fit(); fit.shifts.clear()" \
  "_ = Timetable { cycle: plan.cycle, lines: Map(), transfers: Map() }"
do
  main_with "$statement"
  refused "'$statement'" "private-field"
done

# Only `add_line` refuses a headway, so a line's times mustn't be on offer without it.
cat > src/main.stet <<'STET'
import transit/clockface { Leg, Line }

fn main() {
  legs = [Leg { to: "Olten", running_time: 12 }]
  line = Line { name: "IC", headway: 45, first_departure: 0, origin: "Aarau", legs }
  Console.print("{line.times(cycle: 60).departures_from("Aarau")}")
}
STET
refused "asking a line for its times" "not-public: .*line.times"

# This was written before longest waits. A new case of Refusal would break it, and so would a new
# failure of `add_transfer`, or a field of Waits with no default.
cat > src/main.stet <<'STET'
import transit/clockface { CantMeet, Plan, Refusal, Transfer, Waits }

const change = Transfer { hub: "Olten", from: "IC", to: "S3" }

fn list_change(edit plan: Plan) fails Refusal { plan.add_transfer(change, 4) }

fn subject(refusal: Refusal) -> Str {
  match refusal {
    :cycle_not_positive(_) => "cycle"
    :headway_does_not_divide(..) | :negative_time(_) | :no_legs(_) | :duplicate_line(_) => "line"
    :unknown_line(_) | :no_arrival(..) | :no_departure(..) => "hub"
    :negative_walk(_) | :duplicate_transfer(_) | :unlisted_transfer(_) => "transfer"
  }
}

fn main() {
  var plan = Plan.new(cycle: 60)
  list_change(edit plan) catch refusal { Console.print(subject(refusal)) }
  minimum_walk: Int = plan.minimum_walks.get(change) else 4
  waits = Waits { minimum_walk, connections: [] }
  CantMeet { pairs } = CantMeet { pairs: Map.of_pairs([(change, waits)]) }
  Console.print("{pairs[change].is_short()}")
}
STET
accepted "a program from before longest waits"

cat > src/main.stet <<'STET'
must terminate

import transit/clockface { Leg, Line, Plan, Transfer }

fn main() {
  var plan = Plan.new(cycle: 60)
  to_hub = [Leg { to: "H", running_time: 10 }]
  from_hub = [Leg { to: "Y", running_time: 10 }]
  plan.add_line(Line { name: "C", headway: 60, first_departure: 0, origin: "X", legs: to_hub })
  plan.add_line(Line { name: "D", headway: 60, first_departure: 9, origin: "H", legs: from_hub })
  plan.set_leeway("C", earlier: 10, later: 10)
  plan.set_leeway("D", earlier: 10, later: 10)
  plan.add_transfer_with_longest_wait(Transfer { hub: "H", from: "C", to: "D" }, 4, 15)
  Console.print("{plan.fit().shifts["D"]}")
}
STET
stet release > ../said 2>&1 || fail "a program that must terminate should be released"
out/main > ../said 2>&1 && [ "$(cat ../said)" = 5 ] || fail "that release should print 5"
