# A program that says `must terminate` can fit, and still be released.

# `stet add` reports on all of the package's code, whatever a program calls. An importer can't count
# on our claims to show that a loop or a recursion ends, so each has to end plainly, without them.
cp ../add-said ../said
if grep -q 'may not terminate' ../said; then fail "everything in the package should plainly end"; fi

cat > src/main.stet <<'STET'
must terminate

import transit/clockface { Leg, Line, Plan, Transfer }

fn main() {
  var plan = Plan.new(cycle: 60)
  to_hub = [Leg { to: "H", running_time: 10 }]
  from_hub = [Leg { to: "Y", running_time: 10 }]
  plan.add_line(Line { name: "C", headway: 60, first_departure: 0, origin: "X", legs: to_hub })
  plan.add_line(Line { name: "D", headway: 60, first_departure: 9, origin: "H", legs: from_hub })
  plan.set_leeway("C", earlier: 10, later: 10)
  plan.set_leeway("D", earlier: 10, later: 10)
  plan.add_transfer_with_longest_wait(Transfer { hub: "H", from: "C", to: "D" }, 4, 15)
  Console.print("{plan.fit().shifts["D"]}")
}
STET
stet release > ../said 2>&1 || fail "a program that must terminate should be released"
out/main > ../said 2>&1 && [ "$(cat ../said)" = 5 ] || fail "that release should print 5"
