# README.md's way of fitting under a deadline gets control back within a second of it, in a built
# program. This gives that example's `try_to_fit` and `hub` another main.

read_examples
example=$(grep -l '^fn try_to_fit(' ../examples/*.stet) \
  || fail "README.md should have an example that defines try_to_fit"
sed '/^fn main()/,/^}/d' "$example" > src/main.stet
limit "nobody may use other opt-outs"
cat >> src/main.stet <<'STET'
fn main() {
  slow = hub(lines: 14, walk: 5)
  start = Clock.monotonic()
  said = try_to_fit(slow)
  Console.print("{said} {Clock.monotonic() - start < 3s} {slow == hub(lines: 14, walk: 5)}")
  Console.print(try_to_fit(hub(lines: 9, walk: 6)))

  var plan = Plan.new(cycle: 60)
  for (name, first_departure, origin, to) in [
    ("C", 0, "X", "H"),
    ("D", 9, "H", "Y"),
    ("E", 12, "H", "Y"),
    ("P", 0, "W", "K"),
    ("Q", 9, "K", "Z"),
  ] {
    plan.add_line(Line { name, headway: 60, first_departure, origin, legs: [Leg { to, running_time: 10 }] })
  }

  plan.set_leeway("C", 10, 10)
  plan.add_transfer_with_longest_wait(clockface.Transfer { hub: "H", from: "C", to: "E" }, 2, 5)
  plan.add_transfer_with_longest_wait(clockface.Transfer { hub: "H", from: "C", to: "D" }, 4, 15)
  plan.add_transfer_with_longest_wait(clockface.Transfer { hub: "K", from: "P", to: "Q" }, 4, 15)
  Console.print(try_to_fit(plan))
}
STET
stet build -o ../deadline > ../said 2>&1 || fail "a fit under a deadline should build"
timeout 30 ../deadline > ../printed 2> ../said || fail "a fit under a deadline should run"
printf 'time ran out true true\n[0, 6, -6, 12, -12, 18, -18, 24, -24]\na clash of 2 transfers\n' \
  | diff - ../printed > ../said || fail "a fit should stop at its deadline, and only then"
