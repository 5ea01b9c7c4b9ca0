# README.md warns that a program that says `must not panic` isn't released if it builds or fits. If
# this fails because one is, take the warning out.

# release_with STATEMENT
release_with() {
  cat > src/main.stet <<STET
must not panic

import transit/clockface { Plan }

fn main() {
  plan = Plan.new(cycle: 60)
  $1
}
STET
  stet release > ../said 2>&1
}

release_with "_ = plan.cycle" || fail "a program that only makes a plan should be released"
for call in build fit; do
  if release_with "_ = plan.$call()"; then fail "a program that calls $call was released"; fi
  grep -q 'unproved: .*must not panic' ../said || fail "$call was refused for another reason"
done
