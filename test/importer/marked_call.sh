# The marked call is marked, and README.md's lines ban it or keep it to one module.

read_limits
main_with "plan.allow_short_transfer(change)"
no_limit
accepted "the marked call with no limits"
for line in "$ban" "$keep"; do
  limit "$line"
  refused "the marked call under '$line'" "over-limits: .*Plan.allow_short_transfer"
done

# Those lines can name any function. This one only catches a function that has `weakens`.
limit "nobody may use other opt-outs"
refused "the marked call under a ban on opt-outs" "over-limits: .*Plan.allow_short_transfer"

cat > src/exceptions.stet <<'STET'
import transit/clockface { Plan, Transfer }

pub fn allow(edit plan: Plan, change: Transfer) { plan.allow_short_transfer(change) }
STET
main_with "exceptions.allow(edit plan, change)" "import ./exceptions"
limit "$keep"
accepted "the marked call from the module that may make it"
limit "$ban"
refused "the marked call from another module under '$ban'" "over-limits: .*Plan.allow_short_transfer"

# A `uses` list only has to name a function that's `restricted`.
no_limit
sed 's/) {/) uses nothing {/' src/exceptions.stet > ../edited
mv ../edited src/exceptions.stet
refused "the marked call under 'uses nothing'" "missing-uses: .*Plan.allow_short_transfer"
