# Each of README.md's examples prints what it's shown to, and is accepted under a ban.

read_limits
read_examples
for example in ../examples/*.stet; do
  [ -f "$example" ] || fail "README.md should have examples"
  what="the example at README.md:$(basename "$example" .stet)"
  shown=${example%.stet}.txt
  [ -f "$shown" ] || fail "$what should be followed by what it prints"
  cp "$example" src/main.stet

  # The examples make every other call, so none of those needs the marked one.
  for line in "$ban" "nobody may use other opt-outs"; do
    limit "$line"
    accepted "$what under '$line'"
  done

  stet run src/main.stet > ../printed 2> ../said || fail "$what should run"
  diff "$shown" ../printed > ../said || fail "$what should print what's shown"
done
