# Helpers for the checks in test/importer/. Each runs in a program that has added the package, whose
# own folder is $package. The last command's output is kept in ../said.

readme=$package/README.md
: > ../said

fail() {
  echo "FAILED: $1"
  cat ../said
  exit 1
}

# accepted WHAT
accepted() { stet check > ../said 2>&1 || fail "$1 should be accepted"; }

# refused WHAT PATTERN. The pattern keeps some other error from passing for the right one.
refused() {
  if stet check > ../said 2>&1; then fail "$1 should be refused"; fi
  grep -q "$2" ../said || fail "$1 was refused for another reason"
}

limit() { { cat ../no-limits; printf '\nlimits src/main.stet\n  %s\n' "$1"; } > package.stet; }

no_limit() { cp ../no-limits package.stet; }

# Writes a main that runs one statement on a plan. A second argument is one more import.
main_with() {
  cat > src/main.stet <<STET
import transit/clockface { Plan, Timetable, Transfer }
${2:-}

const change = Transfer { hub: "Olten", from: "IC", to: "S3" }

fn main() {
  var plan = Plan.new(cycle: 60)
  $1
}
STET
}

# Sets $ban and $keep. They come from README.md itself, so that it can't drift from what works.
read_limits() {
  ban=$(grep '^    nobody may use ' "$readme" | cut -c 5-)
  keep=$(grep '^    only src/exceptions may use ' "$readme" | cut -c 5-)
  [ -n "$ban" ] && [ -n "$keep" ] || fail "README.md should have both lines for limits"
}

# Writes each of README.md's `stet` blocks to ../examples/LINE.stet, and the `text` block after it,
# which is what it prints, to ../examples/LINE.txt. LINE is where the example starts.
read_examples() {
  mkdir ../examples
  awk '
    /^```stet$/ { example = "../examples/" NR; file = example ".stet"; next }
    /^```text$/ { file = example ".txt"; next }
    /^```/ { file = ""; next }
    file != "" { print > file }
  ' "$readme"
}
