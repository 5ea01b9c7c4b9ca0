# Read by the scripts that time a program. They can't use `stet run`, since it doesn't optimize.

work=$(mktemp -d)
trap 'rm -rf "$work"' EXIT
program=$work/program

# build FILE. Builds that file as $program.
build() {
  stet build "$1" -o "$program" > "$work/said" 2>&1 || { cat "$work/said"; exit 1; }
}
