#!/bin/sh
# Checks what only an importer can see. It adds the package to a new program, and runs each check in
# test/importer/ in its own copy of that, with the helpers in test/support/importer.sh. They aren't
# scripts of their own, since each would have to add the package, which may take a minute.
#
# To run just some of them, give their names, as in `test/importer.sh private_fields`.
set -eu

package=$PWD
work=$(mktemp -d)
trap 'rm -rf "$work"' EXIT

mkdir -p "$work/added/program/src"
cd "$work/added/program"
head -n 1 "$package/package.stet" > package.stet
stet add "$package" transit/clockface > ../add-said 2>&1 || { cat ../add-said; exit 1; }
cp package.stet ../no-limits

[ $# -gt 0 ] || set -- "$package"/test/importer/*.sh
status=0
for check in "$@"; do
  name=$(basename "$check" .sh)
  cp -R "$work/added" "$work/$name"
  cd "$work/$name/program"
  if ! package=$package sh -euc '. "$1"; . "$2"' sh \
    "$package/test/support/importer.sh" "$package/test/importer/$name.sh"
  then
    echo "FAILED: test/importer/$name.sh"
    status=1
  fi
done

exit $status
