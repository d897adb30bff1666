#!/bin/sh
# Checks that each command in README.md's console blocks prints just what's shown below it.
. "$(dirname "$0")/helpers.sh"

mkdir out
ln -s "$PROGRAM" out/redirects
cp -R "$scripts/../examples" .

awk '/^```/ { is_shown = ($0 == "```console"); next } is_shown' "$scripts/../README.md" > shown
test -s shown
sed -n 's/^\$ //p' shown | while IFS= read -r command; do
  printf '$ %s\n' "$command"
  sh -c "$command" < /dev/null 2>&1 || true  # A report that finds something exits with 1.
done > printed

diff shown printed
