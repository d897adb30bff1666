#!/bin/sh
# Checks that the built program, $PROGRAM, copes with a rule that has millions of families.
set -eu

# An address may need any mix of these redirects.
awk 'BEGIN { p = "{y}/{m}/{d}"
  for (i = 0; i < 2000; i++) printf "/{s}/%s/story-%d -> /{s}/%s/title-%d\n", p, i, p, i
  for (i = 0; i < 40; i++) printf "/old-%d/%s/{slug} -> /sec-%d/%s/{slug}\n", i, p, i, p
  for (i = 1; i <= 9; i++) printf "/{s}/{y}/%d/{d}/{slug} -> /{s}/{y}/0%d/{d}/{slug}\n", i, i
  for (i = 1; i <= 9; i++) printf "/{s}/{y}/{m}/%d/{slug} -> /{s}/{y}/{m}/0%d/{slug}\n", i, i
  printf "/{s}/%s/{slug}/ -> /{s}/%s/{slug}\n/{s}/%s/{slug} serve\n", p, p, p
}' > padded.rules

# Runs a command within 10 seconds of processor time, and checks its exit code and its output's sum.
expect_run() {
  code=0
  (ulimit -t 10; exec "$PROGRAM" "$1" padded.rules) > out || code=$?
  if [ "$code" != "$2" ] || [ "$(cksum < out)" != "$3" ]; then
    echo "$1: expected $2 and '$3', but got $code and '$(cksum < out)'"
    exit 1
  fi
}

# The sums are of what the program printed when it kept every family.
expect_run check 1 '3398209696 7040754'
grep -qxF '  and 8,204,096 more families' out
expect_run shorten 0 '3818051405 4965765'
expect_run shortcuts 0 '3974144263 4923408'
