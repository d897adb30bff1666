#!/bin/sh
# Checks that the built program, $PROGRAM, takes seconds and not minutes on a large site.
set -eu

# Checks the file `rules` within a minute of processor time, and compares the report's last line.
expect_summary() {
  code=0
  (ulimit -t 60; exec "$PROGRAM" check rules) > report || code=$?
  if [ "$code" -gt 1 ]; then
    echo "$1: check ran out of time or failed, with exit code $code"
    exit 1
  fi

  if [ "$(tail -n 1 report)" != "$2" ]; then
    echo "$1: expected '$2', but got '$(tail -n 1 report)'"
    exit 1
  fi
}

awk 'BEGIN {
  for (i = 0; i < 500; i++) printf "/old-%d/{slug} -> /news/{slug}\n", i
  for (i = 0; i < 4000; i++) printf "/news/story-%d -> /news/title-%d\n", i, i
  print "/news/{slug} serve"
}' > rules
expect_summary 'old sections that lead to renamed stories' '4,501 rules checked: 500 long chains'
