#!/bin/sh
# Checks that the built program, $PROGRAM, takes seconds and not minutes on a large site.
set -eu

# Checks the file `rules` within a minute of processor time, and compares the report's last line.
expect_summary() {
  code=0
  (ulimit -t 60; exec "$PROGRAM" check rules) > report || code=$?
  if [ "$code" -gt 1 ]; then
    echo "$1: check ran out of time or failed, with exit code $code"
    exit 1
  fi

  if [ "$(tail -n 1 report)" != "$2" ]; then
    echo "$1: expected '$2', but got '$(tail -n 1 report)'"
    exit 1
  fi
}

awk 'BEGIN {
  for (i = 0; i < 500; i++) printf "/old-%d/{slug} -> /news/{slug}\n", i
  for (i = 0; i < 4000; i++) printf "/news/story-%d -> /news/title-%d\n", i, i
  print "/news/{slug} serve"
}' > rules
expect_summary 'old sections that lead to renamed stories' '4,501 rules checked: 500 long chains'

# The other ways in which a site grows each get a file too.
awk 'BEGIN {
  for (i = 0; i < 100000; i++) printf "/article/%d -> /news/title-%d\n", i, i
  print "/news/{slug} serve"
}' > rules
expect_summary 'a rule for each story' '100,001 rules checked: no problems'

awk 'BEGIN {
  printf "set retired = 100000"
  for (i = 1; i < 50000; i++) printf " | %d", 100000 + 2 * (i * 7919 % 50000)
  print "\n/gone serve\n/article/{id: retired} -> /gone\n/article/{id} serve"
  for (i = 0; i < 20; i++) printf "/old-%d/{id} -> /article/{id}\n", i
}' > rules
expect_summary 'a set of scattered ids' '23 rules checked: 20 long chains'

awk 'BEGIN {
  for (i = 0; i < 3000; i++) printf "/{section}/story-%d serve\n", i
  for (i = 0; i < 1000; i++) printf "/section-%d/{slug} serve\n", i
  for (i = 0; i < 50; i++) printf "/old-%d/{section}/{slug} -> /{section}/{slug}\n", i
}' > rules
expect_summary 'stories and sections that cross' '4,050 rules checked: 50 dead ends'

awk 'BEGIN {
  for (i = 0; i < 1000; i++) {
    date = sprintf("%d/%02d/%02d", 2000 + i % 23, 1 + i % 11, 1 + i % 28)
    printf "/section-%d/%s/story-%d -> /news/%s/title-%d\n", i % 29, date, i, date, i
  }
  for (i = 0; i < 500; i++) printf "/{s}/{y}/{m}/{d}/live-%d -> /{s}/{y}/{m}/{d}/blog-%d\n", i, i
  print "/{s}/{y}/{m}/{d}/{slug} serve"
  for (i = 0; i < 2; i++) printf "/old-%d/{s}/{y}/{m}/{d}/{slug} -> /{s}/{y}/{m}/{d}/{slug}\n", i
}' > rules
expect_summary 'dated stories above renames for any date' '1,503 rules checked: 2 long chains'

# Each old section has 4,000 long chains to rank, all too wide for 64 bits. The last is the widest.
awk 'BEGIN {
  path = "{s}/{y}/{m}/{d}"
  for (i = 0; i < 100; i++) printf "/old-%d/%s/{id} -> /mid/%s/{id}\n", i, path, path
  for (i = 1; i <= 4000; i++) {
    printf "/mid/%s/{id: %d..%d} -> /news/%s/{id}\n", path, 5000 * i, 5000 * i + i, path
  }
  printf "/news/%s/{id} serve\n", path
}' > rules
expect_summary 'ranges of every width' '4,101 rules checked: 100 long chains, 100 dead ends'
test "$(sed -n 2p report)" = '  family:   /old-0/{s}/{y}/{m}/{d}/{id: 20000000..20004000}'
