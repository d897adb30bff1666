#!/bin/sh
# Checks that `check` takes seconds and not minutes, in each of the ways that a site grows large.
. "$(dirname "$0")/helpers.sh"
seconds=60

site sections > sections
run 1 check sections
expect_last_line '4,501 rules checked: 500 long chains'

awk 'BEGIN {
  for (i = 0; i < 100000; i++) printf "/article/%d -> /news/title-%d\n", i, i
  print "/news/{slug} serve"
}' > rule-per-story
run 0 check rule-per-story
expect_last_line '100,001 rules checked: no problems'

awk 'BEGIN {
  printf "set retired = 100000"
  for (i = 1; i < 50000; i++) printf " | %d", 100000 + 2 * (i * 7919 % 50000)
  print "\n/gone serve\n/article/{id: retired} -> /gone\n/article/{id} serve"
  for (i = 0; i < 20; i++) printf "/old-%d/{id} -> /article/{id}\n", i
}' > scattered-ids
run 1 check scattered-ids
expect_last_line '23 rules checked: 20 long chains'

awk 'BEGIN {
  for (i = 0; i < 3000; i++) printf "/{section}/story-%d serve\n", i
  for (i = 0; i < 1000; i++) printf "/section-%d/{slug} serve\n", i
  for (i = 0; i < 50; i++) printf "/old-%d/{section}/{slug} -> /{section}/{slug}\n", i
}' > crossing-sections
run 1 check crossing-sections
expect_last_line '4,050 rules checked: 50 dead ends'

awk 'BEGIN {
  for (i = 0; i < 1000; i++) {
    date = sprintf("%d/%02d/%02d", 2000 + i % 23, 1 + i % 11, 1 + i % 28)
    printf "/section-%d/%s/story-%d -> /news/%s/title-%d\n", i % 29, date, i, date, i
  }
  for (i = 0; i < 500; i++) printf "/{s}/{y}/{m}/{d}/live-%d -> /{s}/{y}/{m}/{d}/blog-%d\n", i, i
  print "/{s}/{y}/{m}/{d}/{slug} serve"
  for (i = 0; i < 2; i++) printf "/old-%d/{s}/{y}/{m}/{d}/{slug} -> /{s}/{y}/{m}/{d}/{slug}\n", i
}' > dated-above-renames
run 1 check dated-above-renames
expect_last_line '1,503 rules checked: 2 long chains'

# Each old section has 4,000 long chains to rank, all too wide for 64 bits. The last is the widest.
awk 'BEGIN {
  path = "{s}/{y}/{m}/{d}"
  for (i = 0; i < 100; i++) printf "/old-%d/%s/{id} -> /mid/%s/{id}\n", i, path, path
  for (i = 1; i <= 4000; i++) {
    printf "/mid/%s/{id: %d..%d} -> /news/%s/{id}\n", path, 5000 * i, 5000 * i + i, path
  }
  printf "/news/%s/{id} serve\n", path
}' > ranges-of-every-width
run 1 check ranges-of-every-width
expect_last_line '4,101 rules checked: 100 long chains, 100 dead ends'
expect_same "$(sed -n 2p out)" '  family:   /old-0/{s}/{y}/{m}/{d}/{id: 20000000..20004000}'
