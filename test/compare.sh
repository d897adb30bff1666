#!/bin/sh
# Checks that the built program, $PROGRAM, compares two large files in seconds.
set -eu

# Compares two files within a minute of processor time, and checks the exit code and the last line.
expect_comparison() {
  code=0
  (ulimit -t 60; exec "$PROGRAM" compare "$1" "$2") > report || code=$?
  if [ "$code" != "$3" ] || [ "$(tail -n 1 report)" != "compared: $4" ]; then
    echo "$1 and $2: expected $3 and '$4', but got $code and '$(tail -n 1 report)'"
    exit 1
  fi
}

# Thousands of stories were renamed, and older links lead to them.
awk 'BEGIN {
  for (i = 1; i <= 2500; i++) printf "/news/%d/story-%d -> /news/%d/title-%d\n", 2000 + i % 20, i, 2000 + i % 20, i
  for (i = 1; i <= 2498; i++) printf "/article/%d -> /v1/story-%d/%d\n", i, i, 2000 + i % 20
  print "/v1/{slug}/{when: year} -> /news/{when}/{slug}"
  print "/news/{when: year}/{slug} serve"
}' > renamed
expect_comparison renamed renamed 0 'no changes'

sed '/^\/v1/d' renamed > broken
expect_comparison renamed broken 1 '2,499 lost'
expect_comparison broken renamed 0 '2,499 gained'

sed 's|^\(.*\) serve$|\1 -> /{when}/story/{slug}/\n/{when: year}/story/{slug}/ serve|' renamed > redesigned
expect_comparison renamed redesigned 0 '1 moved, 1 gained'
grep -qxF '  family:   /news/{when: year}/{slug}  (unless taken by old lines 1, 2, 3, 4, 5, ...2,495 more)' report
grep -qxF '  also reached from old lines 1, 2, 3, 4, 5, ...4,994 more' report

# Each dated story has a rule, and all else goes to the front page. Then every story moves.
awk 'BEGIN {
  for (i = 0; i < 5000; i++) printf "/section-%d/%d/%02d/story-%d serve\n", i % 29, 2000 + i % 23, 1 + i % 11, i
  print "/{s}/{y}/{m}/{slug} -> /\n/ serve"
}' > dated
sed 's|^\(/section.*/\(.*\)\) serve$|\1 -> /\2\n/\2 serve|' dated > undated
expect_comparison dated undated 0 '5,000 moved, 5,000 gained'

awk 'BEGIN {
  for (i = 0; i < 500; i++) printf "/old-%d/{slug} -> /news/{slug}\n", i
  for (i = 0; i < 4000; i++) printf "/news/story-%d -> /news/title-%d\n", i, i
  print "/news/{slug} serve"
}' > sections
sed '/story-7 /d' sections > forgotten
expect_comparison sections forgotten 1 '501 diverted'
