#!/bin/sh
# Checks that `compare` takes seconds and not minutes on two large files.
. "$(dirname "$0")/helpers.sh"
seconds=60

# Thousands of stories were renamed, and older links lead to them.
site renamed-stories 2500 > renamed
awk 'BEGIN {
  for (i = 1; i <= 2498; i++) printf "/article/%d -> /v1/story-%d/%d\n", i, i, 2000 + i % 20
  print "/v1/{slug}/{when: year} -> /news/{when}/{slug}"
  print "/news/{when: year}/{slug} serve"
}' >> renamed
run 0 compare renamed renamed
expect_last_line 'compared: no changes'

sed '/^\/v1/d' renamed > broken
run 1 compare renamed broken
expect_last_line 'compared: 2,499 lost'
run 0 compare broken renamed
expect_last_line 'compared: 2,499 gained'

sed 's|^\(.*\) serve$|\1 -> /{when}/story/{slug}/\n/{when: year}/story/{slug}/ serve|' renamed > redesigned
run 0 compare renamed redesigned
expect_last_line 'compared: 1 moved, 1 gained'
expect_line '  family:   /news/{when: year}/{slug}  (unless taken by old lines 1, 2, 3, 4, 5, ...2,495 more)'
expect_line '  also reached from old lines 1, 2, 3, 4, 5, ...4,994 more'

# Each dated story has a rule, and all else goes to the front page. Then every story moves.
site dated-stories 5000 > dated
printf '/{s}/{y}/{m}/{slug} -> /\n/ serve\n' >> dated
sed 's|^\(/section.*/\(.*\)\) serve$|\1 -> /\2\n/\2 serve|' dated > undated
run 0 compare dated undated
expect_last_line 'compared: 5,000 moved, 5,000 gained'

site sections > sections
sed '/story-7 /d' sections > forgotten
run 1 compare sections forgotten
expect_last_line 'compared: 501 diverted'
