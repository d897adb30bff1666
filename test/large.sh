#!/bin/sh
# Runs each command of the built program, $PROGRAM, on a file of 5,000 rules.
set -eu

# Thousands of stories were renamed, and three redesigns lead to them. One loop, one dead end and
# one unreachable rule hide at the end.
awk 'BEGIN {
  for (i = 1; i <= 2500; i++) printf "/news/%d/story-%d -> /news/%d/title-%d\n", 2000 + i % 20, i, 2000 + i % 20, i
  for (i = 1; i <= 2493; i++) printf "/article/%d -> /v1/%d/story-%d\n", i, 2000 + i % 20, i
}' > rules
cat >> rules <<'END'
/v1/{when: 2000..2019}/{slug} -> /v2/{when}/{slug}
/v2/{when: 2000..2019}/{slug} -> /v3/{slug}/{when}
/v3/{slug}/{when: year} -> /news/{when}/{slug}
/news/{when: 2000..2099}/{slug} serve
/news/2004/hidden serve
/feed -> /feed/
/feed/ -> /feed
END

code=0
"$PROGRAM" check rules > report || code=$?
test "$code" = 1
test "$(tail -n 1 report)" = '5,000 rules checked: 2,496 long chains, 1 dead end, 1 unreachable rule, 1 loop'

"$PROGRAM" trace rules '/article/{id}' > traced
test "$(grep -c 'served by line 4997$' traced)" = 2493

# With every shortcut in place, no chain is long, and the other problems are still there.
"$PROGRAM" shorten rules --families 10000 > shortened
grep -qxF '/article/7 -> /news/2007/title-7' shortened
code=0
"$PROGRAM" check shortened > report || code=$?
test "$code" = 1
tail -n 1 report | grep -q ' rules checked: 1 dead end, 1 unreachable rule, 1 loop$'

# With the CDN's file in front, no chain is long either, and 2,495 of the site's lines are left idle.
"$PROGRAM" shortcuts rules --families 10000 > cdn
grep -qxF '/article/7 -> /news/2007/title-7  # line 2507' cdn
code=0
cat cdn rules | "$PROGRAM" check - > report || code=$?
test "$code" = 1
tail -n 1 report | grep -q ' rules checked: 2,496 unreachable rules, 1 dead end, 1 loop$'

# One shortcut has to be cut around thousands of stories that are still served.
awk 'BEGIN {
  for (i = 0; i < 4997; i++) printf "/section-%d/%d/%02d/story-%d serve\n", i % 29, 2000 + i % 23, 1 + i % 11, i
  print "/{s}/{y}/{m}/{slug} -> /mid/{slug}\n/mid/{slug} -> /news/{slug}\n/news/{slug} serve"
}' > dated
(ulimit -t 60; exec "$PROGRAM" shortcuts dated) > cdn
cat cdn dated > both
test "$("$PROGRAM" compare dated both)" = 'compared: no changes'
"$PROGRAM" check both | tail -n 1 | grep -q ' rules checked: 1 unreachable rule$'
