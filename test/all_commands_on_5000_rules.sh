#!/bin/sh
# Checks that each command gives the right answer on a file of 5,000 rules.
. "$(dirname "$0")/helpers.sh"

# Thousands of stories were renamed, and three redesigns lead to them. One loop, one dead end and
# one unreachable rule hide at the end.
site renamed-stories 2500 > rules
awk 'BEGIN {
  for (i = 1; i <= 2493; i++) printf "/article/%d -> /v1/%d/story-%d\n", i, 2000 + i % 20, i
}' >> rules
cat >> rules <<'END'
/v1/{when: 2000..2019}/{slug} -> /v2/{when}/{slug}
/v2/{when: 2000..2019}/{slug} -> /v3/{slug}/{when}
/v3/{slug}/{when: year} -> /news/{when}/{slug}
/news/{when: 2000..2099}/{slug} serve
/news/2004/hidden serve
/feed -> /feed/
/feed/ -> /feed
END

run 1 check rules
expect_last_line '5,000 rules checked: 2,496 long chains, 1 dead end, 1 unreachable rule, 1 loop'

run 0 trace rules '/article/{id}'
expect_same "$(grep -c 'served by line 4997$' out)" 2493

# With every shortcut in place, no chain is long, and the other problems are still there.
run 0 shorten rules --families 10000
expect_line '/article/7 -> /news/2007/title-7'
mv out shortened
run 1 check shortened
expect_last_line_like '.* rules checked: 1 dead end, 1 unreachable rule, 1 loop'

# With the CDN's file in front, no chain is long either, and 2,495 of the site's lines are left idle.
run 0 shortcuts rules --families 10000
expect_line '/article/7 -> /news/2007/title-7  # line 2507'
mv out cdn
cat cdn rules | run 1 check -
expect_last_line_like '.* rules checked: 2,496 unreachable rules, 1 dead end, 1 loop'

# One shortcut has to be cut around thousands of stories that are still served.
site dated-stories 4997 > dated
cat >> dated <<'END'
/{s}/{y}/{m}/{slug} -> /mid/{slug}
/mid/{slug} -> /news/{slug}
/news/{slug} serve
END

seconds=60
run 0 shortcuts dated
cat out dated > both

seconds=
run 0 compare dated both
expect_same "$(cat out)" 'compared: no changes'
run 1 check both
expect_last_line_like '.* rules checked: 1 unreachable rule'
