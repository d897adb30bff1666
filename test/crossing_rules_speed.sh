#!/bin/sh
# Checks that a site whose special cases cross takes seconds, however it's ordered or edited.
. "$(dirname "$0")/helpers.sh"
seconds=10

site mixed > mixed.rules
sed 1d mixed.rules > edited
run 1 compare mixed.rules edited
expect_last_line 'compared: 5 diverted'
run 0 compare mixed.rules mixed.rules
expect_same "$(cat out)" 'compared: no changes'

# The sums are of what the program printed before it was made faster.
run 1 check mixed.rules
expect_last_line '5,001 rules checked: 2,500 long chains'
expect_sum '960719115 2859673'
run 0 shorten mixed.rules
expect_sum '1661477150 769604'
run 0 shortcuts mixed.rules
expect_sum '4001778023 562630'

# It doesn't matter much which kind of rule is edited, though there may be far more to report.
seconds=20
expect_edit() {
  sed "$1" mixed.rules > edited
  run 1 compare mixed.rules edited
  expect_last_line "compared: $2"
}

expect_edit 3001,3002d '202 diverted'
expect_edit 4951d '2,401 diverted'
expect_edit '$s/{y}/{y: year}/' '1 lost'

# Nor does the order of the redirects. Each stride deals them out in another way.
for stride in 4999 1237 2503; do
  awk -v stride="$stride" '{ line[NR - 1] = $0 }
    END { for (i = 0; i < 5000; i++) print line[i * stride % 5000]; print line[5000] }' mixed.rules > dealt
  run 1 check dealt
  expect_last_line_like '5,001 rules checked: [0-9,]* long chains'
  sed 1d dealt > edited
  run 1 compare dealt edited
  expect_last_line 'compared: 5 diverted'
done

# If the renames only take years, each has to be cut out of each piece, but that mustn't take minutes.
seconds=40
sed '/story/s/{y}/{y: year}/' mixed.rules > years
sed 1d years > edited
run 1 compare years edited
expect_last_line 'compared: 5 diverted'
