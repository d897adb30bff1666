#!/bin/sh
# Checks that the built program, $PROGRAM, takes seconds on a site whose special cases cross.
set -eu

# Runs a command within $seconds of processor time, saves its output in `out`, and checks its exit
# code.
seconds=10
run() {
  expected_code=$1
  shift
  code=0
  (ulimit -t "$seconds"; exec "$PROGRAM" "$@") > out || code=$?
  if [ "$code" != "$expected_code" ]; then
    echo "$*: ran out of time or failed, with exit code $code"
    exit 1
  fi
}

expect_same() {
  [ "$1" = "$2" ] || { echo "expected '$2', but got '$1'"; exit 1; }
}

# Stories have moved, others were renamed for any date, and renamed sections lead to both.
awk 'BEGIN { p = "{y}/{m}/{d}"
  for (i = 0; i < 2500; i++) {
    d = sprintf("%d/%02d/%02d", 2000 + i % 23, 1 + i % 11, 1 + i % 28)
    printf "/sec-%d/%s/piece-%d -> /news/%s/piece-%d-new\n", i % 29, d, i, d, i
  }
  for (i = 0; i < 2400; i++) printf "/{s}/%s/story-%d -> /{s}/%s/title-%d\n", p, i, p, i
  for (i = 0; i < 100; i++) printf "/old-%d/%s/{slug} -> /sec-%d/%s/{slug}\n", i, p, i % 29, p
  printf "/{s}/%s/{slug} serve\n", p
}' > mixed.rules

sed 1d mixed.rules > edited
run 1 compare mixed.rules edited
expect_same "$(tail -n 1 out)" 'compared: 5 diverted'
run 0 compare mixed.rules mixed.rules
expect_same "$(cat out)" 'compared: no changes'

# The sums are of what the program printed before it was made faster.
run 1 check mixed.rules
expect_same "$(tail -n 1 out)" '5,001 rules checked: 2,500 long chains'
expect_same "$(cksum < out)" '960719115 2859673'
run 0 shorten mixed.rules
expect_same "$(cksum < out)" '1661477150 769604'
run 0 shortcuts mixed.rules
expect_same "$(cksum < out)" '4001778023 562630'

# It doesn't matter much which kind of rule is edited, though there may be far more to report.
seconds=20
expect_edit() {
  sed "$1" mixed.rules > edited
  run 1 compare mixed.rules edited
  expect_same "$(tail -n 1 out)" "compared: $2"
}

expect_edit 3001,3002d '202 diverted'
expect_edit 4951d '2,401 diverted'
expect_edit '$s/{y}/{y: year}/' '1 lost'

# Nor does the order of the redirects. Each stride deals them out in another way.
for stride in 4999 1237 2503; do
  awk -v stride="$stride" '{ line[NR - 1] = $0 }
    END { for (i = 0; i < 5000; i++) print line[i * stride % 5000]; print line[5000] }' mixed.rules > dealt
  run 1 check dealt
  tail -n 1 out | grep -qx '5,001 rules checked: [0-9,]* long chains'
  sed 1d dealt > edited
  run 1 compare dealt edited
  expect_same "$(tail -n 1 out)" 'compared: 5 diverted'
done

# If the renames only take years, each has to be cut out of each piece, but that mustn't take minutes.
seconds=40
sed '/story/s/{y}/{y: year}/' mixed.rules > years
sed 1d years > edited
run 1 compare years edited
expect_same "$(tail -n 1 out)" 'compared: 5 diverted'
