# What the scripts here share. Each starts in an empty folder, with the built program in $PROGRAM.
# This file has no #! line, or it would be run as a test.
set -eu

scripts=$(dirname "$0")

site() { sh "$scripts/sites.sh" "$@"; }

fail() {
  printf '%s\n' "$arguments: $1"
  exit 1
}

# `run CODE ARGUMENT...` runs the program, saves what it prints in the files out and err, and checks
# its exit code. Once a script has set $seconds, each run gets that much processor time.
seconds=
run() {
  expected_code=$1
  shift
  arguments=$*
  code=0
  (if [ -n "$seconds" ]; then ulimit -t "$seconds"; fi; exec "$PROGRAM" "$@") > out 2> err || code=$?
  [ "$code" = "$expected_code" ] ||
    fail "expected exit code $expected_code, but it ran out of time or gave $code: $(cat err)"
}

# The rest check what the latest run printed.
expect_same() { [ "$1" = "$2" ] || fail "expected '$2', but got '$1'"; }

expect_last_line() { expect_same "$(tail -n 1 out)" "$1"; }

expect_last_line_like() {
  tail -n 1 out | grep -qx -- "$1" || fail "expected a line like '$1', but got '$(tail -n 1 out)'"
}

expect_line() { grep -qxF -- "$1" out || fail "expected the line '$1'"; }

expect_text() { grep -qF -- "$2" "$1" || fail "expected '$2' in $1, but got: $(cat "$1")"; }

expect_sum() { expect_same "$(cksum < out)" "$1"; }
