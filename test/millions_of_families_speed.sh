#!/bin/sh
# Checks that a rule with millions of families takes seconds, and that they're all counted.
. "$(dirname "$0")/helpers.sh"
seconds=10

site padded > padded.rules

# The sums are of what the program printed when it kept every family.
run 1 check padded.rules
expect_sum '3398209696 7040754'
expect_line '  and 8,204,096 more families'
run 0 shorten padded.rules
expect_sum '3818051405 4965765'
run 0 shortcuts padded.rules
expect_sum '3974144263 4923408'
