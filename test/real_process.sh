#!/bin/sh
# Checks the output and exit codes of the built program, with real files and streams.
. "$(dirname "$0")/helpers.sh"

printf '/a -> /b\n/b serve\n' > rules
run 0 trace rules /a
expect_text out 'served by line 2'

run 2 trace missing /a
expect_text err 'no such file or folder'

run 0 --help
expect_text out usage
