#!/bin/sh
# Runs the built program on a file of 40 MB, whose last line is the one that matters.
set -eu
. "$(dirname "$0")/checks.sh"

start() {
  printf 'class: A\nchild: Sam | A\nadult: Rick\nweekly: Sam | Tue | Rick\n'
  awk 'BEGIN { for (n = 0; n < 1000000; n++) print "# A comment that makes this file longer" }'
}

{ start; printf 'never: Sam | Rick'; } > school.txt
"$PROGRAM" school.txt 2027-01-12 > sheets 2> warnings
expect_count 1 'NEVER WITH  *Rick' sheets
expect_count 0 'May go with' sheets

for last in 'nevr: Sam | Rick' '# Court order never: Sam | Rick'; do
  { start; printf '%s' "$last"; } > school.txt
  expect_refusal school.txt
  expect_count 1 '^school.txt:1000005: ' errors
done
