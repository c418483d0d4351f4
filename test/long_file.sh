#!/bin/sh
# Runs the built program on a file of 40 MB, whose last line is the one that matters.
set -eu

start() {
  printf 'class: A\nchild: Sam | A\nadult: Rick\nweekly: Sam | Tue | Rick\n'
  awk 'BEGIN { for (n = 0; n < 1000000; n++) print "# A comment that makes this file longer" }'
}

{ start; printf 'never: Sam | Rick'; } > school.txt
"$PROGRAM" school.txt 2027-01-12 > sheets 2> warnings
grep -q 'NEVER WITH  *Rick' sheets || { echo "the prohibition is missing"; exit 1; }
! grep 'May go with' sheets || { echo "a prohibited adult is allowed"; exit 1; }

for last in 'nevr: Sam | Rick' '# Court order never: Sam | Rick'; do
  { start; printf '%s' "$last"; } > school.txt
  code=0
  "$PROGRAM" school.txt 2027-01-12 > sheets 2> errors || code=$?
  [ "$code" = 1 ] || { echo "expected exit code 1, but got $code"; exit 1; }
  [ ! -s sheets ] || { echo "sheets were printed despite the mistake"; exit 1; }
  grep -q '^school.txt:1000005: ' errors || { echo "the last line wasn't pointed to"; exit 1; }
done
