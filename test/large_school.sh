#!/bin/sh
# Runs the built program on a school of 20,000 children, far larger than any real one.
set -eu
. "$(dirname "$0")/checks.sh"

# Every tenth child has an exception that names only a prohibited adult.
awk 'BEGIN {
  for (room = 0; room < 800; room++) print "class: Room " room
  for (n = 0; n < 20000; n++) {
    print "child: Child " n " | Room " n % 800
    print "adult: Parent " n " | mother, 555-0100"
    print "adult: Stranger " n
    print "weekly: Child " n " | Mon to Fri | Parent " n ", Stranger " n
    print "never: Child " n " | Stranger " n
    if (n % 10 == 0) print "only: Child " n " | 2027-01-11 to 2027-01-15 | Stranger " n
  }
}' > school.txt

"$PROGRAM" school.txt 2027-01-12 > sheets 2> warnings
expect_count 800 'Page 1 of' sheets
expect_count 20000 '^Child ' sheets
expect_count 18000 'May go with  *Parent' sheets
expect_count 0 'May go with  *Stranger' sheets
expect_count 20000 'NEVER WITH  *Stranger' sheets
expect_count 2000 'WARNING' sheets
expect_count 2000 'warning: nobody may take' warnings

# One slip on the last line stops every sheet.
echo 'never: Child 7 | Strangr 7' >> school.txt
expect_refusal school.txt
expect_count 1 '^school.txt:102801: there.s no adult called "Strangr 7"' errors

# So does a namesake of a prohibited adult, who's found among all the others.
sed '$d' school.txt > namesake.txt
printf 'adult: Aunt | or Stranger 7\nonly: Child 7 | 2026-09-07 | Aunt\n' >> namesake.txt
expect_refusal namesake.txt
expect_count 1 '^namesake.txt:' errors
expect_count 1 '^namesake.txt:102802: .*"Aunt" could be taken for "Stranger 7"' errors
