#!/bin/sh
# Runs the built program on 20,000 children, who are in families of two and all in one more family.
set -eu
. "$(dirname "$0")/checks.sh"

# Every tenth family has an exception. One parent is prohibited for just one of two children.
awk 'BEGIN {
  for (room = 0; room < 800; room++) print "class: Room " room
  for (n = 0; n < 20000; n++) print "child: Child " n " | Room " n % 800
  printf "family: Everyone | Child 0"
  for (n = 1; n < 20000; n++) printf ", Child %d", n
  print "\nadult: Stranger\nadult: Sitter\nnever: Everyone | Stranger"
  for (n = 0; n < 10000; n++) {
    print "family: Family " n " | Child " 2 * n ", Child " 2 * n + 1
    print "adult: Parent " n " | mother, 555-0100"
    print "weekly: Family " n " | Mon to Fri | Parent " n ", Stranger"
    if (n % 10 == 0) print "only: Family " n " | 2027-01-11 to 2027-01-15 | Sitter"
  }
  print "never: Child 19999 | Parent 9999"
}' > school.txt

"$PROGRAM" school.txt 2027-01-12 > sheets 2> warnings
expect_count 20000 '^Child ' sheets
expect_count 17999 'May go with  *Parent' sheets
expect_count 2000 'May go with  *Sitter' sheets
expect_count 0 'May go with  *Stranger' sheets
expect_count 20000 'NEVER WITH  *Stranger' sheets
expect_count 2 'warning' warnings
expect_count 1 'Parent 9999 may take Child 19998 today, but is prohibited for Child 19999$' warnings

# Everyone gets the sitter added, whom some have already, and a prohibited adult, whom none may have.
{ cat school.txt; echo 'also: Everyone | 2027-01-12 | Stranger, Sitter'; } > added.txt
"$PROGRAM" added.txt 2027-01-12 > sheets 2> warnings
expect_count 17999 'May go with  *Parent' sheets
expect_count 2000 'May go with  *Sitter' sheets
expect_count 18000 'Also today  *Sitter' sheets
expect_count 0 'Also today  *Stranger' sheets
expect_count 0 'nobody may take' warnings

# An exception for everyone clashes for each child whose other family has one.
echo 'only: Everyone | 2027-01-15 | nobody' >> school.txt
expect_refusal school.txt
expect_count 2000 '^school.txt:51806: line .* is also a family exception for "Child ' errors
