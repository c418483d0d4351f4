#!/bin/sh
# Runs the built program on 20,000 children whose names are all made of the same 17 words, so that
# no word is rare enough to find a name by.
set -eu
. "$(dirname "$0")/checks.sh"

# Each name has eight of the words, so none has every word of another.
awk 'BEGIN {
  print "class: A"
  for (choice = 0; count < 20000; choice++) {
    name = ""
    for (word = 0; word < 17; word++) if (int(choice / 2 ^ word) % 2) name = name " N" word
    if (split(name, words) == 8) { print "child:" name " | A"; count++ }
  }
}' > school.txt

"$PROGRAM" school.txt 2027-01-12 > sheets 2> warnings
expect_count 20000 '^N[0-9]' sheets

# A longer name and a shorter one are each found among all the others.
printf 'child: N7 N6 N5 N4 N3 N2 N1 N0 Jr | A\nchild: N15 N14 | A\n' >> school.txt
expect_refusal school.txt
expect_count 2 '^school.txt:' errors
expect_count 1 '^school.txt:20002: line 2 already has' errors
expect_count 1 '^school.txt:20003: .* N14 N15"' errors
