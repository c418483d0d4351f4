# Notes

## Open questions about the spec
None.

## Rules that must always hold
1. A prohibited adult never appears as allowed for that child, whatever else the file says.
2. An exception replaces the weekly rules on its own dates, and on no others.
3. An adult is shown as allowed just when the rules that decide that day name them, or an `also:`
   line for that day that reaches the child does, and no prohibition that reaches the child bars
   them. The child's own exception decides, or else an exception for one of the child's families,
   or else all the weekly rules that reach the child.
4. Every child is on their classroom's sheet, once. A child whom nobody may take has a warning.
5. If a line can't be understood or names someone unknown, it's pointed to and no sheets are printed.
6. The parser accepts just what GRAMMAR.md describes.
7. No sheet allows a child to go with an adult whose name and note hold every word of the name of
   someone prohibited for that child.
8. A well-formed child, family or rule line that has run onto a comment's text stops the sheets. A
   prohibition does even if the comment has only `#` signs and spaces.
9. An adult who's prohibited for a family is never shown as allowed for any child in it, whatever
   else the file says.
10. A family's lines never change who may take a child whom it doesn't list.
11. An `also:` line never takes anyone off a sheet.
12. An `also:` line changes nothing on other dates, or for a child whom it doesn't reach.
13. No file gets sheets if one child's name has every word of another child's, or one family's of
    another family's.
14. No row is wider than 72 columns, and nothing is cut short.

Rules 11 and 12 are about files that get sheets. An `also:` line with a mistake stops them on every
date, as any other line does. Naming someone who could be taken for a prohibited adult is one.

## Other rules that a user would notice
- Sheets come in the order of the `class` lines, and a classroom with no children still gets one.
- Children are sorted by their names as written, ignoring case, accents, spaces and punctuation.
- Names are printed as they were declared. Adults are shown once each, in the order that the lines
  name them, whether those are the child's or a family's. Families aren't printed.
- Adults whom an `also:` line adds are labeled "Also today", after any "May go with". One who's under
  "May go with" that day is shown only there. A child who has only an added adult gets no warning.
- A rule, even an `also:` line, may name a prohibited adult without being a mistake. They're shown
  only under NEVER WITH. If that leaves an exception with nobody, neither a family's exception nor
  the weekly rules come back.
- A family's line that clashes with another exception, or names someone who could be taken for a
  prohibited adult, gets a mistake for each child whom that affects.
- An adult who could be taken for several prohibited ones is reported with the first of them. An
  undeclared name is only reported as unknown, and isn't compared until it's declared.
- Where one child's or family's name has every word of another's, the later line gets one mistake,
  which names any one such earlier line. A child or a family who's simply declared twice gets that
  mistake too, since adding to just one name wouldn't put it right.
- The mistake for an unknown adult on an `only:` line also says "To allow no one, write nobody".
- A name with no words, such as a lone ʻokina, could be taken for any other.
- A child who has an exception that day, their own or a family's, is marked "Change today". An
  `also:` line doesn't mark them.
- If an adult may take a child that day, by an `also:` line or any other, but is prohibited for
  another who shares a family with them, the sheets are printed with a warning on standard error.
  There's one for each adult and pair of children. They follow the other warnings, in the order of
  the `family` lines.
- Weekends and holidays are days like any other.
- A page is at most 56 lines, unless one name or note is longer than a page, and so runs over.
- A word that's too wide for a row of its own begins a new row, fills it, and carries on in the next
  rows at the same indent, with no hyphen. Later words follow its last piece. A letter stays with its
  accents, unless they alone make it wider than a row, since rule 14 comes first.
- A child's entry is only split if it's longer than a page. The name is then repeated.

### Settled by the owner
- The file needs no closing line. One that was cut short gets sheets if what's left makes sense.
- Sheets do name prohibited adults, under NEVER WITH, so that a teacher knows whom to turn away. So
  they shouldn't be posted where visitors can read them.
- A prohibition has no dates. It holds until its line is deleted.
- Two of a child's own exceptions on one date are refused, whichever date is being printed. So are
  two family exceptions that reach the same child, even if the child has their own on that date.
- Müller and Mueller are two people, as are Rick and Richard, and look-alikes that GRAMMAR.md
  doesn't list. Prohibiting one doesn't bar the other.
- Names whose words are divided differently, like O'Neil and ONeil, aren't taken for each other. Nor
  is a name noticed inside a note that's written without spaces. Both remain a stated limit.
- The warning about a brother or sister is only for the same declared adult. So with `Rick Doyle`
  prohibited for Sam alone, `Rick Doyle (father)` may take Sam's sister with no warning. That
  remains a stated limit.
- These are limits too, and README.md gives each: a prohibited name that has an extra word or is
  only in its own note, a name with another word joined to it, a wrong year, and a mistyped line
  that has run onto a comment.
