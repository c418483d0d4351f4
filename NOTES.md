# Notes

## Open questions about the spec
- **Should names match when their words are divided differently?** They don't, since GRAMMAR.md's
  rule 4 compares whole runs of letters and digits. So with `Rick O'Neil` prohibited, a rule may
  allow `Rick ONeil (father)`. Nor is a name noticed inside a note that's written without spaces,
  as Chinese and Thai are.

## Rules that must always hold
1. A prohibited adult never appears as allowed for that child, whatever else the file says.
2. An exception replaces the weekly rules on its own dates, and on no others.
3. An adult is shown as allowed just when a rule for that child and that day says so, and no
   prohibition bars them.
4. Every child is on their classroom's sheet, once. A child whom nobody may take has a warning.
5. If a line can't be understood or names someone unknown, it's pointed to and no sheets are printed.
6. The parser accepts just what GRAMMAR.md describes.
7. No sheet allows a child to go with an adult whose name and note hold every word of the name of
   someone prohibited for that child.
8. A well-formed prohibition that has run onto the end of a comment stops the sheets.

## Other rules that a user would notice
- Sheets come in the order of the `class` lines, and a classroom with no children still gets one.
- Children are sorted by their names as written, ignoring case, accents, spaces and punctuation.
- Names are printed as they were declared, and adults in the order that the rules name them.
- A rule may name a prohibited adult without being a mistake. If that leaves an exception with
  nobody, the child gets the warning, and the weekly rules don't come back.
- An adult who could be taken for several prohibited ones is reported with the first of them. An
  undeclared name is only reported as unknown, and isn't compared until it's declared.
- A name with no words, such as a lone ʻokina, could be taken for any other.
- A child who has an exception that day is marked "Change today".
- Weekends and holidays are days like any other.
- A page is 72 columns by at most 56 lines. Nothing is ever cut short, so a word that's wider than a
  page, or a name or note that's longer than one, runs over.
- A child's entry is only split if it's longer than a page. The name is then repeated.

### Settled by the owner
- The file needs no closing line. One that was cut short gets sheets if what's left makes sense.
- Sheets do name prohibited adults, under NEVER WITH, so that a teacher knows whom to turn away. So
  they shouldn't be posted where visitors can read them.
- A prohibition has no dates. It holds until its line is deleted.
- Two exceptions for one child on one date are refused, whichever date is being printed.
- Müller and Mueller are two people, as are Rick and Richard, and look-alikes that GRAMMAR.md
  doesn't list. Prohibiting one doesn't bar the other.
