# Notes

## Rules that must always hold
1. An adult who's prohibited for a child, or for a family that the child is in, never appears as
   allowed for that child, whatever else the file says. Nor does an adult whose name and note hold
   every word of that prohibited adult's name.
2. An adult is shown as allowed just when the rules that decide that day name them, or an `also:`
   line for that day that reaches the child does, and no prohibition that reaches the child bars
   them. The child's own exception decides, or else an exception for one of the child's families,
   or else all the weekly rules that reach the child. An exception counts on its own dates, and on
   no others.
3. Every child is on their classroom's sheet, once. A child whom nobody may take has a warning.
4. A family's lines never change who may take a child whom it doesn't list.
5. So long as the file still gets sheets, an `also:` line never takes anyone off one, and changes
   nothing on other dates or for a child whom it doesn't reach.
6. The parser accepts just what GRAMMAR.md describes. If a line can't be understood or names someone
   unknown, it's pointed to and no sheets are printed, whatever the date.
7. A well-formed child, family or rule line that has run onto a comment's text stops the sheets. A
   prohibition does even if the comment has only `#` signs and spaces.
8. No file gets sheets if one child's name has every word of another child's, or one family's of
   another family's.
9. No row is wider than 72 columns, and nothing is cut short.

## Other rules that a user would notice

### What a sheet says
- Sheets come in the order of the `class:` lines, and a classroom with no children still gets one.
- Weekends and holidays are days like any other.
- Children are sorted by their names as written, ignoring case, accents, spaces and punctuation.
- Names are printed as they were declared. Adults are shown in the order that the lines name them,
  whether those are the child's or a family's. Families aren't printed.
- "Also today" comes after any "May go with". A child who has only an added adult gets no warning.
- A rule of any kind may name a prohibited adult without being a mistake. They're shown only under
  NEVER WITH.

### Pages
- A page is at most 56 lines, unless one name or note is longer than a page, and so runs over.
- A child's entry is only split if it's longer than a page. The name is then repeated.
- A word that's too wide for a row of its own begins a new row, fills it, and carries on in the next
  rows at the same indent, with no hyphen. Later words follow its last piece. A letter stays with its
  accents, unless they alone make it wider than a row, since rule 9 comes first.

### Mistakes and warnings
- A family's line that clashes with another exception, or names someone who could be taken for a
  prohibited adult, gets a mistake for each child whom that affects.
- An adult who could be taken for several prohibited ones is reported with the first of them. An
  undeclared name is only reported as unknown, and isn't compared until it's declared.
- A name with no words, such as a lone ʻokina, could be taken for any other.
- Where one child's or family's name has every word of another's, the later line gets one mistake,
  which names any one such earlier line. A child or a family who's simply declared twice gets that
  mistake too, since adding to just one name wouldn't put it right.
- The mistake for an unknown adult on an `only:` line also says "To allow no one, write nobody".
- A prohibition that may have been left off gets one warning for each adult and pair of children.
  These come in the order of the `family:` lines.
