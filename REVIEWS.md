# Reviews

## 2027-01-06, of 8b8c5cc
One minor bug, in the layout. No sheet allowed anyone whom GRAMMAR.md's rules don't allow.

### What was tried
- 6,000 random schools with families, exceptions, additions and prohibitions, around a new year and
  a leap day, against a model written for this review. The adults, labels, order, warnings and refused
  lines all matched. About 1,400 had an entry that was split across pages.
- Odd names, notes, spaces and dates, and each gap that README.md and NOTES.md name.
- The example file cut at every byte, with each line break deleted, doubled, replaced while in use,
  in UTF-16, with CR or CR LF, and through links and pipes. Also the sheets piped back in, and a full
  or closed output.
- Size. 2,000 children with 360 dated lines each take 2 s, and 200,000 children take 14 s. A family of
  2,000 takes about 25 s with 1,000 exceptions, or with 100 prohibitions and 180 `also:` lines of 30
  adults each. No real school should meet those.

### Bug
**1. Minor: a word that would fit on the page runs past its edge.** On 2027-01-12:

    class: Room 4
    child: Sam Doyle | Room 4
    adult: 田中花子 | 祖母です。迎えが遅れる場合は必ず母親の携帯電話に連絡してください
    weekly: Sam Doyle | Tue | 田中花子

- **Right answer:** no row is wider than 72 columns. NOTES.md says that a page is that wide, and lets
  a word run over only if it's wider than a page. This note is 64 columns wide.
- **What it did:** it printed the note in a row of 82 columns, and exited with 0. A printer may cut off
  the end. Any word of 55 to 72 columns in an adult's name or note does this, such as a long e-mail
  address, or a sentence in a language that has no spaces.

### For the owner to decide
Each of these follows GRAMMAR.md, and gets sheets with no word about the problem. The first two aren't
among the limits that NOTES.md records as settled.

1. **A prohibited adult can be shown as allowed, if the prohibited name has an extra word or the real
   name is in the note.** Should these be refused, or get a warning?

   | Prohibited for the child | Shown under "May go with" for the same child |
   |-|-|
   | `Rick A. Doyle` | `Rick and Ana Doyle`, or `Ana Doyle \| or Rick Doyle` |
   | `Rick Doyle (father)` | `Rick Doyle (dad)` |
   | `Sam's father \| Rick Doyle` | `Rick Doyle` |

   The first row is the likeliest, since a court order gives a full name. With plain `Rick Doyle`
   prohibited, such a file is refused.
2. **A line that has run onto a comment is lost.** With `# Ana is awayonly: Sam Doyle | 2027-01-12 | Jo`,
   the weekly adult Ana is allowed that day, and Jo isn't. With `# New pupilchild: Mia Chen | Room 4`,
   Mia is on no sheet, if no other line names her. README.md names only the first kind. Should these be
   refused, as a prohibition in a comment is? A `#` could then no longer switch such a line off.
3. **Limits that are already settled or stated,** each of which allowed the adult when tried:
   - The example file without its last line lets Rick Doyle take Sam on 2027-01-12.
   - Prohibiting `Jan Müller` doesn't stop `Jan Mueller`, nor does `Rick O'Neil` stop
     `Rick ONeil (father)`, or `王伟` stop an adult whose note is `或者王伟来接`.
   - With Ada left off the `family:` line, the family's prohibited adult may take her by a `weekly:` line.
   - With `Rick Doyle` prohibited for Sam alone, an `also:` line lets `Rick Doyle (father)` take Sam's
     sister.

## 2027-01-06, of 2ae8c7d
No new bug. This looked where the review above didn't. The code is the same, so that review's bug and
questions still stand.

### What was tried
- 11,700 one-key slips in the example's `child:`, `family:` and rule lines: a character added, dropped,
  changed or swapped, or a line break added. Each was refused or left six days' sheets as they were,
  unless it made another real date or changed the case of a child's name.
- What the mistakes say. In 3,000 shuffled files with mixed line endings, all 18,511 messages gave the
  right earlier line, date, child and adult, and quoted the right line.
- 2,000 classrooms whose titles, children's names and notes wrap, with wide letters and accents. Read
  back, every word was under the right child and label, and no page was too long or too wide. No word
  was over 54 columns, since that's the bug above.
- The heading and the weekly rule on 2,000 dates, which were three years in a row and others from the
  years 1 to 9999. Also other time zones, odd arguments and odd file names.
- Signals while reading and writing, an input and an output that stall for 70 s, a non-blocking output,
  a limit on the output's size, and a full or closed standard error. No run exited with 0 and only some
  of its sheets.
- Other large shapes: 2,000 classrooms, a child in 5,000 families or with 20,000 exceptions, 20,000
  dates on a line, a note of 5 MB, and 20 MB of random bytes. Each took under 2 s.

### For the owner to decide
Each of these follows GRAMMAR.md, and gets sheets with no word about the problem. The sheets are for
Tuesday 2027-01-12.

1. **A prohibition can land on a child's or a family's namesake.** GRAMMAR.md says to tell namesakes
   apart by adding to the name, so the plain name still means the other one. Suppose that the last line
   here is meant for the Sam in Room 5:

       child: Sam Doyle | Room 4
       child: Sam Doyle (Room 5) | Room 5
       weekly: Sam Doyle (Room 5) | Tue | Rick Doyle
       never: Sam Doyle | Rick Doyle

   Room 5's sheet says that Sam may go with Rick Doyle, and the prohibition is on Room 4's. It's the
   same with `Doyle family` and `Doyle family 2`. README.md doesn't name this limit. Should both
   namesakes need a word that the other lacks, as adults do under rule 4?
2. **A date in the wrong year is accepted.** That's an easy slip in January.
   - `only: Sam Doyle | 2026-01-12 | nobody` does nothing, so the weekly adult may take Sam.
   - `also: Sam Doyle | 2026-12-21 to 2027-12-23 | Ana Doyle`, meant for three days, allows her for a
     year. The sheet says only "Also today".

   The first can't be told from an old line. Should a very long range get a warning?
3. **A prohibited name isn't found when a language joins a word to it,** even in text that has spaces.
   In Arabic and Hebrew, "and" is joined to the name after it. So with `أحمد علي` prohibited,
   `فاطمة وأحمد علي` (Fatima and Ahmed Ali) is allowed, though the same in English is refused. So is
   `שרה ודוד כהן` with `דוד כהן` prohibited, and the Korean note `또는 김철수가 옵니다` with `김철수`
   prohibited. Does the settled limit on words that are divided differently cover these?
4. **Writing `no one` for `nobody` gets advice that loses the warning.** The mistake says to check the
   spelling or "add the missing adult: line", and doesn't mention `nobody`. Once `adult: no one` is
   added, the sheet says "May go with no one", and there's no warning on it or on standard error.
5. **A mistyped prohibition that has run onto a comment is lost,** as in
   `# court ordernever; Sam Doyle | Rick Doyle`, so a weekly rule still allows Rick. It takes two slips
   at once, and NOTES.md promises to catch only a well-formed one.
