# Reviews

## 2027-01-06, of 8b8c5cc
One minor bug, in the layout. No sheet allowed anyone whom GRAMMAR.md's rules don't allow.

### What was tried
- 6,000 random schools with families, exceptions, additions and prohibitions, around a new year and
  a leap day, against a model written for this review. The adults, labels, order, warnings and refused
  lines all matched. About 1,400 had an entry that was split across pages.
- Odd names, notes, spaces and dates, and each gap that README.md and NOTES.md name.
- The example file cut at every byte, with each line break deleted, doubled, replaced while in use,
  in UTF-16, with CR or CR LF, and through links and pipes. Also the sheets piped back in, and a full
  or closed output.
- Size. 2,000 children with 360 dated lines each take 2 s, and 200,000 children take 14 s. A family of
  2,000 takes about 25 s with 1,000 exceptions, or with 100 prohibitions and 180 `also:` lines of 30
  adults each. No real school should meet those.

### Bug
**1. Minor: a word that would fit on the page runs past its edge.** On 2027-01-12:

    class: Room 4
    child: Sam Doyle | Room 4
    adult: 田中花子 | 祖母です。迎えが遅れる場合は必ず母親の携帯電話に連絡してください
    weekly: Sam Doyle | Tue | 田中花子

- **Right answer:** no row is wider than 72 columns. NOTES.md says that a page is that wide, and lets
  a word run over only if it's wider than a page. This note is 64 columns wide.
- **What it did:** it printed the note in a row of 82 columns, and exited with 0. A printer may cut off
  the end. Any word of 55 to 72 columns in an adult's name or note does this, such as a long e-mail
  address, or a sentence in a language that has no spaces.

### For the owner to decide
Each of these follows GRAMMAR.md, and gets sheets with no word about the problem. The first two aren't
among the limits that NOTES.md records as settled.

1. **A prohibited adult can be shown as allowed, if the prohibited name has an extra word or the real
   name is in the note.** Should these be refused, or get a warning?

   | Prohibited for the child | Shown under "May go with" for the same child |
   |-|-|
   | `Rick A. Doyle` | `Rick and Ana Doyle`, or `Ana Doyle \| or Rick Doyle` |
   | `Rick Doyle (father)` | `Rick Doyle (dad)` |
   | `Sam's father \| Rick Doyle` | `Rick Doyle` |

   The first row is the likeliest, since a court order gives a full name. With plain `Rick Doyle`
   prohibited, such a file is refused.
2. **A line that has run onto a comment is lost.** With `# Ana is awayonly: Sam Doyle | 2027-01-12 | Jo`,
   the weekly adult Ana is allowed that day, and Jo isn't. With `# New pupilchild: Mia Chen | Room 4`,
   Mia is on no sheet, if no other line names her. README.md names only the first kind. Should these be
   refused, as a prohibition in a comment is? A `#` could then no longer switch such a line off.
3. **Limits that are already settled or stated,** each of which allowed the adult when tried:
   - The example file without its last line lets Rick Doyle take Sam on 2027-01-12.
   - Prohibiting `Jan Müller` doesn't stop `Jan Mueller`, nor does `Rick O'Neil` stop
     `Rick ONeil (father)`, or `王伟` stop an adult whose note is `或者王伟来接`.
   - With Ada left off the `family:` line, the family's prohibited adult may take her by a `weekly:` line.
   - With `Rick Doyle` prohibited for Sam alone, an `also:` line lets `Rick Doyle (father)` take Sam's
     sister.
