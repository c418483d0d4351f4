# pickup

A school secretary keeps one text file that says which adults may pick up which children. Each
morning, `pickup` reads that file and prints a sheet for each classroom, which shows the teacher who
may take each child home that day, and who never may.

## Printing a day's sheets
This small permission file is [example/room4.txt](example/room4.txt). It declares a classroom, its
children and the adults, and then gives the rules.

```text
class: Room 4
child: Mia Chen | Room 4
child: Sam Doyle | Room 4

adult: Wei Chen | father, 555-0101
adult: Grace Chen | grandmother, 555-0142
adult: Ana Doyle | mother, 555-0177
adult: Rick Doyle

weekly: Mia Chen | Mon to Fri | Wei Chen
weekly: Mia Chen | Tue | Grace Chen
weekly: Sam Doyle | Mon, Wed to Fri | Ana Doyle
weekly: Sam Doyle | Tue | Rick Doyle
never: Sam Doyle | Rick Doyle
```

From this folder, build the program once, and then run it with the file and a date:

```sh
stet build -o tmp/pickup
tmp/pickup example/room4.txt 2027-01-12
```

It prints this sheet:

```text
PICKUP SHEET: Room 4
Tuesday 12 January 2027                                      Page 1 of 1
========================================================================
Mia Chen
   May go with    Wei Chen - father, 555-0101
   May go with    Grace Chen - grandmother, 555-0142
------------------------------------------------------------------------
Sam Doyle
!! NEVER WITH     Rick Doyle
!! WARNING        NOBODY may take this child today. Call the office.
------------------------------------------------------------------------
```

That day is a Tuesday, so both of Mia's weekly rules apply. Sam's rule for Tuesdays names Rick, but
the `never:` line overrides it. That leaves nobody for Sam, so this warning appears on the screen too:

```text
pickup: warning: nobody may take Sam Doyle (Room 4)
```

The sheets are plain text, and each classroom starts a new page. Add `| lp` to the command to send
them to a printer, or `> sheets.txt` to save them. Warnings and mistakes go to standard error, so they
stay on the screen. The sheets name prohibited adults so that a teacher knows whom to turn away, so
don't post them where visitors can read them.

| Exit code | Meaning |
|-|-|
| 0 | The sheets were printed, perhaps with warnings. |
| 1 | The file has mistakes. Each is shown with its line, and no sheets were printed. |
| 2 | The command was mistyped, or the file couldn't be read. |
| 3 | The sheets couldn't all be written. |

## Writing the file
Every classroom, child and adult is declared on a line of its own. You can declare a family too, as in
`family: Doyle family | Sam Doyle, Ada Doyle`, and then a rule that names the family is for all of its
children. The lines may come in any order, and there are four kinds of rule.

| Rule | What it does |
|-|-|
| `weekly: Mia Chen \| Tue \| Grace Chen` | A weekly rule allows these adults on these days of every week. |
| `only: Mia Chen \| 2027-01-18 to 2027-01-22 \| Grace Chen` | An exception replaces the weekly rules on its dates, and the sheet says "Change today". A child's own exception overrides the family's. |
| `also: Mia Chen \| 2027-01-14 \| Ana Doyle` | An addition allows these adults on its dates, beside whoever may take the child already. They're labeled "Also today", so that the teacher notices a new face. |
| `never: Sam Doyle \| Rick Doyle` | A prohibition overrides every other rule. It has no dates, and holds until you delete its line. |

A line that begins with `#` is a comment, so a `#` in front switches off any line but a prohibition.
[GRAMMAR.md](GRAMMAR.md) gives the exact rules, and [example/school.txt](example/school.txt) is a
fuller file to start from.

## Mistakes and warnings
If the file has a mistake, the program points to it and prints no sheets, since the mistake could be
hiding a prohibition. It refuses a file for any of these reasons:
- A line can't be understood, or the file has no classroom.
- A name is used but not declared, or it's declared twice, or a family is listed as a child.
- One child's name has every word of another's, as `Sam Doyle (Room 5)` has of `Sam Doyle`, or one
  family's has of another family's. Give each a word that the other lacks.
- A rule names someone who could be taken for an adult who's prohibited for that child, such as
  `Rick Doyle (father)` for `Rick Doyle`.
- Two of a child's own exceptions share a date, or two of their families' exceptions do.
- A range of dates covers more than 366 days. Write a longer stretch as several ranges.
- A comment holds a prohibition, or a child, family or rule line has run onto a comment's text.

A warning doesn't stop the sheets. There's one for each child whom nobody may take. After those comes
one for each prohibition that may have been left off, where an adult may take one child that day but
is prohibited for another who shares a family with them. That can be right for half-siblings.

```text
pickup: warning: Rick Doyle may take Ada Doyle today, but is prohibited for Sam Doyle
```

## Limits
- **The program misses a prohibited adult in another's name or note, if the prohibited name has an
  extra word, or their real name is only in their own note.** Prohibiting `Rick A. Doyle` doesn't stop
  `Rick and Ana Doyle`, and nor does prohibiting `Sam's father`, whose note is `Rick Doyle`. So declare
  a prohibited adult by plain first and last name, with the rest in the note:
  `adult: Rick Doyle | Rick A. Doyle, father`.
- **It misses a prohibited name that has another word joined to it,** as in Arabic, Hebrew or Korean.
- **It doesn't know other spellings or nicknames.** It takes Rick and Richard for two people, and
  Müller and Mueller too, and it doesn't find O'Neil in `ONeil (father)`, or a name in a note that has
  no spaces. So give each adult just one `adult:` line, put just one person on it, and spell them the
  same way in notes.
- **The warning about a brother or sister is only for the same declared adult.** If `Rick Doyle` is
  prohibited for Sam alone, `Rick Doyle (father)` may take Sam's sister with no warning.
- **A child who was left off a `family:` line gets none of its rules,** and there's no warning.
- **A wrong year isn't noticed,** unless it makes a range too long or backward.
- **A line that's both mistyped and run onto a comment can be lost,** even if it's a prohibition.
- **A line that has run onto a comment of only `#` signs and spaces counts as switched off,** unless
  it's a prohibition.
- **A file that was cut short still gets sheets if what's left makes sense.** They lack any
  prohibitions or family members that were cut off.
- **Some files far beyond a real school's size are slow.** A school of 20,000 children takes a
  second or two. But a family's line costs as much as one for each child, so a family of 20,000 with
  200 exceptions or added adults takes up to 20 seconds and 3 GB. One child with 10,000 allowed adults
  and 10,000 prohibited ones takes about five seconds, since each pair is compared.

## What's proved
The main thing that's proved is that the adults listed for a child are just those whom the file's
rules allow, and never include a prohibited one. Reading a line's text and wording the page are only
tested.

Stet's compiler proves each statement below for every file and date, in any run that doesn't crash or
run out of memory. [src/meaning.stet](src/meaning.stet) defines what a file's lines mean, for the
proofs to use.

**From the file to its lines**
- If the command line is good, the program goes on to read the file, whatever the date.
- The sheets come from the whole of the file that was named, and are for the date that was given.
- Every line goes through the parser, and it skips only blank lines and comments.
- No range of dates that it accepts runs backward or covers more than 366 days.

**From the parsed lines to each child's lists**

A line *reaches* a child if it names the child, or a family that lists them.
- An adult is never allowed for a child if a `never:` line that reaches the child names them.
- Nor is one whose name and note hold every word of that prohibited adult's name.
- The first of these that applies decides the day:
  1. the child's own `only:` line for that date
  2. an `only:` line for that date for one of the child's families
  3. all the `weekly:` lines for that day that reach the child
- The adults allowed are exactly those on the deciding lines and on that date's `also:` lines that
  reach the child, less anyone prohibited. One is marked as added just when no deciding line names them.
- The adults listed as prohibited are exactly those on the `never:` lines that reach the child.
- Every adult who's listed has the name and note of an `adult:` line. The program also checks on every
  run that each adult in a rule has been declared, as it looks them up.
- Each classroom has one sheet. Every child is on their classroom's sheet once, and on no other.
- A prohibition that may have been left off is found just when an adult is allowed for one child and
  prohibited for another, and some family lists both. Each is found once.

**When the file is edited, and still gets sheets**
- Writing more `also:` lines never takes a child or an adult off a sheet, or moves an adult to another
  list.
- An `also:` line doesn't change who's allowed, added or prohibited on another date, or for a child
  whom it doesn't reach. It never changes whether a child has an exception.
- Adding, removing or changing a family's lines never changes who may take a child whom it doesn't
  list.

**Which files are refused**
- A file is refused just when it has no classroom, or has a line that:
  - is rejected by the parser
  - uses an undeclared name, declares a name again, or lists a family as a child
  - declares a child whose name has every word of an earlier child's, or the other way round, and
    likewise for two families
  - clashes with an earlier exception
  - names an adult who could be taken for a prohibited one, by rule 4 of
    [GRAMMAR.md](GRAMMAR.md#the-whole-file)
- A mistake is recorded for each such line, and for no other.

**From the lists to the pages**

These say what's given a place on a page. Turning that into text, labels included, is only tested.
- Each child's entry begins once, and all of it is placed on the sheet's pages. Whatever is placed
  below a child's name belongs to that child, on a continued page too.
- An entry has a place for each adult on the child's lists, and for no other. It has one for the
  warning just when nobody may take the child, and for "Change today" just when they have an exception.

**Printing**
- Apart from its help, the command writes only the sheets to standard output.
- The sheets of a file that's accepted are written once, and the exit code is 0 just when that worked.

## What's only tested
The rest is checked on chosen and generated cases, and isn't proved.
- **The parser reads a line as GRAMMAR.md says.** It's compared with a second parser on thousands of
  slightly damaged lines. Every character is tried in a comment, and every one-byte slip in a sample
  prohibition and a sample family.
- **A child, family or rule line that has run onto a comment's text is refused.** Lines that parse as
  those are put at the end of generated comments.
- **The right spellings match, and those that are too alike can't both be declared.** The proofs take
  both from src/names.stet, and they take dates and weekdays from Stet's library. So a prohibition is
  proved to bar one declared name, and it's only tested that a look-alike can't be declared beside it.
- **A name or a note is split into the right words, and the right words match.** The proofs take that
  from src/names.stet too.
- **The words on the page are right.** That includes which label an adult is printed under (NEVER
  WITH, "May go with" or "Also today"), the text of names, warnings and headers, and a page's size.
  The claim on joining the pages only repeats its code. Generated pages are read back one at a time,
  and compared with the lists.
- **No row is wider than 72 columns, and nothing is cut short.** Long words in several scripts are
  tried in each kind of name and in notes. Their widths come from Stet's library.
- **The right messages go to standard error.** That covers the mistakes' text and line numbers, which
  child or earlier line a mistake names, and the warnings, including that a left-off prohibition is
  printed once it's found.
- **Sheets, children, adults and warnings come in the right order,** and an adult is shown just once
  for a child.

The tests also compare the printed sheets with a simple model's on generated files. Scripts run the
built program on a file of 40 MB, and on a school of 20,000 children, with and without families.

To check all of this yourself, run `stet prove --thorough`, and then `stet test --thorough --scripts`.
Before you change the program, read [AGENTS.md](AGENTS.md) and [NOTES.md](NOTES.md).
