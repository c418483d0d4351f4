# pickup

Reads a school's pickup permission file, and prints a sheet for each classroom that shows who may
take each child home on a given day. Exceptions override weekly rules, and prohibitions override
everything. [GRAMMAR.md](GRAMMAR.md) says how to write the file, and
[example/school.txt](example/school.txt) is one to start from.

    stet build -o tmp/pickup
    tmp/pickup example/school.txt 2027-01-12

The first of that day's sheets is:

    PICKUP SHEET: Room 4
    Tuesday 12 January 2027                                      Page 1 of 1
    ========================================================================
    Mia Chen
       May go with    Wei Chen - father, 555-0101
       May go with    Grace Chen - grandmother, 555-0142
    ------------------------------------------------------------------------
    Sam Doyle
    !! NEVER WITH     Rick Doyle
    !! WARNING        NOBODY may take this child today. Call the office.
    ------------------------------------------------------------------------

The output is plain text, and each classroom starts a new page. Add `| lp` to send it to a printer,
or `> sheets.txt` to save it. Warnings and mistakes go to standard error, so they stay on the screen.

| Exit code | Meaning |
|-|-|
| 0 | The sheets were printed, perhaps with warnings. |
| 1 | The file has mistakes. Each is shown with its line, and no sheets were printed. |
| 2 | The command was mistyped, or the file couldn't be read. |
| 3 | The sheets couldn't all be written. |

A `family:` line lets a rule be written once for brothers and sisters:

    family: Doyle family | Sam Doyle, Ada Doyle
    never: Doyle family | Rick Doyle

An `also:` line adds adults on particular dates, beside whoever may take the child already:

    also: Mia Chen | 2027-01-14 | Tom Reed

They're labeled "Also today", so that the teacher notices a new face. A prohibition still overrides it.

There's a warning for each child whom nobody may take. After those comes one for each prohibition
that may have been left off, where an adult may take one child that day but is prohibited for another
who shares a family with them. That can be right for half-siblings, so the sheets are still printed.

    pickup: warning: Rick Doyle may take Ada Doyle today, but is prohibited for Sam Doyle

A file is refused if a rule names someone who could be taken for an adult who's prohibited for that
child, such as `Rick Doyle (father)` for `Rick Doyle`. It's also refused if:
- one child's name has every word of another's, as `Sam Doyle (Room 5)` has of `Sam Doyle`, or one
  family's has of another family's. Give each a word that the other lacks.
- a child, family or rule line has run onto a comment's text. A `#` in front still switches such a
  line off, unless it's a prohibition. To lift one of those, delete its line.
- a range of dates covers more than 366 days. Write a longer stretch as several ranges.

## What it doesn't notice
- **A prohibited adult in another's name or note, if the prohibited name has an extra word, or their
  real name is only in their own note.** Prohibiting `Rick A. Doyle` doesn't stop `Rick and Ana Doyle`,
  and nor does prohibiting `Sam's father`, whose note is `Rick Doyle`. So declare a prohibited adult by
  plain first and last name, with the rest in the note: `adult: Rick Doyle | Rick A. Doyle, father`.
- **A prohibited name that has another word joined to it,** as in Arabic, Hebrew or Korean.
- **A wrong year,** unless it makes a range too long or backward.
- **A line that's both mistyped and run onto a comment.** It can be lost, even if it's a prohibition.
- **Other spellings and nicknames.** The program knows people only by name. It takes Rick and Richard
  for two people, and Müller and Mueller too, and it doesn't find O'Neil in `ONeil (father)`, or a name
  in a note that has no spaces. So give each adult just one `adult:` line, put just one person on it,
  and spell them the same way in notes.
- **A child who was left off a `family:` line.** They get none of its rules, and there's no warning.
- **A namesake of an adult who's prohibited only for a brother or sister.** The warning is for the
  same declared adult.
- **A file that was cut short.** If what's left makes sense, it gets sheets, without any prohibitions
  or family members that were cut off.
- **A line that has run onto a comment of only `#` signs and spaces.** It counts as switched off, unless
  it's a prohibition.

## What's proved
These hold for every file and date, in any run that doesn't crash or run out of memory.
[src/meaning.stet](src/meaning.stet) defines what a file's lines mean, for the claims to use.

**From the file to its lines**
- If the command line is good, the program goes on to read the file, whatever the date.
- The sheets come from the whole of the file that was named, and are for the date that was given.
- Every line goes through the parser, and it skips only blank lines and comments.
- No range of dates that it accepts runs backward or covers more than 366 days.

**From the parsed lines to each child's lists**

A line *reaches* a child if it names the child, or a family that lists them.
- An adult is never allowed for a child if a `never:` line that reaches the child names them.
- Nor is one whose name and note hold every word of that prohibited adult's name.
- The first of these that applies decides the day:
  1. the child's own `only:` line for that date
  2. an `only:` line for that date for one of the child's families
  3. all the `weekly:` lines for that day that reach the child
- The adults allowed are exactly those on the deciding lines and on that date's `also:` lines that
  reach the child, less anyone prohibited. One is marked as added just when no deciding line names them.
- The adults listed as prohibited are exactly those on the `never:` lines that reach the child.
- Every adult who's listed has the name and note of an `adult:` line.
- Each classroom has one sheet. Every child is on their classroom's sheet once, and on no other.
- A prohibition that may have been left off is found just when an adult is allowed for one child and
  prohibited for another, and some family lists both. Each is found once.

**When the file is edited, and still gets sheets**
- Writing more `also:` lines never takes a child or an adult off a sheet, or moves an adult to another
  list.
- An `also:` line doesn't change who's allowed, added or prohibited on another date, or for a child
  whom it doesn't reach. It never changes whether a child has an exception.
- Adding, removing or changing a family's lines never changes who may take a child whom it doesn't
  list.

**Which files are refused**
- A file is refused just when it has no classroom, or has a line that:
  - is rejected by the parser
  - uses an undeclared name, declares a name again, or lists a family as a child
  - declares a child whose name has every word of an earlier child's, or the other way round, and
    likewise for two families
  - clashes with an earlier exception
  - names an adult who could be taken for a prohibited one, by rule 4 of
    [GRAMMAR.md](GRAMMAR.md#the-whole-file)
- A mistake is recorded for each such line, and for no other.

**From the lists to the pages**

These say what's given a place on a page. Turning that into text, labels included, is only tested.
- Each child's entry begins once, and all of it is placed on the sheet's pages. Whatever is placed
  below a child's name belongs to that child, on a continued page too.
- An entry has a place for each adult on the child's lists, and for no other. It has one for the
  warning just when nobody may take the child, and for "Change today" just when they have an exception.

**Printing**
- Apart from its help, the command writes only the sheets to standard output.
- The sheets of a file that's accepted are written once, and the exit code is 0 just when that worked.

## What's only tested
- **That the parser reads a line as GRAMMAR.md says.** It's compared with a second parser on
  thousands of slightly damaged lines. Every character is tried in a comment, and every one-byte
  slip in a sample prohibition and a sample family.
- **That a comment which holds a child, a family or a rule is refused.** Lines that parse as those are
  put at the end of generated comments.
- **Which spellings match, and which are too alike to declare.** The proofs take both from
  src/names.stet, and they take dates and weekdays from Stet's library. So a prohibition is proved
  to bar one declared name, and it's only tested that a look-alike can't be declared beside it.
- **How a name or a note is split into words,** and which words match. The proofs take that from
  src/names.stet too.
- **The words on the page.** That includes which label an adult is printed under (NEVER WITH, "May go
  with" or "Also today"), the text of names, warnings and headers, and a page's size. The claim on
  joining the pages only repeats its code. Generated pages are read back one at a time, and compared
  with the lists.
- **That no row is wider than 72 columns, and nothing is cut short.** Long words in several scripts are
  tried in each kind of name and in notes. Their widths come from Stet's library.
- **What goes to standard error:** the mistakes' text and line numbers, which child or earlier line a
  mistake names, and the warnings, including that a left-off prohibition is printed once it's found.
- **The order** of sheets, children, adults and warnings, and that an adult is shown just once for a child.

The tests also compare the printed sheets with a simple model's on generated files. Scripts run the
built program on a file of 40 MB, and on a school of 20,000 children, with and without families,
which takes under a second, or about two if all the names are made from the same 17 words. Each adult
in a child's rules is compared with each who's prohibited for that child, so one child with 10,000 of
both takes about five seconds. A family's line costs as much as one for each child, so a family of
20,000 with 200 exceptions takes about 20 seconds and 2 GB. With 200 adults added on one day, it
takes about 13 seconds and 3 GB.

That every adult in a rule has been declared is checked again at run time, as the rule is looked up.
