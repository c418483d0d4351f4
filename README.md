# pickup

Reads a school's pickup permission file, and prints a sheet for each classroom that shows who may
take each child home on a given day. Exceptions override weekly rules, and prohibitions override
everything. [GRAMMAR.md](GRAMMAR.md) says how to write the file, and
[example/school.txt](example/school.txt) is one to start from.

    stet build -o tmp/pickup
    tmp/pickup example/school.txt 2027-01-12

The first of that day's sheets is:

    PICKUP SHEET: Room 4
    Tuesday 12 January 2027                                      Page 1 of 1
    ========================================================================
    Mia Chen
       May go with    Wei Chen - father, 555-0101
       May go with    Grace Chen - grandmother, 555-0142
    ------------------------------------------------------------------------
    Sam Doyle
    !! NEVER WITH     Rick Doyle
    !! WARNING        NOBODY may take this child today. Call the office.
    ------------------------------------------------------------------------

The output is plain text, and each classroom starts a new page. Add `| lp` to send it to a printer,
or `> sheets.txt` to save it. Warnings and mistakes go to standard error, so they stay on the screen.

| Exit code | Meaning |
|-|-|
| 0 | The sheets were printed, perhaps with warnings about children whom nobody may take. |
| 1 | The file has mistakes. Each is shown with its line, and no sheets were printed. |
| 2 | The command was mistyped, or the file couldn't be read. |
| 3 | The sheets couldn't all be written. |

The program knows people only by name. If one person is declared as both Rick and Richard, it takes
them for two, so give each adult just one `adult:` line.

## What's proved
These hold for every file and date. They begin at the parsed lines, and end at each sheet's lists.
- No sheet allows an adult whom a `never:` line bars from that child.
- Given a child's rules, the adults allowed are exactly those of the day's exception, or if there's
  none those of the day's weekly rules, less anyone prohibited.
- Every child in the file is on their classroom's sheet.
- If the parser rejects a line, or a name that a line uses isn't declared, a mistake is recorded for
  that line and there are no sheets. Apart from its help, the command writes only sheets to standard
  output.

## What's only tested
- That the parser follows GRAMMAR.md, which names a line uses or declares, and which spellings match.
- That a correct file is accepted, and that repeated names and clashing exceptions are refused.
- Giving each child their own weekly rules and exceptions, and listing each child just once.
- Turning the lists into pages, including the warning for a child whom nobody may take.

The tests compare the printed sheets with a simple model's on generated files, try every one-byte
slip in a sample prohibition, and run a school of 20,000 children, which takes under a second.
