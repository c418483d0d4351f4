// Which `only` line decides a day, and which dates one may have.
import server/scenarios
import ./harness { expect_mistakes, expect_refusal, expect_sheets, header }
import ./schools { sam, sam_and_ada, sam_with_ana }

test "a child's own exception overrides the family's, which overrides the weekly rules"
    with scenarios {
  file = """
    class: Room 4
    child: Mia Chen | Room 4
    child: Leo Chen | Room 4
    child: Eve Chen | Room 4
    family: Chens | Mia Chen, Leo Chen, Eve Chen
    adult: Wei Chen | father
    adult: Grace Chen | grandmother
    adult: Pat Quinn | sitter
    weekly: Chens | Mon to Fri | Wei Chen
    weekly: Leo Chen | Wed | Pat Quinn
    only: Mia Chen | 2027-01-13 | Pat Quinn
    only: Chens | 2027-01-11 to 2027-01-15 | Grace Chen
    only: Leo Chen | 2027-01-12 | Pat Quinn
    only: Eve Chen | 2027-01-13 | nobody
    """

  sheets = """
    {header("Room 4", :wednesday)}
    Eve Chen
       Change today   The usual weekly pickup does not apply.
    !! WARNING        NOBODY may take this child today. Call the office.
    ------------------------------------------------------------------------
    Leo Chen
       Change today   The usual weekly pickup does not apply.
       May go with    Grace Chen - grandmother
    ------------------------------------------------------------------------
    Mia Chen
       Change today   The usual weekly pickup does not apply.
       May go with    Pat Quinn - sitter
    ------------------------------------------------------------------------
    """

  expect_sheets(file, sheets, :wednesday, warnings: ["nobody may take Eve Chen (Room 4)"])
}

test "a prohibition overrides an exception, however the file was typed and saved" with scenarios {
  lines = [
    "\u{feff}class: Room 4",
    "child:\tSam O'Neil | Room 4",
    "adult: Rick O'Neil",
    "adult: Jo",
    "",
    "only: Sam O'Neil | 2028-02-28 to 2028-03-01 | Rick O'Neil, Jo",
    "NEVER : sam o’neil | RICK  O’NEIL",
  ]

  sheets = """
    {header("Room 4", :leap_day)}
    Sam O'Neil
    !! NEVER WITH     Rick O'Neil
       Change today   The usual weekly pickup does not apply.
       May go with    Jo
    ------------------------------------------------------------------------
    """

  expect_sheets(lines.join("\r\n"), sheets, :leap_day)
}

test "two of a child's own exceptions can't share a date, even one that's past" with scenarios {
  file = sam + """
    adult: Jo
    only: Sam Doyle | 2026-11-02 to 2026-11-06 | Jo
    only: Sam Doyle | 2026-11-06 to 2026-11-09 | nobody
    """

  report = """
    school.txt:5: line 4 is also an exception for this child on 2026-11-06. Give each date just one
        only: Sam Doyle | 2026-11-06 to 2026-11-09 | nobody
    """

  expect_mistakes(file, report)
}

test "two families' exceptions can't share a date, even if the child has their own" with scenarios {
  file = sam_and_ada + """
    child: Tom Reed | Room 4
    family: Ana's house | Sam Doyle, Ada Doyle
    family: Ben's house | Tom Reed, Sam Doyle
    adult: Ana Doyle | mother
    adult: Ben Reed | father
    only: Ana's house | 2027-02-01 to 2027-02-05 | Ana Doyle
    only: Ben's house | 2027-02-05 | Ben Reed
    only: Sam Doyle | 2027-02-05 | Ben Reed
    """

  expect_refusal(file, line_number: 10)
}

test "a mistyped year can't stretch a few days to more than a year" with scenarios {
  line = "{each("also", "only")}: Sam Doyle | 2026-12-21 to 2027-12-{each(23, 22)} | Jo"
  expect_refusal("{sam_with_ana}{line}\n", line_number: 6)
}
