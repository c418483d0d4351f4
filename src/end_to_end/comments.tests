// Which comments are ignored, and which could be hiding a line.
import server/scenarios
import ./harness { expect_refusal, expect_sheets, header }
import ./schools { sam, sam_with_ana }

test "a prohibition that has run onto the end of a comment stops the sheets" with scenarios {
  start = sam + "adult: Rick Doyle\nweekly: Sam Doyle | Mon to Fri | Rick Doyle\n"
  comment = each("# Court order of 4 January never:", "# Court order of 4 JanuaryNever :")
  expect_refusal("{start}{comment} Sam Doyle | Rick Doyle\n", line_number: 5)
}

test "an exception or a child that has run onto a comment stops the sheets" with scenarios {
  line = each(
    "# Ana is awayonly: Sam Doyle | 2027-01-12 | Jo",
    "# New pupilchild: Mia Chen | Room 4",
    "# also: Sam Doyle | 2027-01-12 | JoChild : Mia Chen | Room 4",
  )

  expect_refusal("{sam_with_ana}{line}\n", line_number: 6)
}

test "other comments are ignored, even if they say never or hold another rule" with scenarios {
  file = sam + """
    adult: Ana Doyle | mother
    # Each never: line needs a court order on file.
    # Room 4 | never: leave the gate open
    # only: Sam Doyle | 2027-01-12 | nobody
    weekly: Sam Doyle | Mon to Fri | Ana Doyle
    """

  sheets = """
    {header("Room 4")}
    Sam Doyle
       May go with    Ana Doyle - mother
    ------------------------------------------------------------------------
    """

  expect_sheets(file, sheets)
}

test "names, comments and ranges that are just within the rules get sheets" with scenarios {
  file = """
    class: Room 4
    child: Sam A. Doyle | Room 4
    child: Sam B. Doyle | Room 4
    family: Doyle | Sam A. Doyle
    adult: Ana
    adult: Jo
    weekly: Doyle | Tue | Ana
    # only: Sam A. Doyle | 2027-01-12 | nobody
    ## child: Mia Chen | Room 4
    # Staff only: keep this file private
    also: Sam B. Doyle | 2026-12-21 to 2027-12-21, 2027-12-22 to 2028-06-30 | Jo
    """

  sheets = """
    {header("Room 4")}
    Sam A. Doyle
       May go with    Ana
    ------------------------------------------------------------------------
    Sam B. Doyle
       Also today     Jo
    ------------------------------------------------------------------------
    """

  expect_sheets(file, sheets)
}
