// Whom a family's rules reach, and the warning for a prohibition that may have been left off.
import server/scenarios
import ./harness { expect_sheets, header }

test "a family's rules reach its children in every classroom, in the file's order" with scenarios {
  file = """
    class: Room 4
    class: Kindergarten
    child: Sam Doyle | Room 4
    child: Ada Doyle | Kindergarten
    child: Mia Chen | Room 4
    adult: Ana Doyle | mother
    adult: Rick Doyle
    adult: Pat Quinn | sitter
    weekly: Ada Doyle | Tue | Pat Quinn, Rick Doyle
    weekly: doyle  FAMILY | Mon to Fri | Ana Doyle
    weekly: Sam Doyle | Tue | Pat Quinn, Ana Doyle
    weekly: Mia Chen | Tue | Rick Doyle
    never: Doyle family | Rick Doyle
    family: Doyle family | Sam Doyle, Ada Doyle, Sam Doyle
    """

  sheets = """
    {header("Room 4")}
    Mia Chen
       May go with    Rick Doyle
    ------------------------------------------------------------------------
    Sam Doyle
    !! NEVER WITH     Rick Doyle
       May go with    Ana Doyle - mother
       May go with    Pat Quinn - sitter
    ------------------------------------------------------------------------
    \u{c}{header("Kindergarten")}
    Ada Doyle
    !! NEVER WITH     Rick Doyle
       May go with    Pat Quinn - sitter
       May go with    Ana Doyle - mother
    ------------------------------------------------------------------------
    """

  expect_sheets(file, sheets)
}

test "a child in two households gets the rules of both, and a half-sibling is warned of"
    with scenarios {
  file = """
    class: Room 4
    child: Sam Doyle | Room 4
    child: Ada Doyle | Room 4
    child: Tom Reed | Room 4
    family: Ana's house | Sam Doyle, Ada Doyle
    family: Ben's house | Sam Doyle, Tom Reed
    adult: Ana Doyle | mother
    adult: Ben Reed | father
    adult: Carl Webb
    weekly: Ben's house | Tue | Ben Reed, Carl Webb
    weekly: Ana's house | Mon to Fri | Ana Doyle
    only: Ana's house | 2027-01-11 | Ben Reed
    only: Ben's house | 2027-01-13 | Ana Doyle
    never: Ana's house | Carl Webb
    """

  sheets = """
    {header("Room 4")}
    Ada Doyle
    !! NEVER WITH     Carl Webb
       May go with    Ana Doyle - mother
    ------------------------------------------------------------------------
    Sam Doyle
    !! NEVER WITH     Carl Webb
       May go with    Ben Reed - father
       May go with    Ana Doyle - mother
    ------------------------------------------------------------------------
    Tom Reed
       May go with    Ben Reed - father
       May go with    Carl Webb
    ------------------------------------------------------------------------
    """

  expect_sheets(file, sheets, warnings: [
    "Carl Webb may take Tom Reed today, but is prohibited for Sam Doyle",
  ])
}

test "a prohibition that may have been left off is warned of last" with scenarios {
  file = """
    class: Room 4
    child: Sam Doyle | Room 4
    child: Ada Doyle | Room 4
    family: Doyle family | Sam Doyle, Ada Doyle
    adult: Ana Doyle | mother
    adult: Rick Doyle | father
    weekly: Doyle family | Mon to Fri | Ana Doyle
    only: Doyle family | 2027-01-12 | rick doyle
    never: Sam Doyle | Rick Doyle
    """

  sheets = """
    {header("Room 4")}
    Ada Doyle
       Change today   The usual weekly pickup does not apply.
       May go with    Rick Doyle - father
    ------------------------------------------------------------------------
    Sam Doyle
    !! NEVER WITH     Rick Doyle - father
       Change today   The usual weekly pickup does not apply.
    !! WARNING        NOBODY may take this child today. Call the office.
    ------------------------------------------------------------------------
    """

  expect_sheets(file, sheets, warnings: [
    "nobody may take Sam Doyle (Room 4)",
    "Rick Doyle may take Ada Doyle today, but is prohibited for Sam Doyle",
  ])
}
