// What an `also` line adds to a sheet.
import server/scenarios
import ./harness { expect_refusal, expect_sheets, header }
import ./schools { chens_and_sam }

test "an added adult has a label of their own" with scenarios {
  file = chens_and_sam + """
    also: Mia Chen | 2027-01-14 | Tom Reed
    """

  sheets = """
    {header("Room 4", :thursday)}
    Leo Chen
       May go with    Wei Chen - father
    ------------------------------------------------------------------------
    Mia Chen
       May go with    Wei Chen - father
       Also today     Tom Reed - neighbor
    ------------------------------------------------------------------------
    Sam Doyle
       May go with    Ana Doyle - mother
    ------------------------------------------------------------------------
    """

  expect_sheets(file, sheets, :thursday)
}

test "an addition does nothing on other dates, or in a comment" with scenarios {
  file = chens_and_sam + """
    also: Mia Chen | 2027-01-11 to 2027-01-13, 2027-01-15 | Tom Reed
    # also: Leo Chen | 2027-01-14 | Tom Reed
    """

  sheets = """
    {header("Room 4", :thursday)}
    Leo Chen
       May go with    Wei Chen - father
    ------------------------------------------------------------------------
    Mia Chen
       May go with    Wei Chen - father
    ------------------------------------------------------------------------
    Sam Doyle
       May go with    Ana Doyle - mother
    ------------------------------------------------------------------------
    """

  expect_sheets(file, sheets, :thursday)
}

test "additions add up, and each adult is shown once, in the file's order" with scenarios {
  file = chens_and_sam + """
    also: Leo Chen | 2027-01-14 | Grace Chen
    ALSO : chen family | 2027-01-11 to 2027-01-14 | Tom Reed, Wei Chen, Grace Chen
    also: Mia Chen | 2027-01-14 to 2027-01-15 | Ana Doyle, tom reed
    """

  sheets = """
    {header("Room 4", :thursday)}
    Leo Chen
       May go with    Wei Chen - father
       Also today     Grace Chen - grandmother
       Also today     Tom Reed - neighbor
    ------------------------------------------------------------------------
    Mia Chen
       May go with    Wei Chen - father
       Also today     Tom Reed - neighbor
       Also today     Grace Chen - grandmother
       Also today     Ana Doyle - mother
    ------------------------------------------------------------------------
    Sam Doyle
       May go with    Ana Doyle - mother
    ------------------------------------------------------------------------
    """

  expect_sheets(file, sheets, :thursday)
}

test "an addition adds to an exception, even one that says nobody" with scenarios {
  file = chens_and_sam + """
    only: Chen family | 2027-01-11 to 2027-01-15 | Grace Chen
    also: Mia Chen | 2027-01-14 | Wei Chen, Grace Chen
    only: Sam Doyle | 2027-01-14 | nobody
    also: Sam Doyle | 2027-01-14 | Tom Reed
    """

  sheets = """
    {header("Room 4", :thursday)}
    Leo Chen
       Change today   The usual weekly pickup does not apply.
       May go with    Grace Chen - grandmother
    ------------------------------------------------------------------------
    Mia Chen
       Change today   The usual weekly pickup does not apply.
       May go with    Grace Chen - grandmother
       Also today     Wei Chen - father
    ------------------------------------------------------------------------
    Sam Doyle
       Change today   The usual weekly pickup does not apply.
       Also today     Tom Reed - neighbor
    ------------------------------------------------------------------------
    """

  expect_sheets(file, sheets, :thursday)
}

test "a child who has only an added adult gets no warning" with scenarios {
  file = chens_and_sam + """
    adult: Priya Natarajan | chess coach, 555-0163, drives a green minivan, please ask for a photo ID
    also: Chen family | 2027-01-16 | Priya Natarajan
    """

  sheets = """
    {header("Room 4", :saturday)}
    Leo Chen
       Also today     Priya Natarajan - chess coach, 555-0163, drives a
                      green minivan, please ask for a photo ID
    ------------------------------------------------------------------------
    Mia Chen
       Also today     Priya Natarajan - chess coach, 555-0163, drives a
                      green minivan, please ask for a photo ID
    ------------------------------------------------------------------------
    Sam Doyle
    !! WARNING        NOBODY may take this child today. Call the office.
    ------------------------------------------------------------------------
    """

  expect_sheets(file, sheets, :saturday, warnings: ["nobody may take Sam Doyle (Room 4)"])
}

test "an addition can't allow a prohibited adult, and a brother or sister's is warned of"
    with scenarios {
  file = chens_and_sam + """
    only: Sam Doyle | 2027-01-14 | nobody
    also: Sam Doyle | 2027-01-14 | Tom Reed
    also: Chen family | 2027-01-14 | Tom Reed, Ana Doyle
    never: Sam Doyle | Tom Reed
    never: Chen family | Ana Doyle
    never: Leo Chen | Tom Reed
    """

  sheets = """
    {header("Room 4", :thursday)}
    Leo Chen
    !! NEVER WITH     Ana Doyle - mother
    !! NEVER WITH     Tom Reed - neighbor
       May go with    Wei Chen - father
    ------------------------------------------------------------------------
    Mia Chen
    !! NEVER WITH     Ana Doyle - mother
       May go with    Wei Chen - father
       Also today     Tom Reed - neighbor
    ------------------------------------------------------------------------
    Sam Doyle
    !! NEVER WITH     Tom Reed - neighbor
       Change today   The usual weekly pickup does not apply.
    !! WARNING        NOBODY may take this child today. Call the office.
    ------------------------------------------------------------------------
    """

  expect_sheets(file, sheets, :thursday, warnings: [
    "nobody may take Sam Doyle (Room 4)",
    "Tom Reed may take Mia Chen today, but is prohibited for Leo Chen",
  ])
}

test "an addition needs dates and declared adults, even if it's long past" with scenarios {
  rest = each("2027-01-14 | nobody", "2026-11-05 | Tom Reid", "Thu | Tom Reed")
  expect_refusal("{chens_and_sam}also: Mia Chen | {rest}\n", line_number: 12)
}
