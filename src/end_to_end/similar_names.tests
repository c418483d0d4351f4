// Names that could be taken for each other, by rules 2, 4 and 5 of "The whole file" in GRAMMAR.md.
import server/scenarios
import ./harness { expect_refusal, expect_sheets, header }
import ./schools { chens_and_sam, sam, sam_and_ada }

test "a prohibited adult can't be allowed under a longer name, a shorter one or a note"
    with scenarios {
  expect_refusal(
    sam + """
      adult: Rick Doyle
      adult: Rick Doyle (father)
      weekly: Sam Doyle | Mon to Fri | Rick Doyle (father)
      never: Sam Doyle | Rick Doyle
      """,
    line_number: 5,
  )
  expect_refusal(
    sam + """
      never: Sam Doyle | Rick Doyle
      adult: Rick Doyle
      adult: Grace Chen
      adult: Rick and Ana Doyle
      weekly: Sam Doyle | Mon to Fri | Grace Chen
      only: Sam Doyle | 2026-09-07 | Grace Chen, Rick and Ana Doyle
      """,
    line_number: 8,
  )
  expect_refusal(
    sam + """
      adult: José García
      adult: Ana García | mother, or her husband (JOSE)
      weekly: Sam Doyle | Mon to Fri | Ana García
      never: Sam Doyle | José García
      """,
    line_number: 5,
  )
  expect_refusal(
    sam + """
      adult: Rick Doyle | 555-0190
      adult: Rick Doyle (father)
      never: Sam Doyle | Rick Doyle (father)
      weekly: Sam Doyle | Tue | Rick Doyle
      """,
    line_number: 6,
  )
}

test "a family's rule can't name someone like an adult who's prohibited for one child"
    with scenarios {
  file = sam_and_ada + """
    family: Doyle family | Sam Doyle, Ada Doyle
    adult: Rick Doyle
    adult: Rick Doyle (father)
    weekly: Doyle family | Fri | Rick Doyle (father)
    never: Ada Doyle | Rick Doyle
    """

  expect_refusal(file, line_number: 7)
}

test "an addition can't name someone who could be taken for a prohibited adult" with scenarios {
  file = chens_and_sam + """
    also: {each("Mia Chen", "Chen family")} | 2027-01-12 | Tom Reed (next door)
    never: {each("Mia Chen", "Chen family")} | Tom Reed
    adult: Tom Reed (next door)
    """

  expect_refusal(file, line_number: 12)
}

test "namesakes are told apart if each has a word that the other lacks" with scenarios {
  file = sam + """
    adult: Rick Doyle Sr | father
    adult: Rick Doyle Jr | brother
    adult: Patrick Doyle Sr | uncle
    weekly: Sam Doyle | Mon to Fri | Rick Doyle Sr, Rick Doyle Jr, Patrick Doyle Sr
    never: Sam Doyle | Rick Doyle Sr
    """

  sheets = """
    {header("Room 4")}
    Sam Doyle
    !! NEVER WITH     Rick Doyle Sr - father
       May go with    Rick Doyle Jr - brother
       May go with    Patrick Doyle Sr - uncle
    ------------------------------------------------------------------------
    """

  expect_sheets(file, sheets)
}

test "both namesakes may be prohibited, and another child's prohibitions don't count"
    with scenarios {
  file = sam + """
    child: Mia Chen | Room 4
    adult: Rick Doyle
    adult: Rick Doyle (father)
    adult: Wei Chen | or Rick Doyle
    weekly: Mia Chen | Mon to Fri | Wei Chen
    weekly: Sam Doyle | Mon to Fri | Rick Doyle (father)
    never: Sam Doyle | Rick Doyle, Rick Doyle (father)
    """

  sheets = """
    {header("Room 4")}
    Mia Chen
       May go with    Wei Chen - or Rick Doyle
    ------------------------------------------------------------------------
    Sam Doyle
    !! NEVER WITH     Rick Doyle
    !! NEVER WITH     Rick Doyle (father)
    !! WARNING        NOBODY may take this child today. Call the office.
    ------------------------------------------------------------------------
    """

  expect_sheets(file, sheets, warnings: ["nobody may take Sam Doyle (Room 4)"])
}

test "a prohibition can't land on a child's namesake, or a family's" with scenarios {
  expect_refusal(
    """
      class: Room 4
      class: Room 5
      child: Sam Doyle | Room 4
      child: Sam Doyle (Room 5) | Room 5
      adult: Rick Doyle
      weekly: Sam Doyle (Room 5) | Tue | Rick Doyle
      never: Sam Doyle | Rick Doyle
      """,
    line_number: 4,
  )
  expect_refusal(
    sam + """
      child: Kit Doyle | Room 4
      family: Doyle family 2 | Kit Doyle
      family: Family DOYLE | Sam Doyle
      adult: Rick Doyle
      weekly: Doyle family 2 | Tue | Rick Doyle
      never: Family Doyle | Rick Doyle
      """,
    line_number: 5,
  )
}

test "a family can't list an unknown child, or have a name that's like a child's" with scenarios {
  expect_refusal(
    sam_and_ada + """
      family: Doyle family | Sam Doyle, Adda Doyle
      adult: Rick Doyle
      weekly: Ada Doyle | Tue | Rick Doyle
      never: Doyle family | Rick Doyle
      """,
    line_number: 4,
  )
  expect_refusal(
    """
      class: Room 4
      child: José García | Room 4
      child: Ana García | Room 4
      family: Jose Garcia | José García, Ana García
      adult: Luz García | mother
      weekly: Ana García | Mon to Fri | Luz García
      """,
    line_number: 4,
  )
}
