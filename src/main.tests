// These tests run the real main on a simulated machine.
import server/scenarios { CommandResult, run_command, start_command, write_file }
import ./end_to_end/harness {
  example, expect_mistakes, expect_refusal, expect_sheets, header, printed_rows, run_on, with_tool,
}

const grammar_page: [u8] = embed "../GRAMMAR.md"

test "the example's sheets, with a warning for the child whom nobody may take" with scenarios {
  sheets = """
    {header("Room 4")}
    Mia Chen
       May go with    Wei Chen - father, 555-0101
       May go with    Grace Chen - grandmother, 555-0142
    ------------------------------------------------------------------------
    Sam Doyle
    !! NEVER WITH     Rick Doyle
    !! WARNING        NOBODY may take this child today. Call the office.
    ------------------------------------------------------------------------
    \u{c}{header("Kindergarten")}
    Ada Doyle
    !! NEVER WITH     Rick Doyle
       May go with    Ana Doyle - mother, 555-0177
    ------------------------------------------------------------------------
    Leo Chen
       Change today   The usual weekly pickup does not apply.
       May go with    Grace Chen - grandmother, 555-0142
    ------------------------------------------------------------------------
    """

  expect_sheets(example, sheets, warnings: ["nobody may take Sam Doyle (Room 4)"])
}

test "the example adds a neighbor for one day" with scenarios {
  rows = printed_rows(run_on(example, :thursday).stdout)
  expect rows.filter(row => row.contains("Also today"))
    == ["Room 4, Mia Chen: Also today Tom Reed - neighbor, 555-0163"]
}

test "the sample in GRAMMAR.md is accepted" with scenarios {
  sample = grammar_page.utf8_lossy().split_text("```").list()[1].trim_prefix("text")
  printed = run_on(sample, :next_monday)
  expect printed.exit_code == 0 and printed.stderr == ""
  expect printed.stdout.contains("Grace Chen") and not printed.stdout.contains("Wei Chen")
  expect run_on(sample, :thursday).stdout.count("Also today     Tom Reed") == 1
}

test "each mistake is pointed to, and no sheets are printed" with scenarios {
  file = concat([example, "never: Mia Chan | Rik Doyle\n# \u{1b}[31m\n"])
  report = """
    school.txt:29: there's no child or family called "Mia Chan". Check the spelling, or add the missing child: or family: line
    school.txt:29: there's no adult called "Rik Doyle". Check the spelling, or add the missing adult: line
        never: Mia Chan | Rik Doyle
    school.txt:30: there's a hidden control character here. Type the line again
        # \u{fffd}[31m
    """

  expect_mistakes(file, report)
}

test "each kind of unreadable line is explained, with its number and its text" with scenarios {
  (line, message) = each(
    (
      "nevr: Sam Doyle | Rick Doyle",
      "a line has to begin with class:, child:, family:, adult:, weekly:, only:, also:, never: or #",
    ),
    ("class: A never: B", "a line can have only one colon. Have two lines run together?"),
    ("class: A # B", "a # can only begin a line. Put a comment on a line of its own"),
    (
      "# never: Sam Doyle | Rick Doyle",
      "this comment holds a prohibition. Put the prohibition on its own line, or delete it if it has been lifted",
    ),
    (
      "# Staff only: Sam | Ada",
      "this comment holds \"only:\" and then a |, as if a line had run onto it. Start a new line there, or reword the comment",
    ),
    ("never: Sam Doyle", "write this line as never: CHILD | ADULTS"),
    ("also: Sam Doyle | Ana Doyle", "write this line as also: CHILD | DATES | ADULTS"),
    ("family: Doyles", "write this line as family: FAMILY | CHILDREN"),
    ("never: Sam Doyle |", "a name is missing, or has no letter or digit"),
    ("class: A, B", "\"A, B\" has to be one name, with no comma"),
    (
      "never: Sam Doyle | nobody",
      "\"nobody\" can only stand by itself, at the end of an only: line",
    ),
    ("weekly: A | Tues | B", "\"Tues\" isn't a day or a range of days, such as Tue or Mon to Fri"),
    ("weekly: A | Fri to Mon | B", "\"Fri to Mon\" ends before it begins"),
    (
      "also: A | 2026-12-01, 2026-12-21 to 2027-12-23 | B",
      "\"2026-12-21 to 2027-12-23\" covers more than 366 days, so check the year, or write a longer stretch as several ranges",
    ),
    (
      "only: A | 1/2 | B",
      "\"1/2\" isn't a real date or a range of dates, such as 2027-01-18 or 2027-01-18 to 2027-01-22",
    ),
  )

  file = concat(["\u{feff}\r\n{line}\r\n", example])
  expect_mistakes(file, "school.txt:2: {message}\n    {line}")
}

test "a prohibition that was saved in another encoding is pointed to" with scenarios {
  file = concat([example, "never: Sam Doyle | Jos", [u8(0xe9)]])
  report = """
    school.txt:29: this isn't UTF-8 text. Save the file as plain text, with the encoding UTF-8
        never: Sam Doyle | Jos\u{fffd}
    """

  expect_mistakes(file, report)
}

test "every one of a great many bad lines is pointed to" with scenarios {
  printed = run_on("oops\n".repeat(1500))
  numbers = printed.stderr.lines().filter_map(row => row.split(':').get(1)?.to_int())
  expect printed.exit_code == 1 and printed.stdout == ""
  expect numbers == List.filled_by(1500, index => index + 1)
}

// The lines that follow these begin at line 3.
const sam = "class: Room 4\nchild: Sam Doyle | Room 4\n"

test "a prohibited adult can't be allowed under a longer name, a shorter one or a note"
    with scenarios {
  expect_refusal(
    sam + """
      adult: Rick Doyle
      adult: Rick Doyle (father)
      weekly: Sam Doyle | Mon to Fri | Rick Doyle (father)
      never: Sam Doyle | Rick Doyle
      """,
    line_number: 5,
  )
  expect_refusal(
    sam + """
      never: Sam Doyle | Rick Doyle
      adult: Rick Doyle
      adult: Grace Chen
      adult: Rick and Ana Doyle
      weekly: Sam Doyle | Mon to Fri | Grace Chen
      only: Sam Doyle | 2026-09-07 | Grace Chen, Rick and Ana Doyle
      """,
    line_number: 8,
  )
  expect_refusal(
    sam + """
      adult: José García
      adult: Ana García | mother, or her husband (JOSE)
      weekly: Sam Doyle | Mon to Fri | Ana García
      never: Sam Doyle | José García
      """,
    line_number: 5,
  )
  expect_refusal(
    sam + """
      adult: Rick Doyle | 555-0190
      adult: Rick Doyle (father)
      never: Sam Doyle | Rick Doyle (father)
      weekly: Sam Doyle | Tue | Rick Doyle
      """,
    line_number: 6,
  )
}

test "namesakes are told apart if each has a word that the other lacks" with scenarios {
  file = sam + """
    adult: Rick Doyle Sr | father
    adult: Rick Doyle Jr | brother
    adult: Patrick Doyle Sr | uncle
    weekly: Sam Doyle | Mon to Fri | Rick Doyle Sr, Rick Doyle Jr, Patrick Doyle Sr
    never: Sam Doyle | Rick Doyle Sr
    """

  sheets = """
    {header("Room 4")}
    Sam Doyle
    !! NEVER WITH     Rick Doyle Sr - father
       May go with    Rick Doyle Jr - brother
       May go with    Patrick Doyle Sr - uncle
    ------------------------------------------------------------------------
    """

  expect_sheets(file, sheets)
}

test "both namesakes may be prohibited, and another child's prohibitions don't count"
    with scenarios {
  file = sam + """
    child: Mia Chen | Room 4
    adult: Rick Doyle
    adult: Rick Doyle (father)
    adult: Wei Chen | or Rick Doyle
    weekly: Mia Chen | Mon to Fri | Wei Chen
    weekly: Sam Doyle | Mon to Fri | Rick Doyle (father)
    never: Sam Doyle | Rick Doyle, Rick Doyle (father)
    """

  sheets = """
    {header("Room 4")}
    Mia Chen
       May go with    Wei Chen - or Rick Doyle
    ------------------------------------------------------------------------
    Sam Doyle
    !! NEVER WITH     Rick Doyle
    !! NEVER WITH     Rick Doyle (father)
    !! WARNING        NOBODY may take this child today. Call the office.
    ------------------------------------------------------------------------
    """

  expect_sheets(file, sheets, warnings: ["nobody may take Sam Doyle (Room 4)"])
}

test "a prohibition that has run onto the end of a comment stops the sheets" with scenarios {
  start = sam + "adult: Rick Doyle\nweekly: Sam Doyle | Mon to Fri | Rick Doyle\n"
  comment = each("# Court order of 4 January never:", "# Court order of 4 JanuaryNever :")
  expect_refusal("{start}{comment} Sam Doyle | Rick Doyle\n", line_number: 5)
}

// The lines that follow these begin at line 6.
const sam_with_ana = sam + "adult: Ana\nadult: Jo\nweekly: Sam Doyle | Tue | Ana\n"

test "an exception or a child that has run onto a comment stops the sheets" with scenarios {
  line = each(
    "# Ana is awayonly: Sam Doyle | 2027-01-12 | Jo",
    "# New pupilchild: Mia Chen | Room 4",
    "# also: Sam Doyle | 2027-01-12 | JoChild : Mia Chen | Room 4",
  )

  expect_refusal("{sam_with_ana}{line}\n", line_number: 6)
}

test "other comments are ignored, even if they say never or hold another rule" with scenarios {
  file = sam + """
    adult: Ana Doyle | mother
    # Each never: line needs a court order on file.
    # Room 4 | never: leave the gate open
    # only: Sam Doyle | 2027-01-12 | nobody
    weekly: Sam Doyle | Mon to Fri | Ana Doyle
    """

  sheets = """
    {header("Room 4")}
    Sam Doyle
       May go with    Ana Doyle - mother
    ------------------------------------------------------------------------
    """

  expect_sheets(file, sheets)
}

// The lines that follow these begin at line 4.
const sam_and_ada = sam + "child: Ada Doyle | Room 4\n"

test "a family can't list an unknown child, or have a name that's like a child's" with scenarios {
  expect_refusal(
    sam_and_ada + """
      family: Doyle family | Sam Doyle, Adda Doyle
      adult: Rick Doyle
      weekly: Ada Doyle | Tue | Rick Doyle
      never: Doyle family | Rick Doyle
      """,
    line_number: 4,
  )
  expect_refusal(
    """
      class: Room 4
      child: José García | Room 4
      child: Ana García | Room 4
      family: Jose Garcia | José García, Ana García
      adult: Luz García | mother
      weekly: Ana García | Mon to Fri | Luz García
      """,
    line_number: 4,
  )
}

test "a family's rules reach its children in every classroom, in the file's order" with scenarios {
  file = """
    class: Room 4
    class: Kindergarten
    child: Sam Doyle | Room 4
    child: Ada Doyle | Kindergarten
    child: Mia Chen | Room 4
    adult: Ana Doyle | mother
    adult: Rick Doyle
    adult: Pat Quinn | sitter
    weekly: Ada Doyle | Tue | Pat Quinn, Rick Doyle
    weekly: doyle  FAMILY | Mon to Fri | Ana Doyle
    weekly: Sam Doyle | Tue | Pat Quinn, Ana Doyle
    weekly: Mia Chen | Tue | Rick Doyle
    never: Doyle family | Rick Doyle
    family: Doyle family | Sam Doyle, Ada Doyle, Sam Doyle
    """

  sheets = """
    {header("Room 4")}
    Mia Chen
       May go with    Rick Doyle
    ------------------------------------------------------------------------
    Sam Doyle
    !! NEVER WITH     Rick Doyle
       May go with    Ana Doyle - mother
       May go with    Pat Quinn - sitter
    ------------------------------------------------------------------------
    \u{c}{header("Kindergarten")}
    Ada Doyle
    !! NEVER WITH     Rick Doyle
       May go with    Pat Quinn - sitter
       May go with    Ana Doyle - mother
    ------------------------------------------------------------------------
    """

  expect_sheets(file, sheets)
}

test "a child's own exception overrides the family's, which overrides the weekly rules"
    with scenarios {
  file = """
    class: Room 4
    child: Mia Chen | Room 4
    child: Leo Chen | Room 4
    child: Eve Chen | Room 4
    family: Chens | Mia Chen, Leo Chen, Eve Chen
    adult: Wei Chen | father
    adult: Grace Chen | grandmother
    adult: Pat Quinn | sitter
    weekly: Chens | Mon to Fri | Wei Chen
    weekly: Leo Chen | Wed | Pat Quinn
    only: Mia Chen | 2027-01-13 | Pat Quinn
    only: Chens | 2027-01-11 to 2027-01-15 | Grace Chen
    only: Leo Chen | 2027-01-12 | Pat Quinn
    only: Eve Chen | 2027-01-13 | nobody
    """

  sheets = """
    {header("Room 4", :wednesday)}
    Eve Chen
       Change today   The usual weekly pickup does not apply.
    !! WARNING        NOBODY may take this child today. Call the office.
    ------------------------------------------------------------------------
    Leo Chen
       Change today   The usual weekly pickup does not apply.
       May go with    Grace Chen - grandmother
    ------------------------------------------------------------------------
    Mia Chen
       Change today   The usual weekly pickup does not apply.
       May go with    Pat Quinn - sitter
    ------------------------------------------------------------------------
    """

  expect_sheets(file, sheets, :wednesday, warnings: ["nobody may take Eve Chen (Room 4)"])
}

test "two families' exceptions can't share a date, even if the child has their own" with scenarios {
  file = sam_and_ada + """
    child: Tom Reed | Room 4
    family: Ana's house | Sam Doyle, Ada Doyle
    family: Ben's house | Tom Reed, Sam Doyle
    adult: Ana Doyle | mother
    adult: Ben Reed | father
    only: Ana's house | 2027-02-01 to 2027-02-05 | Ana Doyle
    only: Ben's house | 2027-02-05 | Ben Reed
    only: Sam Doyle | 2027-02-05 | Ben Reed
    """

  expect_refusal(file, line_number: 10)
}

test "a family's rule can't name someone like an adult who's prohibited for one child"
    with scenarios {
  file = sam_and_ada + """
    family: Doyle family | Sam Doyle, Ada Doyle
    adult: Rick Doyle
    adult: Rick Doyle (father)
    weekly: Doyle family | Fri | Rick Doyle (father)
    never: Ada Doyle | Rick Doyle
    """

  expect_refusal(file, line_number: 7)
}

test "a child in two households gets the rules of both, and a half-sibling is warned of"
    with scenarios {
  file = """
    class: Room 4
    child: Sam Doyle | Room 4
    child: Ada Doyle | Room 4
    child: Tom Reed | Room 4
    family: Ana's house | Sam Doyle, Ada Doyle
    family: Ben's house | Sam Doyle, Tom Reed
    adult: Ana Doyle | mother
    adult: Ben Reed | father
    adult: Carl Webb
    weekly: Ben's house | Tue | Ben Reed, Carl Webb
    weekly: Ana's house | Mon to Fri | Ana Doyle
    only: Ana's house | 2027-01-11 | Ben Reed
    only: Ben's house | 2027-01-13 | Ana Doyle
    never: Ana's house | Carl Webb
    """

  sheets = """
    {header("Room 4")}
    Ada Doyle
    !! NEVER WITH     Carl Webb
       May go with    Ana Doyle - mother
    ------------------------------------------------------------------------
    Sam Doyle
    !! NEVER WITH     Carl Webb
       May go with    Ben Reed - father
       May go with    Ana Doyle - mother
    ------------------------------------------------------------------------
    Tom Reed
       May go with    Ben Reed - father
       May go with    Carl Webb
    ------------------------------------------------------------------------
    """

  expect_sheets(file, sheets, warnings: [
    "Carl Webb may take Tom Reed today, but is prohibited for Sam Doyle",
  ])
}

test "a prohibition that may have been left off is warned of last" with scenarios {
  file = """
    class: Room 4
    child: Sam Doyle | Room 4
    child: Ada Doyle | Room 4
    family: Doyle family | Sam Doyle, Ada Doyle
    adult: Ana Doyle | mother
    adult: Rick Doyle | father
    weekly: Doyle family | Mon to Fri | Ana Doyle
    only: Doyle family | 2027-01-12 | rick doyle
    never: Sam Doyle | Rick Doyle
    """

  sheets = """
    {header("Room 4")}
    Ada Doyle
       Change today   The usual weekly pickup does not apply.
       May go with    Rick Doyle - father
    ------------------------------------------------------------------------
    Sam Doyle
    !! NEVER WITH     Rick Doyle - father
       Change today   The usual weekly pickup does not apply.
    !! WARNING        NOBODY may take this child today. Call the office.
    ------------------------------------------------------------------------
    """

  expect_sheets(file, sheets, warnings: [
    "nobody may take Sam Doyle (Room 4)",
    "Rick Doyle may take Ada Doyle today, but is prohibited for Sam Doyle",
  ])
}

// The lines that follow these begin at line 12.
const chens_and_sam = """
  class: Room 4
  child: Mia Chen | Room 4
  child: Leo Chen | Room 4
  child: Sam Doyle | Room 4
  family: Chen family | Mia Chen, Leo Chen
  adult: Wei Chen | father
  adult: Grace Chen | grandmother
  adult: Tom Reed | neighbor
  adult: Ana Doyle | mother
  weekly: Chen family | Mon to Fri | Wei Chen
  weekly: Sam Doyle | Mon to Fri | Ana Doyle

  """

test "an added adult has a label of their own" with scenarios {
  file = chens_and_sam + """
    also: Mia Chen | 2027-01-14 | Tom Reed
    """

  sheets = """
    {header("Room 4", :thursday)}
    Leo Chen
       May go with    Wei Chen - father
    ------------------------------------------------------------------------
    Mia Chen
       May go with    Wei Chen - father
       Also today     Tom Reed - neighbor
    ------------------------------------------------------------------------
    Sam Doyle
       May go with    Ana Doyle - mother
    ------------------------------------------------------------------------
    """

  expect_sheets(file, sheets, :thursday)
}

test "an addition does nothing on other dates, or in a comment" with scenarios {
  file = chens_and_sam + """
    also: Mia Chen | 2027-01-11 to 2027-01-13, 2027-01-15 | Tom Reed
    # also: Leo Chen | 2027-01-14 | Tom Reed
    """

  sheets = """
    {header("Room 4", :thursday)}
    Leo Chen
       May go with    Wei Chen - father
    ------------------------------------------------------------------------
    Mia Chen
       May go with    Wei Chen - father
    ------------------------------------------------------------------------
    Sam Doyle
       May go with    Ana Doyle - mother
    ------------------------------------------------------------------------
    """

  expect_sheets(file, sheets, :thursday)
}

test "additions add up, and each adult is shown once, in the file's order" with scenarios {
  file = chens_and_sam + """
    also: Leo Chen | 2027-01-14 | Grace Chen
    ALSO : chen family | 2027-01-11 to 2027-01-14 | Tom Reed, Wei Chen, Grace Chen
    also: Mia Chen | 2027-01-14 to 2027-01-15 | Ana Doyle, tom reed
    """

  sheets = """
    {header("Room 4", :thursday)}
    Leo Chen
       May go with    Wei Chen - father
       Also today     Grace Chen - grandmother
       Also today     Tom Reed - neighbor
    ------------------------------------------------------------------------
    Mia Chen
       May go with    Wei Chen - father
       Also today     Tom Reed - neighbor
       Also today     Grace Chen - grandmother
       Also today     Ana Doyle - mother
    ------------------------------------------------------------------------
    Sam Doyle
       May go with    Ana Doyle - mother
    ------------------------------------------------------------------------
    """

  expect_sheets(file, sheets, :thursday)
}

test "an addition adds to an exception, even one that says nobody" with scenarios {
  file = chens_and_sam + """
    only: Chen family | 2027-01-11 to 2027-01-15 | Grace Chen
    also: Mia Chen | 2027-01-14 | Wei Chen, Grace Chen
    only: Sam Doyle | 2027-01-14 | nobody
    also: Sam Doyle | 2027-01-14 | Tom Reed
    """

  sheets = """
    {header("Room 4", :thursday)}
    Leo Chen
       Change today   The usual weekly pickup does not apply.
       May go with    Grace Chen - grandmother
    ------------------------------------------------------------------------
    Mia Chen
       Change today   The usual weekly pickup does not apply.
       May go with    Grace Chen - grandmother
       Also today     Wei Chen - father
    ------------------------------------------------------------------------
    Sam Doyle
       Change today   The usual weekly pickup does not apply.
       Also today     Tom Reed - neighbor
    ------------------------------------------------------------------------
    """

  expect_sheets(file, sheets, :thursday)
}

test "a child who has only an added adult gets no warning" with scenarios {
  file = chens_and_sam + """
    adult: Priya Natarajan | chess coach, 555-0163, drives a green minivan, please ask for a photo ID
    also: Chen family | 2027-01-16 | Priya Natarajan
    """

  sheets = """
    {header("Room 4", :saturday)}
    Leo Chen
       Also today     Priya Natarajan - chess coach, 555-0163, drives a
                      green minivan, please ask for a photo ID
    ------------------------------------------------------------------------
    Mia Chen
       Also today     Priya Natarajan - chess coach, 555-0163, drives a
                      green minivan, please ask for a photo ID
    ------------------------------------------------------------------------
    Sam Doyle
    !! WARNING        NOBODY may take this child today. Call the office.
    ------------------------------------------------------------------------
    """

  expect_sheets(file, sheets, :saturday, warnings: ["nobody may take Sam Doyle (Room 4)"])
}

test "an addition can't allow a prohibited adult, and a brother or sister's is warned of"
    with scenarios {
  file = chens_and_sam + """
    only: Sam Doyle | 2027-01-14 | nobody
    also: Sam Doyle | 2027-01-14 | Tom Reed
    also: Chen family | 2027-01-14 | Tom Reed, Ana Doyle
    never: Sam Doyle | Tom Reed
    never: Chen family | Ana Doyle
    never: Leo Chen | Tom Reed
    """

  sheets = """
    {header("Room 4", :thursday)}
    Leo Chen
    !! NEVER WITH     Ana Doyle - mother
    !! NEVER WITH     Tom Reed - neighbor
       May go with    Wei Chen - father
    ------------------------------------------------------------------------
    Mia Chen
    !! NEVER WITH     Ana Doyle - mother
       May go with    Wei Chen - father
       Also today     Tom Reed - neighbor
    ------------------------------------------------------------------------
    Sam Doyle
    !! NEVER WITH     Tom Reed - neighbor
       Change today   The usual weekly pickup does not apply.
    !! WARNING        NOBODY may take this child today. Call the office.
    ------------------------------------------------------------------------
    """

  expect_sheets(file, sheets, :thursday, warnings: [
    "nobody may take Sam Doyle (Room 4)",
    "Tom Reed may take Mia Chen today, but is prohibited for Leo Chen",
  ])
}

test "an addition needs dates and declared adults, even if it's long past" with scenarios {
  rest = each("2027-01-14 | nobody", "2026-11-05 | Tom Reid", "Thu | Tom Reed")
  expect_refusal("{chens_and_sam}also: Mia Chen | {rest}\n", line_number: 12)
}

test "an addition can't name someone who could be taken for a prohibited adult" with scenarios {
  file = chens_and_sam + """
    also: {each("Mia Chen", "Chen family")} | 2027-01-12 | Tom Reed (next door)
    never: {each("Mia Chen", "Chen family")} | Tom Reed
    adult: Tom Reed (next door)
    """

  expect_refusal(file, line_number: 12)
}

test "a prohibition can't land on a child's namesake, or a family's" with scenarios {
  expect_refusal(
    """
      class: Room 4
      class: Room 5
      child: Sam Doyle | Room 4
      child: Sam Doyle (Room 5) | Room 5
      adult: Rick Doyle
      weekly: Sam Doyle (Room 5) | Tue | Rick Doyle
      never: Sam Doyle | Rick Doyle
      """,
    line_number: 4,
  )
  expect_refusal(
    sam + """
      child: Kit Doyle | Room 4
      family: Doyle family 2 | Kit Doyle
      family: Family DOYLE | Sam Doyle
      adult: Rick Doyle
      weekly: Doyle family 2 | Tue | Rick Doyle
      never: Family Doyle | Rick Doyle
      """,
    line_number: 5,
  )
}

test "a mistyped year can't stretch a few days to more than a year" with scenarios {
  line = "{each("also", "only")}: Sam Doyle | 2026-12-21 to 2027-12-{each(23, 22)} | Jo"
  expect_refusal("{sam_with_ana}{line}\n", line_number: 6)
}

test "names, comments and ranges that are just within the rules get sheets" with scenarios {
  file = """
    class: Room 4
    child: Sam A. Doyle | Room 4
    child: Sam B. Doyle | Room 4
    family: Doyle | Sam A. Doyle
    adult: Ana
    adult: Jo
    weekly: Doyle | Tue | Ana
    # only: Sam A. Doyle | 2027-01-12 | nobody
    ## child: Mia Chen | Room 4
    # Staff only: keep this file private
    also: Sam B. Doyle | 2026-12-21 to 2027-12-21, 2027-12-22 to 2028-06-30 | Jo
    """

  sheets = """
    {header("Room 4")}
    Sam A. Doyle
       May go with    Ana
    ------------------------------------------------------------------------
    Sam B. Doyle
       Also today     Jo
    ------------------------------------------------------------------------
    """

  expect_sheets(file, sheets)
}

test "a word that's too wide for a row carries on in the next" with scenarios {
  file = sam + """
    adult: 田中花子 | 祖母です。迎えが遅れる場合は必ず母親の携帯電話に連絡してください
    adult: Ana | anastasia.featherstonehaugh-cholmondeley@pediatrics.riverside-general-hospital.example or call
    weekly: Sam Doyle | Tue | 田中花子, Ana
    """

  sheets = """
    {header("Room 4")}
    Sam Doyle
       May go with    田中花子 -
                      祖母です。迎えが遅れる場合は必ず母親の携帯電話に連絡し
                      てください
       May go with    Ana -
                      anastasia.featherstonehaugh-cholmondeley@pediatrics.ri
                      verside-general-hospital.example or call
    ------------------------------------------------------------------------
    """

  expect_sheets(file, sheets)
}

test "someone who writes no one is told to write nobody" with scenarios {
  file = "{sam_with_ana}only: Sam Doyle | 2027-01-12 | no one\n"
  report = """
    school.txt:6: there's no adult called "no one". Check the spelling, or add the missing adult: line. To allow no one, write nobody
        only: Sam Doyle | 2027-01-12 | no one
    """

  expect_mistakes(file, report)
}

test "an empty file isn't taken for an empty school" with scenarios {
  expect run_on(each("", "# Nothing yet\n")) == CommandResult {
    exit_code: 1,
    stderr: "pickup: no sheets were printed, since the file has no class: line\n",
  }
}

test "the file that's read, and named in a mistake, is the one that was given" with scenarios {
  with_tool(() => {
    write_file("bad.txt", "oops")
    expect run_command("bad.txt 2027-01-12").stderr.starts_with("bad.txt:1: ")
  })
}

test "a missing file or a bad command line" with scenarios {
  with_tool(() => {
    expect run_command("x 2027-01-12")
      == CommandResult { exit_code: 2, stderr: "pickup: \"x\": no such file or folder\n" }
    refused = run_command(each("", "school.txt", "school.txt 2027-02-29", "school.txt 12/01/2027"))
    expect refused.exit_code == 2 and refused.stdout == ""
  })
}

test "lost output is reported" with scenarios {
  with_tool(() => {
    process = start_command("school.txt 2027-01-12")
    process.close_output()
    expect process.wait_for_exit(1m) == 3
  })
}
