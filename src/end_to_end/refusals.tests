// What the secretary is told when a file gets no sheets.
import server/scenarios { CommandResult }
import ./harness { example, expect_mistakes, run_on }
import ./schools { sam, sam_with_ana }

test "each mistake is pointed to, and no sheets are printed" with scenarios {
  file = concat([example, "never: Mia Chan | Rik Doyle\n# \u{1b}[31m\n"])
  report = """
    school.txt:29: there's no child or family called "Mia Chan". Check the spelling, or add the missing child: or family: line
    school.txt:29: there's no adult called "Rik Doyle". Check the spelling, or add the missing adult: line
        never: Mia Chan | Rik Doyle
    school.txt:30: there's a hidden control character here. Type the line again
        # \u{fffd}[31m
    """

  expect_mistakes(file, report)
}

test "each kind of unreadable line is explained, with its number and its text" with scenarios {
  (line, message) = each(
    (
      "nevr: Sam Doyle | Rick Doyle",
      "a line has to begin with class:, child:, family:, adult:, weekly:, only:, also:, never: or #",
    ),
    ("class: A never: B", "a line can have only one colon. Have two lines run together?"),
    ("class: A # B", "a # can only begin a line. Put a comment on a line of its own"),
    (
      "# never: Sam Doyle | Rick Doyle",
      "this comment holds a prohibition. Put the prohibition on its own line, or delete it if it has been lifted",
    ),
    (
      "# Staff only: Sam | Ada",
      "this comment holds \"only:\" and then a |, as if a line had run onto it. Start a new line there, or reword the comment",
    ),
    ("never: Sam Doyle", "write this line as never: CHILD | ADULTS"),
    ("also: Sam Doyle | Ana Doyle", "write this line as also: CHILD | DATES | ADULTS"),
    ("family: Doyles", "write this line as family: FAMILY | CHILDREN"),
    ("never: Sam Doyle |", "a name is missing, or has no letter or digit"),
    ("class: A, B", "\"A, B\" has to be one name, with no comma"),
    (
      "never: Sam Doyle | nobody",
      "\"nobody\" can only stand by itself, at the end of an only: line",
    ),
    ("weekly: A | Tues | B", "\"Tues\" isn't a day or a range of days, such as Tue or Mon to Fri"),
    ("weekly: A | Fri to Mon | B", "\"Fri to Mon\" ends before it begins"),
    (
      "also: A | 2026-12-01, 2026-12-21 to 2027-12-23 | B",
      "\"2026-12-21 to 2027-12-23\" covers more than 366 days, so check the year, or write a longer stretch as several ranges",
    ),
    (
      "only: A | 1/2 | B",
      "\"1/2\" isn't a real date or a range of dates, such as 2027-01-18 or 2027-01-18 to 2027-01-22",
    ),
  )

  file = concat(["\u{feff}\r\n{line}\r\n", example])
  expect_mistakes(file, "school.txt:2: {message}\n    {line}")
}

test "a prohibition that was saved in another encoding is pointed to" with scenarios {
  file = concat([example, "never: Sam Doyle | Jos", [u8(0xe9)]])
  report = """
    school.txt:29: this isn't UTF-8 text. Save the file as plain text, with the encoding UTF-8
        never: Sam Doyle | Jos\u{fffd}
    """

  expect_mistakes(file, report)
}

test "every one of a great many bad lines is pointed to" with scenarios {
  printed = run_on("oops\n".repeat(1500))
  numbers = printed.stderr.lines().filter_map(row => row.split(':').get(1)?.to_int())
  expect printed.exit_code == 1 and printed.stdout == ""
  expect numbers == List.filled_by(1500, index => index + 1)
}

test "someone who writes no one is told to write nobody" with scenarios {
  file = "{sam_with_ana}only: Sam Doyle | 2027-01-12 | no one\n"
  report = """
    school.txt:6: there's no adult called "no one". Check the spelling, or add the missing adult: line. To allow no one, write nobody
        only: Sam Doyle | 2027-01-12 | no one
    """

  expect_mistakes(file, report)
}

test "a near miss on an only: line gets a suggestion, and is told of nobody too" with scenarios {
  file = sam + "adult: José García\nonly: Sam Doyle | 2027-01-12 | Jose Garcia\n"
  report = """
    school.txt:4: there's no adult called "Jose Garcia". Did you mean "José García", on line 3? To allow no one, write nobody
        only: Sam Doyle | 2027-01-12 | Jose Garcia
    """

  expect_mistakes(file, report)
}

test "a child who's declared twice is told to change both names" with scenarios {
  report = """
    school.txt:3: line 2 already has the child "Sam Doyle", and one name has every word of the other. Remove one, or if they're different, give each a word that the other lacks
        child: SAM DOYLE | Room 4
    """

  expect_mistakes(sam + "child: SAM DOYLE | Room 4\n", report)
}

test "an empty file isn't taken for an empty school" with scenarios {
  expect run_on(each("", "# Nothing yet\n", "# Nothing yet\nadult: Jo\n")) == CommandResult {
    exit_code: 1,
    stderr: "pickup: no sheets were printed, since the file has no class: line\n",
  }
}
