// The order of the sheets and their children, and where a page ends.
import server/scenarios
import ./harness { expect_sheets, header }
import ./schools { sam }

test "each classroom gets a sheet, with its children in alphabetical order" with scenarios {
  file = """
    class: Owls
    class: Bees
    child: Zoe Park | Owls
    child: Émile Roux | owls
    child: ada Doyle | Owls
    family: Bus 3 | Zoe Park, Émile Roux, ada Doyle
    adult: Jo | driver
    weekly: Bus 3 | Tuesday | Jo
    """

  sheets = """
    {header("Owls")}
    ada Doyle
       May go with    Jo - driver
    ------------------------------------------------------------------------
    Émile Roux
       May go with    Jo - driver
    ------------------------------------------------------------------------
    Zoe Park
       May go with    Jo - driver
    ------------------------------------------------------------------------
    \u{c}{header("Bees")}
    No children are in this classroom.
    ------------------------------------------------------------------------
    """

  expect_sheets(file, sheets)
}

fn numbered(name: Str, count: Int) -> List<Text> {
  List.filled_by(count, index => "{name} {(index + 1).zero_pad(2)}")
}

test "a child who doesn't fit on a page begins the next" with scenarios {
  pupils = numbered("Pupil", 18)
  file = """
    class: Room 4
    adult: Jo
    {pupils.map(pupil => "child: {pupil} | Room 4").join("\n")}
    family: Bus 3 | {pupils.join(", ")}
    weekly: Bus 3 | Tue | Jo
    """

  entries = pupils.map(pupil => "{pupil}\n   May go with    Jo\n{"-".repeat(72)}")
  sheets = """
    {header("Room 4", page: "Page 1 of 2")}
    {entries[..17].join("\n")}
    \u{c}{header("Room 4", page: "Page 2 of 2")}
    {entries[17]}
    """

  expect_sheets(file, sheets)
}

test "an entry that's longer than a page is continued under the child's name" with scenarios {
  adults = numbered("Helper", 51)
  file = sam + """
    adult: Rick Doyle
    {adults.map(adult => "adult: {adult}").join("\n")}
    weekly: Sam Doyle | Tue | {adults.join(", ")}
    never: Sam Doyle | Rick Doyle
    """

  sheets = """
    {header("Room 4", page: "Page 1 of 2")}
    Sam Doyle
    !! NEVER WITH     Rick Doyle
    {adults[..50].map(adult => "   May go with    {adult}").join("\n")}
    (continued on the next page)
    \u{c}{header("Room 4", page: "Page 2 of 2")}
    Sam Doyle (continued)
       May go with    Helper 51
    ------------------------------------------------------------------------
    """

  expect_sheets(file, sheets)
}
