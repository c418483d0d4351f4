import ./names { Name }

const tuesday = Date { year: 2027, month: 1, day: 12 }

fn entry(child: Str, allowed: [Adult]) -> Entry {
  Entry { child: Name(child), allowed, prohibited: [], has_exception: false }
}

fn numbered_adults(count: Int) -> List<Adult> {
  List.filled_by(count, index => Adult { name: Name("Adult {index}") })
}

fn pages_for(entries: [Entry]) -> List<Text> {
  pages(Sheet { classroom: Name("Owls"), entries }, tuesday)
}

test "each classroom begins a page" {
  wei = Adult {
    name: Name("Wei Chen"),
    note: "father, 555-0101, or after three o'clock at work on 555-0199",
  }

  mia = Entry {
    ..entry("Mia Chen", [wei, Adult { name: Name("Li Chen") }]),
    prohibited: [Adult { name: Name("Rick Doyle") }],
  }

  owls = Sheet {
    classroom: Name("Owls"),
    entries: [mia, Entry { ..entry("Zoe Park", []), has_exception: true }],
  }

  expect render([owls, Sheet { classroom: Name("Bees"), entries: [] }], tuesday) == """
    PICKUP SHEET: Owls
    Tuesday 12 January 2027                                      Page 1 of 1
    ========================================================================
    Mia Chen
    !! NEVER WITH     Rick Doyle
       May go with    Wei Chen - father, 555-0101, or after three o'clock at
                      work on 555-0199
       May go with    Li Chen
    ------------------------------------------------------------------------
    Zoe Park
       Change today   The usual weekly pickup does not apply.
    !! WARNING        NOBODY may take this child today. Call the office.
    ------------------------------------------------------------------------
    \u{c}PICKUP SHEET: Bees
    Tuesday 12 January 2027                                      Page 1 of 1
    ========================================================================
    No children are in this classroom.
    ------------------------------------------------------------------------

    """
}

type AdultCount = Int where 1 <= it <= 51

test "no page is too long, and an entry that fits on one is never split" (
  counts: List<AdultCount>,
) {
  entries = counts.map(count => entry("Child", numbered_adults(count)))
  printed = pages_for(entries)
  for index, page in printed {
    expect page.lines().size <= 56 and not page.contains("continued")
    expect page.lines()[1].ends_with("Page {index + 1} of {printed.size}")
  }

  expect printed.sum(page => page.count("May go with")) == counts.sum()
}

test "an entry that's longer than a page goes on under the child's name" {
  printed = pages_for([entry("Leo", []), entry("Mia", numbered_adults(52))])
    .map(page => page.lines().map(row => copy row))
  expect printed.map(rows => rows.size) == [6, 56, 6]
  expect printed[1][54..] == ["   May go with    Adult 50", "(continued on the next page)"]
  expect printed[2][3..5] == ["Mia (continued)", "   May go with    Adult 51"]
}

test "wide characters wrap by the room that they take" {
  expect wrapped("", "王芳 ".repeat(15)).map(row => unicode.display_width(row)) == [69, 4]
}

test "a name that's longer than a page is printed whole" {
  name = "Na ".repeat(2000)
  expect pages_for([entry(name, numbered_adults(1))])[0].count("Na") == 2000
}
