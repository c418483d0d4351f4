import unicode
import ./helpers { tuesday }
import ./names { Name }

fn entry(child: Str, allowed: [Adult]) -> Entry {
  Entry { child: Name(child), allowed, prohibited: [], has_exception: false }
}

fn numbered_adults(count: Int) -> List<Adult> {
  List.filled_by(count, index => Adult { name: Name("Adult {index}") })
}

fn pages_for(entries: [Entry]) -> List<Text> {
  pages(Sheet { classroom: Name("Owls"), entries }, tuesday)
}

test "each classroom begins a page" {
  wei = Adult {
    name: Name("Wei Chen"),
    note: "father, 555-0101, or after three o'clock at work on 555-0199",
  }

  mia = Entry {
    ..entry("Mia Chen", [wei, Adult { name: Name("Li Chen") }]),
    prohibited: [Adult { name: Name("Rick Doyle") }],
  }

  owls = Sheet {
    classroom: Name("Owls"),
    entries: [mia, Entry { ..entry("Zoe Park", []), has_exception: true }],
  }

  expect render([owls, Sheet { classroom: Name("Bees"), entries: [] }], tuesday) == """
    PICKUP SHEET: Owls
    Tuesday 12 January 2027                                      Page 1 of 1
    ========================================================================
    Mia Chen
    !! NEVER WITH     Rick Doyle
       May go with    Wei Chen - father, 555-0101, or after three o'clock at
                      work on 555-0199
       May go with    Li Chen
    ------------------------------------------------------------------------
    Zoe Park
       Change today   The usual weekly pickup does not apply.
    !! WARNING        NOBODY may take this child today. Call the office.
    ------------------------------------------------------------------------
    \u{c}PICKUP SHEET: Bees
    Tuesday 12 January 2027                                      Page 1 of 1
    ========================================================================
    No children are in this classroom.
    ------------------------------------------------------------------------

    """
}

type AdultCount = Int where 1 <= it <= 51

test "no page is too long, and an entry that fits on one is never split" (
  counts: List<AdultCount>,
) {
  entries = counts.map(count => entry("Child", numbered_adults(count)))
  printed = pages_for(entries)
  for index, page in printed {
    expect page.lines().size <= 56 and not page.contains("continued")
    expect page.lines()[1].ends_with("Page {index + 1} of {printed.size}")
  }

  expect printed.sum(page => page.count("May go with")) == counts.sum()
}

test "an entry that's longer than a page goes on under the child's name" {
  printed = pages_for([entry("Leo", []), entry("Mia", numbered_adults(52))])
    .map(page => page.lines().map(row => copy row))
  expect printed.map(rows => rows.size) == [6, 56, 6]
  expect printed[1][54..] == ["   May go with    Adult 50", "(continued on the next page)"]
  expect printed[2][3..5] == ["Mia (continued)", "   May go with    Adult 51"]
}

test "wide characters wrap by the room that they take" {
  expect wrapped("", "王芳 ".repeat(15)).map(row => unicode.display_width(row)) == [69, 4]
}

test "a name that's longer than a page is printed whole" {
  name = "Na ".repeat(2000)
  expect pages_for([entry(name, numbered_adults(1))])[0].count("Na") == 2000
}

// Each of these has to stay in one piece.
table Letter | typed: Str                 | columns: Int {
  plain      | "a"                        | 1
  wide       | "祖"                       | 2
  accented   | "e\u{323}\u{302}"          | 1
  voiced     | "か\u{3099}"               | 2
  hindi      | "कि"                       | 2
  burmese    | "က\u{102c}"                | 2
  korean     | "\u{1112}\u{1161}\u{11ab}" | 2
  heart      | "❤\u{fe0f}"                | 2
  flag       | "🇯🇵"                       | 2
}

type RunLength = Int where 1 <= it <= 80
type Word = List<(Letter, RunLength)> where 1 <= it.size <= 3
type Words = List<Word> where 1 <= it.size <= 4

fn spelled(word: Word) -> List<Letter> {
  word.flat_map(((letter, count)) => List.filled(count, letter))
}

// Places one letter at a time, as a typist would.
fn typed_rows(words: Words, indent: Int) -> Rows {
  margin = " ".repeat(indent)
  var rows = Rows(), column = 72
  for word in words {
    letters = spelled(word)
    if column + 1 + letters.sum(letter => letter.columns) <= 72 {
      rows[rows.size - 1].add(" ")
      column += 1
    } else {
      column = 72
    }

    for letter in letters {
      if column + letter.columns > 72 {
        rows.push(margin)
        column = indent
      }

      rows[rows.size - 1].add(letter.typed)
      column += letter.columns
    }
  }

  rows
}

test "words of any length fill their rows, and no letter is parted from its accents" (
  words: Words,
) {
  text = words.map(word => spelled(word).map(letter => letter.typed).join("")).join(" ")
  for indent in [0, 14, 18] {
    expect wrapped(" ".repeat(indent), text) == typed_rows(words, indent)
  }
}

// These join up with their neighbors, so a run of them can make one letter that's wider than a row.
const joiners: [Str; 14] = [
  " ",
  "क",
  "क्",
  "\u{93e}",
  "\u{301}",
  "\u{1100}",
  "\u{d4e}",
  "\u{e33}",
  "❤",
  "\u{fe0f}",
  "\u{200d}",
  "👩\u{200d}",
  "❤\u{fe0f}\u{200d}",
  "\u{1f3fb}",
]

type JoinerIndex = Int where 0 <= it < joiners.size
type Runs = List<(JoinerIndex, RunLength)> where it.size <= 6

fn beyond_ascii(text: Str) -> List<u8> { text.bytes.filter(byte => byte >= 0x80) }

// Tries the text as a classroom, a child, an adult and a note.
fn expect_to_fit(text: Str) {
  for place in 0..4 {
    var fields = List.filled(4, "A")
    fields[place] = "A{text}"
    adult = Adult { name: Name(fields[2]), note: fields[3] }
    sheet = Sheet { classroom: Name(fields[0]), entries: [entry(fields[1], [adult])] }
    output = render([sheet], tuesday)
    expect output.lines().all(row => unicode.display_width(row) <= 72)
    expect beyond_ascii(output) == beyond_ascii(text)
  }
}

test "no row is wider than 72 columns, and nothing is cut short" (runs: Runs) {
  expect_to_fit(runs.map(((joiner, count)) => joiners[joiner].repeat(count)).join(""))
}

test "even one letter that's wider than a row is made to fit" {
  for start in ["", "क", "❤\u{fe0f}"] {
    for joiner in joiners { expect_to_fit(start + joiner.repeat(80)) }
  }

  // A chain of consonants is broken before one of them, and not before its vowel.
  expect wrapped("", "क्".repeat(71) + "कि") == ["क्".repeat(71), "कि"]
}

test "the rows of a broken word count toward the page's length" {
  (columns, heights) = each((50 * 54, "56"), (50 * 54 + 1, "56 6"))
  printed = pages_for([
    entry("Mia", [Adult { name: Name("a".repeat(columns)) }, Adult { name: Name("Al") }]),
  ])
  expect printed.map(page => "{page.lines().size}").join(" ") == heights
}

// These sizes make names and notes wrap and entries run over several pages, but each one fits a
// page.
type WordCount = Int where 0 <= it <= 40
type ManyAdults = Int where 0 <= it <= 70

data EntryShape {
  name_words: WordCount,
  note_words: WordCount,
  allowed: ManyAdults,
  added: ManyAdults,
  prohibited: ManyAdults,
  has_exception: Bool,
}

type EntryShapes = List<EntryShape> where it.size <= 4
data SheetShape { name_words: WordCount, entries: EntryShapes }
type SheetShapes = List<SheetShape> where 1 <= it.size <= 2

// No two people have the same name, so that anyone who's out of place is noticed.
fn entry_shaped(shape: EntryShape, id: Str) -> Entry {
  note = "note ".repeat(shape.note_words).trim()
  usual = List.filled_by(shape.allowed, n => Adult { name: Name("Friend {id}.{n}"), note })
  added = List.filled_by(shape.added, n => Adult { name: Name("Guest {id}.{n}"), note })
  Entry {
    child: Name("Child {id}" + " name".repeat(shape.name_words)),
    allowed: usual + added,
    added,
    prohibited: List.filled_by(shape.prohibited, n => Adult { name: Name("Foe {id}.{n}"), note }),
    has_exception: shape.has_exception,
  }
}

fn sheet_shaped(shape: SheetShape, id: Int) -> Sheet {
  Sheet {
    classroom: Name("Room {id}" + " name".repeat(shape.name_words)),
    entries: List.filled_by(shape.entries.size, n => entry_shaped(shape.entries[n], "{id}.{n}")),
  }
}

// What a teacher learns from one label: whose it is, and all the text that's beside it.
data Reading { classroom: Text, child: Text, label: Text, text: Text }

fn expected_readings(sheet: Sheet, shown: Entry) -> List<Reading> {
  var said = List<(Text, Text)>()
  for adult in shown.prohibited {
    said.push(("!! NEVER WITH", "{adult.name.text} - {adult.note}".trim_suffix(" - ")))
  }

  if shown.has_exception {
    said.push(("Change today", "The usual weekly pickup does not apply."))
  }

  for adult in shown.allowed {
    label = if adult.name.text.starts_with("Guest") { "Also today" } else { "May go with" }
    said.push((label, "{adult.name.text} - {adult.note}".trim_suffix(" - ")))
  }

  if shown.allowed.size == 0 {
    said.push(("!! WARNING", "NOBODY may take this child today. Call the office."))
  }

  said.map(((label, text)) => {
    Reading { classroom: sheet.classroom.text, child: shown.child.text, label, text }
  })
}

// Reads a page by itself, as a teacher would who had been handed no other.
fn read_page(page: Str) -> List<Reading> {
  rows = page.lines()
  top = rows.find("=".repeat(72)) else panic("a page has a header")
  classroom = rows[..top - 1].map(row => row.trim()).join(" ").trim_prefix("PICKUP SHEET: ")
  var readings = List<Reading>(), heading = List<Str>()
  for row in rows[top + 1..] {
    if row == "-".repeat(72) {
      heading.clear()
    } else if row.starts_with(" ".repeat(18)) {
      readings[readings.size - 1].text.add(" {row.trim()}")
    } else if row.starts_with(" ") or row.starts_with("!") {
      child = heading.join(" ").trim_suffix(" (continued)")
      readings.push(Reading { classroom, child, label: row[..18].trim(), text: row[18..] })
    } else {
      heading.push(row)
    }
  }

  readings
}

fn expect_to_read_back(shapes: [SheetShape]) {
  all_sheets = List.filled_by(shapes.size, id => sheet_shaped(shapes[id], id))
  output = render(all_sheets, tuesday)
  printed = output.split('\u{c}').list()
  expect printed.flat_map(read_page)
    == all_sheets.flat_map(sheet => sheet.entries.flat_map(one => expected_readings(sheet, one)))
  for index, page in printed {
    expect page.lines().size <= 56 and page.lines().all(row => row.size <= 72)
    is_continued = printed.get(index + 1) is some(next) and next.contains("(continued)")
    expect page.ends_with(if is_continued { "(continued on the next page)\n" } else { "---\n" })
  }
}

test "each page, read by itself, has each adult under the right child" (shapes: SheetShapes) {
  expect_to_read_back(shapes)
}

test "a long entry goes on under its own child's name, wherever it is on the sheet" {
  short = EntryShape {
    name_words: 0,
    note_words: 0,
    allowed: 1,
    added: 1,
    prohibited: 0,
    has_exception: true,
  }

  long = EntryShape {
    ..short,
    note_words: 20,
    allowed: each(0, 60),
    added: each(0, 60),
    prohibited: 60,
  }

  var entries = List.filled(3, short)
  entries[each(0..3)] = long
  expect_to_read_back([SheetShape { name_words: 0, entries }])
}

test "the heading names the day of the week and the month" {
  (date, heading) = each(
    ("2027-02-01", "Monday 1 February 2027"),
    ("2027-03-31", "Wednesday 31 March 2027"),
    ("2027-09-30", "Thursday 30 September 2027"),
    ("2027-12-31", "Friday 31 December 2027"),
    ("2028-01-01", "Saturday 1 January 2028"),
    ("2032-02-29", "Sunday 29 February 2032"),
  )

  expect Date.parse(date).map(long_date) == heading
}
