fn period(first: Str, last: Str) -> Period {
  Period {
    first: Date.parse(first) else panic("a test's date exists"),
    last: Date.parse(last) else panic("a test's date exists"),
  }
}

test "blank lines and comments say nothing" {
  expect parse_line(each("", " \t\u{a0}", "#", "  # weekly: Mia | Tue | Rick")) is none
}

test "each kind of statement" {
  expect parse_line("class: Room 4") == :classroom(Name("Room 4"))
  expect parse_line("child: Mia | Room 4") == :child(Name("Mia"), Name("Room 4"))
  expect parse_line("family: Chens | Mia, Leo")
    == :family(Name("Chens"), [Name("Mia"), Name("Leo")])
  expect parse_line("adult: Wei") == :adult(Adult { name: Name("Wei") })
  expect parse_line("adult: Wei | father,  555")
    == :adult(Adult { name: Name("Wei"), note: "father, 555" })
  expect parse_line("weekly: Mia | Mon to Wed, Sunday, Tue | Wei, Li")
    == :weekly(Name("Mia"), [1, 2, 3, 7], [Name("Wei"), Name("Li")])
  expect parse_line("never: Mia | Rick, Al")
    == :prohibition(Name("Mia"), [Name("Rick"), Name("Al")])

  periods: List<Period> = [period("2027-12-30", "2028-01-02"), period("2028-02-29", "2028-02-29")]
  dates = "2027-12-30 to 2028-01-02, 2028-02-29"
  expect parse_line("only: Mia | {dates} | Li") == :exception(Name("Mia"), periods, [Name("Li")])
  expect parse_line("only: Mia | {dates} | Nobody") == :exception(Name("Mia"), periods, [])
  expect parse_line("also: Mia | {dates} | Li, Al")
    == :addition(Name("Mia"), periods, [Name("Li"), Name("Al")])
}

test "spacing and the case of keywords are free" {
  line = each("WEEKLY:Mia|tHU TO friday|Wei", "\t Weekly\u{a0}: Mia\t| Thu\u{a0}to\tFri |  Wei ")
  expect parse_line(line) == :weekly(Name("Mia"), [4, 5], [Name("Wei")])
}

test "a line has to be text, with nothing hidden in it" {
  expect parse_line([u8('#'), 0xe9]) fails :not_utf8
  hidden =
    each("\r", "\u{b}", "\u{c}", "\u{85}", "\u{2028}", "\u{2029}", "\u{0}", "\u{1b}", "\u{202e}")
  expect parse_line("# Court order{hidden}never: Mia | Rick") fails :control_character
}

test "a line has to begin with a keyword and a colon" {
  expect parse_line(
    each("nevr: Mia | Rick", "never Mia | Rick", ": Mia", "Rick")
  ) fails :unknown_keyword
}

test "a prohibition can't hide at the end of another statement" {
  start = each("class: Room 4", "adult: Al", "adult: Al | uncle", "adult: Al |", "never: Bo | Al")
  expect parse_line("{start} never: Mia | Rick") fails :second_colon
  expect parse_line("{start} # not Rick") fails :hash
}

test "a comment that holds several lines is refused for a prohibition, or else for the first" {
  expect parse_line("# Away only: Mia | Al never: Mia | Rick") fails :prohibition_in_comment
  expect parse_line("# Away only: Mia | Al child: Leo | A") fails :line_in_comment(:exception)
  expect parse_line("# only: Mia | Al child: Leo | A") fails :line_in_comment(:child)
}

test "each statement has its own number of fields" {
  expect parse_line("class: A | B") fails :wrong_form(:classroom)
  expect parse_line(each("child: Mia", "child: Mia | A | B")) fails :wrong_form(:child)
  expect parse_line(each("family: Chens", "family: Chens | Mia | Leo")) fails :wrong_form(:family)
  expect parse_line(each("adult: Al |", "adult: Al | a | b")) fails :wrong_form(:adult)
  expect parse_line(each("weekly: Mia | Al", "weekly: Mia | Mon | Al | Bo")) fails :wrong_form(
    :weekly
  )
  expect parse_line("only: Mia | 2027-01-12") fails :wrong_form(:exception)
  expect parse_line("also: Mia | {each("Al", "2027-01-12 | Al | Bo")}") fails :wrong_form(:addition)
  expect parse_line(each("never: Mia", "never: Mia | Mon | Al")) fails :wrong_form(:prohibition)
}

test "names" {
  expect parse_line(
    "never: Mia | {each("", "Al,", ",Al", "Al,,Bo", "??", "\u{3164}")}"
  ) fails :missing_name
  expect parse_line("{each("only", "also")}: Mia | 2027-01-12 |") fails :missing_name
  expect parse_line("family: Chens |") fails :missing_name
  expect parse_line("never: Mia, Leo | Al") fails :comma_in_name("Mia, Leo")
  expect parse_line("adult: Al Doyle, Jr.") fails :comma_in_name("Al Doyle, Jr.")
}

test "only an exception can say nobody" {
  line = each(
    "adult: NOBODY",
    "family: Chens | nobody",
    "never: Mia | nobody",
    "weekly: Mia | Mon | nobody",
    "only: Mia | 2027-01-12 | nobody, Al",
    "also: Mia | 2027-01-12 | nobody",
  )
  expect parse_line(line) fails :misplaced_nobody
}

test "days" {
  days = each("", "Tues", "Mo", "Mon-Fri", "Mon Tue", "Mon to", "Mon and Fri", "Mon to Wed to Fri")
  expect parse_line("weekly: Mia | Sat, {days} | Al") fails :bad_day(days)
  expect parse_line("weekly: Mia | Sun to Mon | Al") fails :backward_range("Sun to Mon")
}

test "dates" {
  dates = each("", "2027-02-29", "2027-13-01", "2027-1-5", "01/05/2027", "Tue", "2027-01-05 to 9")
  keyword = each("only", "also")
  expect parse_line("{keyword}: Mia | {dates} | Al") fails :bad_date(dates)
  backward = "2027-01-05 to 2027-01-04"
  expect parse_line("{keyword}: Mia | {backward} | Al") fails :backward_range(backward)
}

type Length = Int where 1 <= it <= 1500

test "each range may cover up to 366 days, counting both ends" (start: u16, drawn: Length) {
  first = Date.from_day_number(Int(start))
  for length in [drawn, 366, 367] {
    range = "{first} to {Date.from_day_number(Int(start) + length - 1)}"
    for keyword in ["only", "also"] {
      line = "{keyword}: Mia | 1960-01-01 to 1960-12-31, {range} | Al"
      expect is_rejected(line) == (length > 366)
    }
  }
}

test "a file may have a byte order mark, CR LF, and no ending on its last line" {
  expected: List<Content> = [
    :statement(:classroom(Name("A"))),
    :nothing,
    :unreadable(:unknown_keyword),
    :statement(:classroom(Name("B"))),
  ]
  expect parse("\u{feff}class: A\r\n\r\noops\nclass: B") == expected
}

// A second parser, written from GRAMMAR.md. It reads tokens from left to right, where the real one
// splits at punctuation, and the two share only `Name`. It knows just the characters of `pieces`.
type Reference { tokens: List<Text> }
type Rejected {}

fn tokens_of(line: Str) -> List<Text> {
  var spaced = line.replace("\u{a0}", " ")
  for mark in [":", "|", ",", "#"] { spaced = spaced.replace(mark, " {mark} ") }
  spaced.words().map(word => copy word)
}

fn Reference.skip(edit self, token: Str) -> Bool {
  if @tokens.is_empty() or @tokens[0].lower_ascii() != token { return false }
  _ = @tokens.remove(0)
  true
}

fn Reference.need(edit self, token: Str) {
  if not @skip(token) { fail Rejected {} }
}

fn Reference.name(edit self) -> Name {
  var words = List<Text>()
  while @tokens.first() is some(word) and not ":|,#".contains(word) {
    words.push(@tokens.remove(0))
  }

  text = words.join(" ")
  has_letter = text.chars.any(c => c is 'a'..='z' | 'A'..='Z' | '0'..='9' | '王')
  if not has_letter or text.lower_ascii() == "nobody" { fail Rejected {} }
  Name(text)
}

fn Reference.names(edit self) -> List<Name> {
  var found: List<Name> = [@name()]
  while @skip(",") { found.push(@name()) }
  found
}

// Reads ranges of the words in `known`, which are in order, and gives the positions of their ends.
fn Reference.ranges(edit self, known: [Str]) -> List<(Int, Int)> {
  var found = List<(Int, Int)>()
  loop {
    first = @one_of(known)
    last = if @skip("to") { @one_of(known) } else { first }
    if first > last { fail Rejected {} }
    found.push((first, last))
    if not @skip(",") { return found }
  }
}

fn Reference.one_of(edit self, known: [Str]) -> Int {
  for index, spellings in known {
    for word in spellings.words() {
      if @skip(word) { return index }
    }
  }

  fail Rejected {}
}

const known_days: [Str; 7] = [
  "mon monday", "tue tuesday", "wed wednesday", "thu thursday", "fri friday", "sat saturday",
  "sun sunday",
]

const known_dates: [Str; 3] = ["2027-01-18", "2027-02-01", "2028-02-29"]

fn Reference.periods(edit self) -> List<Period> {
  ranges = @ranges(known_dates)

  // The last known date is more than 366 days after the others.
  if ranges.any(((a, b)) => a < 2 and b == 2) { fail Rejected {} }
  ranges.map(((a, b)) => period(known_dates[a], known_dates[b]))
}

fn Reference.statement(edit self, line: Str) -> Statement {
  keyword = @tokens.remove(0).lower_ascii()
  @need(":")
  subject = @name()
  if keyword == "class" { return :classroom(subject) }
  if keyword == "adult" and @tokens.is_empty() { return :adult(Adult { name: subject }) }

  @need("|")
  match keyword[..] {
    "child" => :child(subject, @name())
    "family" => :family(subject, @names())
    "never" => :prohibition(subject, @names())
    "adult" => {
      if @tokens.is_empty() or @tokens.any(token => ":|#".contains(token)) { fail Rejected {} }
      @tokens.clear()
      note = (line.cut('|').1 else panic("a | was read")).replace("\u{a0}", " ")
      :adult(Adult { name: subject, note: note.words().list().join(" ") })
    }
    "weekly" => {
      var days = List<Weekday>()
      for (first, last) in @ranges(known_days) {
        for day in first..=last { days.push_unique(day + 1) }
      }

      @need("|")
      :weekly(subject, days, @names())
    }
    "only" => {
      periods = @periods()
      @need("|")
      is_nobody = @tokens.size == 1 and @skip("nobody")
      :exception(subject, periods, if is_nobody { [] } else { @names() })
    }
    "also" => {
      periods = @periods()
      @need("|")
      :addition(subject, periods, @names())
    }
    else => fail Rejected {}
  }
}

const switchable: [Str; 5] = ["child", "family", "weekly", "only", "also"]

fn Reference.comment(edit self) {
  while @skip("#") {}
  if @tokens.first() is some(first) and switchable.any(keyword => first.lower_ascii() == keyword) {
    _ = @tokens.remove(0)
  }

  while not @tokens.is_empty() {
    word = @tokens.remove(0).lower_ascii()
    is_keyword = word.ends_with("never") or switchable.any(keyword => word.ends_with(keyword))
    if is_keyword and @tokens.first() == ":" and @tokens.has("|") { fail Rejected {} }
  }
}

fn reference_parse(line: Str) -> Statement? {
  var reference = Reference { tokens: tokens_of(line) }
  if reference.tokens.is_empty() { return none }
  if reference.skip("#") {
    reference.comment()
    return none
  }

  statement = reference.statement(line)
  if not reference.tokens.is_empty() { fail Rejected {} }
  statement
}

fn is_rejected(line: Str) -> Bool {
  _ = parse_line(line) catch _ { return true }
  false
}

fn expect_parsers_to_agree(line: Str) {
  expected = reference_parse(line) catch _ {
    expect is_rejected(line)
    return
  }

  expect parse_line(line) == expected
}

// Each ~ separates two pieces of the line.
const samples: [Str; 11] = [
  "class~:~ ~Room~ ~4",
  "child~:~ ~Mia~ ~|~ ~Room~ ~4",
  "family~:~The~ ~Chens~|~Mia~,~Leo~ ~Chen~,~Mia",
  "adult~:~ ~Al",
  "adult~:~Al~|~uncle~,~ ~555",
  "weekly~:~Mia~|~Mon~ ~to~ ~Wed~,~Sun~,~Tuesday~|~Al~,~Bo~,~Cy~ ~Dee~,~Ed",
  "only~:~Mia~|~2027-01-18~ ~to~ ~2027-02-01~,~2028-02-29~,~2027-01-18~|~Al~,~Bo~,~Cy",
  "only~:~Mia~|~2027-02-01~|~nobody",
  "also~:~Mia~|~2027-01-18~ ~to~ ~2027-02-01~,~2028-02-29~|~Al~,~Bo~ ~Dee~,~Al",
  "also~:~Mia~|~2027-02-01~|~Al",
  "never~:~Mia~|~Al~,~Bo~,~Cy~ ~Dee~,~Ed",
]

const pieces: [Str; 39] = [
  "",
  " ",
  "\t",
  "\u{a0}",
  ":",
  "|",
  ",",
  "#",
  ";",
  "-",
  "?",
  "to",
  "TO",
  "and",
  "nobody",
  "NoBody",
  "class",
  "Child",
  "Family",
  "ADULT",
  "weekly",
  "only",
  "Also",
  "never",
  "Al",
  "王",
  "s",
  "mon",
  "Thursday",
  "FRI",
  "Saturday",
  "sunday",
  "day",
  "2027-01-18",
  "2027-02-01",
  "2028-02-29",
  "2027-02-29",
  "2027-1-18",
  "+027-01-18",
]

type SampleIndex = Int where 0 <= it < samples.size
type PieceIndex = Int where 0 <= it < pieces.size
data Slip { position: u8, piece: PieceIndex, replaces: Bool }
type Slips = List<Slip> where it.size <= 4

fn with_slips(sample: Str, slips: [Slip]) -> Text {
  var parts = sample.split('~').list()
  for slip in slips {
    at = Int(slip.position) % (parts.size + 1)
    if slip.replaces and at < parts.size { _ = parts.remove(at) }
    parts.insert(at, pieces[slip.piece])
  }

  parts.join("")
}

fn with_each_slip(sample: Str) -> List<Text> {
  var lines = List<Text>()
  for position in 0..=sample.split('~').count() {
    for piece in 0..pieces.size {
      for replaces in [false, true] {
        lines.push(with_slips(sample, [Slip { position: u8(position), piece, replaces }]))
      }
    }
  }

  lines
}

test "the parser agrees with a second one on every single slip in each kind of line" {
  for sample in samples {
    expect parse_line(with_slips(sample, [])) is not none
    for line in with_each_slip(sample) { expect_parsers_to_agree(line) }
  }
}

test "the parser agrees with a second one on every single slip in a comment" {
  sample = each(
    "#~ ~Order~ ~never~ ~:~Mia~|~Al",
    "#~Mia~|~never~:~Al~:~Bo",
    "#~never~ ~mind~:~only~:~Mia~|~Al~|~never~:",
    "#~ ~#~only~:~Mia~|~Al~:~Bo~|",
    "#~Al~ ~:~Mia~|~Bo",
  )

  for line in with_each_slip(sample) { expect_parsers_to_agree(line) }
}

test "the parser agrees with a second one after several slips" (sample: SampleIndex, slips: Slips) {
  expect_parsers_to_agree(with_slips(samples[sample], slips))
}

fn is_prohibition(line: Str) -> Bool {
  statement = parse_line(line) catch _ { return false }
  statement is some(:prohibition(..))
}

test "no line that's read as a prohibition can hide at the end of any comment" (
  start: List<PieceIndex>,
  text: Text,
) {
  comment = "#{start.map(piece => pieces[piece]).join("")}{text}"
  for line in with_each_slip("NeVeR~:~Mia~|~Al") {
    if is_prohibition(line) { expect is_rejected(comment + line) }
  }
}

// The well-formed child, family and rule lines that are within one slip of a sample.
fn lines_that_matter(sample: Str) -> List<Text> {
  with_each_slip(sample).filter(line => {
    statement = parse_line(line) catch _ { return false }
    statement is some(found) and found is not :classroom(_) | :adult(_)
  })
}

test "no child, family or rule can hide after any comment's text" (
  start: List<PieceIndex>,
  text: Text,
  sample: SampleIndex,
) {
  comment = "#{start.map(piece => pieces[piece]).join("")}{text}"
  if comment.chars.all(c => c == '#' or c.is_space()) { return }
  for line in lines_that_matter(samples[sample]) { expect is_rejected(comment + line) }
}

test "hashes and spaces in front switch off any of those but a prohibition" {
  for line in samples.flat_map(lines_that_matter) {
    for start in ["#", " ## ", "#\t#\u{a0}#\u{3000}"] {
      expect is_rejected(start + line) == is_prohibition(line)
    }
  }
}

test "a comment is refused for just the spacing that a prohibition may have" {
  set_time_limit(120s)
  for code in 0..0x10000 {
    c = Char.of(u32(code)) else continue
    if c == ':' or is_rejected("#{c}") { continue }
    line = "never{c}{c}: Mia | Al"
    expect is_rejected("# Order{line}") == is_prohibition(line)
  }
}

test "a line's lists are never cut short" {
  adults = List.filled_by(3000, index => "Adult {index}")
  dates = List.filled_by(3000, index => "{2027 + index}-01-18")
  expect parse_line("never: Mia | {adults.join(", ")}")
    == :prohibition(Name("Mia"), adults.map(adult => Name(adult)))
  expect parse_line("only: Mia | {dates.join(", ")} | nobody")
    == :exception(Name("Mia"), dates.map(date => period(date, date)), [])
}

test "just the characters that GRAMMAR.md rules out are refused in a comment" {
  set_time_limit(120s)
  for code in 0..0x110000 {
    c = Char.of(u32(code)) else continue
    is_control = code is 0..=8 | 10..=0x1f | 0x7f..=0x9f
    is_separator = code is 0x2028 | 0x2029
    changes_direction = code is 0x61c | 0x200e | 0x200f | 0x202a..=0x202e | 0x2066..=0x2069
    is_reserved = code is 0x10fe80..=0x10feff
    expect is_rejected("#{c}") == (is_control or is_separator or changes_direction or is_reserved)
  }
}
