// Parses the lines of the permission file, as the section "Lines" of GRAMMAR.md specifies.
import time { Date }
import unicode
import ./names { Name }
import ./rules { Adult, Period, Weekday }

// A longer range of dates probably has a mistyped year.
const max_range_days = 366

// A rule's subject is a child or a family.
pub type Statement =
  | classroom(Name)
  | child(name: Name, classroom: Name)
  | family(name: Name, children: List<Name>)
  | adult(Adult)
  | weekly(subject: Name, days: List<Weekday>, adults: List<Name>)
  | exception(subject: Name, periods: List<Period>, adults: List<Name>)
  | addition(subject: Name, periods: List<Period>, adults: List<Name>)
  | prohibition(subject: Name, adults: List<Name>)

pub table Keyword | word: Str | form: Str {
  classroom       | "class"   | "CLASSROOM"
  child           | "child"   | "CHILD | CLASSROOM"
  family          | "family"  | "FAMILY | CHILDREN"
  adult           | "adult"   | "ADULT | NOTE, or without the | and the note"
  weekly          | "weekly"  | "CHILD | DAYS | ADULTS"
  exception       | "only"    | "CHILD | DATES | ADULTS"
  addition        | "also"    | "CHILD | DATES | ADULTS"
  prohibition     | "never"   | "CHILD | ADULTS"
}

pub type SyntaxError =
  | not_utf8
  | control_character
  | prohibition_in_comment
  | line_in_comment(Keyword)
  | unknown_keyword
  | second_colon
  | hash
  | wrong_form(Keyword)
  | missing_name
  | comma_in_name(Text)
  | misplaced_nobody
  | bad_day(Text)
  | bad_date(Text)
  | backward_range(Text)
  | long_range(Text)

pub fn SyntaxError.message(self) -> Text {
  match self {
    :not_utf8 => "this isn't UTF-8 text. Save the file as plain text, with the encoding UTF-8"
    :control_character => "there's a hidden control character here. Type the line again"
    :prohibition_in_comment => "this comment holds a prohibition. Put the prohibition on its own line, or delete it if it has been lifted"
    :line_in_comment(keyword) => "this comment holds \"{keyword.word}:\" and then a |, as if a line had run onto it. Start a new line there, or reword the comment"
    :unknown_keyword =>
      "a line has to begin with class:, child:, family:, adult:, weekly:, only:, also:, never: or #"
    :second_colon => "a line can have only one colon. Have two lines run together?"
    :hash => "a # can only begin a line. Put a comment on a line of its own"
    :wrong_form(keyword) => "write this line as {keyword.word}: {keyword.form}"
    :missing_name => "a name is missing, or has no letter or digit"
    :comma_in_name(text) => "\"{text}\" has to be one name, with no comma"
    :misplaced_nobody => "\"nobody\" can only stand by itself, at the end of an only: line"
    :bad_day(text) => "\"{text}\" isn't a day or a range of days, such as Tue or Mon to Fri"
    :bad_date(text) => "\"{text}\" isn't a real date or a range of dates, such as 2027-01-18 or 2027-01-18 to 2027-01-22"
    :backward_range(text) => "\"{text}\" ends before it begins"
    :long_range(text) => "\"{text}\" covers more than {max_range_days} days, so check the year, or write a longer stretch as several ranges"
  }
}

pub type Content = nothing | statement(Statement) | unreadable(SyntaxError)

// Returns what each line holds, in order.
pub fn parse(file: [u8]) -> List<Content> {
  // Every line is parsed, however long the file is, and none that's rejected is passed over.
  claim result.size == lines_of(file).size
  claim every index, line in lines_of(file) { is_parsed_as(line, result[index]) }

  // No range of dates lasts more than a year.
  claim every line in result {
    if line is :statement(:exception(_, periods, _) | :addition(_, periods, _)) {
      every period in periods { is_within_a_year(period) }
    }
  }

  split_lines(file).map(line => {
    statement = parse_line(line) catch e { return :unreadable(e) }
    if statement is some(found) { :statement(found) } else { :nothing }
  })
}

spec fn is_parsed_as(line: [u8], content: Content) -> Bool {
  match content {
    :nothing => parse_line(line) returns none
    :statement(statement) => parse_line(line) returns some(found) and found == statement
    :unreadable(_) => parse_line(line) fails
  }
}

spec fn is_within_a_year(period: Period) -> Bool {
  period.first.day_number() <= period.last.day_number() < period.first.day_number() + 366
}

spec fn lines_of(file: [u8]) -> [[u8]] {
  start = if file.starts_with("\u{feff}") { 3 } else { 0 }
  file[start..].parts('\n')
    .map(line => if line.last() == '\r' { line[..line.size - 1] } else { line })
}

// This works on bytes, so that a line that isn't UTF-8 can be pointed to.
pub fn split_lines(file: [u8]) -> List<[u8]> {
  claim result == lines_of(file)

  body = file.strip_prefix("\u{feff}") else file
  body.split('\n').map(line => line.strip_suffix("\r") else line)
}

// Returns none for a blank line or a comment.
fn parse_line(bytes: [u8]) -> Statement? {
  claim if succeeds {
    bytes.utf8() is some(typed)
      and (result is none)
        == (unicode.trim(typed).is_empty() or unicode.trim(typed).starts_with("#"))
  }

  line = bytes.utf8() else fail SyntaxError.not_utf8

  // Comments are tested too. An editor may show such a character as a line break, and what looks
  // like a prohibition on the next line would then be part of the comment.
  if line.chars.any(c => c != '\t' and c.is_unsafe_to_print()) {
    fail SyntaxError.control_character
  }

  text = unicode.trim(line)
  if text.starts_with("#") { check_comment(text) }
  if text.is_empty() or text.starts_with("#") { return none }
  parse_statement(text)
}

// Fails if a line may have run onto the comment. If several may have, a prohibition matters most.
fn check_comment(comment: Str) {
  hidden = keywords_hidden_in(comment)
  if hidden.has(:prohibition) { fail SyntaxError.prohibition_in_comment }
  if hidden.first() is some(keyword) { fail SyntaxError.line_in_comment(keyword) }
}

// A lost classroom or adult is noticed as soon as it's used. These lines could vanish unnoticed.
const easily_lost: [Keyword; 6] = [:child, :family, :weekly, :exception, :addition, :prohibition]

fn keywords_hidden_in(comment: Str) -> List<Keyword> {
  text = unicode.trim_where(comment, c => c == '#' or c.is_space())

  // A keyword only counts if a colon follows it, and a bar comes somewhere later. Cutting at the
  // last bar, and then at the last colon, leaves just the pieces that have both after them.
  (before_bar, some(_)) = text.cut_last('|') else return []
  (before_colon, some(_)) = before_bar.cut_last(':') else return []

  var hidden = List<Keyword>()
  for index, piece in before_colon.split(':') {
    // A deleted line break leaves no space before the keyword, so it may be the end of another
    // word.
    head = unicode.trim(piece).lower_ascii()
    keyword = easily_lost.first_where(known => head.ends_with(known.word)) else continue
    is_switched_off = index == 0 and head == keyword.word and keyword != :prohibition
    if not is_switched_off { hidden.push_unique(keyword) }
  }

  hidden
}

fn parse_statement(text: Str) -> Statement {
  (head, some(body)) = text.cut(':') else fail SyntaxError.unknown_keyword
  word = unicode.trim(head).lower_ascii()
  keyword =
    Keyword.all.first_where(known => known.word == word) else fail SyntaxError.unknown_keyword
  if body.has(':') { fail SyntaxError.second_colon }
  if body.has('#') { fail SyntaxError.hash }

  fields = body.split('|').map(field => names.single_spaced(field))
  match (keyword, fields[..]) {
    (:classroom, [name]) => :classroom(parse_name(name))
    (:child, [name, classroom]) => :child(parse_name(name), parse_name(classroom))
    (:family, [name, children]) => :family(parse_name(name), parse_names(children))
    (:adult, [name]) => :adult(Adult { name: parse_name(name) })
    (:adult, [name, note]) if not note.is_empty() => :adult(Adult { name: parse_name(name), note })
    (:weekly, [subject, days, adults]) =>
      :weekly(parse_name(subject), parse_days(days), parse_names(adults))
    (:exception, [subject, dates, adults]) =>
      :exception(parse_name(subject), parse_dates(dates), parse_names_or_nobody(adults))
    (:addition, [subject, dates, adults]) =>
      :addition(parse_name(subject), parse_dates(dates), parse_names(adults))
    (:prohibition, [subject, adults]) => :prohibition(parse_name(subject), parse_names(adults))
    else => fail SyntaxError.wrong_form(keyword)
  }
}

fn parse_name(text: Str) -> Name {
  if text.has(',') { fail SyntaxError.comma_in_name(text) }
  name = Name(text)
  if not name.key.chars.any(c => unicode.is_letter(c) or unicode.is_digit(c)) {
    fail SyntaxError.missing_name
  }

  if name.key == "nobody" { fail SyntaxError.misplaced_nobody }
  name
}

fn parse_names(text: Str) -> List<Name> { text.split(',').map(name => parse_name(name)) }

fn parse_names_or_nobody(text: Str) -> List<Name> {
  if text.equals_no_case_ascii("nobody") { [] } else { parse_names(text) }
}

fn parse_days(text: Str) -> List<Weekday> {
  var days = List<Weekday>()
  for range in text.split(',') {
    (first, last) = parse_range(range, weekday_named) else fail SyntaxError.bad_day(range.trim())
    if last < first { fail SyntaxError.backward_range(range.trim()) }
    for day in first..=last { days.push_unique(day) }
  }

  days
}

fn weekday_named(word: Str) -> Weekday? {
  index = try rules.weekday_names.find_where(name => {
    word.equals_no_case_ascii(name) or word.equals_no_case_ascii(name.first_bytes(3))
  })

  index + 1
}

fn parse_dates(text: Str) -> List<Period> {
  text.split(',').map(range => {
    (first, last) =
      parse_range(range, word => Date.parse(word)) else fail SyntaxError.bad_date(range.trim())
    if last.is_before(first) { fail SyntaxError.backward_range(range.trim()) }
    days = last.day_number() - first.day_number() + 1
    if days > max_range_days { fail SyntaxError.long_range(range.trim()) }
    Period { first, last }
  })
}

// Parses "A to B", or "A", which means "A to A".
fn parse_range<T: Plain>(text: Str, parse_end: fn(Str) -> T?) -> (T, T)? {
  match text.words().list() {
    [single] => parse_end(single).map(end => (end, end))
    [first, to, last] if to.equals_no_case_ascii("to") =>
      (try parse_end(first), try parse_end(last))
    else => none
  }
}
