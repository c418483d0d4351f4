fn period(first: Str, last: Str) -> Period {
  Period {
    first: Date.parse(first) else panic("a test's date exists"),
    last: Date.parse(last) else panic("a test's date exists"),
  }
}

test "blank lines and comments say nothing" {
  expect parse_line(each("", " \t\u{a0}", "#", "  # never: Mia | Rick")) is none
}

test "each kind of statement" {
  expect parse_line("class: Room 4") == :classroom(Name("Room 4"))
  expect parse_line("child: Mia | Room 4") == :child(Name("Mia"), Name("Room 4"))
  expect parse_line("adult: Wei") == :adult(Adult { name: Name("Wei") })
  expect parse_line("adult: Wei | father,  555")
    == :adult(Adult { name: Name("Wei"), note: "father, 555" })
  expect parse_line("weekly: Mia | Mon to Wed, Sunday, Tue | Wei, Li")
    == :weekly(Name("Mia"), [1, 2, 3, 7], [Name("Wei"), Name("Li")])
  expect parse_line("never: Mia | Rick, Al")
    == :prohibition(Name("Mia"), [Name("Rick"), Name("Al")])

  periods: List<Period> = [period("2027-12-30", "2028-01-02"), period("2028-02-29", "2028-02-29")]
  dates = "2027-12-30 to 2028-01-02, 2028-02-29"
  expect parse_line("only: Mia | {dates} | Li") == :exception(Name("Mia"), periods, [Name("Li")])
  expect parse_line("only: Mia | {dates} | Nobody") == :exception(Name("Mia"), periods, [])
}

test "spacing and the case of keywords are free" {
  line = each("WEEKLY:Mia|tHU TO friday|Wei", "\t Weekly\u{a0}: Mia\t| Thu\u{a0}to\tFri |  Wei ")
  expect parse_line(line) == :weekly(Name("Mia"), [4, 5], [Name("Wei")])
}

test "a line has to be text, with nothing hidden in it" {
  expect parse_line([u8('#'), 0xe9]) fails :not_utf8
  hidden =
    each("\r", "\u{b}", "\u{c}", "\u{85}", "\u{2028}", "\u{2029}", "\u{0}", "\u{1b}", "\u{202e}")
  expect parse_line("# Court order{hidden}never: Mia | Rick") fails :control_character
}

test "a line has to begin with a keyword and a colon" {
  expect parse_line(
    each("nevr: Mia | Rick", "never Mia | Rick", ": Mia", "Rick")
  ) fails :unknown_keyword
}

test "a prohibition can't hide at the end of another statement" {
  start = each("class: Room 4", "adult: Al", "adult: Al | uncle", "adult: Al |", "never: Bo | Al")
  expect parse_line("{start} never: Mia | Rick") fails :second_colon
  expect parse_line("{start} # not Rick") fails :hash
}

test "each statement has its own number of fields" {
  expect parse_line("class: A | B") fails :wrong_form(:classroom)
  expect parse_line(each("child: Mia", "child: Mia | A | B")) fails :wrong_form(:child)
  expect parse_line(each("adult: Al |", "adult: Al | a | b")) fails :wrong_form(:adult)
  expect parse_line(each("weekly: Mia | Al", "weekly: Mia | Mon | Al | Bo")) fails :wrong_form(
    :weekly
  )
  expect parse_line("only: Mia | 2027-01-12") fails :wrong_form(:exception)
  expect parse_line(each("never: Mia", "never: Mia | Mon | Al")) fails :wrong_form(:prohibition)
}

test "names" {
  expect parse_line(
    "never: Mia | {each("", "Al,", ",Al", "Al,,Bo", "??", "\u{3164}")}"
  ) fails :missing_name
  expect parse_line("only: Mia | 2027-01-12 |") fails :missing_name
  expect parse_line("never: Mia, Leo | Al") fails :comma_in_name("Mia, Leo")
  expect parse_line("adult: Al Doyle, Jr.") fails :comma_in_name("Al Doyle, Jr.")
}

test "only an exception can say nobody" {
  line = each(
    "adult: NOBODY",
    "never: Mia | nobody",
    "weekly: Mia | Mon | nobody",
    "only: Mia | 2027-01-12 | nobody, Al",
  )
  expect parse_line(line) fails :misplaced_nobody
}

test "days" {
  days = each("", "Tues", "Mo", "Mon-Fri", "Mon Tue", "Mon to", "Mon and Fri", "Mon to Wed to Fri")
  expect parse_line("weekly: Mia | Sat, {days} | Al") fails :bad_day(days)
  expect parse_line("weekly: Mia | Sun to Mon | Al") fails :backward_range("Sun to Mon")
}

test "dates" {
  dates = each("", "2027-02-29", "2027-13-01", "2027-1-5", "01/05/2027", "Tue", "2027-01-05 to 9")
  expect parse_line("only: Mia | {dates} | Al") fails :bad_date(dates)
  backward = "2027-01-05 to 2027-01-04"
  expect parse_line("only: Mia | {backward} | Al") fails :backward_range(backward)
}

test "a file may have a byte order mark, CR LF, and no ending on its last line" {
  expected: List<Content> = [
    :statement(:classroom(Name("A"))),
    :nothing,
    :unreadable(:unknown_keyword),
    :statement(:classroom(Name("B"))),
  ]
  expect parse("\u{feff}class: A\r\n\r\noops\nclass: B") == expected
}
