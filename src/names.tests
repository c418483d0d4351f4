test "a name is printed as it was typed, with single spaces" {
  expect Name("  Seán \t O’Neil ").text == "Seán O’Neil"
}

test "case, spacing and what can't be seen don't make another person" {
  typed = each(
    "SEÁN O'NEIL",
    " seán  \t o'neil ",
    "Seán\u{a0}O’Neil",
    "Sea\u{301}n O'Neil",
    "Seán \u{200b} O'Ne\u{ad}il",
  )

  expect Name(typed).key == Name("Seán O'Neil").key
}

test "accents, punctuation and gaps change the key, but not the outline" {
  name = Name(each("Sean O'Neil", "Seán ONeil", "Seán O Neil", "Seán-O'Neil.", "Ｓeán O'Neil"))
  expect name.key != Name("Seán O'Neil").key
  expect name.outline() == "seanoneil"
}

test "a stroke through a letter counts as an accent" {
  (marked, plain) = each(
    ("Łukasz", "Lukasz"),
    ("Søren", "Soren"),
    ("Đức", "Duc"),
    ("Ðức", "Duc"),
    ("Ħili", "Hili"),
    ("Máhŧŧe", "Mahtte"),
  )

  expect Name(marked).key != Name(plain).key
  expect Name(marked).outline() == Name(plain).outline()
}

test "no letter's outline depends on its case" {
  expect Name("Işık").outline() == Name("IŞIK").outline()
  expect Name("İpek").outline() == Name("ipek").outline()
  for code in 0..0x20000 {
    letter = Char.of(u32(code)) else continue
    if not (unicode.is_lower(letter) or unicode.is_upper(letter)) { continue }
    outline = Name("{letter}").outline()
    expect Name(unicode.upper("{letter}")).outline() == outline
    expect Name(unicode.lower("{letter}")).outline() == outline
  }
}

test "digits and the vowels of other scripts are part of the outline" {
  expect Name("Room 1").outline() != Name("Room 2").outline()
  expect Name("कमल").outline() != Name("कुमल").outline()
  expect Name("王 芳").outline() == "王芳"
}
