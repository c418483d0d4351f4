test "a name is printed as it was typed, with single spaces" {
  expect Name("  Seán \t O’Neil ").text == "Seán O’Neil"
}

test "case, spacing and what can't be seen don't make another person" {
  typed = each(
    "SEÁN O'NEIL",
    " seán  \t o'neil ",
    "Seán\u{a0}O’Neil",
    "Sea\u{301}n O'Neil",
    "Seán \u{200b} O'Ne\u{ad}il",
  )

  expect Name(typed).key == Name("Seán O'Neil").key
}

test "accents, punctuation and gaps change the key, but not the outline" {
  name = Name(each("Sean O'Neil", "Seán ONeil", "Seán O Neil", "Seán-O'Neil.", "Ｓeán O'Neil"))
  expect name.key != Name("Seán O'Neil").key
  expect name.outline() == "seanoneil"
}

test "a stroke through a letter counts as an accent" {
  (marked, plain) = each(
    ("Łukasz", "Lukasz"),
    ("Søren", "Soren"),
    ("Đức", "Duc"),
    ("Ðức", "Duc"),
    ("Ħili", "Hili"),
    ("Máhŧŧe", "Mahtte"),
  )

  expect Name(marked).key != Name(plain).key
  expect Name(marked).outline() == Name(plain).outline()
}

test "no letter's outline depends on its case" {
  expect Name("Işık").outline() == Name("IŞIK").outline()
  expect Name("İpek").outline() == Name("ipek").outline()
  for code in 0..0x20000 {
    letter = Char.of(u32(code)) else continue
    if not (unicode.is_lower(letter) or unicode.is_upper(letter)) { continue }
    outline = Name("{letter}").outline()
    expect Name(unicode.upper("{letter}")).outline() == outline
    expect Name(unicode.lower("{letter}")).outline() == outline
  }
}

test "digits and the vowels of other scripts are part of the outline" {
  expect Name("Room 1").outline() != Name("Room 2").outline()
  expect Name("कमल").outline() != Name("कुमल").outline()
  expect Name("王 芳").outline() == "王芳"
}

fn outline_around(c: Char) -> Text { Name("A{c}B").outline() }

fn is_letter_or_number(c: Char) -> Bool { unicode.category(c).label[0] is 'L' | 'N' }

test "no punctuation, symbol, or private or unknown character tells two names apart" {
  set_time_limit(120s)
  for code in 0..0x110000 {
    c = Char.of(u32(code)) else continue
    if unicode.category(c).label.starts_with("M") { continue }

    // A form such as Ⓐ stands for a letter. The five below stand for an iota or a voicing mark.
    if unicode.nfkd("{c}").chars.any(is_letter_or_number) { continue }
    if code is 0x37a | 0x309b | 0x309c | 0xff9e | 0xff9f { continue }
    expect outline_around(c) == "ab"
  }
}

test "no accent or vowel point tells two names apart" {
  // These are the blocks from Latin to Arabic, and the other blocks of accents.
  (first, last) = each(
    (0, 0x74f),
    (0x870, 0x8ff),
    (0x1ab0, 0x1aff),
    (0x1dc0, 0x1dff),
    (0x20d0, 0x20ff),
    (0xfe20, 0xfe2f),
  )

  for code in first..=last {
    c = Char.of(u32(code)) else continue
    is_iota = code == 0x345  // Its capital is a whole letter.
    if unicode.category(c).label.starts_with("M") and not is_iota {
      expect outline_around(c) == "ab"
    }
  }
}

// These are the ʻokina and its kin, the saltillo, the clicks and Arabic's joining stroke.
fn reads_as_punctuation(c: Char) -> Bool {
  Int(c) is 0x2b9..=0x2d1 | 0x2ec | 0x2ee | 0x559 | 0xa78b | 0xa78c | 0x1c0..=0x1c3 | 0x640
}

test "no letter that reads as punctuation tells two names apart" {
  for code in 0..0x10000 {
    c = Char.of(u32(code)) else continue
    if reads_as_punctuation(c) { expect outline_around(c) == "ab" }
  }
}

test "every other letter and number does, and so do the marks that a script spells with" {
  set_time_limit(120s)
  for code in 0..0x40000 {
    c = Char.of(u32(code)) else continue
    if unicode.is_default_ignorable(c) or reads_as_punctuation(c) { continue }

    // Arabic has stand-alone forms of its vowel points, which Unicode calls letters.
    is_point = code is 0xfc5e..=0xfc63 | 0xfcf2..=0xfcf4 | 0xfe70..=0xfe7f
    is_indic_or_thai = code is 0x900..=0x950 | 0x955..=0xeff
    is_spelled_with = match unicode.category(c) {
      :nonspacing_mark | :spacing_mark => is_indic_or_thai
      :modifier_letter => is_indic_or_thai
      else => is_letter_or_number(c) and not is_point
    }

    if is_spelled_with { expect outline_around(c) != "ab" }
  }

  for c in "\u{3099}\u{309a}ー々ゝ".chars { expect outline_around(c) != "ab" }
}

// The letters in each group are printed alike, and are on different keyboards.
const look_alikes: [Str; 29] = [
  "A\u{391}\u{410}",
  "B\u{392}\u{412}",
  "C\u{421}",
  "E\u{395}\u{415}",
  "H\u{397}\u{41d}",
  "I\u{399}\u{406}\u{4c0}",
  "J\u{408}",
  "K\u{39a}\u{41a}",
  "M\u{39c}\u{41c}",
  "N\u{39d}",
  "O\u{39f}\u{41e}",
  "P\u{3a1}\u{420}",
  "Q\u{51a}",
  "S\u{405}",
  "T\u{3a4}\u{422}",
  "W\u{51c}",
  "X\u{3a7}\u{425}",
  "Y\u{3a5}\u{423}\u{4ae}",
  "Z\u{396}",
  "h\u{4bb}",
  "Ë\u{401}",
  "Ï\u{3aa}\u{407}",
  "ə\u{1dd}\u{4d9}",
  "Γ\u{413}",
  "Π\u{41f}",
  "Φ\u{424}",
  "ي\u{6cc}\u{649}",
  "ك\u{6a9}",
  "ه\u{6c1}\u{6be}\u{6d5}",
]

test "letters that are printed alike never tell two names apart, in either case" {
  for group in look_alikes {
    expected = outline_around(group.char_list()[0])
    for c in group.chars {
      expect outline_around(c) == expected
      expect outline_around(unicode.lower_char(c)) == expected
      expect outline_around(unicode.upper_char(c)) == expected
    }
  }
}

test "the letters of one alphabet are all told apart" {
  alphabet = each(
    "abcdefghijklmnopqrstuvwxyzə",
    "αβγδεζηθικλμνξοπρστυφχψω",
    "абвгґдђеєжзѕиіјклљмнњопрстћуфхцчџшщъыьэюя",
    "ابپتثجچحخدذرزژسشصضطظعغفقكگلمنهوي",
  )

  outlines = alphabet.char_list().map(outline_around)
  expect Set.of(outlines).size == outlines.size
}

test words_of {
  "Rick and Ana Doyle"         => ["rick", "and", "ana", "doyle"]
  " (father),555-0190/Rick2. " => ["father", "555", "0190", "rick2"]
  "JOSÉ Garci\u{301}a-Łukasz"  => ["jose", "garcia", "lukasz"]
  "Ri\u{441}k Do\u{ad}yle"     => ["rick", "doyle"]
  "Ｒick\u{f020}Strauß"        => ["rick", "strauss"]
  "O'Neil O’Neil O\u{2bc}Neil" => ["o", "neil", "o", "neil", "o", "neil"]
  "مُحَمَّد مح\u{640}مد"           => ["محمد", "محمد"]
  "कुमल 王芳"                   => ["कुमल", "王芳"]
  " - \u{301}"                 => []
}

test "every character is spelled in a word as it is in an outline" {
  set_time_limit(120s)
  for code in 0..0x20000 {
    c = Char.of(u32(code)) else continue
    expect words_of("A{c}B").join("") == outline_around(c)
  }
}

test "what isn't a letter or a digit ends a word, unless it's an accent or can't be seen" {
  set_time_limit(120s)
  for code in 0..0x20000 {
    c = Char.of(u32(code)) else continue
    if outline_around(c) != "ab" { continue }
    is_accent = unicode.nfkd("{c}").chars.all(part => {
      unicode.category(part).label.starts_with("M") or part == '\u{640}'
    })

    is_one_word = is_accent or unicode.is_default_ignorable(c)
    expect words_of("A{c}B").join(" ") == if is_one_word { "ab" } else { "a b" }
  }
}
