// The names of children, adults and classrooms, and when two spellings mean the same one.
import unicode

// `text` is how the name is printed. Two names mean the same person if their keys are equal.
pub data Name { text: Text, key: Text }

pub fn Name.new(typed: Str) -> Name {
  Name { text: single_spaced(typed), key: unicode.name_key(single_spaced(as_seen(typed))) }
}

pub fn single_spaced(text: Str) -> Text { unicode.words(text).join(" ") }

// Removes the differences that a word processor adds and that a reader can't be expected to see.
fn as_seen(text: Str) -> Text {
  var seen = ""
  for c in text.chars {
    if unicode.is_default_ignorable(c) { continue }
    seen.push_char(if c == '’' { '\'' } else { c })
  }

  seen
}

// The name's letters and digits, without case or accents.
pub fn Name.plain_spelling(self) -> Text {
  var spelling = ""
  for c in @decomposed().chars {
    if is_spelling(c) { spelling.push_char(plain_letter(c)) }
  }

  spelling
}

// The name without case, and with each accent apart from its letter.
fn Name.decomposed(self) -> Text { unicode.fold_full(unicode.nfkd(@key)) }

// Names with the same outline are easily mistaken for each other.
pub fn Name.outline(self) -> Text { @plain_spelling().chars.map(c => "{look_alike(c)}").join("") }

// The whole runs of letters and digits in a name or a note, each spelled as in an outline.
pub fn words_of(text: Str) -> List<Text> {
  claim every word in result { not word.is_empty() }

  var words = List<Text>(), word = ""
  for c in Name(text).decomposed().chars {
    if is_spelling(c) {
      word.push_char(look_alike(plain_letter(c)))
    } else if not is_attached(c) and not word.is_empty() {
      words.push(replace(edit word, ""))
    }
  }

  if not word.is_empty() { words.push(word) }
  words
}

// An accent belongs to its letter, and Arabic's joining stroke only stretches one, so neither of
// them ends a word.
fn is_attached(c: Char) -> Bool { c == '\u{640}' or is_mark(c) }

// A mark, such as an accent or a vowel sign, is written on the letter before it.
pub fn is_mark(c: Char) -> Bool {
  unicode.category(c) is :nonspacing_mark | :spacing_mark | :enclosing_mark
}

// This lists what counts, so that a character that nobody thought of can't make a second person.
fn is_spelling(c: Char) -> Bool {
  // Unicode calls the saltillo and the clicks letters, but people type ' or ! for them.
  if c is '\u{a78c}' | '\u{1c0}'..='\u{1c3}' { return false }

  match unicode.category(c) {
    :uppercase_letter | :lowercase_letter | :titlecase_letter | :other_letter => true
    :decimal_number | :letter_number | :other_number => true
    :nonspacing_mark | :spacing_mark | :modifier_letter => is_essential_mark(c)
    else => false
  }
}

// Accents, Arabic and Hebrew vowel points and the ʻokina are often left out of a name. But scripts
// such as Devanagari and Thai can't be written without their marks.
fn is_essential_mark(c: Char) -> Bool {
  match unicode.script(c) {
    // Japanese has two voicing marks and a long vowel among the marks that scripts share.
    :common | :inherited => c is '\u{3099}' | '\u{309a}' | 'ー'
    :latin | :greek | :cyrillic | :armenian | :hebrew | :arabic | :syriac => false
    else => true
  }
}

// Unicode doesn't split these into a letter and an accent, but people type the plain letter for
// them. The capital of ð looks just like that of đ, and the capital of ı is I.
table plain_letter(c: Char) -> Char {
  'đ' or 'ð' => 'd'
  'ħ'        => 'h'
  'ı'        => 'i'
  'ł'        => 'l'
  'ø'        => 'o'
  'ŧ'        => 't'
  else       => c
}

// These letters, or their capitals, are printed like one from another keyboard. U+03xx is Greek,
// U+04xx and U+05xx are Cyrillic, and U+06xx is Arabic, Persian or Urdu.
table look_alike(c: Char) -> Char {
  '\u{3b1}' or '\u{430}'              => 'a'
  '\u{3b2}' or '\u{432}'              => 'b'
  '\u{441}'                           => 'c'
  '\u{3b5}' or '\u{435}'              => 'e'
  '\u{3b7}' or '\u{43d}' or '\u{4bb}' => 'h'
  '\u{3b9}' or '\u{456}' or '\u{4cf}' => 'i'
  '\u{458}'                           => 'j'
  '\u{3ba}' or '\u{43a}'              => 'k'
  '\u{3bc}' or '\u{43c}'              => 'm'
  '\u{3bd}'                           => 'n'
  '\u{3bf}' or '\u{43e}'              => 'o'
  '\u{3c1}' or '\u{440}'              => 'p'
  '\u{51b}'                           => 'q'
  '\u{455}'                           => 's'
  '\u{3c4}' or '\u{442}'              => 't'
  '\u{51d}'                           => 'w'
  '\u{3c7}' or '\u{445}'              => 'x'
  '\u{3c5}' or '\u{443}' or '\u{4af}' => 'y'
  '\u{3b6}'                           => 'z'
  '\u{1dd}' or '\u{4d9}'              => 'ə'
  '\u{433}'                           => 'γ'
  '\u{43f}'                           => 'π'
  '\u{444}'                           => 'φ'
  '\u{6cc}' or '\u{649}'              => '\u{64a}'  // yeh
  '\u{6a9}'                           => '\u{643}'  // kaf
  '\u{6c1}' or '\u{6be}' or '\u{6d5}' => '\u{647}'  // heh
  else                                => c
}
