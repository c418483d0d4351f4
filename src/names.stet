// The names of children, adults and classrooms, and when two spellings mean the same one.
import unicode

// `text` is how the name is printed. Two names mean the same person if their keys are equal.
pub data Name { text: Text, key: Text }

pub fn Name.new(typed: Str) -> Name {
  Name { text: single_spaced(typed), key: unicode.name_key(single_spaced(as_seen(typed))) }
}

pub fn single_spaced(text: Str) -> Text { unicode.words(text).join(" ") }

// Removes the differences that a word processor adds and that a reader can't be expected to see.
fn as_seen(text: Str) -> Text {
  var seen = ""
  for c in text.chars {
    if unicode.is_default_ignorable(c) { continue }
    seen.push_char(if c == '’' { '\'' } else { c })
  }

  seen
}

// The name's letters and digits, without case or accents. Names with the same outline are easily
// mistaken for each other. Other marks are kept, since many scripts write their vowels with them.
pub fn Name.outline(self) -> Text {
  var outline = ""
  for c in unicode.fold_full(unicode.nfkd(@key)).chars {
    is_accent = c is '\u{300}'..='\u{36f}'
    if not (is_accent or c.is_space() or unicode.is_punctuation_or_symbol(c)) {
      outline.push_char(plain_letter(c))
    }
  }

  outline
}

// Unicode doesn't split these into a letter and an accent, but people type the plain letter for
// them. The capital of ð looks just like that of đ, and the capital of ı is I.
table plain_letter(c: Char) -> Char {
  'đ' or 'ð' => 'd'
  'ħ'        => 'h'
  'ı'        => 'i'
  'ł'        => 'l'
  'ø'        => 'o'
  'ŧ'        => 't'
  else       => c
}
