// Breaks text into rows that are at most `room` columns wide, at its spaces where it can.
import unicode { display_width }
import ./names { is_mark }

// A word begins a new row unless all of it fits after the one before.
pub fn rows_of(text: Str, room: Int) -> List<Text> {
  var rows = List<Text>(), used = 0
  for word in text.words() {
    used += 1 + display_width(word)
    if not rows.is_empty() and used <= room {
      rows[rows.size - 1].add(" {word}")
      continue
    }

    for index, piece in pieces_of(word, room) {
      width = display_width(piece)
      if index == 0 or used + width > room {
        rows.push("")
        used = 0
      }

      rows[rows.size - 1].add(piece)
      used += width
    }
  }

  rows
}

// Returns what stays together: the whole word if it fits a row, or else each letter with its marks.
fn pieces_of(word: Str, room: Int) -> List<Text> {
  if display_width(word) <= room { return [word] }

  // Unicode counts some marks, such as Burmese vowels, as graphemes of their own.
  letters = joined(unicode.graphemes(word).map(grapheme => copy grapheme), is_mark)

  // A grapheme can be wider than a row, as a long chain of consonants is. So can one character's
  // marks, and then only those that take no room can stay with it.
  split_wide(split_wide(letters, room, is_mark), room, c => unicode.char_width(c) == 0)
}

// Splits each piece that's wider than a row, before every character that doesn't join the previous
// one.
fn split_wide(pieces: [Text], room: Int, joins_previous: fn(Char) -> Bool) -> List<Text> {
  pieces.flat_map(piece => {
    if display_width(piece) > room {
      joined(piece.chars.map(c => "{c}"), joins_previous)
    } else {
      [piece]
    }
  })
}

// Each part's first character decides whether it's joined to the part before it.
fn joined(parts: [Text], joins_previous: fn(Char) -> Bool) -> List<Text> {
  var pieces = List<Text>()
  for part in parts {
    if not pieces.is_empty() and part.chars.first() is some(c) and joins_previous(c) {
      pieces[pieces.size - 1].add(part)
    } else {
      pieces.push(part)
    }
  }

  pieces
}
