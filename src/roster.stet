// Finds a name that has every word of another, by rule 5 of "The whole file" in GRAMMAR.md, without
// comparing every pair in a large school.
import siphash
import ./filing { is_under }
import ./meaning { are_nested }
import ./names { Name, words_of }

pub data Listed { name: Name, line_number: Int }

// Every name is given this word too, so that one with no words has something to be filed under.
const blank = ""

// `mask` has the bit of each word. It rules out most pairs quickly, even if all the words are
// common.
type Entry { listed: Listed, words: Set<Text>, mask: u64 }
  claim every word: Text {
    @words.has(word) == (word == blank or words_of(@listed.name.text).has(word))
  }
  claim every other: u64 {
    has_bits(other, @mask) == every word in @words { has_bits(other, bit_of(word)) }
  }

fn Entry.new(listed: Listed) -> Entry {
  claim result.listed == listed

  words = words_of(listed.name.text) + [blank]
  Entry { listed, words: Set.of(words), mask: mask_of(words) }
}

fn Entry.has_words_of(self, other: Entry) -> Bool {
  claim result == every word in other.words { @words.has(word) }

  has_bits(@mask, other.mask) and @words.has_all(other.words)
}

fn mask_of(words: [Text]) -> u64 {
  claim every other: u64 {
    has_bits(other, result) == every word in words { has_bits(other, bit_of(word)) }
  }

  var mask: u64 = 0
  for index, word in words {
    invariant every other: u64 {
      has_bits(other, mask) == every done in words[..index] { has_bits(other, bit_of(done)) }
    }

    mask |= bit_of(word)
  }

  mask
}

fn bit_of(word: Str) -> u64 { u64(1) << (siphash.siphash([0; 16], word) % 64) }

fn has_bits(mask: u64, bits: u64) -> Bool { (mask & bits) == bits }

// The names so far. The maps hold positions in `entries`.
pub type Roster {
  entries: List<Entry> = [],
  by_each_word: Map<Text, List<Int>> = Map(),
  by_one_word: Map<Text, List<Int>> = Map(),
}
  claim every at, entry in @entries {
    every word in entry.words { is_under(@by_each_word, word, at) }
  }
  claim every at, entry in @entries {
    any word in entry.words { is_under(@by_one_word, word, at) }
  }

pub fn Roster.new() -> Roster {
  claim every listed: Listed { not result.has(listed) }

  Roster {}
}

pub spec fn Roster.has(self, listed: Listed) -> Bool {
  any entry in @entries { entry.listed == listed }
}

// Returns an earlier name that has every word of this one, or whose every word this one has.
pub fn Roster.add(edit self, listed: Listed) -> Listed? {
  claim every other: Listed { @has(other) == ((old self).has(other) or other == listed) }
  claim if result is some(earlier) {
    (old self).has(earlier) and are_nested(earlier.name, listed.name)
  } else {
    every earlier: Listed {
      not ((old self).has(earlier) and are_nested(earlier.name, listed.name))
    }
  }

  entry = Entry(listed)
  prove every other in @entries {
    are_nested(other.listed.name, listed.name)
      == (other.has_words_of(entry) or entry.has_words_of(other))
  }

  rarest = @rarest_word(entry)
  found = @holding(entry, rarest) else @held_by(entry)
  filing.add_under_each(edit @by_each_word, entry.words.keys(), @entries.size)
  filing.add_under_each(edit @by_one_word, [rarest], @entries.size)
  @entries.push(entry)
  found
}

// Any of the words would do, but the rarest keeps the searches short.
fn Roster.rarest_word(self, entry: Entry) -> Text {
  claim entry.words.has(result)

  words = entry.words.keys()
  rarest = words.min_by(word => @by_each_word.get(word)?.size else 0)
  rarest else panic("every entry has the blank word")
}

// A name that has all the entry's words is filed under each, so only one has to be looked up.
fn Roster.holding(self, entry: Entry, word: Str) -> Listed? {
  proved require entry.words.has(word)
  claim if result is some(listed) {
    any other in @entries { other.listed == listed and other.has_words_of(entry) }
  } else {
    every other in @entries { not other.has_words_of(entry) }
  }

  for at in try @by_each_word.get(word) {
    if @entries[at].has_words_of(entry) { return @entries[at].listed }
  }

  none
}

// A name whose words are all the entry's is filed under one of them.
fn Roster.held_by(self, entry: Entry) -> Listed? {
  claim if result is some(listed) {
    any other in @entries { other.listed == listed and entry.has_words_of(other) }
  } else {
    every other in @entries { not entry.has_words_of(other) }
  }

  for word in entry.words {
    invariant every at, other in @entries {
      every done in entry.words {
        if not _rest.has(done) and is_under(@by_one_word, done, at) {
          not entry.has_words_of(other)
        }
      }
    }

    positions = @by_one_word.get(word) else continue
    for at in positions {
      if entry.has_words_of(@entries[at]) { return @entries[at].listed }
    }
  }

  none
}
