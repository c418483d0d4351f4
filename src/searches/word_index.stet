// Finds a name that has every word of another, without comparing every pair in a large school.
import siphash
import ../filing { is_under }
import ../meaning { are_nested }
import ../mentions { Declaration }
import ../names { Name, words_of }

// Every name is given this word too, so that one with no words has something to be filed under.
const blank = ""

// `mask` has the bit of each word. It rules out most pairs quickly, even if all the words are
// common. A search may pass over thousands of these, so the declaration is kept behind a pointer.
type IndexedName { declared: Frozen<Declaration>, words: Set<Text>, mask: u64 }
  claim every word: Text {
    @words.has(word) == (word == blank or words_of(@declared.name.text).has(word))
  }
  claim every other: u64 {
    has_bits(other, @mask) == every word in @words { has_bits(other, bit_of(word)) }
  }

fn IndexedName.new(declared: Declaration) -> IndexedName {
  claim result.declared == declared

  words = words_of(declared.name.text) + [blank]
  IndexedName { declared: Frozen.of(declared), words: Set.of(words), mask: mask_of(words) }
}

fn IndexedName.has_words_of(self, other: IndexedName) -> Bool {
  claim result == every word in other.words { @words.has(word) }

  has_bits(@mask, other.mask) and @words.has_all(other.words)
}

fn mask_of(words: [Text]) -> u64 {
  claim every other: u64 {
    has_bits(other, result) == every word in words { has_bits(other, bit_of(word)) }
  }

  var mask: u64 = 0
  for index, word in words {
    invariant every other: u64 {
      has_bits(other, mask) == every done in words[..index] { has_bits(other, bit_of(done)) }
    }

    mask |= bit_of(word)
  }

  mask
}

fn bit_of(word: Str) -> u64 { u64(1) << (siphash.siphash([0; 16], word) % 64) }

fn has_bits(mask: u64, bits: u64) -> Bool { (mask & bits) == bits }

// The names so far. The maps hold positions in `indexed`.
pub type WordIndex {
  indexed: List<IndexedName> = [],
  by_each_word: Map<Text, List<Int>> = Map(),
  by_one_word: Map<Text, List<Int>> = Map(),
}
  claim every at, name in @indexed {
    every word in name.words { is_under(@by_each_word, word, at) }
  }
  claim every at, name in @indexed {
    any word in name.words { is_under(@by_one_word, word, at) }
  }

pub fn WordIndex.new() -> WordIndex {
  claim every declared: Declaration { not result.has(declared) }

  WordIndex {}
}

pub spec fn WordIndex.has(self, declared: Declaration) -> Bool {
  any name in @indexed { name.declared == declared }
}

// Returns an earlier name that has every word of this one, or whose every word this one has.
pub fn WordIndex.add(edit self, declared: Declaration) -> Declaration? {
  claim every other: Declaration { @has(other) == ((old self).has(other) or other == declared) }
  claim if result is some(earlier) {
    (old self).has(earlier) and are_nested(earlier.name, declared.name)
  } else {
    every earlier: Declaration {
      not ((old self).has(earlier) and are_nested(earlier.name, declared.name))
    }
  }

  name = IndexedName(declared)
  prove every other in @indexed {
    are_nested(other.declared.name, declared.name)
      == (other.has_words_of(name) or name.has_words_of(other))
  }

  rarest = @rarest_word(name)
  found = @holding(name, rarest) else @held_by(name)
  filing.add_under_keys(edit @by_each_word, name.words.keys(), @indexed.size)
  filing.add_under_keys(edit @by_one_word, [rarest], @indexed.size)
  @indexed.push(name)
  found
}

// Any of the words would do, but the rarest keeps the searches short.
fn WordIndex.rarest_word(self, name: IndexedName) -> Text {
  claim name.words.has(result)

  words = name.words.keys()
  rarest = words.min_by(word => @by_each_word.get(word)?.size else 0)
  rarest else panic("every name has the blank word")
}

// Another that has all this name's words is filed under each, so only one has to be looked up.
fn WordIndex.holding(self, name: IndexedName, word: Str) -> Declaration? {
  proved require name.words.has(word)
  claim if result is some(declared) {
    any other in @indexed { other.declared == declared and other.has_words_of(name) }
  } else {
    every other in @indexed { not other.has_words_of(name) }
  }

  for at in try @by_each_word.get(word) {
    if @indexed[at].has_words_of(name) { return @indexed[at].declared }
  }

  none
}

// Another whose words are all this name's is filed under one of them.
fn WordIndex.held_by(self, name: IndexedName) -> Declaration? {
  claim if result is some(declared) {
    any other in @indexed { other.declared == declared and name.has_words_of(other) }
  } else {
    every other in @indexed { not name.has_words_of(other) }
  }

  for word in name.words {
    invariant every at, other in @indexed {
      every done in name.words {
        if not _rest.has(done) and is_under(@by_one_word, done, at) { not name.has_words_of(other) }
      }
    }

    positions = @by_one_word.get(word) else continue
    for at in positions {
      if name.has_words_of(@indexed[at]) { return @indexed[at].declared }
    }
  }

  none
}
