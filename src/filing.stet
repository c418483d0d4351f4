// Keeps lists of things under words, or under the keys of names.
import ./meaning
import ./names { Name }

// Adds the item to the end of the list that's under each name's key.
pub fn add_under_names<T: Equal + Copy>(edit by_key: Map<Text, List<T>>, named: [Name], item: T) {
  from item

  claim every key: Text {
    every other: T {
      is_under(by_key, key, other)
        == (is_under(old by_key, key, other) or (other == item and meaning.has_name(named, key)))
    }
  }

  add_under_keys(edit by_key, named.map(name => name.key), item)
}

pub fn add_under_keys<T: Equal + Copy>(edit by_key: Map<Text, List<T>>, keys: [Text], item: T) {
  from item

  claim every key: Text {
    every other: T {
      is_under(by_key, key, other)
        == (is_under(old by_key, key, other) or (other == item and keys.has(key)))
    }
  }

  for index, next in keys {
    invariant every key: Text {
      every other: T {
        is_under(by_key, key, other)
          == (is_under(old by_key, key, other) or (other == item and keys[..index].has(key)))
      }
    }

    by_key.get_or_insert(next, []).push(item)
  }
}

pub spec fn is_under<T: Equal + Copy>(by_key: Map<Text, List<T>>, key: Str, item: T) -> Bool {
  by_key.get(key) is some(items) and items.has(item)
}
