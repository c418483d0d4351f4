// Finds the prohibitions that may have been left off one child in a family.
import ./filing
import ./grammar { Content }
import ./meaning { has_name }
import ./names { Name }
import ./sheets { Entry, Sheet }

// The adult may take the child today, but is prohibited for the sibling.
pub data Omission { adult: Name, child: Name, sibling: Name }

pub fn Omission.message(self) -> Text {
  "{@adult.text} may take {@child.text} today, but is prohibited for {@sibling.text}"
}

// They come in the order of the file's `family` lines.
pub fn find(prepared: [Sheet], lines: [Content]) -> List<Omission> {
  // There's one just when the sheets allow an adult for one child and prohibit them for another,
  // and some family lists both.
  claim every omission: Omission {
    result.has(omission)
      == (is_shown(omission, prepared.flat_map(sheet => sheet.entries))
        and any line in lines { lists_both(line, omission) })
  }

  // None is repeated, however many families the two children share.
  claim result.all_distinct(omission => omission)

  entries = prepared.flat_map(sheet => sheet.entries)
  by_child = entries.group_by(entry => entry.child.key)
  prove is_grouped(by_child, entries)
  found = lines.flat_map(line => {
    within = in_family(line, by_child)
    prove every omission: Omission {
      within.has(omission) == (is_shown(omission, entries) and lists_both(line, omission))
    }

    within
  })

  prove every omission: Omission {
    found.has(omission)
      == (is_shown(omission, entries) and any line in lines { lists_both(line, omission) })
  }

  Set.of(found).keys()
}

fn in_family(line: Content, by_child: Map<Text, List<Entry>>) -> List<Omission> {
  claim every entries: [Entry] {
    if is_grouped(by_child, entries) {
      every omission: Omission {
        result.has(omission) == (is_shown(omission, entries) and lists_both(line, omission))
      }
    }
  }

  :statement(:family(_, listed)) = line else return []
  among(entries_of(listed, by_child))
}

fn entries_of(listed: [Name], by_child: Map<Text, List<Entry>>) -> List<Entry> {
  claim every entries: [Entry] {
    if is_grouped(by_child, entries) {
      (every entry in result { entries.has(entry) and has_name(listed, entry.child.key) })
        and every entry in entries {
          if has_name(listed, entry.child.key) { result.has(entry) }
        }
    }
  }

  Set.of(listed.map(child => child.key)).keys().flat_map(child => by_child.get(child) else [])
}

// This looks each adult up, so that a large family doesn't have every pair of children compared.
fn among(family: [Entry]) -> List<Omission> {
  claim every omission: Omission { result.has(omission) == is_shown(omission, family) }

  barred = children_by_prohibited_adult(family)
  family.flat_map(entry => for_child(entry, barred))
}

fn for_child(entry: Entry, barred: Map<Text, List<Name>>) -> List<Omission> {
  claim every omission: Omission {
    result.has(omission)
      == (allows(entry, omission) and filing.is_under(barred, omission.adult.key, omission.sibling))
  }

  entry.allowed.flat_map(adult => {
    siblings = barred.get(adult.name.key) else []
    siblings.map(sibling => Omission { adult: adult.name, child: entry.child, sibling })
  })
}

fn children_by_prohibited_adult(family: [Entry]) -> Map<Text, List<Name>> {
  claim every adult: Text {
    every child: Name {
      filing.is_under(result, adult, child) == is_prohibited(adult, child, family)
    }
  }

  var barred = Map<Text, List<Name>>()
  for entry in family {
    filing.add_under_names(edit barred, entry.prohibited.map(adult => adult.name), entry.child)
  }

  barred
}

spec fn is_grouped(by_child: Map<Text, List<Entry>>, entries: [Entry]) -> Bool {
  (every key, group in by_child {
    every entry in group { entries.has(entry) and entry.child.key == key }
  })
    and every entry in entries {
      by_child.get(entry.child.key) is some(group) and group.has(entry)
    }
}

spec fn is_shown(omission: Omission, entries: [Entry]) -> Bool {
  (any entry in entries { allows(entry, omission) })
    and is_prohibited(omission.adult.key, omission.sibling, entries)
}

spec fn allows(entry: Entry, omission: Omission) -> Bool {
  entry.child == omission.child and any adult in entry.allowed { adult.name == omission.adult }
}

spec fn is_prohibited(adult: Str, child: Name, entries: [Entry]) -> Bool {
  any entry in entries {
    entry.child == child and meaning.has_adult(entry.prohibited, adult)
  }
}

spec fn lists_both(line: Content, omission: Omission) -> Bool {
  line is :statement(:family(_, listed))
    and has_name(listed, omission.child.key)
    and has_name(listed, omission.sibling.key)
}
