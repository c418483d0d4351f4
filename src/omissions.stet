// Finds the prohibitions that may have been left off one child in a family.
import ./grammar { Content }
import ./meaning { has_name }
import ./names { Name }
import ./sheets { Entry, Sheet }

// The adult may take the child today, but is prohibited for the sibling.
pub data Omission { adult: Name, child: Name, sibling: Name }

pub fn Omission.message(self) -> Text {
  "{@adult.text} may take {@child.text} today, but is prohibited for {@sibling.text}"
}

// They come in the order of the file's `family` lines.
pub fn find(prepared: [Sheet], lines: [Content]) -> List<Omission> {
  // There's one just when the sheets allow an adult for one child and prohibit them for another,
  // and some family lists both.
  claim every omission: Omission {
    result.has(omission)
      == (is_shown(omission, prepared.flat_map(sheet => sheet.entries))
        and any line in lines { lists_both(line, omission) })
  }

  // None is repeated, however many families the two children share.
  claim result.all_distinct(omission => omission)

  by_child = prepared.flat_map(sheet => sheet.entries).group_by(entry => entry.child.key)
  found = lines.flat_map(line => {
    :statement(:family(_, listed)) = line else return []
    children = Set.of(listed.map(child => child.key)).keys()
    among(children.flat_map(child => by_child.get(child) else []))
  })

  Set.of(found).keys()
}

// This looks each adult up, so that a large family doesn't have every pair of children compared.
fn among(family: [Entry]) -> List<Omission> {
  claim every omission: Omission { result.has(omission) == is_shown(omission, family) }

  barred = family
    .flat_map(entry => entry.prohibited.map(adult => Bar {
      adult: adult.name.key,
      child: entry.child,
    }))
    .group_by(bar => bar.adult)
  family.flat_map(entry => entry.allowed.flat_map(adult => {
    bars = barred.get(adult.name.key) else return []
    bars.map(bar => Omission { adult: adult.name, child: entry.child, sibling: bar.child })
  }))
}

data Bar { adult: Text, child: Name }

spec fn is_shown(omission: Omission, entries: [Entry]) -> Bool {
  (any entry in entries {
    entry.child == omission.child and any adult in entry.allowed { adult.name == omission.adult }
  })
    and any entry in entries {
      entry.child == omission.sibling and meaning.has_adult(entry.prohibited, omission.adult.key)
    }
}

spec fn lists_both(line: Content, omission: Omission) -> Bool {
  line is :statement(:family(_, listed))
    and has_name(listed, omission.child.key)
    and has_name(listed, omission.sibling.key)
}
