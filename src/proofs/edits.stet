part of edits

proof fn same_adults_are_allowed(
  lines: [Content],
  edited: [Content],
  family: Str,
  child: Str,
  date: Date,
) {
  require differ_only_in(family, lines, edited)
  require child != family
    and not meaning.lists(lines, family, child)
    and not meaning.lists(edited, family, child)
  claim every adult: Text {
    meaning.allows(lines, child, adult, date) == meaning.allows(edited, child, adult, date)
  }

  prove meaning.is_family(child, lines) == meaning.is_family(child, edited)

  prove every subject: Text {
    meaning.is_in_family(lines, child, subject) == meaning.is_in_family(edited, child, subject)
  }

  prove every subject: Text {
    meaning.reaches(lines, subject, child) == meaning.reaches(edited, subject, child)
  }

  prove not meaning.is_in_family(lines, child, family) and not meaning.reaches(lines, family, child)
  prove every adult: Text {
    meaning.prohibits(lines, child, adult) == meaning.prohibits(edited, child, adult)
  }

  prove every scope: rules.Scope {
    meaning.has_exception(lines, child, scope, date)
      == meaning.has_exception(edited, child, scope, date)
  }

  prove every scope: rules.Scope {
    every adult: Text {
      meaning.exception_names(lines, child, scope, adult, date)
        == meaning.exception_names(edited, child, scope, adult, date)
    }
  }
}

proof fn other_rules_are_the_same(lines: [Content], edited: [Content], child: Str, date: Date) {
  require differ_only_in_additions(lines, edited)
  claim every subject: Text {
    meaning.reaches(lines, subject, child) == meaning.reaches(edited, subject, child)
  }

  claim every scope: rules.Scope {
    meaning.has_exception(lines, child, scope, date)
      == meaning.has_exception(edited, child, scope, date)
  }

  claim every adult: Text {
    meaning.prohibits(lines, child, adult) == meaning.prohibits(edited, child, adult)
  }

  claim every adult: Text {
    meaning.deciding_rules_name(lines, child, adult, date)
      == meaning.deciding_rules_name(edited, child, adult, date)
  }

  prove meaning.is_family(child, lines) == meaning.is_family(child, edited)
  prove every subject: Text {
    meaning.is_in_family(lines, child, subject) == meaning.is_in_family(edited, child, subject)
  }

  prove every scope: rules.Scope {
    every adult: Text {
      meaning.exception_names(lines, child, scope, adult, date)
        == meaning.exception_names(edited, child, scope, adult, date)
    }
  }
}

// An entry is kept if the edited file has every addition that applies to the child on this date.
proof fn entry_is_kept(
  entry: Entry,
  other: Entry,
  lines: [Content],
  edited: [Content],
  date: Date,
) {
  require differ_only_in_additions(lines, edited)
  require every line in lines {
    edited.has(line) or passes_by(line, entry.child.key, date, lines)
  }

  require follows_file(entry, lines, date),
    follows_file(other, edited, date),
    other.child.key == entry.child.key
  claim keeps_all_of(entry, other)

  other_rules_are_the_same(lines, edited, entry.child.key, date)
  prove every adult: Text {
    if meaning.addition_names(lines, entry.child.key, adult, date) {
      meaning.addition_names(edited, entry.child.key, adult, date)
    }
  }
}

proof fn entries_are_kept(lines: [Content], edited: [Content], date: Date) {
  require differ_only_in_additions(lines, edited)
  claim every entry: Entry {
    every other: Entry {
      if follows_file(entry, lines, date)
          and follows_file(other, edited, date)
          and other.child.key == entry.child.key
          and every line in lines {
            edited.has(line) or passes_by(line, entry.child.key, date, lines)
          } {
        keeps_all_of(entry, other)
      }
    }
  } by {
    entry_is_kept(entry, other, lines, edited, date)
  }
}
