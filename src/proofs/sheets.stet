part of sheets

proof fn entry_follows_file(entry: Entry, child: Child, lines: [Content], date: Date) {
  about describes(entry, child, date), school.has_rules_of(child, lines)

  require describes(entry, child, date)
  require school.has_rules_of(child, lines), school.has_declared_adults(child, lines)

  claim follows_file(entry, lines, date)

  // These steps make the proof much quicker.
  prove rules.any_is_dated(child.own_exceptions, date)
    == meaning.has_exception(lines, child.name.key, :own, date)

  // The same goes for the families' exceptions.
  prove rules.any_is_dated(child.family_exceptions, date)
    == meaning.has_exception(lines, child.name.key, :family, date)
  prove meaning.declares_all(lines, entry.allowed)
  prove meaning.declares_all(lines, entry.prohibited)
  prove every key: Text {
    has_adult(entry.prohibited, key) == meaning.prohibits(lines, child.name.key, key)
  }

  prove every key: Text {
    has_adult(entry.allowed, key) == meaning.allows(lines, child.name.key, key, date)
  } by {
    allowed_by_name(entry.allowed, child, key, date)
  }
}

proof fn prohibitions_win(entry: Entry, lines: [Content], date: Date) {
  require follows_file(entry, lines, date)
  require meaning.is_child(entry.child.key, lines)
  require every index in 0..lines.size { not meaning.repeats_a_name(lines, index) }
  claim respects_prohibitions(entry, lines) and respects_family_prohibitions(entry, lines)

  school.no_child_is_a_family(entry.child.key, lines)

  prove every adult in entry.allowed {
    not meaning.prohibits(lines, entry.child.key, adult.name.key)
  }
}

// This is `rules.may_take` for a name, which is how the file's lines refer to an adult.
proof fn allowed_by_name(allowed: [Adult], child: Child, key: Str, date: Date) {
  require every adult: Adult { allowed.has(adult) == rules.may_take(adult, child, date) }
  claim has_adult(allowed, key)
    == if has_adult(child.prohibited, key) {
      false
    } else if rules.any_is_dated(child.own_exceptions, date) {
      any exception in child.own_exceptions {
        meaning.has_date(exception.periods, date) and has_adult(exception.adults, key)
      }
    } else if rules.any_is_dated(child.family_exceptions, date) {
      any exception in child.family_exceptions {
        meaning.has_date(exception.periods, date) and has_adult(exception.adults, key)
      }
    } else {
      any rule in child.weekly_rules {
        rule.days.has(date.weekday()) and has_adult(rule.adults, key)
      }
    }

  prove every exception in child.own_exceptions {
    every adult in exception.adults { allowed.has(adult) == rules.may_take(adult, child, date) }
  }

  prove every exception in child.family_exceptions {
    every adult in exception.adults { allowed.has(adult) == rules.may_take(adult, child, date) }
  }
}

// Some line names each adult who's allowed, and that line would have been a mistake.
proof fn nobody_is_confused(entry: Entry, lines: [Content], date: Date) {
  require follows_file(entry, lines, date)
  require every index in 0..lines.size { not meaning.is_mistaken(lines, index) }
  claim keeps_prohibited_names_out(entry)

  prove every adult in entry.allowed {
    not meaning.is_confusing(lines, entry.child.key, adult.name.key)
  }

  prove every barred in entry.prohibited {
    every adult in entry.allowed { not meaning.could_be_taken_for(adult, barred) }
  }
}

proof fn same_adults_are_allowed(
  lines: [Content],
  edited: [Content],
  family: Str,
  child: Str,
  date: Date,
) {
  require differ_only_in(family, lines, edited)
  require child != family
    and not meaning.lists(lines, family, child)
    and not meaning.lists(edited, family, child)
  claim every adult: Text {
    meaning.allows(lines, child, adult, date) == meaning.allows(edited, child, adult, date)
  }

  prove meaning.is_family(child, lines) == meaning.is_family(child, edited)

  prove every subject: Text {
    meaning.is_in_family(lines, child, subject) == meaning.is_in_family(edited, child, subject)
  }

  prove every subject: Text {
    meaning.reaches(lines, subject, child) == meaning.reaches(edited, subject, child)
  }

  prove not meaning.is_in_family(lines, child, family) and not meaning.reaches(lines, family, child)
  prove every adult: Text {
    meaning.prohibits(lines, child, adult) == meaning.prohibits(edited, child, adult)
  }

  prove every scope: rules.Scope {
    meaning.has_exception(lines, child, scope, date)
      == meaning.has_exception(edited, child, scope, date)
  }

  prove every scope: rules.Scope {
    every adult: Text {
      meaning.exception_names(lines, child, scope, adult, date)
        == meaning.exception_names(edited, child, scope, adult, date)
    }
  }
}
