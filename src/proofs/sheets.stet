part of sheets

proof fn entry_follows_file(entry: Entry, child: Child, lines: [Content], date: Date) {
  about describes(entry, child, date), school.has_rules_of(child, lines)

  require describes(entry, child, date)
  require school.has_rules_of(child, lines), school.has_declared_adults(child, lines)

  claim follows_file(entry, lines, date)

  // These steps make the proof much quicker.
  prove rules.any_is_dated(child.own_exceptions, date)
    == meaning.has_exception(lines, child.name.key, :own, date)

  // The same goes for the families' exceptions.
  prove rules.any_is_dated(child.family_exceptions, date)
    == meaning.has_exception(lines, child.name.key, :family, date)
  adults_are_declared(entry, child, lines, date)
  prove every key: Text {
    has_adult(entry.allowed, key) == meaning.allows(lines, child.name.key, key, date)
      and has_adult(entry.added, key) == meaning.adds(lines, child.name.key, key, date)
      and has_adult(entry.prohibited, key) == meaning.prohibits(lines, child.name.key, key)
  } by {
    lists_by_name(entry, child, key, date)
    rules_by_name(child, lines, key, date)
  }
}

proof fn prohibitions_win(entry: Entry, lines: [Content], date: Date) {
  require follows_file(entry, lines, date)
  require meaning.is_child(entry.child.key, lines)
  require every index in 0..lines.size { not meaning.repeats_a_name(lines, index) }
  claim respects_prohibitions(entry, lines)

  school.no_child_is_a_family(entry.child.key, lines)

  prove every adult in entry.allowed {
    not meaning.prohibits(lines, entry.child.key, adult.name.key)
  }
}

proof fn adults_are_declared(entry: Entry, child: Child, lines: [Content], date: Date) {
  require describes(entry, child, date), school.has_declared_adults(child, lines)
  claim meaning.declares_all(lines, entry.allowed)
  claim meaning.declares_all(lines, entry.added)
  claim meaning.declares_all(lines, entry.prohibited)
}

// These are the entry's lists by name, which is how the file's lines refer to an adult.
proof fn lists_by_name(entry: Entry, child: Child, key: Str, date: Date) {
  require describes(entry, child, date)
  claim has_adult(entry.prohibited, key) == has_adult(child.prohibited, key)
  claim has_adult(entry.allowed, key)
    == (not has_adult(child.prohibited, key)
      and (rules.deciding_rules_have_key(key, child, date)
        or any_has_key(child.additions, key, date)))
  claim has_adult(entry.added, key)
    == (has_adult(entry.allowed, key) and not rules.deciding_rules_have_key(key, child, date))
}

proof fn rules_by_name(child: Child, lines: [Content], key: Str, date: Date) {
  require school.has_rules_of(child, lines)
  claim has_adult(child.prohibited, key) == meaning.prohibits(lines, child.name.key, key)
  claim any_has_key(child.additions, key, date)
    == meaning.addition_names(lines, child.name.key, key, date)
  claim rules.deciding_rules_have_key(key, child, date)
    == meaning.deciding_rules_name(lines, child.name.key, key, date)

  precedence_by_name(child, key, date)
}

proof fn precedence_by_name(child: Child, key: Str, date: Date) {
  claim rules.deciding_rules_have_key(key, child, date)
    == if rules.any_is_dated(child.own_exceptions, date) {
      any_has_key(child.own_exceptions, key, date)
    } else if rules.any_is_dated(child.family_exceptions, date) {
      any_has_key(child.family_exceptions, key, date)
    } else {
      any rule in child.weekly_rules {
        rule.days.has(date.weekday()) and has_adult(rule.adults, key)
      }
    }
}

spec fn any_has_key(dated: [rules.DatedRule], key: Str, date: Date) -> Bool {
  any rule in dated {
    meaning.has_date(rule.periods, date) and has_adult(rule.adults, key)
  }
}

// Some line names each adult who's allowed, and that line would have been a mistake.
proof fn nobody_is_confused(entry: Entry, lines: [Content], date: Date) {
  require follows_file(entry, lines, date)
  require every index in 0..lines.size { not meaning.is_mistaken(lines, index) }
  claim keeps_prohibited_names_out(entry)

  prove every adult in entry.allowed {
    not meaning.is_confusing(lines, entry.child.key, adult.name.key)
  }
}

// Whichever of the two lines is later would have been a mistake.
proof fn no_name_could_mean_another(lines: [Content]) {
  require every index in 0..lines.size { not meaning.nests_a_name(lines, index) }
  claim has_no_ambiguous_names(lines)
}
