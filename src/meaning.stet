// What a file's lines mean, as SPEC.md and GRAMMAR.md give it. Only claims use these definitions.
// They share only `Name.outline` and `names.words_of` with the code that they judge, so that a slip
// elsewhere can't change both.
//
// A child, a family or an adult is given by the key of their name.
import time { Date }
import ./grammar { Content }
import ./names { Name, words_of }
import ./rules { Adult, Period, Scope }

// Prohibitions override everything. An addition counts whichever rules decide the day.
pub spec fn allows(lines: [Content], child: Str, adult: Str, date: Date) -> Bool {
  not prohibits(lines, child, adult)
    and (deciding_rules_name(lines, child, adult, date)
      or addition_names(lines, child, adult, date))
}

// The adult is allowed, and wouldn't be without an addition.
pub spec fn adds(lines: [Content], child: Str, adult: Str, date: Date) -> Bool {
  allows(lines, child, adult, date) and not deciding_rules_name(lines, child, adult, date)
}

// On its own dates, a child's own exception replaces a family's, and either replaces the weekly
// rules.
pub spec fn deciding_rules_name(lines: [Content], child: Str, adult: Str, date: Date) -> Bool {
  if has_exception(lines, child, :own, date) {
    exception_names(lines, child, :own, adult, date)
  } else if has_exception(lines, child, :family, date) {
    exception_names(lines, child, :family, adult, date)
  } else {
    weekly_rule_names(lines, child, adult, date)
  }
}

// `subject` is the name that the rule begins with.
pub spec fn reaches(lines: [Content], subject: Str, child: Str) -> Bool {
  opaque
  reaches_as(lines, subject, child, :own) or reaches_as(lines, subject, child, :family)
}

pub spec fn reaches_as(lines: [Content], subject: Str, child: Str, scope: Scope) -> Bool {
  match scope {
    :own => subject == child and not is_family(subject, lines)
    :family => is_in_family(lines, child, subject)
  }
}

pub spec fn is_in_family(lines: [Content], child: Str, family: Str) -> Bool {
  opaque
  is_child(child, lines) and lists(lines, family, child)
}

pub spec fn lists(lines: [Content], family: Str, child: Str) -> Bool {
  any line in lines {
    line is :statement(:family(name, listed)) and name.key == family and has_name(listed, child)
  }
}

pub spec fn prohibits(lines: [Content], child: Str, adult: Str) -> Bool {
  any line in lines {
    line is :statement(:prohibition(subject, named))
      and reaches(lines, subject.key, child)
      and has_name(named, adult)
  }
}

pub spec fn has_exception(lines: [Content], child: Str, scope: Scope, date: Date) -> Bool {
  any line in lines {
    line is :statement(:exception(subject, periods, _))
      and reaches_as(lines, subject.key, child, scope)
      and has_date(periods, date)
  }
}

pub spec fn exception_names(
  lines: [Content],
  child: Str,
  scope: Scope,
  adult: Str,
  date: Date,
) -> Bool {
  any line in lines {
    line is :statement(:exception(subject, periods, named))
      and reaches_as(lines, subject.key, child, scope)
      and has_date(periods, date)
      and has_name(named, adult)
  }
}

pub spec fn weekly_rule_names(lines: [Content], child: Str, adult: Str, date: Date) -> Bool {
  any line in lines {
    line is :statement(:weekly(subject, days, named))
      and reaches(lines, subject.key, child)
      and days.has(date.weekday())
      and has_name(named, adult)
  }
}

pub spec fn addition_names(lines: [Content], child: Str, adult: Str, date: Date) -> Bool {
  any line in lines {
    line is :statement(:addition(subject, periods, named))
      and reaches(lines, subject.key, child)
      and has_date(periods, date)
      and has_name(named, adult)
  }
}

// The line can't be understood, or it breaks one of rules 1 to 5 in "The whole file".
pub spec fn is_mistaken(lines: [Content], index: Int) -> Bool {
  0 <= index < lines.size
    and (lines[index] is :unreadable(_)
      or has_unknown_name(lines[index], lines)
      or repeats_a_name(lines, index)
      or repeats_a_date(lines, index)
      or has_confusing_name(lines[index], lines)
      or nests_a_name(lines, index))
}

pub spec fn has_unknown_name(line: Content, lines: [Content]) -> Bool {
  :statement(statement) = line else return false
  match statement {
    :classroom(_) | :adult(_) => false
    :child(_, classroom) => not is_classroom(classroom.key, lines)
    :family(_, listed) => any name in listed { not is_child(name.key, lines) }
    :weekly(subject, _, named)
      | :exception(subject, _, named)
      | :addition(subject, _, named)
      | :prohibition(subject, named) => not (is_child(subject.key, lines)
          or is_family(subject.key, lines))
        or any name in named { not is_adult(name.key, lines) }
  }
}

pub spec fn is_classroom(key: Str, lines: [Content]) -> Bool {
  any line in lines { line is :statement(:classroom(name)) and name.key == key }
}

pub spec fn is_child(key: Str, lines: [Content]) -> Bool {
  any line in lines { line is :statement(:child(name, _)) and name.key == key }
}

pub spec fn is_family(key: Str, lines: [Content]) -> Bool {
  any line in lines { line is :statement(:family(name, _)) and name.key == key }
}

pub spec fn is_adult(key: Str, lines: [Content]) -> Bool {
  any line in lines { line is :statement(:adult(adult)) and adult.name.key == key }
}

pub spec fn repeats_a_name(lines: [Content], index: Int) -> Bool {
  0 <= index < lines.size
    and any earlier in 0..index { declare_same_outline(lines[earlier], lines[index]) }
}

pub spec fn declare_same_outline(first: Content, second: Content) -> Bool {
  match (first, second) {
    (:statement(:classroom(a)), :statement(:classroom(b))) => a.outline() == b.outline()
    (:statement(:child(a, _) | :family(a, _)), :statement(:child(b, _) | :family(b, _))) =>
      a.outline() == b.outline()
    (:statement(:adult(a)), :statement(:adult(b))) => a.name.outline() == b.name.outline()
    else => false
  }
}

pub spec fn repeats_a_date(lines: [Content], index: Int) -> Bool {
  repeats_a_date_as(lines, index, :own) or repeats_a_date_as(lines, index, :family)
}

pub spec fn repeats_a_date_as(lines: [Content], index: Int, scope: Scope) -> Bool {
  opaque
  0 <= index < lines.size and any child: Text {
    any earlier in 0..index { clash(lines, child, scope, lines[earlier], lines[index]) }
  }
}

// Both are the child's own exceptions, or both are for families that the child is in.
pub spec fn clash(
  lines: [Content],
  child: Str,
  scope: Scope,
  first: Content,
  second: Content,
) -> Bool {
  first is :statement(:exception(one, these, _))
    and second is :statement(:exception(other, those, _))
    and reaches_as(lines, one.key, child, scope)
    and reaches_as(lines, other.key, child, scope)
    and share_a_date(these, those)
}

pub spec fn share_a_date(these: [Period], those: [Period]) -> Bool {
  opaque
  any date: Date { has_date(these, date) and has_date(those, date) }
}

pub spec fn has_confusing_name(line: Content, lines: [Content]) -> Bool {
  opaque
  :statement(statement) = line else return false
  match statement {
    :weekly(subject, _, named)
      | :exception(subject, _, named)
      | :addition(subject, _, named) => any child: Text {
        reaches(lines, subject.key, child)
          and any name in named { is_confusing(lines, child, name.key) }
      }
    :classroom(_) | :child(..) | :family(..) | :adult(_) | :prohibition(..) => false
  }
}

// The adult isn't prohibited for the child, but could be taken for one who is.
pub spec fn is_confusing(lines: [Content], child: Str, adult: Str) -> Bool {
  not prohibits(lines, child, adult) and any named: Adult {
    any barred: Adult {
      declares(lines, named)
        and named.name.key == adult
        and declares(lines, barred)
        and prohibits(lines, child, barred.name.key)
        and could_be_taken_for(named, barred)
    }
  }
}

pub spec fn could_be_taken_for(adult: Adult, barred: Adult) -> Bool {
  opaque
  (every word in words_of(barred.name.text) {
    words_of(adult.name.text).has(word) or words_of(adult.note).has(word)
  }) or every word in words_of(adult.name.text) { words_of(barred.name.text).has(word) }
}

pub spec fn nests_a_name(lines: [Content], index: Int) -> Bool {
  opaque
  0 <= index < lines.size
    and any earlier in 0..index { declare_nested_names(lines[earlier], lines[index]) }
}

// A child isn't compared with a family.
pub spec fn declare_nested_names(first: Content, second: Content) -> Bool {
  match (first, second) {
    (:statement(:child(a, _)), :statement(:child(b, _))) => are_nested(a, b)
    (:statement(:family(a, _)), :statement(:family(b, _))) => are_nested(a, b)
    else => false
  }
}

// One name has every word of the other.
pub spec fn are_nested(a: Name, b: Name) -> Bool {
  opaque
  (every word in words_of(a.text) { words_of(b.text).has(word) })
    or every word in words_of(b.text) { words_of(a.text).has(word) }
}

pub spec fn enrolls(lines: [Content], child: Name, classroom: Str) -> Bool {
  any line in lines {
    line is :statement(:child(name, room)) and name == child and room.key == classroom
  }
}

pub spec fn declares_classroom(lines: [Content], classroom: Name) -> Bool {
  any line in lines { line is :statement(:classroom(name)) and name == classroom }
}

// Each of these adults has the name and the note of an `adult` line.
pub spec fn declares_all(lines: [Content], adults: [Adult]) -> Bool {
  every adult in adults { declares(lines, adult) }
}

pub spec fn declares(lines: [Content], adult: Adult) -> Bool {
  any line in lines { line is :statement(:adult(declared)) and declared == adult }
}

pub spec fn has_date(periods: [Period], date: Date) -> Bool {
  any period in periods {
    period.first.day_number() <= date.day_number() <= period.last.day_number()
  }
}

pub spec fn has_name(named: [Name], key: Str) -> Bool {
  any name in named { name.key == key }
}

pub spec fn has_adult(adults: [Adult], key: Str) -> Bool {
  any adult in adults { adult.name.key == key }
}
