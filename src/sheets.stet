// What each classroom's sheet says on a given date. layout.stet decides how it looks.
part proofs/sheets

import time { Date }
import ./grammar { Content }
import ./meaning { has_adult }
import ./mistakes
import ./names { Name }
import ./rules { Adult, Child }
import ./school { School }

pub data Sheet { classroom: Name, entries: List<Entry> }

pub data Entry { child: Name, allowed: List<Adult>, prohibited: List<Adult>, has_exception: Bool }

// The sheets come in the order of the file's `class` lines.
pub fn prepare(lines: [Content], date: Date) -> List<Sheet> {
  // There are no sheets if any line can't be understood or names someone unknown.
  claim if succeeds {
    every line in lines {
      line is not :unreadable(_) and not meaning.has_unknown_name(line, lines)
    }
  }

  // A file is refused just when a line is at fault, and then just those lines are pointed to.
  claim succeeds == every index in 0..lines.size { not meaning.is_mistaken(lines, index) }
  claim if fails school.Refused(refused) { mistakes.are_all_of(refused.mistakes, lines) }

  // No sheet allows an adult whom any line of the file prohibits for that child.
  claim if succeeds {
    every sheet in result {
      every entry in sheet.entries { respects_prohibitions(entry, lines) }
    }
  }

  // Each entry shows just what the file's lines say of that child on this date.
  claim if succeeds {
    every sheet in result {
      every entry in sheet.entries { follows_file(entry, lines, date) }
    }
  }

  // Every child in the file is on their classroom's sheet.
  claim if succeeds {
    every line in lines {
      if line is :statement(:child(name, classroom)) { is_listed(name, classroom, result) }
    }
  }

  School { classrooms, children } = school.build(lines)
  classrooms.map(classroom => sheet_for(classroom, children, date))
}

pub spec fn respects_prohibitions(entry: Entry, lines: [Content]) -> Bool {
  every line in lines {
    if line is :statement(:prohibition(child, barred)) and child.key == entry.child.key {
      every name in barred {
        every adult in entry.allowed { adult.name.key != name.key }
      }
    }
  }
}

pub spec fn follows_file(entry: Entry, lines: [Content], date: Date) -> Bool {
  child = entry.child.key
  entry.has_exception == meaning.has_exception(lines, child, date)
    and meaning.declares_all(lines, entry.allowed)
    and meaning.declares_all(lines, entry.prohibited)
    and every adult: Text {
      has_adult(entry.allowed, adult) == meaning.allows(lines, child, adult, date)
        and has_adult(entry.prohibited, adult) == meaning.prohibits(lines, child, adult)
    }
}

pub spec fn is_listed(child: Name, classroom: Name, sheets: [Sheet]) -> Bool {
  any sheet in sheets {
    sheet.classroom.key == classroom.key and any entry in sheet.entries { entry.child == child }
  }
}

fn sheet_for(classroom: Name, children: [Child], date: Date) -> Sheet {
  claim result.classroom == classroom
  claim every entry in result.entries {
    any child in children {
      child.classroom.key == classroom.key and describes(entry, child, date)
    }
  }

  claim every child in children {
    if child.classroom.key == classroom.key {
      any entry in result.entries { entry.child == child.name }
    }
  }

  var members = children.filter(child => child.classroom.key == classroom.key)
  members.sort_by(child => child.name.outline())
  Sheet { classroom, entries: members.map(child => entry_for(child, date)) }
}

spec fn describes(entry: Entry, child: Child, date: Date) -> Bool {
  entry.child == child.name
    and entry.has_exception
      == (any exception in child.exceptions { rules.is_dated(exception, date) })
    and every adult: Adult {
      entry.allowed.has(adult) == rules.may_take(adult, child, date)
        and entry.prohibited.has(adult) == child.prohibited.has(adult)
    }
}

fn entry_for(child: Child, date: Date) -> Entry {
  claim describes(result, child, date)

  Entry {
    child: child.name,
    allowed: child.allowed(date),
    prohibited: rules.without_repeats(child.prohibited),
    has_exception: child.has_exception(date),
  }
}
