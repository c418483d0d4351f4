// What each classroom's sheet says on a given date. layout.stet decides how it looks.
part proofs/sheets

import time { Date }
import ./grammar { Content }
import ./meaning { has_adult, has_name }
import ./mistakes
import ./names { Name }
import ./rules { Adult, Child }
import ./school { School }

pub data Sheet { classroom: Name, entries: List<Entry> }

pub data Entry {
  child: Name,
  allowed: List<Adult>,     // everyone who may take the child
  added: List<Adult> = [],  // those of them whom only an addition names
  prohibited: List<Adult>,
  has_exception: Bool,
}

// The sheets come in the order of the file's `class` lines.
pub fn prepare(lines: [Content], date: Date) -> List<Sheet> {
  // A file is refused just when a line is at fault, and then just those lines are pointed to.
  claim succeeds == every index in 0..lines.size { not meaning.is_mistaken(lines, index) }
  claim if fails school.Refused(refused) { mistakes.are_all_of(refused.mistakes, lines) }

  // No sheet allows an adult whom any line prohibits for that child, or for a family that lists
  // them.
  claim if succeeds {
    every sheet in result {
      every entry in sheet.entries { respects_prohibitions(entry, lines) }
    }
  }

  // Nor does a prohibited adult's whole name appear in the name and note of one who's allowed.
  claim if succeeds {
    every sheet in result {
      every entry in sheet.entries { keeps_prohibited_names_out(entry) }
    }
  }

  // No rule can land on the wrong child or family, since one's name never fits another too.
  claim if succeeds { has_no_ambiguous_names(lines) }

  // Each entry shows just what the file's lines say of that child on this date.
  claim if succeeds {
    every sheet in result {
      every entry in sheet.entries { follows_file(entry, lines, date) }
    }
  }

  // Every child in the file is on their classroom's sheet.
  claim if succeeds {
    every line in lines {
      if line is :statement(:child(name, classroom)) { is_listed(name, classroom, result) }
    }
  }

  // They're there just once, and on no other sheet.
  claim if succeeds { has_no_repeats(result) }
  claim if succeeds {
    every sheet in result {
      meaning.declares_classroom(lines, sheet.classroom) and every entry in sheet.entries {
        meaning.enrolls(lines, entry.child, sheet.classroom.key)
      }
    }
  }

  // Even a classroom with no children has a sheet.
  claim if succeeds {
    every line in lines {
      if line is :statement(:classroom(name)) {
        any sheet in result { sheet.classroom == name }
      }
    }
  }

  School { classrooms, children } = school.build(lines)
  proof no_name_could_mean_another(lines)
  prepared = classrooms.map(classroom => sheet_for(classroom, children, date))

  // This step makes the proofs much quicker.
  prove every sheet in prepared {
    every entry in sheet.entries {
      follows_file(entry, lines, date) and respects_prohibitions(entry, lines)
    }
  } by {
    prohibitions_win(entry, lines, date)
  }

  prove every sheet in prepared {
    every entry in sheet.entries { keeps_prohibited_names_out(entry) }
  } by {
    nobody_is_confused(entry, lines, date)
  }

  prepared
}

fn sheet_for(classroom: Name, children: [Child], date: Date) -> Sheet {
  claim if children.all_distinct(child => child.name.key) {
    result.entries.all_distinct(entry => entry.child.key)
  }

  claim result.classroom == classroom
  claim every entry in result.entries {
    any child in children {
      child.classroom.key == classroom.key and describes(entry, child, date)
    }
  }

  claim every child in children {
    if child.classroom.key == classroom.key {
      any entry in result.entries { entry.child == child.name }
    }
  }

  var members = children.filter(child => child.classroom.key == classroom.key)
  members.sort_by(child => child.name.plain_spelling())
  Sheet { classroom, entries: members.map(child => entry_for(child, date)) }
}

fn entry_for(child: Child, date: Date) -> Entry {
  claim describes(result, child, date)

  Entry {
    child: child.name,
    allowed: child.allowed(date),
    added: child.added(date),
    prohibited: rules.without_repeats(child.prohibited),
    has_exception: child.has_exception(date),
  }
}

// The rest of this file defines the terms that those claims use.

spec fn describes(entry: Entry, child: Child, date: Date) -> Bool {
  entry.child == child.name
    and entry.has_exception
      == (rules.any_is_dated(child.own_exceptions, date)
        or rules.any_is_dated(child.family_exceptions, date))
    and every adult: Adult {
      entry.allowed.has(adult) == rules.may_take(adult, child, date)
        and entry.added.has(adult) == rules.is_added(adult, child, date)
        and entry.prohibited.has(adult) == child.prohibited.has(adult)
    }
}

spec fn has_no_ambiguous_names(lines: [Content]) -> Bool {
  opaque
  every i, one in lines {
    every j, other in lines { i == j or not could_mean(one, other) }
  }
}

// Someone who wrote the name that one line declares could have meant whom the other declares.
spec fn could_mean(one: Content, other: Content) -> Bool {
  match (one, other) {
    (:statement(:child(written, _)), :statement(:child(meant, _)))
      | (
        :statement(:family(written, _)),
        :statement(:family(meant, _)),
      ) => every word in names.words_of(written.text) { names.words_of(meant.text).has(word) }
    else => false
  }
}

spec fn respects_prohibitions(entry: Entry, lines: [Content]) -> Bool {
  every line in lines {
    if line is :statement(:prohibition(subject, barred))
        and stands_for(subject, entry.child, lines) {
      every name in barred {
        every adult in entry.allowed { adult.name.key != name.key }
      }
    }
  }
}

// The subject is the child, or a family that lists them. This doesn't use `meaning.reaches`, so
// that a slip there can't excuse a lost prohibition.
spec fn stands_for(subject: Name, child: Name, lines: [Content]) -> Bool {
  subject.key == child.key or any line in lines {
    line is :statement(:family(family, listed))
      and family.key == subject.key
      and has_name(listed, child.key)
  }
}

spec fn keeps_prohibited_names_out(entry: Entry) -> Bool {
  every barred in entry.prohibited {
    every adult in entry.allowed {
      any word in names.words_of(barred.name.text) {
        not names.words_of(adult.name.text).has(word) and not names.words_of(adult.note).has(word)
      }
    }
  }
}

pub spec fn follows_file(entry: Entry, lines: [Content], date: Date) -> Bool {
  child = entry.child.key
  entry.has_exception
      == (meaning.has_exception(lines, child, :own, date)
        or meaning.has_exception(lines, child, :family, date))
    and meaning.declares_all(lines, entry.allowed)
    and meaning.declares_all(lines, entry.added)
    and meaning.declares_all(lines, entry.prohibited)
    and every adult: Text {
      has_adult(entry.allowed, adult) == meaning.allows(lines, child, adult, date)
        and has_adult(entry.added, adult) == meaning.adds(lines, child, adult, date)
        and has_adult(entry.prohibited, adult) == meaning.prohibits(lines, child, adult)
    }
}

pub spec fn is_listed(child: Name, classroom: Name, sheets: [Sheet]) -> Bool {
  any sheet in sheets {
    sheet.classroom.key == classroom.key and any entry in sheet.entries { entry.child == child }
  }
}

pub spec fn has_no_repeats(sheets: [Sheet]) -> Bool {
  sheets.all_distinct(sheet => sheet.classroom.key)
    and (every sheet in sheets { sheet.entries.all_distinct(entry => entry.child.key) })
    and every sheet in sheets {
      every other in sheets {
        every entry in sheet.entries {
          if any twin in other.entries { twin.child.key == entry.child.key } {
            other.classroom.key == sheet.classroom.key
          }
        }
      }
    }
}
