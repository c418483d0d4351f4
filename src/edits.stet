// Theorems about what an edit to the file can't do to the sheets. Nothing here runs.
part proofs/edits

import time { Date }
import ./grammar { Content }
import ./meaning { has_adult }
import ./rules
import ./sheets { Entry, Sheet, follows_file, is_listed, prepare }

// A family's lines never change who may take a child whom it doesn't list. Any of them may be
// added, removed or rewritten, so long as both files get sheets.
pub proof fn other_families_change_nothing(
  lines: [Content],
  edited: [Content],
  family: Str,
  child: Str,
  date: Date,
) {
  require differ_only_in(family, lines, edited)
  require child != family
    and not meaning.lists(lines, family, child)
    and not meaning.lists(edited, family, child)
  claim if prepare(lines, date) returns these and prepare(edited, date) returns those {
    allow_the_same(child, these, those)
  } by {
    same_adults_are_allowed(lines, edited, family, child, date)
  }
}

spec fn differ_only_in(family: Str, lines: [Content], edited: [Content]) -> Bool {
  (every line in lines { is_about(family, line) or edited.has(line) })
    and every line in edited { is_about(family, line) or lines.has(line) }
}

spec fn is_about(family: Str, line: Content) -> Bool {
  line is :statement(
    :family(name, _)
      | :weekly(name, _, _)
      | :exception(name, _, _)
      | :addition(name, _, _)
      | :prohibition(name, _)
  ) and name.key == family
}

spec fn allow_the_same(child: Str, these: [Sheet], those: [Sheet]) -> Bool {
  every sheet in these {
    every other_sheet in those {
      every entry in sheet.entries {
        every other in other_sheet.entries {
          if entry.child.key == child and other.child.key == child {
            every adult: Text {
              has_adult(entry.allowed, adult) == has_adult(other.allowed, adult)
            }
          }
        }
      }
    }
  }
}

// Writing more `also` lines never takes a child or an adult off a sheet, so long as both files get
// sheets.
pub proof fn additions_take_nobody_off(lines: [Content], longer: [Content], date: Date) {
  require differ_only_in_additions(lines, longer)
  require every line in lines { longer.has(line) }
  claim if prepare(lines, date) returns these and prepare(longer, date) returns those {
    every sheet in these {
      every entry in sheet.entries {
        is_listed(entry.child, sheet.classroom, those) and every other_sheet in those {
          every other in other_sheet.entries {
            if other.child.key == entry.child.key { keeps_all_of(entry, other) }
          }
        }
      }
    }
  } by {
    entries_are_kept(lines, longer, date)
  }
}

// An `also` line changes nothing on other dates, or for a child whom it doesn't reach. Any such
// lines may be added, removed or rewritten, so long as both files get sheets.
pub proof fn other_additions_change_nothing(
  lines: [Content],
  edited: [Content],
  child: Str,
  date: Date,
) {
  require differ_only_in_additions(lines, edited)
  require every line in lines { edited.has(line) or passes_by(line, child, date, lines) }
  require every line in edited { lines.has(line) or passes_by(line, child, date, edited) }
  claim if prepare(lines, date) returns these and prepare(edited, date) returns those {
    every sheet in these {
      every other_sheet in those {
        every entry in sheet.entries {
          every other in other_sheet.entries {
            if entry.child.key == child and other.child.key == child {
              keeps_all_of(entry, other) and keeps_all_of(other, entry)
            }
          }
        }
      }
    }
  } by {
    // Each file keeps all that the other shows.
    entries_are_kept(lines, edited, date)
    entries_are_kept(edited, lines, date)
  }
}

spec fn differ_only_in_additions(lines: [Content], edited: [Content]) -> Bool {
  (every line in lines { line is :statement(:addition(..)) or edited.has(line) })
    and every line in edited { line is :statement(:addition(..)) or lines.has(line) }
}

// The line is an addition that's for other dates, or names neither the child nor their family.
spec fn passes_by(line: Content, child: Str, date: Date, lines: [Content]) -> Bool {
  line is :statement(:addition(subject, periods, _))
    and (not meaning.has_date(periods, date)
      or (subject.key != child and not meaning.lists(lines, subject.key, child)))
}

// Everyone in `entry` is in `other` too, under the same label. Any newcomer is an added adult.
spec fn keeps_all_of(entry: Entry, other: Entry) -> Bool {
  other.has_exception == entry.has_exception and every adult: Text {
    has_adult(other.prohibited, adult) == has_adult(entry.prohibited, adult)
      and if has_adult(entry.allowed, adult) {
        has_adult(other.allowed, adult)
          and has_adult(other.added, adult) == has_adult(entry.added, adult)
      } else {
        has_adult(other.allowed, adult) == has_adult(other.added, adult)
      }
  }
}
