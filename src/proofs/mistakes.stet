part of mistakes

// The map holds the first declaration of each outline among the lines before `end`, and no others.
spec fn has_first_declarations(
  declarations: Map<(Role, Text), Declaration>,
  lines: [Content],
  end: Int,
) -> Bool {
  0 <= end <= lines.size
    and (every key, first in declarations {
      1 <= first.line_number <= end
        and declared_by(lines[first.line_number - 1]) is some(declared)
        and declared.role.name_set() == key.0
        and declared.name.outline() == key.1
    })
    and every index in 0..end {
      if declared_by(lines[index]) is some(declared) {
        declarations.get((declared.role.name_set(), declared.name.outline())) is some(first)
          and first.line_number <= index + 1
      }
    }
}

// The index holds the names that the lines before `end` declare in this role, and no others.
spec fn has_names(seen: WordIndex, role: Role, lines: [Content], end: Int) -> Bool {
  0 <= end <= lines.size
    and (every declared: Declaration {
      if seen.has(declared) {
        1 <= declared.line_number <= end
          and name_as(role, lines[declared.line_number - 1]) == declared.name
      }
    })
    and every index in 0..end {
      if name_as(role, lines[index]) is some(name) {
        any declared: Declaration { seen.has(declared) and declared.name == name }
      }
    }
}

spec fn name_as(role: Role, line: Content) -> Name? {
  if declared_by(line) is some(declared) and declared.role == role { declared.name } else { none }
}

spec fn is_nested_as(role: Role, lines: [Content], index: Int) -> Bool {
  opaque
  0 <= index < lines.size and name_as(role, lines[index]) is some(name) and any at in 0..index {
    name_as(role, lines[at]) is some(earlier) and meaning.are_nested(earlier, name)
  }
}

proof fn used_names_are_complete(line: Content, lines: [Content]) {
  claim has_unknown_name(line, lines)
    == any used in used_by(line) { not is_declared(used.role, used.name.key, lines) }
}

// The map holds the exceptions of this kind before `end`, each under every child whom it reaches.
spec fn has_exceptions(
  by_child: Map<Text, List<DatedLine>>,
  lines: [Content],
  scope: Scope,
  end: Int,
) -> Bool {
  0 <= end <= lines.size
    and (every child: Text {
      every dated: DatedLine {
        if filing.is_under(by_child, child, dated) {
          1 <= dated.line_number <= end
            and lines[dated.line_number - 1] is :statement(:exception(subject, periods, _))
            and periods == dated.periods
            and meaning.reaches_as(lines, subject.key, child, scope)
        }
      }
    })
    and every child: Text {
      every at in 0..end {
        if lines[at] is :statement(:exception(subject, _, _))
            and meaning.reaches_as(lines, subject.key, child, scope) {
          any dated: DatedLine {
            filing.is_under(by_child, child, dated) and dated.line_number == at + 1
          }
        }
      }
    }
}

spec fn has_overlap(by_child: Map<Text, List<DatedLine>>, child: Str, periods: [Period]) -> Bool {
  by_child.get(child) is some(earlier_lines)
    and any earlier in earlier_lines { meaning.share_a_date(earlier.periods, periods) }
}

proof fn earlier_exceptions_are_known(
  by_child: Map<Text, List<DatedLine>>,
  lines: [Content],
  scope: Scope,
  index: Int,
  children: [Name],
  subject: Name,
  periods: [Period],
) {
  require 0 <= index < lines.size and has_exceptions(by_child, lines, scope, index)
  require lines[index] is :statement(:exception(name, dates, _))
    and name == subject
    and dates == periods
  require every child: Text {
    meaning.has_name(children, child) == meaning.reaches_as(lines, subject.key, child, scope)
  }

  claim meaning.repeats_a_date_as(lines, index, scope)
    == any child in children { has_overlap(by_child, child.key, periods) }
}
