part of mistakes

// The map holds the first declaration of each outline among the lines before `end`, and no others.
spec fn has_first_declarations(
  declarations: Map<(Role, Text), Declaration>,
  lines: [Content],
  end: Int,
) -> Bool {
  0 <= end <= lines.size
    and (every key, first in declarations {
      1 <= first.line_number <= end
        and declared_by(lines[first.line_number - 1]) is some(declared)
        and declared.role.name_set() == key.0
        and declared.name.outline() == key.1
    })
    and every index in 0..end {
      if declared_by(lines[index]) is some(declared) {
        declarations.get((declared.role.name_set(), declared.name.outline())) is some(first)
          and first.line_number <= index + 1
      }
    }
}

// The index holds the names that the lines before `end` declare in this role, and no others.
spec fn has_names(seen: WordIndex, role: Role, lines: [Content], end: Int) -> Bool {
  0 <= end <= lines.size
    and (every declared: Declaration {
      if seen.has(declared) {
        1 <= declared.line_number <= end
          and name_as(role, lines[declared.line_number - 1]) == declared.name
      }
    })
    and every index in 0..end {
      if name_as(role, lines[index]) is some(name) {
        any declared: Declaration { seen.has(declared) and declared.name == name }
      }
    }
}

spec fn name_as(role: Role, line: Content) -> Name? {
  if declared_by(line) is some(declared) and declared.role == role { declared.name } else { none }
}

spec fn is_nested_as(role: Role, lines: [Content], index: Int) -> Bool {
  opaque
  0 <= index < lines.size and name_as(role, lines[index]) is some(name) and any at in 0..index {
    name_as(role, lines[at]) is some(earlier) and meaning.are_nested(earlier, name)
  }
}

proof fn used_names_are_complete(line: Content, lines: [Content]) {
  claim has_unknown_name(line, lines)
    == any used in used_by(line) { not is_declared(used.role, used.name.key, lines) }
}
