part of mistakes

// The map holds the first declaration of each outline among the lines before `end`, and no others.
spec fn has_first_declarations(
  declarations: Map<(Role, Text), Declaration>,
  lines: [Content],
  end: Int,
) -> Bool {
  0 <= end <= lines.size
    and (every key, first in declarations {
      1 <= first.line_number <= end
        and declared_by(lines[first.line_number - 1]) is some(declared)
        and declared.role.name_set() == key.0
        and declared.name.outline() == key.1
    })
    and every index in 0..end {
      if declared_by(lines[index]) is some(declared) {
        declarations.get((declared.role.name_set(), declared.name.outline())) is some(first)
          and first.line_number <= index + 1
      }
    }
}

proof fn used_names_are_complete(line: Content, lines: [Content]) {
  claim has_unknown_name(line, lines)
    == any used in used_by(line) { not is_declared(used.role, used.name.key, lines) }
}
