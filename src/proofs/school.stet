part of school

proof fn other_lines_are_irrelevant(child: Child, own_lines: [Content], lines: [Content]) {
  require every line in own_lines { lines.has(line) }
  require every line in lines {
    if subject_of(line) == child.name.key { own_lines.has(line) }
  }

  require has_rules_of(child, own_lines)
  claim has_rules_of(child, lines)
}
