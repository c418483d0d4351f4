part of school

proof fn other_lines_are_irrelevant(child: Child, own_lines: [Content], lines: [Content]) {
  require every line in own_lines { lines.has(line) }
  require every line in lines {
    if subject_of(line) == child.name.key { own_lines.has(line) }
  }

  require has_rules_of(child, own_lines)
  claim has_rules_of(child, lines)
}

// Names with the same key have the same outline, so one of them would have been a repeat.
proof fn names_are_distinct(lines: [Content]) {
  require every index in 0..lines.size { not meaning.repeats_a_name(lines, index) }
  claim lines.filter_map(child_of).all_distinct(child => child.name.key)
  claim lines.filter_map(classroom_of).all_distinct(room => room.key)

  prove every i in 0..lines.size {
    every j in 0..i { not meaning.are_namesakes(lines[j], lines[i]) }
  }

  prove every i in 0..lines.size {
    every j in 0..i {
      if child_of(lines[i]) is some(a) and child_of(lines[j]) is some(b) {
        a.name.key != b.name.key
      }
    }
  }

  prove every i in 0..lines.size {
    every j in 0..i {
      if classroom_of(lines[i]) is some(a) and classroom_of(lines[j]) is some(b) { a.key != b.key }
    }
  }
}
