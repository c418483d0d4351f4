part of school

// Names with the same key have the same outline, so one of them would have been a repeat.
proof fn names_are_distinct(lines: [Content]) {
  require every index in 0..lines.size { not meaning.repeats_a_name(lines, index) }
  claim lines.filter_map(child_of).all_distinct(child => child.name.key)
  claim lines.filter_map(classroom_of).all_distinct(room => room.key)

  prove every i in 0..lines.size {
    every j in 0..i { not meaning.declare_same_outline(lines[j], lines[i]) }
  }

  prove every i in 0..lines.size {
    every j in 0..i {
      if child_of(lines[i]) is some(a) and child_of(lines[j]) is some(b) {
        a.name.key != b.name.key
      }
    }
  }

  prove every i in 0..lines.size {
    every j in 0..i {
      if classroom_of(lines[i]) is some(a) and classroom_of(lines[j]) is some(b) { a.key != b.key }
    }
  }
}

// Children and families share one set of names.
pub proof fn no_child_is_a_family(child: Str, lines: [Content]) {
  require every index in 0..lines.size { not meaning.repeats_a_name(lines, index) }
  require meaning.is_child(child, lines)
  claim not meaning.is_family(child, lines)
}
