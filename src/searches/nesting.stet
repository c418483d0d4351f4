// Finds the children, and the families, where one name has every word of another, by rule 5 of "The
// whole file" in GRAMMAR.md.
import ../grammar { Content }
import ../meaning
import ../mentions { Declaration, Role, declared_by }
import ../names { Name }
import ../problems { Mistake, points_to }
import ./word_index { WordIndex }

pub fn find(lines: [Content]) -> List<Mistake> {
  claim every index in 0..lines.size {
    if meaning.nests_a_name(lines, index) { points_to(result, index) }
  }

  claim every mistake in result { meaning.nests_a_name(lines, mistake.line_number - 1) }

  nested_as(lines, :child) + nested_as(lines, :family)
}

fn nested_as(lines: [Content], role: Role) -> List<Mistake> {
  claim every index in 0..lines.size {
    if is_nested_as(role, lines, index) { points_to(result, index) }
  }

  claim every mistake in result { is_nested_as(role, lines, mistake.line_number - 1) }

  var mistakes = List<Mistake>(), seen = WordIndex()
  for index, line in lines {
    invariant has_names(seen, role, lines, index)

    declared = declared_by(line) else continue
    if declared.role != role { continue }
    line_number = index + 1
    earlier = seen.add(Declaration { role, name: declared.name, line_number }) else continue
    mistakes.push(Mistake { line_number, problem: :nested_name(earlier) })
  }

  mistakes
}

// The index holds the names that the lines before `end` declare in this role, and no others.
spec fn has_names(seen: WordIndex, role: Role, lines: [Content], end: Int) -> Bool {
  0 <= end <= lines.size
    and (every declared: Declaration {
      if seen.has(declared) {
        1 <= declared.line_number <= end
          and name_as(role, lines[declared.line_number - 1]) == declared.name
      }
    })
    and every index in 0..end {
      if name_as(role, lines[index]) is some(name) {
        any declared: Declaration { seen.has(declared) and declared.name == name }
      }
    }
}

spec fn name_as(role: Role, line: Content) -> Name? {
  if declared_by(line) is some(declared) and declared.role == role { declared.name } else { none }
}

spec fn is_nested_as(role: Role, lines: [Content], index: Int) -> Bool {
  opaque
  0 <= index < lines.size and name_as(role, lines[index]) is some(name) and any at in 0..index {
    name_as(role, lines[at]) is some(earlier) and meaning.are_nested(earlier, name)
  }
}
