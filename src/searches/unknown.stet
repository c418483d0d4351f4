// Finds the names that are used but not declared, by rule 1 of "The whole file" in GRAMMAR.md.
import ../grammar { Content }
import ../meaning { has_unknown_name }
import ../mentions { Mention, Role, declared_by, used_by }
import ../problems { Mistake, points_to }
import ./outlines { Outlines }

pub fn find(lines: [Content], outlines: Outlines) -> List<Mistake> {
  claim every index, line in lines {
    if has_unknown_name(line, lines) { points_to(result, index) }
  }

  claim every mistake in result {
    lines.get(mistake.line_number - 1) is some(line) and has_unknown_name(line, lines)
  }

  known = known_names(lines)
  var mistakes = List<Mistake>()
  for index, line in lines {
    invariant every at in 0..index {
      if has_unknown_name(lines[at], lines) { points_to(mistakes, at) }
    }

    invariant every mistake in mistakes {
      1 <= mistake.line_number <= index and has_unknown_name(lines[mistake.line_number - 1], lines)
    }

    unknown = used_by(line).filter(used => not is_known(used, known))
    proof used_names_are_complete(line, lines)
    prove every used in used_by(line) {
      is_known(used, known) == is_declared(used.role, used.name.key, lines)
    }

    prove unknown.is_empty() != has_unknown_name(line, lines)
    mistakes.append(unknown.map(used => {
      alike = outlines.first_like(used)
      may_be_nobody = used.role == :adult and line is :statement(:exception(..))
      Mistake { line_number: index + 1, problem: :unknown(used, alike, may_be_nobody) }
    }))
  }

  mistakes
}

fn is_known(used: Mention, known: Set<(Role, Text)>) -> Bool {
  if used.role == :child_or_family {
    known.has((:child, used.name.key)) or known.has((:family, used.name.key))
  } else {
    known.has((used.role, used.name.key))
  }
}

fn known_names(lines: [Content]) -> Set<(Role, Text)> {
  claim every known in result { is_declared(known.0, known.1, lines) }
  claim every line in lines {
    if declared_by(line) is some(declared) { result.has((declared.role, declared.name.key)) }
  }

  Set.of(lines.filter_map(declared_by).map(declared => (declared.role, declared.name.key)))
}

spec fn is_declared(role: Role, key: Str, lines: [Content]) -> Bool {
  match role {
    :classroom => meaning.is_classroom(key, lines)
    :child => meaning.is_child(key, lines)
    :family => meaning.is_family(key, lines)
    :child_or_family => meaning.is_child(key, lines) or meaning.is_family(key, lines)
    :adult => meaning.is_adult(key, lines)
  }
}

proof fn used_names_are_complete(line: Content, lines: [Content]) {
  claim has_unknown_name(line, lines)
    == any used in used_by(line) { not is_declared(used.role, used.name.key, lines) }
}
