// Finds every mistake in a file: the lines that can't be read, and those that break the section
// "The whole file" of GRAMMAR.md.
part proofs/mistakes

import ./grammar { Content }
import ./meaning { has_unknown_name }
import ./mentions { Declaration, Mention, Role, declared_by, used_by }
import ./names { Name }
import ./problems { Mistake, points_to }
import ./searches/confusion
import ./searches/overlaps
import ./searches/word_index { WordIndex }

// Returns the mistakes in the order of their lines.
pub fn find(lines: [Content]) -> List<Mistake> {
  claim every index, line in lines {
    if line is :unreadable(_) { points_to(result, index) }
  }

  claim every index, line in lines {
    if has_unknown_name(line, lines) { points_to(result, index) }
  }

  claim are_all_of(result, lines)

  var mistakes = unreadable_lines(lines)
    + namesakes(lines)
    + unknown_names(lines)
    + overlaps.find(lines)
    + confusion.find(lines)
  prove every index in 0..lines.size {
    if meaning.repeats_a_name(lines, index) { points_to(mistakes, index) }
  }

  prove every index in 0..lines.size {
    if meaning.has_confusing_name(lines[index], lines) { points_to(mistakes, index) }
  }

  prove every index in 0..lines.size {
    if meaning.nests_a_name(lines, index) { points_to(mistakes, index) }
  }

  prove every mistake in mistakes { meaning.is_mistaken(lines, mistake.line_number - 1) }
  mistakes.sort_by(mistake => mistake.line_number)
  mistakes
}

// The mistakes point to every line that's at fault, and to no other.
pub spec fn are_all_of(mistakes: [Mistake], lines: [Content]) -> Bool {
  (every index in 0..lines.size {
    if meaning.is_mistaken(lines, index) { points_to(mistakes, index) }
  }) and every mistake in mistakes { meaning.is_mistaken(lines, mistake.line_number - 1) }
}

spec fn is_declared(role: Role, key: Str, lines: [Content]) -> Bool {
  match role {
    :classroom => meaning.is_classroom(key, lines)
    :child => meaning.is_child(key, lines)
    :family => meaning.is_family(key, lines)
    :child_or_family => meaning.is_child(key, lines) or meaning.is_family(key, lines)
    :adult => meaning.is_adult(key, lines)
  }
}

fn unreadable_lines(lines: [Content]) -> List<Mistake> {
  claim every index, line in lines {
    if line is :unreadable(_) { points_to(result, index) }
  }

  claim every mistake in result { lines.get(mistake.line_number - 1) is some(:unreadable(_)) }

  var mistakes = List<Mistake>()
  for index, line in lines {
    if line is :unreadable(error) {
      mistakes.push(Mistake { line_number: index + 1, problem: :unreadable(error) })
    }
  }

  mistakes
}

// The first declaration of each outline in each set of names.
fn by_outline(lines: [Content]) -> Map<(Role, Text), Declaration> {
  claim has_first_declarations(result, lines, lines.size)

  var declarations = Map<(Role, Text), Declaration>()
  for index, line in lines {
    invariant has_first_declarations(declarations, lines, index)

    Mention { role, name } = declared_by(line) else continue
    _ = declarations.get_or_insert((role.name_set(), name.outline()), Declaration {
      role,
      name,
      line_number: index + 1,
    })
  }

  declarations
}

// A repeat's advice is to add to one name, which would leave a nested name still nested. So a line
// that's both is only reported as nested.
fn namesakes(lines: [Content]) -> List<Mistake> {
  claim every index in 0..lines.size {
    if meaning.repeats_a_name(lines, index) or meaning.nests_a_name(lines, index) {
      points_to(result, index)
    }
  }

  claim every mistake in result {
    meaning.repeats_a_name(lines, mistake.line_number - 1)
      or meaning.nests_a_name(lines, mistake.line_number - 1)
  }

  nested = nested_names(lines, :child) + nested_names(lines, :family)
  reported = Set.of(nested.map(mistake => mistake.line_number))
  nested + repeats(lines).filter(mistake => not reported.has(mistake.line_number))
}

fn nested_names(lines: [Content], role: Role) -> List<Mistake> {
  claim every index in 0..lines.size {
    if is_nested_as(role, lines, index) { points_to(result, index) }
  }

  claim every mistake in result { is_nested_as(role, lines, mistake.line_number - 1) }

  var mistakes = List<Mistake>(), seen = WordIndex()
  for index, line in lines {
    invariant has_names(seen, role, lines, index)

    declared = declared_by(line) else continue
    if declared.role != role { continue }
    line_number = index + 1
    earlier = seen.add(Declaration { role, name: declared.name, line_number }) else continue
    mistakes.push(Mistake { line_number, problem: :nested_name(earlier) })
  }

  mistakes
}

fn repeats(lines: [Content]) -> List<Mistake> {
  claim every index in 0..lines.size {
    if meaning.repeats_a_name(lines, index) { points_to(result, index) }
  }

  claim every mistake in result { meaning.repeats_a_name(lines, mistake.line_number - 1) }

  declarations = by_outline(lines)
  var mistakes = List<Mistake>()
  for index, line in lines {
    declared = declared_by(line) else continue
    if declarations.get((declared.role.name_set(), declared.name.outline())) is some(first)
        and first.line_number <= index {
      mistakes.push(Mistake { line_number: index + 1, problem: :declared_again(first) })
    }
  }

  mistakes
}

fn unknown_names(lines: [Content]) -> List<Mistake> {
  claim every index, line in lines {
    if has_unknown_name(line, lines) { points_to(result, index) }
  }

  claim every mistake in result {
    lines.get(mistake.line_number - 1) is some(line) and has_unknown_name(line, lines)
  }

  known = known_names(lines)
  declarations = by_outline(lines)
  var mistakes = List<Mistake>()
  for index, line in lines {
    invariant every at in 0..index {
      if has_unknown_name(lines[at], lines) { points_to(mistakes, at) }
    }

    invariant every mistake in mistakes {
      1 <= mistake.line_number <= index and has_unknown_name(lines[mistake.line_number - 1], lines)
    }

    unknown = used_by(line).filter(used => not is_known(used, known))
    proof used_names_are_complete(line, lines)
    prove every used in used_by(line) {
      is_known(used, known) == is_declared(used.role, used.name.key, lines)
    }

    prove unknown.is_empty() != has_unknown_name(line, lines)
    mistakes.append(unknown.map(used => {
      alike = declarations.get((used.role.name_set(), used.name.outline()))
      may_be_nobody = used.role == :adult and line is :statement(:exception(..))
      Mistake { line_number: index + 1, problem: :unknown(used, alike, may_be_nobody) }
    }))
  }

  mistakes
}

fn is_known(used: Mention, known: Set<(Role, Text)>) -> Bool {
  if used.role == :child_or_family {
    known.has((:child, used.name.key)) or known.has((:family, used.name.key))
  } else {
    known.has((used.role, used.name.key))
  }
}

fn known_names(lines: [Content]) -> Set<(Role, Text)> {
  claim every known in result { is_declared(known.0, known.1, lines) }
  claim every line in lines {
    if declared_by(line) is some(declared) { result.has((declared.role, declared.name.key)) }
  }

  Set.of(lines.filter_map(declared_by).map(declared => (declared.role, declared.name.key)))
}
