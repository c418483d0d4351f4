// Finds every mistake in a file: the lines that can't be read, and those that break the section
// "The whole file" of GRAMMAR.md.
part proofs/mistakes

import time { Date }
import ./confusion { Prohibitions }
import ./families { Families }
import ./filing
import ./grammar { Content }
import ./meaning { has_unknown_name }
import ./mentions { Declaration, Mention, Role, declared_by, used_by }
import ./names { Name }
import ./problems { Mistake, Problem, points_to }
import ./rules { Period, Scope }
import ./searches/word_index { WordIndex }

// Returns the mistakes in the order of their lines.
pub fn find(lines: [Content]) -> List<Mistake> {
  claim every index, line in lines {
    if line is :unreadable(_) { points_to(result, index) }
  }

  claim every index, line in lines {
    if has_unknown_name(line, lines) { points_to(result, index) }
  }

  claim are_all_of(result, lines)

  var mistakes = unreadable_lines(lines)
    + namesakes(lines)
    + unknown_names(lines)
    + overlaps(lines)
    + confusing_names(lines)
  prove every index in 0..lines.size {
    if meaning.repeats_a_name(lines, index) { points_to(mistakes, index) }
  }

  prove every index in 0..lines.size {
    if meaning.has_confusing_name(lines[index], lines) { points_to(mistakes, index) }
  }

  prove every index in 0..lines.size {
    if meaning.nests_a_name(lines, index) { points_to(mistakes, index) }
  }

  prove every mistake in mistakes { meaning.is_mistaken(lines, mistake.line_number - 1) }
  mistakes.sort_by(mistake => mistake.line_number)
  mistakes
}

// The mistakes point to every line that's at fault, and to no other.
pub spec fn are_all_of(mistakes: [Mistake], lines: [Content]) -> Bool {
  (every index in 0..lines.size {
    if meaning.is_mistaken(lines, index) { points_to(mistakes, index) }
  }) and every mistake in mistakes { meaning.is_mistaken(lines, mistake.line_number - 1) }
}

spec fn is_declared(role: Role, key: Str, lines: [Content]) -> Bool {
  match role {
    :classroom => meaning.is_classroom(key, lines)
    :child => meaning.is_child(key, lines)
    :family => meaning.is_family(key, lines)
    :child_or_family => meaning.is_child(key, lines) or meaning.is_family(key, lines)
    :adult => meaning.is_adult(key, lines)
  }
}

fn unreadable_lines(lines: [Content]) -> List<Mistake> {
  claim every index, line in lines {
    if line is :unreadable(_) { points_to(result, index) }
  }

  claim every mistake in result { lines.get(mistake.line_number - 1) is some(:unreadable(_)) }

  var mistakes = List<Mistake>()
  for index, line in lines {
    if line is :unreadable(error) {
      mistakes.push(Mistake { line_number: index + 1, problem: :unreadable(error) })
    }
  }

  mistakes
}

// The first declaration of each outline in each set of names.
fn by_outline(lines: [Content]) -> Map<(Role, Text), Declaration> {
  claim has_first_declarations(result, lines, lines.size)

  var declarations = Map<(Role, Text), Declaration>()
  for index, line in lines {
    invariant has_first_declarations(declarations, lines, index)

    Mention { role, name } = declared_by(line) else continue
    _ = declarations.get_or_insert((role.name_set(), name.outline()), Declaration {
      role,
      name,
      line_number: index + 1,
    })
  }

  declarations
}

// A repeat's advice is to add to one name, which would leave a nested name still nested. So a line
// that's both is only reported as nested.
fn namesakes(lines: [Content]) -> List<Mistake> {
  claim every index in 0..lines.size {
    if meaning.repeats_a_name(lines, index) or meaning.nests_a_name(lines, index) {
      points_to(result, index)
    }
  }

  claim every mistake in result {
    meaning.repeats_a_name(lines, mistake.line_number - 1)
      or meaning.nests_a_name(lines, mistake.line_number - 1)
  }

  nested = nested_names(lines, :child) + nested_names(lines, :family)
  reported = Set.of(nested.map(mistake => mistake.line_number))
  nested + repeats(lines).filter(mistake => not reported.has(mistake.line_number))
}

fn nested_names(lines: [Content], role: Role) -> List<Mistake> {
  claim every index in 0..lines.size {
    if is_nested_as(role, lines, index) { points_to(result, index) }
  }

  claim every mistake in result { is_nested_as(role, lines, mistake.line_number - 1) }

  var mistakes = List<Mistake>(), seen = WordIndex()
  for index, line in lines {
    invariant has_names(seen, role, lines, index)

    declared = declared_by(line) else continue
    if declared.role != role { continue }
    line_number = index + 1
    earlier = seen.add(Declaration { role, name: declared.name, line_number }) else continue
    mistakes.push(Mistake { line_number, problem: :nested_name(earlier) })
  }

  mistakes
}

fn repeats(lines: [Content]) -> List<Mistake> {
  claim every index in 0..lines.size {
    if meaning.repeats_a_name(lines, index) { points_to(result, index) }
  }

  claim every mistake in result { meaning.repeats_a_name(lines, mistake.line_number - 1) }

  declarations = by_outline(lines)
  var mistakes = List<Mistake>()
  for index, line in lines {
    declared = declared_by(line) else continue
    if declarations.get((declared.role.name_set(), declared.name.outline())) is some(first)
        and first.line_number <= index {
      mistakes.push(Mistake { line_number: index + 1, problem: :declared_again(first) })
    }
  }

  mistakes
}

fn unknown_names(lines: [Content]) -> List<Mistake> {
  claim every index, line in lines {
    if has_unknown_name(line, lines) { points_to(result, index) }
  }

  claim every mistake in result {
    lines.get(mistake.line_number - 1) is some(line) and has_unknown_name(line, lines)
  }

  known = known_names(lines)
  declarations = by_outline(lines)
  var mistakes = List<Mistake>()
  for index, line in lines {
    invariant every at in 0..index {
      if has_unknown_name(lines[at], lines) { points_to(mistakes, at) }
    }

    invariant every mistake in mistakes {
      1 <= mistake.line_number <= index and has_unknown_name(lines[mistake.line_number - 1], lines)
    }

    unknown = used_by(line).filter(used => not is_known(used, known))
    proof used_names_are_complete(line, lines)
    prove every used in used_by(line) {
      is_known(used, known) == is_declared(used.role, used.name.key, lines)
    }

    prove unknown.is_empty() != has_unknown_name(line, lines)
    mistakes.append(unknown.map(used => {
      alike = declarations.get((used.role.name_set(), used.name.outline()))
      may_be_nobody = used.role == :adult and line is :statement(:exception(..))
      Mistake { line_number: index + 1, problem: :unknown(used, alike, may_be_nobody) }
    }))
  }

  mistakes
}

fn is_known(used: Mention, known: Set<(Role, Text)>) -> Bool {
  if used.role == :child_or_family {
    known.has((:child, used.name.key)) or known.has((:family, used.name.key))
  } else {
    known.has((used.role, used.name.key))
  }
}

fn known_names(lines: [Content]) -> Set<(Role, Text)> {
  claim every known in result { is_declared(known.0, known.1, lines) }
  claim every line in lines {
    if declared_by(line) is some(declared) { result.has((declared.role, declared.name.key)) }
  }

  Set.of(lines.filter_map(declared_by).map(declared => (declared.role, declared.name.key)))
}

data DatedLine { line_number: Int, periods: List<Period> }

fn overlaps(lines: [Content]) -> List<Mistake> {
  claim every index in 0..lines.size {
    if meaning.repeats_a_date(lines, index) { points_to(result, index) }
  }

  claim every mistake in result { meaning.repeats_a_date(lines, mistake.line_number - 1) }

  overlaps_among(lines, :own) + overlaps_among(lines, :family)
}

// A child's own exception may share a date with a family's, so each kind is compared by itself.
fn overlaps_among(lines: [Content], scope: Scope) -> List<Mistake> {
  claim every index in 0..lines.size {
    if meaning.repeats_a_date_as(lines, index, scope) { points_to(result, index) }
  }

  claim every mistake in result {
    meaning.repeats_a_date_as(lines, mistake.line_number - 1, scope)
  }

  families = Families(lines)
  var mistakes = List<Mistake>(), by_child = Map<Text, List<DatedLine>>()
  for index, line in lines {
    invariant has_exceptions(by_child, lines, scope, index)
    invariant every at in 0..index {
      if meaning.repeats_a_date_as(lines, at, scope) { points_to(mistakes, at) }
    }

    invariant every mistake in mistakes {
      meaning.repeats_a_date_as(lines, mistake.line_number - 1, scope)
    }

    :statement(:exception(subject, periods, _)) = line else continue
    if families.scope_of(subject) != scope { continue }
    children = families.reached_by(subject)
    prove every child: Text {
      meaning.has_name(children, child) == meaning.reaches_as(lines, subject.key, child, scope)
    }

    problems = overlaps_with(by_child, children, periods, scope)
    proof earlier_exceptions_are_known(by_child, lines, scope, index, children, subject, periods)
    prove problems.is_empty() != meaning.repeats_a_date_as(lines, index, scope)
    mistakes.append(problems.map(problem => Mistake { line_number: index + 1, problem }))
    filing.add_for_each(edit by_child, children, DatedLine { line_number: index + 1, periods })
  }

  mistakes
}

// Returns a problem for each child who has an earlier exception on one of these dates.
fn overlaps_with(
  by_child: Map<Text, List<DatedLine>>,
  children: [Name],
  periods: [Period],
  scope: Scope,
) -> List<Problem> {
  claim result.is_empty() != any child in children { has_overlap(by_child, child.key, periods) }

  children.filter_map(child => {
    (date, earlier) = try first_overlap(try by_child.get(child.key), periods)
    match scope {
      :own => Problem.overlap(date, earlier)
      :family => Problem.family_overlap(child, date, earlier)
    }
  })
}

// Returns the date, and the number of the earlier line.
fn first_overlap(earlier_lines: [DatedLine], periods: [Period]) -> (Date, Int)? {
  claim (result is not none)
    == any earlier in earlier_lines { meaning.share_a_date(earlier.periods, periods) }

  for earlier in earlier_lines {
    date = shared_date(earlier.periods, periods) else continue
    return (date, earlier.line_number)
  }

  none
}

fn shared_date(these: [Period], those: [Period]) -> Date? {
  claim (result is not none) == meaning.share_a_date(these, those)
  claim if result is some(date) {
    meaning.has_date(these, date) and meaning.has_date(those, date)
  }

  for this in these {
    for that in those {
      start = max(this.first, that.first)
      if start <= min(this.last, that.last) { return start }
    }
  }

  none
}

fn confusing_names(lines: [Content]) -> List<Mistake> {
  claim every index, line in lines {
    if meaning.has_confusing_name(line, lines) { points_to(result, index) }
  }

  claim every mistake in result {
    lines.get(mistake.line_number - 1) is some(line) and meaning.has_confusing_name(line, lines)
  }

  families = Families(lines)
  prohibitions = Prohibitions(lines)
  var mistakes = List<Mistake>()
  for index, line in lines {
    invariant every at in 0..index {
      if meaning.has_confusing_name(lines[at], lines) { points_to(mistakes, at) }
    }

    invariant every mistake in mistakes {
      1 <= mistake.line_number <= index
        and meaning.has_confusing_name(lines[mistake.line_number - 1], lines)
    }

    :statement(
      :weekly(subject, _, named) | :exception(subject, _, named) | :addition(subject, _, named)
    ) = line else continue
    problems =
      confusions(families.reached_by(subject), named, families.scope_of(subject), prohibitions)
    prove problems.is_empty() != meaning.has_confusing_name(line, lines)
    mistakes.append(problems.map(problem => Mistake { line_number: index + 1, problem }))
  }

  mistakes
}

// Returns a problem for each adult who could be taken for one who's prohibited, for each child.
fn confusions(
  children: [Name],
  named: [Name],
  scope: Scope,
  prohibitions: Prohibitions,
) -> List<Problem> {
  claim every lines: [Content] {
    if prohibitions.are_from(lines) {
      result.is_empty() != any child in children {
        any adult in named { meaning.is_confusing(lines, child.key, adult.key) }
      }
    }
  }

  children.flat_map(child => named.filter_map(adult => {
    prohibited = try prohibitions.confused_with(child, adult)
    Problem.confusing(adult, prohibited, if scope == :family { child } else { none })
  }))
}
