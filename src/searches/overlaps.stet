// Finds the exceptions that share a date, by rule 3 of "The whole file" in GRAMMAR.md.
part proofs/overlaps

import time { Date }
import ../families { Families }
import ../filing
import ../grammar { Content }
import ../meaning
import ../names { Name }
import ../problems { Mistake, Problem, points_to }
import ../rules { Period, Scope }

data DatedLine { line_number: Int, periods: List<Period> }

pub fn find(lines: [Content], families: Families) -> List<Mistake> {
  proved require families.are_from(lines)
  claim every index in 0..lines.size {
    if meaning.repeats_a_date(lines, index) { points_to(result, index) }
  }

  claim every mistake in result { meaning.repeats_a_date(lines, mistake.line_number - 1) }

  overlaps_among(lines, families, :own) + overlaps_among(lines, families, :family)
}

// A child's own exception may share a date with a family's, so each kind is compared by itself.
fn overlaps_among(lines: [Content], families: Families, scope: Scope) -> List<Mistake> {
  proved require families.are_from(lines)
  claim every index in 0..lines.size {
    if meaning.repeats_a_date_as(lines, index, scope) { points_to(result, index) }
  }

  claim every mistake in result {
    meaning.repeats_a_date_as(lines, mistake.line_number - 1, scope)
  }

  var mistakes = List<Mistake>(), by_child = Map<Text, List<DatedLine>>()
  for index, line in lines {
    invariant has_exceptions(by_child, lines, scope, index)
    invariant every at in 0..index {
      if meaning.repeats_a_date_as(lines, at, scope) { points_to(mistakes, at) }
    }

    invariant every mistake in mistakes {
      meaning.repeats_a_date_as(lines, mistake.line_number - 1, scope)
    }

    :statement(:exception(subject, periods, _)) = line else continue
    if families.scope_of(subject) != scope { continue }
    children = families.reached_by(subject)
    prove every child: Text {
      meaning.has_name(children, child) == meaning.reaches_as(lines, subject.key, child, scope)
    }

    problems = overlaps_with(by_child, children, periods, scope)
    proof earlier_exceptions_are_known(by_child, lines, scope, index, children, subject, periods)
    prove problems.is_empty() != meaning.repeats_a_date_as(lines, index, scope)
    mistakes.append(problems.map(problem => Mistake { line_number: index + 1, problem }))
    filing.add_under_names(edit by_child, children, DatedLine { line_number: index + 1, periods })
  }

  mistakes
}

// Returns a problem for each child who has an earlier exception on one of these dates.
fn overlaps_with(
  by_child: Map<Text, List<DatedLine>>,
  children: [Name],
  periods: [Period],
  scope: Scope,
) -> List<Problem> {
  claim result.is_empty() != any child in children { has_overlap(by_child, child.key, periods) }

  children.filter_map(child => {
    (date, earlier) = try first_overlap(try by_child.get(child.key), periods)
    match scope {
      :own => Problem.overlap(date, earlier)
      :family => Problem.family_overlap(child, date, earlier)
    }
  })
}

// Returns the date, and the number of the earlier line.
fn first_overlap(earlier_lines: [DatedLine], periods: [Period]) -> (Date, Int)? {
  claim (result is not none)
    == any earlier in earlier_lines { meaning.share_a_date(earlier.periods, periods) }

  for earlier in earlier_lines {
    date = shared_date(earlier.periods, periods) else continue
    return (date, earlier.line_number)
  }

  none
}

fn shared_date(these: [Period], those: [Period]) -> Date? {
  claim (result is not none) == meaning.share_a_date(these, those)
  claim if result is some(date) {
    meaning.has_date(these, date) and meaning.has_date(those, date)
  }

  for this in these {
    for that in those {
      start = max(this.first, that.first)
      if start <= min(this.last, that.last) { return start }
    }
  }

  none
}
