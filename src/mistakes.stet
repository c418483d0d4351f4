// Finds every mistake in a file: the lines that can't be read, and those that break the section
// "The whole file" of GRAMMAR.md. Each of its rules 1 to 5 has a module in searches/.
import ./families { Families }
import ./grammar { Content }
import ./meaning
import ./problems { Mistake, points_to }
import ./searches/confusion
import ./searches/nesting
import ./searches/outlines { Outlines }
import ./searches/overlaps
import ./searches/repeats
import ./searches/unknown

// Returns the mistakes in the order of their lines.
pub fn find(lines: [Content], families: Families) -> List<Mistake> {
  proved require families.are_from(lines)
  claim are_all_of(result, lines)

  outlines = Outlines(lines)
  var mistakes = unreadable_lines(lines)
    + repeated_or_nested_names(lines, outlines)
    + unknown.find(lines, outlines)
    + overlaps.find(lines, families)
    + confusion.find(lines, families)
  prove every index in 0..lines.size {
    if meaning.repeats_a_name(lines, index) { points_to(mistakes, index) }
  }

  prove every index in 0..lines.size {
    if meaning.has_confusing_name(lines[index], lines) { points_to(mistakes, index) }
  }

  prove every index in 0..lines.size {
    if meaning.nests_a_name(lines, index) { points_to(mistakes, index) }
  }

  prove every mistake in mistakes { meaning.is_mistaken(lines, mistake.line_number - 1) }
  mistakes.sort_by(mistake => mistake.line_number)
  mistakes
}

// The mistakes point to every line that's at fault, and to no other.
pub spec fn are_all_of(mistakes: [Mistake], lines: [Content]) -> Bool {
  (every index in 0..lines.size {
    if meaning.is_mistaken(lines, index) { points_to(mistakes, index) }
  }) and every mistake in mistakes { meaning.is_mistaken(lines, mistake.line_number - 1) }
}

fn unreadable_lines(lines: [Content]) -> List<Mistake> {
  claim every index, line in lines {
    if line is :unreadable(_) { points_to(result, index) }
  }

  claim every mistake in result { lines.get(mistake.line_number - 1) is some(:unreadable(_)) }

  var mistakes = List<Mistake>()
  for index, line in lines {
    if line is :unreadable(error) {
      mistakes.push(Mistake { line_number: index + 1, problem: :unreadable(error) })
    }
  }

  mistakes
}

// A repeat's advice is to add to one name, which would leave a nested name still nested. So a line
// that's both is only reported as nested.
fn repeated_or_nested_names(lines: [Content], outlines: Outlines) -> List<Mistake> {
  proved require outlines.are_from(lines)
  claim every index in 0..lines.size {
    if meaning.repeats_a_name(lines, index) or meaning.nests_a_name(lines, index) {
      points_to(result, index)
    }
  }

  claim every mistake in result {
    meaning.repeats_a_name(lines, mistake.line_number - 1)
      or meaning.nests_a_name(lines, mistake.line_number - 1)
  }

  nested = nesting.find(lines)
  reported = Set.of(nested.map(mistake => mistake.line_number))
  nested + repeats.find(lines, outlines).filter(mistake => not reported.has(mistake.line_number))
}
