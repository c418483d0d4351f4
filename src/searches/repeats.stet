// Finds the names that are declared again, by rule 2 of "The whole file" in GRAMMAR.md.
import ../grammar { Content }
import ../meaning
import ../mentions { declared_by }
import ../problems { Mistake, points_to }
import ./outlines { Outlines }

pub fn find(lines: [Content], outlines: Outlines) -> List<Mistake> {
  proved require outlines.are_from(lines)
  claim every index in 0..lines.size {
    if meaning.repeats_a_name(lines, index) { points_to(result, index) }
  }

  claim every mistake in result { meaning.repeats_a_name(lines, mistake.line_number - 1) }

  var mistakes = List<Mistake>()
  for index, line in lines {
    declared = declared_by(line) else continue
    if outlines.first_like(declared) is some(first) and first.line_number <= index {
      mistakes.push(Mistake { line_number: index + 1, problem: :declared_again(first) })
    }
  }

  mistakes
}
