part of overlaps

// The map holds the exceptions of this kind before `end`, each under every child whom it reaches.
spec fn has_exceptions(
  by_child: Map<Text, List<DatedLine>>,
  lines: [Content],
  scope: Scope,
  end: Int,
) -> Bool {
  0 <= end <= lines.size
    and (every child: Text {
      every dated: DatedLine {
        if filing.is_under(by_child, child, dated) {
          1 <= dated.line_number <= end
            and lines[dated.line_number - 1] is :statement(:exception(subject, periods, _))
            and periods == dated.periods
            and meaning.reaches_as(lines, subject.key, child, scope)
        }
      }
    })
    and every child: Text {
      every at in 0..end {
        if lines[at] is :statement(:exception(subject, _, _))
            and meaning.reaches_as(lines, subject.key, child, scope) {
          any dated: DatedLine {
            filing.is_under(by_child, child, dated) and dated.line_number == at + 1
          }
        }
      }
    }
}

spec fn has_overlap(by_child: Map<Text, List<DatedLine>>, child: Str, periods: [Period]) -> Bool {
  by_child.get(child) is some(earlier_lines)
    and any earlier in earlier_lines { meaning.share_a_date(earlier.periods, periods) }
}

proof fn earlier_exceptions_are_known(
  by_child: Map<Text, List<DatedLine>>,
  lines: [Content],
  scope: Scope,
  index: Int,
  children: [Name],
  subject: Name,
  periods: [Period],
) {
  require 0 <= index < lines.size and has_exceptions(by_child, lines, scope, index)
  require lines[index] is :statement(:exception(name, dates, _))
    and name == subject
    and dates == periods
  require every child: Text {
    meaning.has_name(children, child) == meaning.reaches_as(lines, subject.key, child, scope)
  }

  claim meaning.repeats_a_date_as(lines, index, scope)
    == any child in children { has_overlap(by_child, child.key, periods) }
}
