// Looks up the declared name that another is easily mistaken for.
import ../grammar { Content }
import ../mentions { Declaration, Mention, Role, declared_by }

// The first declaration of each outline in each set of names.
pub type Outlines { declarations: Map<(Role, Text), Declaration> }

pub fn Outlines.new(lines: [Content]) -> Outlines {
  claim result.are_from(lines)

  var declarations = Map<(Role, Text), Declaration>()
  for index, line in lines {
    invariant has_first_declarations(declarations, lines, index)

    Mention { role, name } = declared_by(line) else continue
    _ = declarations.get_or_insert((role.name_set(), name.outline()), Declaration {
      role,
      name,
      line_number: index + 1,
    })
  }

  Outlines { declarations }
}

pub fn Outlines.first_like(self, mention: Mention) -> read Declaration? {
  @declarations.get((mention.role.name_set(), mention.name.outline()))
}

pub spec fn Outlines.are_from(self, lines: [Content]) -> Bool {
  has_first_declarations(@declarations, lines, lines.size)
}

// The map holds the first declaration of each outline among the lines before `end`, and no others.
spec fn has_first_declarations(
  declarations: Map<(Role, Text), Declaration>,
  lines: [Content],
  end: Int,
) -> Bool {
  0 <= end <= lines.size
    and (every key, first in declarations {
      1 <= first.line_number <= end
        and declared_by(lines[first.line_number - 1]) is some(declared)
        and declared.role.name_set() == key.0
        and declared.name.outline() == key.1
    })
    and every index in 0..end {
      if declared_by(lines[index]) is some(declared) {
        declarations.get((declared.role.name_set(), declared.name.outline())) is some(first)
          and first.line_number <= index + 1
      }
    }
}
