// Works out which children a rule reaches: the one that it names, or all those in a family.
import ./grammar { Content }
import ./meaning { has_name }
import ./names { Name }

// `members` has the declared children of each family, by its key.
pub type Families { members: Map<Text, Set<Name>> }

pub fn Families.new(lines: [Content]) -> Families {
  claim result.are_from(lines)

  declared = Map.of(lines.filter_map(child_declared_by), name => (name.key, name))
  var members = Map<Text, Set<Name>>()
  for line in lines {
    :statement(:family(family, listed)) = line else continue
    members.get_or_insert(family.key, Set())
      .extend(listed.filter_map(child => declared.get(child.key)))
  }

  Families { members }
}

fn child_declared_by(line: Content) -> Name? {
  if line is :statement(:child(name, _)) { name } else { none }
}

pub fn Families.has(self, name: Name) -> Bool { @members.has(name.key) }

// Lists each child once. `subject` is the name that a rule begins with.
pub fn Families.reached_by(self, subject: Name) -> List<Name> {
  claim every lines: [Content] {
    if @are_from(lines) {
      every child: Text {
        has_name(result, child) == meaning.reaches(lines, subject.key, child)
      }
    }
  }

  if @members.get(subject.key) is some(children) { children.keys() } else { [subject] }
}

// The indexes of the rules that reach each child, in order, by the child's key.
pub fn Families.rules_by_child(self, lines: [Content]) -> Map<Text, List<Int>> {
  var by_child = Map<Text, List<Int>>()
  for index, line in lines {
    subject = subject_of(line) else continue
    for child in @reached_by(subject) { by_child.get_or_insert(child.key, []).push(index) }
  }

  by_child
}

// The child or the family whom a rule is about.
pub fn subject_of(line: Content) -> Name? {
  :statement(statement) = line else return none
  match statement {
    :weekly(subject, _, _) | :exception(subject, _, _) | :prohibition(subject, _) => subject
    :classroom(_) | :child(..) | :family(..) | :adult(_) => none
  }
}

pub spec fn Families.are_from(self, lines: [Content]) -> Bool {
  every family: Text {
    @members.has(family) == meaning.is_family(family, lines) and every child: Text {
      meaning.is_in_family(lines, child, family)
        == (@members.get(family) is some(children) and any name in children { name.key == child })
    }
  }
}
