// Works out which children a rule reaches: the one that it names, or all those in a family.
import ./filing
import ./grammar { Content }
import ./meaning { has_name }
import ./mentions { child_of, subject_of }
import ./names { Name }
import ./rules { Scope }

// `members` has the declared children of each family, by its key.
pub type Families { members: Map<Text, Set<Name>> }

pub fn Families.new(lines: [Content]) -> Families {
  claim result.are_from(lines)

  declared = Map.of(lines.filter_map(child_of), child => (child.name.key, child.name))
  prove every child: Text { declared.has(child) == meaning.is_child(child, lines) }
  var members = Map<Text, Set<Name>>()
  for index, line in lines {
    invariant every key: Text { members.has(key) == meaning.is_family(key, lines[..index]) }
    invariant every key: Text {
      every child: Text {
        has_member(members, key, child)
          == (declared.has(child) and meaning.lists(lines[..index], key, child))
      }
    }

    :statement(:family(family, listed)) = line else continue
    children = listed.filter_map(child => declared.get(child.key))
    prove every child: Text {
      has_name(children, child) == (declared.has(child) and has_name(listed, child))
    }

    spec before = members
    members.get_or_insert(family.key, Set()).extend(children)
    prove every key: Text {
      every child: Text {
        has_member(members, key, child)
          == (has_member(before, key, child) or (key == family.key and has_name(children, child)))
      }
    }
  }

  Families { members }
}

pub fn Families.scope_of(self, subject: Name) -> Scope {
  claim every lines: [Content] {
    if @are_from(lines) { (result == :family) == meaning.is_family(subject.key, lines) }
  }

  if @members.has(subject.key) { :family } else { :own }
}

// Lists each child once. `subject` is the name that a rule begins with.
pub fn Families.reached_by(self, subject: Name) -> List<Name> {
  claim every lines: [Content] {
    if @are_from(lines) {
      every child: Text {
        has_name(result, child) == meaning.reaches(lines, subject.key, child)
      }
    }
  }

  if @members.get(subject.key) is some(children) { children.keys() } else { [subject] }
}

// The indexes of the rules that reach each child, in order, by the child's key.
pub fn Families.rules_by_child(self, lines: [Content]) -> Map<Text, List<Int>> {
  proved require @are_from(lines)
  claim has_rules(result, lines, lines.size)

  var by_child = Map<Text, List<Int>>()
  for index, line in lines {
    invariant has_rules(by_child, lines, index)

    subject = subject_of(line) else continue
    filing.add_under_names(edit by_child, @reached_by(subject), index)
  }

  by_child
}

// The map has just the rules before `end`, each under every child whom it reaches.
pub spec fn has_rules(by_child: Map<Text, List<Int>>, lines: [Content], end: Int) -> Bool {
  0 <= end <= lines.size and every child: Text {
    every index: Int {
      filing.is_under(by_child, child, index)
        == (0 <= index < end and is_rule_for(lines[index], child, lines))
    }
  }
}

pub spec fn is_rule_for(line: Content, child: Str, lines: [Content]) -> Bool {
  subject_of(line) is some(subject) and meaning.reaches(lines, subject.key, child)
}

pub spec fn Families.are_from(self, lines: [Content]) -> Bool {
  every family: Text {
    @members.has(family) == meaning.is_family(family, lines) and every child: Text {
      meaning.is_in_family(lines, child, family) == has_member(@members, family, child)
    }
  }
}

spec fn has_member(members: Map<Text, Set<Name>>, family: Str, child: Str) -> Bool {
  members.get(family) is some(children) and any name in children { name.key == child }
}
