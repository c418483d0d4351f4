// Picks out whom a line mentions: the name that it declares, and those that it uses.
import ./grammar { Content }
import ./names { Name }
import ./rules { Adult, Child }

pub table Role    | noun: Str         | keyword: Str {
  classroom       | "classroom"       | "class"
  child           | "child"           | "child"
  family          | "family"          | "family"
  child_or_family | "child or family" | "child: or family"
  adult           | "adult"           | "adult"
}

// Families and children share one set of names.
pub fn Role.name_set(self) -> Role {
  if self is :child | :family { :child_or_family } else { self }
}

pub data Mention { role: Role, name: Name }
pub data Declaration { role: Role, name: Name, line_number: Int }

pub fn declared_by(line: Content) -> Mention? {
  :statement(statement) = line else return none
  match statement {
    :classroom(name) => Mention { role: :classroom, name }
    :child(name, _) => Mention { role: :child, name }
    :family(name, _) => Mention { role: :family, name }
    :adult(adult) => Mention { role: :adult, name: adult.name }
    :weekly(..) | :exception(..) | :addition(..) | :prohibition(..) => none
  }
}

pub fn used_by(line: Content) -> List<Mention> {
  :statement(statement) = line else return []
  match statement {
    :classroom(_) | :adult(_) => []
    :child(_, classroom) => [Mention { role: :classroom, name: classroom }]
    :family(_, children) => children.map(name => Mention { role: :child, name })
    :weekly(subject, _, adults)
        | :exception(subject, _, adults)
        | :addition(subject, _, adults)
        | :prohibition(subject, adults) => {
      [Mention { role: :child_or_family, name: subject }]
        + adults.map(name => Mention { role: :adult, name })
    }
  }
}

pub fn classroom_of(line: Content) -> Name? {
  if line is :statement(:classroom(name)) { name } else { none }
}

pub fn child_of(line: Content) -> Child? {
  if line is :statement(:child(name, classroom)) { Child { name, classroom } } else { none }
}

pub fn adult_of(line: Content) -> Adult? {
  if line is :statement(:adult(adult)) { adult } else { none }
}

// The child or the family whom a rule is about.
pub fn subject_of(line: Content) -> Name? {
  :statement(statement) = line else return none
  match statement {
    :weekly(subject, _, _)
      | :exception(subject, _, _)
      | :addition(subject, _, _)
      | :prohibition(subject, _) => subject
    :classroom(_) | :child(..) | :family(..) | :adult(_) => none
  }
}

pub fn barred_by(line: Content) -> List<Name> {
  if line is :statement(:prohibition(_, barred)) { barred } else { [] }
}
