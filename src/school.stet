// Gathers a file's lines into classrooms and children, unless the file has a mistake.
part proofs/school

import time { Date }
import ./families { Families, is_rule_for }
import ./filing
import ./grammar { Content }
import ./meaning { has_adult, has_name }
import ./mentions { adult_of, barred_by, child_of, classroom_of }
import ./mistakes
import ./names { Name }
import ./problems { Mistake }
import ./rules { Adult, Child, DatedRule, Scope, WeeklyRule }

pub data School { classrooms: List<Name>, children: List<Child> }
pub data Refused { mistakes: List<Mistake> }

pub fn build(lines: [Content]) -> School {
  // A file is refused just when a line is at fault, and then just those lines are pointed to.
  claim succeeds == every index in 0..lines.size { not meaning.is_mistaken(lines, index) }
  claim if fails Refused(refused) { mistakes.are_all_of(refused.mistakes, lines) }

  // No prohibition is lost on the way from the file to the child.
  claim if succeeds {
    every child in result.children { keeps_every_prohibition(child, lines) }
  }

  // Each child has just the rules that the file gives them.
  claim if succeeds {
    every child in result.children {
      has_rules_of(child, lines) and has_declared_adults(child, lines)
    }
  }

  // No child or classroom is lost.
  claim if succeeds {
    every line in lines {
      if line is :statement(:child(name, classroom)) {
        any child in result.children { child.name == name and child.classroom == classroom }
      }
    }
  }

  claim if succeeds {
    every child in result.children {
      any room in result.classrooms { room.key == child.classroom.key }
    }
  }

  // Nor is any made up or repeated.
  claim if succeeds {
    every child in result.children { meaning.enrolls(lines, child.name, child.classroom.key) }
  }

  claim if succeeds {
    every room in result.classrooms { meaning.declares_classroom(lines, room) }
  }

  claim if succeeds {
    every line in lines {
      if line is :statement(:classroom(name)) { result.classrooms.has(name) }
    }
  }

  claim if succeeds { result.children.all_distinct(child => child.name.key) }
  claim if succeeds { result.classrooms.all_distinct(room => room.key) }

  families = Families(lines)
  found = mistakes.find(lines, families)
  if not found.is_empty() { fail Refused { mistakes: found } }

  prove every index in 0..lines.size { not meaning.repeats_a_name(lines, index) }
  proof names_are_distinct(lines)

  adults = Directory(lines.filter_map(adult_of))
  rules_by_child = families.rules_by_child(lines)
  enrolled = lines.filter_map(child_of)
  children = enrolled.map(child => {
    indexes = rules_by_child.get(child.name.key) else []
    prove every index in indexes { filing.is_under(rules_by_child, child.name.key, index) }
    reaching = indexes.map(index => lines[index])
    prove every at in 0..lines.size {
      if is_rule_for(lines[at], child.name.key, lines) {
        filing.is_under(rules_by_child, child.name.key, at) and indexes.has(at)
      }
    }

    proof no_child_is_a_family(child.name.key, lines)
    prove are_rules_for(reaching, child.name.key, lines)
    complete = with_rules(child, reaching, families, adults)
    prove keeps_every_prohibition(complete, lines)
    prove has_rules_of(complete, lines)
    prove has_declared_adults(complete, lines)
    complete
  })

  // This step makes the proofs much quicker.
  prove children.size == enrolled.size and every at, child in enrolled {
    children[at].name == child.name and children[at].classroom == child.classroom
  }

  classrooms = lines.filter_map(classroom_of)
  prove every child in children { meaning.is_classroom(child.classroom.key, lines) }
  School { classrooms, children }
}

pub spec fn keeps_every_prohibition(child: Child, lines: [Content]) -> Bool {
  every line in lines {
    if line is :statement(:prohibition(subject, barred))
        and meaning.reaches(lines, subject.key, child.name.key) {
      every name in barred {
        any adult in child.prohibited { adult.name.key == name.key }
      }
    }
  }
}

// On every date, the child's rules name the same adults as the lines that reach that child do.
pub spec fn has_rules_of(child: Child, lines: [Content]) -> Bool {
  are_weekly_rules_of(child.weekly_rules, child.name.key, lines)
    and are_exceptions_of(child.own_exceptions, child.name.key, :own, lines)
    and are_exceptions_of(child.family_exceptions, child.name.key, :family, lines)
    and are_additions_of(child.additions, child.name.key, lines)
    and every key: Text {
      has_adult(child.prohibited, key) == meaning.prohibits(lines, child.name.key, key)
    }
}

spec fn are_weekly_rules_of(weekly_rules: [WeeklyRule], child: Str, lines: [Content]) -> Bool {
  every date: Date {
    every key: Text {
      meaning.weekly_rule_names(lines, child, key, date) == any rule in weekly_rules {
        rule.days.has(date.weekday()) and has_adult(rule.adults, key)
      }
    }
  }
}

spec fn are_exceptions_of(
  exceptions: [DatedRule],
  child: Str,
  scope: Scope,
  lines: [Content],
) -> Bool {
  every date: Date {
    meaning.has_exception(lines, child, scope, date)
        == (any exception in exceptions { meaning.has_date(exception.periods, date) })
      and every key: Text {
        meaning.exception_names(lines, child, scope, key, date) == any exception in exceptions {
          meaning.has_date(exception.periods, date) and has_adult(exception.adults, key)
        }
      }
  }
}

spec fn are_additions_of(additions: [DatedRule], child: Str, lines: [Content]) -> Bool {
  every date: Date {
    every key: Text {
      meaning.addition_names(lines, child, key, date) == any addition in additions {
        meaning.has_date(addition.periods, date) and has_adult(addition.adults, key)
      }
    }
  }
}

// Every adult in the child's rules is as the file declares them.
pub spec fn has_declared_adults(child: Child, lines: [Content]) -> Bool {
  meaning.declares_all(lines, child.prohibited)
    and (every rule in child.weekly_rules { meaning.declares_all(lines, rule.adults) })
    and (every addition in child.additions { meaning.declares_all(lines, addition.adults) })
    and (every exception in child.own_exceptions { meaning.declares_all(lines, exception.adults) })
    and every exception in child.family_exceptions { meaning.declares_all(lines, exception.adults) }
}

// `reaching` has the rules that reach the child, in the file's order.
fn with_rules(child: Child, reaching: [Content], families: Families, adults: Directory) -> Child {
  claim result.name == child.name and result.classroom == child.classroom
  claim every lines: [Content] {
    if families.are_from(lines) and are_rules_for(reaching, child.name.key, lines) {
      keeps_every_prohibition(result, lines) and has_rules_of(result, lines)
    }
  }

  claim adults.has_all(result.prohibited)
  claim every rule in result.weekly_rules { adults.has_all(rule.adults) }
  claim every exception in result.own_exceptions { adults.has_all(exception.adults) }
  claim every exception in result.family_exceptions { adults.has_all(exception.adults) }
  claim every addition in result.additions { adults.has_all(addition.adults) }

  Child {
    ..child,
    weekly_rules: weekly_rules_in(reaching, adults),
    own_exceptions: exceptions_in(reaching, :own, families, adults),
    family_exceptions: exceptions_in(reaching, :family, families, adults),
    additions: additions_in(reaching, adults),
    prohibited: prohibited_in(reaching, adults),
  }
}

spec fn are_rules_for(reaching: [Content], child: Str, lines: [Content]) -> Bool {
  not meaning.is_family(child, lines)
    and (every line in reaching { lines.has(line) and is_rule_for(line, child, lines) })
    and every line in lines {
      if is_rule_for(line, child, lines) { reaching.has(line) }
    }
}

fn weekly_rules_in(reaching: [Content], adults: Directory) -> List<WeeklyRule> {
  claim every rule in result { adults.has_all(rule.adults) }
  claim every lines: [Content] {
    every child: Text {
      if are_rules_for(reaching, child, lines) { are_weekly_rules_of(result, child, lines) }
    }
  }

  reaching.filter_map(line => {
    :statement(:weekly(_, days, named)) = line else return none
    WeeklyRule { days, adults: adults.look_up(named) }
  })
}

fn exceptions_in(
  reaching: [Content],
  scope: Scope,
  families: Families,
  adults: Directory,
) -> List<DatedRule> {
  claim every exception in result { adults.has_all(exception.adults) }
  claim every lines: [Content] {
    every child: Text {
      if families.are_from(lines) and are_rules_for(reaching, child, lines) {
        are_exceptions_of(result, child, scope, lines)
      }
    }
  }

  reaching.filter_map(line => {
    :statement(:exception(subject, periods, named)) = line else return none
    if families.scope_of(subject) != scope { return none }
    DatedRule { periods, adults: adults.look_up(named) }
  })
}

fn additions_in(reaching: [Content], adults: Directory) -> List<DatedRule> {
  claim every addition in result { adults.has_all(addition.adults) }
  claim every lines: [Content] {
    every child: Text {
      if are_rules_for(reaching, child, lines) { are_additions_of(result, child, lines) }
    }
  }

  reaching.filter_map(line => {
    :statement(:addition(_, periods, named)) = line else return none
    DatedRule { periods, adults: adults.look_up(named) }
  })
}

fn prohibited_in(reaching: [Content], adults: Directory) -> List<Adult> {
  claim adults.has_all(result)
  claim every lines: [Content] {
    every child: Text {
      if are_rules_for(reaching, child, lines) {
        every key: Text {
          has_adult(result, key) == meaning.prohibits(lines, child, key)
        }
      }
    }
  }

  adults.look_up(reaching.flat_map(line => barred_by(line)))
}

type Directory { by_key: Map<Text, Adult> }
  claim every key, adult in @by_key { adult.name.key == key }

fn Directory.new(adults: [Adult]) -> Directory {
  Directory { by_key: Map.of(adults, adult => (adult.name.key, adult)) }
}

spec fn Directory.has_all(self, adults: [Adult]) -> Bool {
  every adult in adults { @by_key.get(adult.name.key) == adult }
}

fn Directory.look_up(self, named: [Name]) -> List<Adult> {
  claim every name in named {
    any adult in result { adult.name.key == name.key }
  }

  claim every key: Text { has_adult(result, key) == has_name(named, key) }
  claim @has_all(result)

  named.map(name => @by_key.get(name.key) else panic("a file with an unknown adult is refused"))
}
