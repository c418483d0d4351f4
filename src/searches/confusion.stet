// Finds the rules that name an adult who could be taken for a prohibited one, by rule 4 of "The
// whole file" in GRAMMAR.md.
import ../families { Families }
import ../grammar { Content }
import ../meaning
import ../mentions { adult_of }
import ../names { Name, words_of }
import ../problems { Mistake, Problem, points_to }
import ../rules { Adult, Scope }

pub fn find(lines: [Content], families: Families) -> List<Mistake> {
  proved require families.are_from(lines)
  claim every index, line in lines {
    if meaning.has_confusing_name(line, lines) { points_to(result, index) }
  }

  claim every mistake in result {
    lines.get(mistake.line_number - 1) is some(line) and meaning.has_confusing_name(line, lines)
  }

  prohibitions = Prohibitions(lines, families)
  var mistakes = List<Mistake>()
  for index, line in lines {
    invariant every at in 0..index {
      if meaning.has_confusing_name(lines[at], lines) { points_to(mistakes, at) }
    }

    invariant every mistake in mistakes {
      1 <= mistake.line_number <= index
        and meaning.has_confusing_name(lines[mistake.line_number - 1], lines)
    }

    :statement(
      :weekly(subject, _, named) | :exception(subject, _, named) | :addition(subject, _, named)
    ) = line else continue
    problems =
      confusions(families.reached_by(subject), named, families.scope_of(subject), prohibitions)
    prove problems.is_empty() != meaning.has_confusing_name(line, lines)
    mistakes.append(problems.map(problem => Mistake { line_number: index + 1, problem }))
  }

  mistakes
}

// Returns a problem for each adult who could be taken for one who's prohibited, for each child.
fn confusions(
  children: [Name],
  named: [Name],
  scope: Scope,
  prohibitions: Prohibitions,
) -> List<Problem> {
  claim every lines: [Content] {
    if prohibitions.are_from(lines) {
      result.is_empty() != any child in children {
        any adult in named { meaning.is_confusing(lines, child.key, adult.key) }
      }
    }
  }

  children.flat_map(child => named.filter_map(adult => {
    prohibited = try prohibitions.confused_with(child, adult)
    Problem.confusing(adult, prohibited, if scope == :family { child } else { none })
  }))
}

// An adult's words are worked out once, since they may be compared with many others'.
type Profile { adult: Adult, name_words: Set<Text>, note_words: Set<Text> }
  claim every word: Text {
    @name_words.has(word) == words_of(@adult.name.text).has(word)
  }
  claim every word: Text { @note_words.has(word) == words_of(@adult.note).has(word) }

fn Profile.new(adult: Adult) -> Profile {
  claim result.adult == adult

  Profile {
    adult,
    name_words: Set.of(words_of(adult.name.text)),
    note_words: Set.of(words_of(adult.note)),
  }
}

fn Profile.could_be_taken_for(self, barred: Profile) -> Bool {
  claim result == meaning.could_be_taken_for(@adult, barred.adult)

  barred.name_words.all(word => @name_words.has(word) or @note_words.has(word))
    or barred.name_words.has_all(@name_words)
}

// The declared adults, by key. One who was declared again with another note has two profiles.
type Profiles { by_key: Map<Text, List<Profile>> }
  claim every key, declared in @by_key {
    every profile in declared { profile.adult.name.key == key }
  }

fn Profiles.new(adults: [Adult]) -> Profiles {
  claim every adult: Adult { result.has(adult) == adults.has(adult) }

  profiles = rules.without_repeats(adults).map(Profile.new)
  prove every adult in adults {
    any profile in profiles { profile.adult == adult }
  }

  prove every profile in profiles { adults.has(profile.adult) }
  by_key = profiles.group_by(profile => profile.adult.name.key)
  prove every _, declared in by_key {
    every profile in declared { profiles.has(profile) }
  }

  Profiles { by_key }
}

spec fn Profiles.has(self, adult: Adult) -> Bool {
  @by_key.get(adult.name.key) is some(declared)
    and any profile in declared { profile.adult == adult }
}

// Tries each profile that has the key `adult`.
fn Profiles.first_like_any(self, adult: Str, prohibited: Set<Text>) -> Name? {
  claim (result is not none) == any named: Adult {
    any barred: Adult {
      @has(named)
        and named.name.key == adult
        and @has(barred)
        and prohibited.has(barred.name.key)
        and meaning.could_be_taken_for(named, barred)
    }
  }

  for profile in try @by_key.get(adult) {
    if @first_like(profile, prohibited) is some(name) { return name }
  }

  none
}

fn Profiles.first_like(self, profile: Profile, prohibited: Set<Text>) -> Name? {
  claim (result is not none) == any barred: Adult {
    @has(barred)
      and prohibited.has(barred.name.key)
      and meaning.could_be_taken_for(profile.adult, barred)
  }

  for key in prohibited {
    declared = @by_key.get(key) else continue
    barred = declared.first_where(other => profile.could_be_taken_for(other)) else continue
    prove @has(barred.adult)
    return barred.adult.name
  }

  none
}

// `by_child` has the keys of the adults who are prohibited for each child or their families.
type Prohibitions { by_child: Map<Text, Set<Text>>, profiles: Profiles }

fn Prohibitions.new(lines: [Content], families: Families) -> Prohibitions {
  proved require families.are_from(lines)
  claim result.are_from(lines)

  var by_child = Map<Text, Set<Text>>()
  for index, line in lines {
    invariant every child: Text {
      every adult: Text {
        is_barred(by_child, child, adult) == any at in 0..index {
          lines[at] is :statement(:prohibition(subject, named))
            and meaning.reaches(lines, subject.key, child)
            and meaning.has_name(named, adult)
        }
      }
    }

    :statement(:prohibition(subject, barred)) = line else continue
    bar(edit by_child, families.reached_by(subject), barred)
  }

  Prohibitions { by_child, profiles: Profiles(lines.filter_map(adult_of)) }
}

fn bar(edit by_child: Map<Text, Set<Text>>, children: [Name], barred: [Name]) {
  claim every child: Text {
    every adult: Text {
      is_barred(by_child, child, adult)
        == (is_barred(old by_child, child, adult)
          or (meaning.has_name(children, child) and meaning.has_name(barred, adult)))
    }
  }

  keys = barred.map(name => name.key)
  for index, name in children {
    invariant every child: Text {
      every adult: Text {
        is_barred(by_child, child, adult)
          == (is_barred(old by_child, child, adult)
            or (meaning.has_name(children[..index], child) and meaning.has_name(barred, adult)))
      }
    }

    by_child.get_or_insert(name.key, Set()).extend(keys)
  }
}

// Returns the first prohibited adult whom `adult` could be taken for, unless `adult` is prohibited
// too.
fn Prohibitions.confused_with(self, child: Name, adult: Name) -> Name? {
  claim every lines: [Content] {
    if @are_from(lines) {
      (result is not none) == meaning.is_confusing(lines, child.key, adult.key)
    }
  }

  prohibited = try @by_child.get(child.key)
  if prohibited.has(adult.key) { none } else { @profiles.first_like_any(adult.key, prohibited) }
}

spec fn Prohibitions.are_from(self, lines: [Content]) -> Bool {
  bars_just_the_prohibited(@by_child, lines)
    and every adult: Adult { @profiles.has(adult) == meaning.declares(lines, adult) }
}

spec fn bars_just_the_prohibited(by_child: Map<Text, Set<Text>>, lines: [Content]) -> Bool {
  every child: Text {
    every adult: Text {
      meaning.prohibits(lines, child, adult) == is_barred(by_child, child, adult)
    }
  }
}

spec fn is_barred(by_child: Map<Text, Set<Text>>, child: Str, adult: Str) -> Bool {
  by_child.get(child) is some(keys) and keys.has(adult)
}
