import ./names { Name }

// The lines of a test begin at line 6.
const people = """
  class: Room 4
  child: Mia | Room 4
  child: Leo | Room 4
  adult: José García
  adult: Al
  """

fn mistakes_in(lines: [Content]) -> List<Mistake> { find(lines, Families(lines)) }

fn messages(lines: [Str]) -> List<Text> {
  file = "{people}\n{lines.join("\n")}"
  mistakes_in(grammar.parse(file))
    .map(mistake => "{mistake.line_number}: {mistake.problem.message()}")
}

test "a name may be used before it's declared, and in another case" {
  expect messages(["never: zoe | BO", "child: Zoe | room 5", "adult: Bo", "class: Room 5"])
    .is_empty()
}

test "a child may share a name with an adult, but can't stand in for one" {
  expect messages(["adult: Leo", "never: Leo | Leo"]).is_empty()
  expect messages(["never: Al | Mia"]) == [
    "6: there's no child or family called \"Al\". Check the spelling, or add the missing child: or family: line",
    "6: there's no adult called \"Mia\". Check the spelling, or add the missing adult: line",
  ]
}

fn unknown_adult_message(rule: Str, name: Str) -> Text {
  more = if rule.starts_with("only") { ". To allow no one, write nobody" } else { "" }
  "6: there's no adult called \"{name}\". Check the spelling, or add the missing adult: line{more}"
}

test "every kind of rule has to name known people" {
  rule = each("weekly: Mia | Mon", "only: Mia | 1999-01-01", "also: Mia | 1999-01-01", "never: Mia")
  expect messages(["{rule} | Al, Bo"]) == [unknown_adult_message(rule, "Bo")]
  expect messages(["{rule.replace("Mia", "Mya")} | Al"]) == [
    "6: there's no child or family called \"Mya\". Check the spelling, or add the missing child: or family: line",
  ]
}

test "every unknown adult on an only: line is told of nobody, and no other mistake is" {
  rule = each("weekly: Mya | Mon", "only: Mya | 1999-01-01", "also: Mya | 1999-01-01", "never: Mya")
  adults = "{each("", "Al, ", "Bo, ")}{each("no one", "None", "no-body", "Jose Garcia", "Mia")}"
  found = messages(["{rule} | {adults}"])
  expect found.size == if adults.starts_with("Bo") { 3 } else { 2 }
  for message in found {
    is_due = rule.starts_with("only") and message.contains("there's no adult")
    expect message.ends_with(" To allow no one, write nobody") == is_due
  }
}

test "an unknown classroom doesn't make its child unknown" {
  expect messages(["child: Zoe | Room 44", "never: Zoe | Al"]) == [
    "6: there's no classroom called \"Room 44\". Check the spelling, or add the missing class: line",
  ]
}

test "a near miss is suggested, and never assumed" {
  expect messages(["never: Mia | Jose Garcia"])
    == ["6: there's no adult called \"Jose Garcia\". Did you mean \"José García\", on line 4?"]
}

test "nobody can be declared twice, even with another spelling" {
  advice = "Remove one, or if they're different, add something to one name"
  name = each("José García", "JOSÉ  GARCÍA", "Jose Garcia", "José-García")
  expect messages(["adult: {name}"])
    == ["6: line 4 already has the adult \"José García\". {advice}"]
  expect messages(["child: mia | Room 4"]) == [nested_message(6, 2, "child \"Mia\"")]
  expect messages(["child: Mi-a | Room 4"]) == ["6: line 2 already has the child \"Mia\". {advice}"]
  expect messages(["class: Room4"]) == ["6: line 1 already has the classroom \"Room 4\". {advice}"]
  expect messages(["adult: José García (uncle)"]).is_empty()
}

fn nested_message(line_number: Int, earlier: Int, whom: Str) -> Text {
  "{line_number}: line {earlier} already has the {whom}, and one name has every word of the other. Remove one, or if they're different, give each a word that the other lacks"
}

test "one child's name can't have every word of another's, nor one family's of another's" {
  (keyword, rest) = each(("child", "Room 4"), ("family", "Mia"))
  other = each("Sam Doyle (Room 5)", "DOYLE", "Doyle Sám", "Sam Sam D\u{3bf}yle")
  lines = ["Sam Doyle", other].map(name => "{keyword}: {name} | {rest}")
  expect messages([lines[0], lines[1]]) == [nested_message(7, 6, "{keyword} \"Sam Doyle\"")]
  expect messages([lines[1], lines[0]]) == [nested_message(7, 6, "{keyword} \"{other}\"")]
}

test "a name with no words is nested with any other" {
  (first, second) = each(("Chens", "\u{1c3}"), ("\u{1c3}", "Chens"))
  expect messages(["family: {first} | Mia", "family: {second} | Leo"])
    == [nested_message(7, 6, "family \"{first}\"")]
}

test "a word that the other lacks is enough, and a child isn't compared with a family" {
  expect messages([
    "child: Sam A. Doyle | Room 4",
    "child: Sam B. Doyle | Room 4",
    "child: Samuel A. Doyle | Room 4",
    "family: Doyle | Sam A. Doyle",
    "family: Mia and Leo | Mia, Leo",
    "class: Room 4 annex",
  ]).is_empty()
}

// There are few words, so that names often share them.
type Word = sam | kit | doyle | chen | junior | room
type Words = List<Word> where 1 <= it.size <= 4
data Declared { is_family: Bool, words: Words }

fn Declared.is_nested_with(self, other: Declared) -> Bool {
  @is_family == other.is_family
    and (@words.all(word => other.words.has(word)) or other.words.all(word => @words.has(word)))
}

test "each nested name gets one mistake, which names an earlier one" (drawn: List<Declared>) {
  typed = drawn.map(one => Name(one.words.map(word => word.name).join(" ")))
  lines = List.filled_by(drawn.size, index => {
    name = typed[index]
    Content.statement(
      if drawn[index].is_family { :family(name, []) } else { :child(name, Name("A")) }
    )
  })

  found = mistakes_in(lines + [:statement(:classroom(Name("A")))])
  for index, one in drawn {
    own = found.filter(mistake => mistake.line_number == index + 1)
    if drawn[..index].any(other => one.is_nested_with(other)) {
      expect own[..] is [Mistake { problem: :nested_name(earlier), .. }]
        and earlier.line_number <= index
        and earlier.name == typed[earlier.line_number - 1]
        and one.is_nested_with(drawn[earlier.line_number - 1])
    } else if typed[..index].has(typed[index]) {
      expect own[..] is [Mistake { problem: :declared_again(_), .. }]
    } else {
      expect own.is_empty()
    }
  }
}

test "two exceptions for a child can't share a date" {
  first = "only: Mia | 2027-01-04, 2027-01-11 to 2027-01-15 | Al"
  (dates, date) = each(
    ("2027-01-15 to 2027-01-20", "2027-01-15"),
    ("2027-01-05 to 2027-01-11", "2027-01-11"),
    ("2027-01-01, 2027-01-13", "2027-01-13"),
    ("2027-01-10 to 2028-01-01", "2027-01-11"),
  )
  expect messages([first, "only: MIA | {dates} | nobody"])
    == ["7: line 6 is also an exception for this child on {date}. Give each date just one"]
  expect messages([first, "only: Leo | {dates} | nobody"]).is_empty()
  expect messages([first, "only: Mia | 2027-01-05 to 2027-01-10, 2027-01-16 | Al"]).is_empty()
}

fn family_overlap_message(line_number: Int, earlier: Int, child: Str) -> Text {
  "{line_number}: line {earlier} is also a family exception for \"{child}\" on 2027-01-15. Give each date just one"
}

test "two family exceptions can't share a date for any child whom both reach" {
  start: List<Str> = [
    "family: Chens | mia, leo, MIA",
    "family: Lis | Leo",
    "family: Wus | Mia",
    "only: Lis | 2027-01-11 to 2027-01-15 | Al",
  ]

  expect messages(start + ["only: Wus | 2027-01-15 | Al", "only: Leo | 2027-01-15 | Al"]).is_empty()
  expect messages(start + ["only: Chens | 2027-01-16 | Al"]).is_empty()
  expect messages(start + ["only: {each("Lis", "Chens")} | 2027-01-15 | Al"])
    == [family_overlap_message(10, 9, "Leo")]
  expect messages(start + ["only: Wus | 2027-01-15 | Al", "only: Chens | 2027-01-15 | nobody"])
    == [family_overlap_message(11, 10, "Mia"), family_overlap_message(11, 9, "Leo")]
}

test "additions may share a date with each other, and with an exception" {
  lines = ["Mia", "Mia", "Chens", "Chens"].map(subject => "also: {subject} | 2027-01-15 | Al")
  exception = "only: {each("Mia", "Chens")} | 2027-01-15 | Al"
  expect messages(["family: Chens | Mia", lines.join("\n"), exception, lines[0]]).is_empty()
}

test "all the mistakes are found at once, in order" {
  file = "never: Mia | Al\n\nclass: A\nclass: A\nnevr\nchild: Mia | A"
  expect mistakes_in(grammar.parse(file)).map(mistake => mistake.line_number) == [1, 4, 5]
}

fn confusion_message(
  line_number: Int,
  adult: Str,
  prohibited: Str,
  whom: Str = "this child",
) -> Text {
  "{line_number}: by name or note, \"{adult}\" could be taken for \"{prohibited}\", who is prohibited for {whom}. Prohibit both, reword the note, or give each name a word that the other lacks, as in Rick Doyle Sr and Rick Doyle Jr"
}

test "each adult who could be taken for a prohibited one is named beside them" {
  rule = each("weekly: Mia | Sun", "only: Mia | 1999-01-01", "also: Mia | 1999-01-01")
  expect messages([
    "{rule} | Al, Bo, Cy, García",
    "never: MIA | al, josé garcía",
    "adult: Bo | Al's wife",
    "adult: Cy | Alan's wife",
    "adult: García",
  ]) == [confusion_message(6, "Bo", "Al"), confusion_message(6, "García", "José García")]
}

test "each child's adults are compared across their own lines and their families'" {
  start: List<Str> = ["family: Chens | mia, leo", "family: Lis | Leo", "adult: Al Jr"]
  expect messages(start + ["never: Chens | Al", "weekly: Mia | Sun | Al Jr"])
    == [confusion_message(10, "Al Jr", "Al")]
  expect messages(start + ["never: {each("Leo", "Lis")} | Al", "only: Chens | 1999-01-01 | Al Jr"])
    == [confusion_message(10, "Al Jr", "Al", "\"Leo\"")]
  expect messages(start + ["never: Lis | Al", "weekly: Mia | Sun | Al Jr"]).is_empty()

  both = start + ["never: Chens | Al", "weekly: Chens | Sun | Al Jr"]
  expect messages(both) == [
    confusion_message(10, "Al Jr", "Al", "\"Mia\""),
    confusion_message(10, "Al Jr", "Al", "\"Leo\""),
  ]
  expect messages(both + ["never: Mia | Al Jr", "never: Lis | Al Jr"]).is_empty()
}

test "a prohibited adult's own note doesn't count, and nor does an adult whom no rule names" {
  expect messages(["adult: Bo | Al", "adult: Bo Jr", "never: Mia | Bo", "weekly: Mia | Mon | Al"])
    .is_empty()
}

test "a name with no words could be taken for any other" {
  (adult, prohibited) = each(("Al", "\u{1c3}"), ("\u{1c3}", "Al"))
  expect messages(["weekly: Mia | Mon | {adult}", "never: Mia | {prohibited}", "adult: \u{1c3}"])
    == [confusion_message(6, adult, prohibited)]
}

test "an undeclared adult is only reported as unknown" {
  (adult, prohibited, line_number) = each(("Al Jr", "Al", 6), ("Al", "Al Jr", 7))
  expect messages(["weekly: Mia | Mon | {adult}", "never: Mia | {prohibited}"]) == [
    "{line_number}: there's no adult called \"Al Jr\". Check the spelling, or add the missing adult: line",
  ]
}

test "a family lists declared children, and never a family" {
  expect messages(["family: Chens | mia, Zoe, MIA", "family: Lis | Mia", "child: Zoe | Room 4"])
    .is_empty()
  expect messages(["family: Chens | Mia, Al"])
    == ["6: there's no child called \"Al\". Check the spelling, or add the missing child: line"]
  expect messages(["family: Chens | Mia", "family: All | Leo, chens"]) == [
    "7: there's no child called \"chens\". Line 6 has the family \"Chens\", but a family can only list children",
  ]
}

test "a family shares its set of names with the children, but not with adults or classrooms" {
  advice = "Remove one, or if they're different, add something to one name"
  expect messages(["family: Mía | Leo"]) == ["6: line 2 already has the child \"Mia\". {advice}"]
  expect messages(["family: Chens | Mia", "family: Chens | Leo"])
    == [nested_message(7, 6, "family \"Chens\"")]
  later = each("family: Chen's | Mia", "child: CHENS | Room 4")
  expect messages(["family: Chens | Mia", later])
    == ["7: line 6 already has the family \"Chens\". {advice}"]
  expect messages(["family: Al | Mia", "family: Room 4 | Mia, Leo"]).is_empty()
}

test "a rule may name a family in place of a child, but not in place of an adult" {
  rule = each(
    "weekly: Chens | Mon",
    "only: Chens | 1999-01-01",
    "also: Chens | 1999-01-01",
    "never: Chens",
  )
  expect messages(["{rule} | Al", "family: CHENS | Mia"]).is_empty()
  expect messages(["{rule} | Al", "family: Chen's | Mia"])
    == ["6: there's no child or family called \"Chens\". Did you mean \"Chen's\", on line 7?"]
  expect messages(["{rule} | Chens", "family: Chens | Mia"])
    == [unknown_adult_message(rule, "Chens")]
}
