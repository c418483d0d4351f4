import ./helpers { tuesday }
import ./problems { Mistake }

test "each classroom lists its own children in alphabetical order, even if it has none" {
  lines = grammar.parse("""
    class: Owls
    class: Bees
    class: Ants
    child: Zoe | Owls
    child: Leo | Ants
    child: Émile | owls
    child: ada | Owls
    """)

  listed = prepare(lines, tuesday).map(sheet => {
    "{sheet.classroom.text}: {sheet.entries.map(entry => entry.child.text).join(", ")}"
  })

  expect listed == ["Owls: ada, Émile, Zoe", "Bees: ", "Ants: Leo"]
}

test "children are in the order of their own alphabet" {
  listed = each("Анна Борис Вера Нина Олег Роман Сава", "Βάσω Γιώργος Ελένη Ζωή Ηλίας Νίκος Ρέα")
  enrolled = listed.words().list().reversed().map(name => "child: {name} | Owls")
  prepared = prepare(grammar.parse("class: Owls\n{enrolled.join("\n")}"), tuesday)
  expect prepared[0].entries.map(entry => entry.child.text).join(" ") == listed
}

fn expect_look_alikes_to_be_refused(barred: Str, allowed: Str, has_same_words: Bool = true) {
  lines = grammar.parse("""
    class: Owls
    child: Mia | Owls
    adult: {barred}
    adult: {allowed}
    never: Mia | {barred}
    weekly: Mia | Tue | {allowed}
    """)

  if has_same_words {
    expect prepare(lines, tuesday) fails school.Refused {
      mistakes: [
        Mistake { line_number: 4, problem: :declared_again(..) },
        Mistake { line_number: 6, problem: :confusing(..) },
      ],
    }
  } else {
    expect prepare(lines, tuesday) fails school.Refused {
      mistakes: [Mistake { line_number: 4, problem: :declared_again(..) }],
    }
  }
}

test "a prohibited adult can't be allowed by declaring another spelling" {
  (barred, allowed) = each(("José", "Jose"), ("Łukasz", "Lukasz"), ("Işık", "IŞIK"))
  expect_look_alikes_to_be_refused(barred, allowed)
}

test "a prohibited adult can't be allowed by another apostrophe, accent or stray character" {
  (barred, allowed) = each(
    ("Rick O'Neil", "Rick O\u{2bc}Neil"),
    ("Ka'imi", "Ka\u{2bb}imi"),
    ("Rick Doyle", "Rick\u{f020}Doyle"),  // This is a space in a word processor's Symbol font.
    ("احمد", "أحمد"),
    ("محمد", "مُحَمَّد"),
    ("محمد", "مح\u{640}مد"),
    ("דוד", "דָּוִד"),
  )

  expect_look_alikes_to_be_refused(barred, allowed)
  expect_look_alikes_to_be_refused("Said", "Sa\u{2bf}id", has_same_words: false)
}

test "a prohibited adult can't be allowed by a letter from another keyboard" {
  (barred, allowed) = each(
    ("Rick Doyle", "Ri\u{441}k Doyle"),              // Cyrillic
    ("Anna", "\u{391}nna"),                          // Greek
    ("Олег", "Oлег"),                                // The second begins with a Latin O.
    ("عل\u{64a} \u{643}رم", "عل\u{6cc} \u{6a9}رم"),  // Arabic and Persian
  )

  expect_look_alikes_to_be_refused(barred, allowed)
}

test "a prohibition is shown once, and bars the adult from that child alone" {
  lines = grammar.parse("""
    class: Owls
    child: Leo | Owls
    child: Mia | Owls
    adult: Rick
    weekly: Leo | Tue | Rick
    only: Mia | 2027-01-12 | Rick
    never: Mia | Rick
    never: Mia | RICK
    """)

  rick: List<Adult> = [Adult { name: Name("Rick") }]
  expect prepare(lines, tuesday)[0].entries == [
    Entry { child: Name("Leo"), allowed: rick, prohibited: [], has_exception: false },
    Entry { child: Name("Mia"), allowed: [], prohibited: rick, has_exception: true },
  ]
}

// A model of which adults could be taken for each other. It has few words, so that names often
// share them, and it never has to split a text into them.
table Word | plain: Str | disguised: Str {
  rick     | "Rick"     | "(RÍCK)"
  patrick  | "Patrick"  | "-patri\u{441}k-"
  doyle    | "Doyle"    | "D\u{3bf}y\u{ad}le."
}

data TypedWord { word: Word, is_disguised: Bool }
type TypedName = List<TypedWord> where 1 <= it.size <= 3
type TypedNote = List<TypedWord> where it.size <= 2
data Person { name: TypedName, note: TypedNote }
type People = List<Person> where 2 <= it.size <= 5

type RuleKind = weekly | exception | addition | prohibition
type Picks = List<u8> where 1 <= it.size <= 2

table Subject | reaches_mia: Bool | reaches_leo: Bool {
  mia         | true              | false
  leo         | false             | true
  chens       | true              | true
  lis         | false             | true
}

data ModelRule { kind: RuleKind, subject: Subject, picks: Picks }
type ModelRules = List<ModelRule> where 2 <= it.size <= 8

fn typed(words: [TypedWord]) -> Text {
  words.map(one => if one.is_disguised { one.word.disguised } else { one.word.plain }).join(" ")
}

fn meant(words: [TypedWord]) -> List<Word> { words.map(one => one.word) }

fn ModelRule.named(self, people: [Person]) -> List<Person> {
  @picks.map(pick => people[Int(pick) % people.size])
}

// Each dated rule has a year of its own, and none is for the day that's printed.
fn ModelRule.line(self, people: [Person], year: Int) -> Text {
  adults = @named(people).map(person => typed(person.name)).join(", ")
  match @kind {
    :weekly => "weekly: {@subject.name} | Tue | {adults}"
    :exception => "only: {@subject.name} | {year}-01-12 | {adults}"
    :addition => "also: {@subject.name} | {year}-01-12 | {adults}"
    :prohibition => "never: {@subject.name} | {adults}"
  }
}

fn ModelRule.reaches(self, is_mia: Bool) -> Bool {
  if is_mia { @subject.reaches_mia } else { @subject.reaches_leo }
}

fn ModelRule.is_mistake(self, model: [ModelRule], people: [Person]) -> Bool {
  [true, false].any(is_mia => @reaches(is_mia) and @is_mistake_for(is_mia, model, people))
}

fn ModelRule.is_mistake_for(self, is_mia: Bool, model: [ModelRule], people: [Person]) -> Bool {
  prohibited = model
    .filter(rule => rule.kind == :prohibition and rule.reaches(is_mia))
    .flat_map(rule => rule.named(people))
  @named(people).any(
    adult => not prohibited.has(adult) and prohibited.any(barred => {
      meant(barred.name).all(word => meant(adult.name + adult.note).has(word))
        or meant(adult.name).all(word => meant(barred.name).has(word))
    })
  )
}

fn refused_lines(file: Str) -> List<Int> {
  _ = prepare(grammar.parse(file), tuesday) catch school.Refused(refused) {
    return Set.of(refused.mistakes.map(mistake => mistake.line_number)).keys()
  }

  []
}

test "just the rules that name someone like a prohibited adult are refused" (
  drawn: People,
  model: ModelRules,
) {
  var people = List<Person>()
  for person in drawn {
    if people.all(other => meant(other.name) != meant(person.name)) { people.push(person) }
  }

  var lines = List<Text>(), expected = List<Int>()
  for index, rule in model {
    lines.push(rule.line(people, year: 2000 + index))
    if rule.is_mistake(model, people) { expected.push(lines.size) }
  }

  for person in people {
    note = if person.note.is_empty() { "" } else { " | {typed(person.note)}" }
    lines.push("adult: {typed(person.name)}{note}")
  }

  lines.push("family: Chens | Mia, Leo\nfamily: Lis | Leo")
  file = "{lines.join("\n")}\nclass: Owls\nchild: Mia | Owls\nchild: Leo | Owls"
  expect refused_lines(file) == expected
}
