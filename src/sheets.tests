const tuesday = Date { year: 2027, month: 1, day: 12 }

test "each classroom lists its own children in alphabetical order, even if it has none" {
  lines = grammar.parse("""
    class: Owls
    class: Bees
    class: Ants
    child: Zoe | Owls
    child: Leo | Ants
    child: Émile | owls
    child: ada | Owls
    """)

  listed = prepare(lines, tuesday).map(sheet => {
    "{sheet.classroom.text}: {sheet.entries.map(entry => entry.child.text).join(", ")}"
  })

  expect listed == ["Owls: ada, Émile, Zoe", "Bees: ", "Ants: Leo"]
}

test "children are in the order of their own alphabet" {
  listed = each("Анна Борис Вера Нина Олег Роман Сава", "Βάσω Γιώργος Ελένη Ζωή Ηλίας Νίκος Ρέα")
  enrolled = listed.words().list().reversed().map(name => "child: {name} | Owls")
  prepared = prepare(grammar.parse("class: Owls\n{enrolled.join("\n")}"), tuesday)
  expect prepared[0].entries.map(entry => entry.child.text).join(" ") == listed
}

fn expect_namesakes_to_be_refused(barred: Str, allowed: Str) {
  lines = grammar.parse("""
    class: Owls
    child: Mia | Owls
    adult: {barred}
    adult: {allowed}
    never: Mia | {barred}
    weekly: Mia | Tue | {allowed}
    """)

  expect prepare(lines, tuesday) fails school.Refused {
    mistakes: [mistakes.Mistake { line_number: 4, problem: :declared_again(..) }],
  }
}

test "a prohibited adult can't be allowed by declaring another spelling" {
  (barred, allowed) = each(("José", "Jose"), ("Łukasz", "Lukasz"), ("Işık", "IŞIK"))
  expect_namesakes_to_be_refused(barred, allowed)
}

test "a prohibited adult can't be allowed by another apostrophe, accent or stray character" {
  (barred, allowed) = each(
    ("Rick O'Neil", "Rick O\u{2bc}Neil"),
    ("Ka'imi", "Ka\u{2bb}imi"),
    ("Said", "Sa\u{2bf}id"),
    ("Rick Doyle", "Rick\u{f020}Doyle"),  // This is a space in a word processor's Symbol font.
    ("احمد", "أحمد"),
    ("محمد", "مُحَمَّد"),
    ("محمد", "مح\u{640}مد"),
    ("דוד", "דָּוִד"),
  )

  expect_namesakes_to_be_refused(barred, allowed)
}

test "a prohibited adult can't be allowed by a letter from another keyboard" {
  (barred, allowed) = each(
    ("Rick Doyle", "Ri\u{441}k Doyle"),              // Cyrillic
    ("Anna", "\u{391}nna"),                          // Greek
    ("Олег", "Oлег"),                                // The second begins with a Latin O.
    ("عل\u{64a} \u{643}رم", "عل\u{6cc} \u{6a9}رم"),  // Arabic and Persian
  )

  expect_namesakes_to_be_refused(barred, allowed)
}

test "a prohibition is shown once, and bars the adult from that child alone" {
  lines = grammar.parse("""
    class: Owls
    child: Leo | Owls
    child: Mia | Owls
    adult: Rick
    weekly: Leo | Tue | Rick
    only: Mia | 2027-01-12 | Rick
    never: Mia | Rick
    never: Mia | RICK
    """)

  rick: List<Adult> = [Adult { name: Name("Rick") }]
  expect prepare(lines, tuesday)[0].entries == [
    Entry { child: Name("Leo"), allowed: rick, prohibited: [], has_exception: false },
    Entry { child: Name("Mia"), allowed: [], prohibited: rick, has_exception: true },
  ]
}
