const tuesday = Date { year: 2027, month: 1, day: 12 }

test "each classroom lists its own children in alphabetical order, even if it has none" {
  lines = grammar.parse("""
    class: Owls
    class: Bees
    class: Ants
    child: Zoe | Owls
    child: Leo | Ants
    child: Émile | owls
    child: ada | Owls
    """)

  listed = prepare(lines, tuesday).map(sheet => {
    "{sheet.classroom.text}: {sheet.entries.map(entry => entry.child.text).join(", ")}"
  })

  expect listed == ["Owls: ada, Émile, Zoe", "Bees: ", "Ants: Leo"]
}

test "a prohibited adult can't be allowed by declaring another spelling" {
  (barred, allowed) = each(("José", "Jose"), ("Łukasz", "Lukasz"), ("Işık", "IŞIK"))
  lines = grammar.parse("""
    class: Owls
    child: Mia | Owls
    adult: {barred}
    adult: {allowed}
    never: Mia | {barred}
    weekly: Mia | Tue | {allowed}
    """)

  expect prepare(lines, tuesday) fails school.Refused {
    mistakes: [mistakes.Mistake { line_number: 4, problem: :declared_again(..) }],
  }
}

test "a prohibition is shown once, and bars the adult from that child alone" {
  lines = grammar.parse("""
    class: Owls
    child: Leo | Owls
    child: Mia | Owls
    adult: Rick
    weekly: Leo | Tue | Rick
    only: Mia | 2027-01-12 | Rick
    never: Mia | Rick
    never: Mia | RICK
    """)

  rick: List<Adult> = [Adult { name: Name("Rick") }]
  expect prepare(lines, tuesday)[0].entries == [
    Entry { child: Name("Leo"), allowed: rick, prohibited: [], has_exception: false },
    Entry { child: Name("Mia"), allowed: [], prohibited: rick, has_exception: true },
  ]
}
