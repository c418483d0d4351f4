import ./helpers { tuesday }
import ./rules { Period }

test "each child gets their own rules, with the adults as they were declared" {
  school = build(grammar.parse("""
    never: MIA | rick
    class: Room 4
    child: Mia | Room 4
    child: Leo | Room 4
    child: Zoe | Room 4
    weekly: Mia | Tue | wei, Rick
    only: Leo | 2027-01-12 | Rick
    also: Leo | 2027-01-12 | WEI
    never: Mia | Wei
    adult: Wei | father
    adult: Rick
    """))

  wei = Adult { name: Name("Wei"), note: "father" }
  rick = Adult { name: Name("Rick") }
  classroom = Name("Room 4")
  periods: List<Period> = [Period { first: tuesday, last: tuesday }]
  expect school == School {
    classrooms: [classroom],
    children: [
      Child {
        name: Name("Mia"),
        classroom,
        weekly_rules: [WeeklyRule { days: [2], adults: [wei, rick] }],
        prohibited: [rick, wei],
      },
      Child {
        name: Name("Leo"),
        classroom,
        own_exceptions: [DatedRule { periods, adults: [rick] }],
        additions: [DatedRule { periods, adults: [wei] }],
      },
      Child { name: Name("Zoe"), classroom },
    ],
  }
}

test "one mistake refuses the whole file" {
  line = each("nevr: Mia | Rick", "never: Mia | Rik", "adult: rick")
  expect build(grammar.parse("class: A\nchild: Mia | A\nadult: Rick\n{line}")) fails Refused {
    mistakes: [Mistake { line_number: 4, .. }],
  }
}
