import ./helpers { tuesday }

const people = """
  class: Owls
  class: Bees
  child: Sam | Owls
  child: Ada | Bees
  child: Tom | Owls
  adult: Rick | father
  adult: Al
  """

fn messages(typed: [Str]) -> List<Text> {
  lines = grammar.parse("{people}\n{typed.join("\n")}")
  prepared = sheets.prepare(lines, tuesday)
  find(prepared, lines).map(omission => omission.message())
}

test "there's one for each adult and pair of children, with the names as declared" {
  expect messages([
    "family: Doyles | ada, SAM, Ada, tom",
    "family: Weekends | Sam, Ada",
    "weekly: Doyles | Tue | RICK, al",
    "weekly: Ada | Tue | rick",
    "never: sam | rick, Al, Rick",
    "never: Tom | Rick",
  ])
    == [
      "Rick may take Ada today, but is prohibited for Sam",
      "Rick may take Ada today, but is prohibited for Tom",
      "Al may take Ada today, but is prohibited for Sam",
      "Al may take Tom today, but is prohibited for Sam",
    ]
}

test "there's none unless the adult may take the child that day" {
  start: List<Str> = ["family: Doyles | Sam, Ada", "never: Sam | Rick"]
  expect messages(start + ["weekly: Ada | Wed | Rick"]).is_empty()
  overriding = each("only: Doyles | 2027-01-12 | Al", "never: Ada | Rick")
  expect messages(start + ["weekly: Ada | Tue | Rick", overriding]).is_empty()
}

test "an added adult counts, on the addition's dates" {
  start: List<Str> = ["family: Doyles | Sam, Ada", "never: Sam | Rick"]
  expect messages(start + ["also: {each("Ada", "Doyles")} | 2027-01-12 | Rick"])
    == ["Rick may take Ada today, but is prohibited for Sam"]
  expect messages(start + ["also: Ada | 2027-01-13 | Rick"]).is_empty()
}

test "two children don't share a family just because each shares one with a third" {
  expect messages([
    "family: Doyles | Sam, Ada",
    "family: Reeds | Sam, Tom",
    "weekly: Ada | Tue | Rick",
    "never: Tom | Rick",
  ]).is_empty()
}
