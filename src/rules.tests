fn adults(typed: [Str]) -> List<Adult> { typed.map(name => Adult { name: Name(name) }) }
fn day(text: Str) -> Date { Date.parse(text) else panic("a test's date exists") }

fn dated_rule(first: Str, last: Str, typed: [Str]) -> DatedRule {
  DatedRule { periods: [Period { first: day(first), last: day(last) }], adults: adults(typed) }
}

// Mia's father collects her on weekdays, and so may her grandmother on Tuesdays.
fn mia() -> Child {
  Child {
    name: Name("Mia"),
    classroom: Name("Room 4"),
    weekly_rules: [
      WeeklyRule { days: [1, 2, 3, 4, 5], adults: adults(["Wei"]) },
      WeeklyRule { days: [2], adults: adults(["Grace", "Wei"]) },
    ],
  }
}

test "weekly rules add up, and list an adult once" {
  expect mia().allowed(day("2027-01-11")) == adults(["Wei"])
  expect mia().allowed(day("2027-01-12")) == adults(["Wei", "Grace"])
  expect mia().allowed(day("2027-01-17")).is_empty()
}

test "an exception replaces the weekly rules from its first date to its last" {
  child = Child { ..mia(), own_exceptions: [dated_rule("2026-12-31", "2027-01-05", ["Tom"])] }
  expect child.allowed(day(each("2026-12-31", "2027-01-02", "2027-01-05"))) == adults(["Tom"])
  expect child.allowed(day(each("2026-12-30", "2027-01-06", "2028-01-05"))) == adults(["Wei"])
}

test "an exception can allow nobody" {
  child = Child { ..mia(), own_exceptions: [dated_rule("2027-01-12", "2027-01-12", [])] }
  expect child.allowed(day("2027-01-12")).is_empty()
}

test "a prohibition overrides a weekly rule" {
  child = Child { ..mia(), prohibited: adults(["WEI"]) }
  expect child.allowed(day("2027-01-12")) == adults(["Grace"])
}

test "the weekly rules don't come back when an exception's only adult is prohibited" {
  exceptions: List<DatedRule> = [dated_rule("0000-01-01", "9999-12-31", ["Tom"])]
  child = Child { ..mia(), own_exceptions: exceptions, prohibited: adults(["Tom"]) }
  expect child.allowed(day(each("0000-01-01", "2027-01-12", "9999-12-31"))).is_empty()
}

test "a child's own exception may fall inside a family's, which doesn't come back either" {
  child = Child {
    ..mia(),
    own_exceptions: [dated_rule("2027-01-13", "2027-01-13", ["Pat"])],
    family_exceptions: [dated_rule("2027-01-11", "2027-01-15", ["Tom"])],
  }

  expect child.allowed(day("2027-01-13")) == adults(["Pat"])
  expect child.allowed(day(each("2027-01-11", "2027-01-15"))) == adults(["Tom"])
  expect child.allowed(day("2027-01-18")) == adults(["Wei"])
  expect Child { ..child, prohibited: adults(["Pat"]) }.allowed(day("2027-01-13")).is_empty()
  expect Child { ..child, prohibited: adults(["Tom"]) }.allowed(day("2027-01-11")).is_empty()
}

test "an addition adds to the weekly rules from its first date to its last" {
  child = Child { ..mia(), additions: [dated_rule("2027-01-13", "2027-01-16", ["Tom", "Wei"])] }
  expect child.allowed(day("2027-01-12")) == adults(["Wei", "Grace"])
  expect child.allowed(day("2027-01-13")) == adults(["Wei", "Tom"])
  expect child.allowed(day("2027-01-16")) == adults(["Tom", "Wei"])
  expect child.allowed(day("2027-01-17")).is_empty()
}

test "an addition adds to an exception, and doesn't bring the weekly rules back" {
  named: List<Str> = each([], ["Pat"])
  exceptions: List<DatedRule> = [dated_rule("2027-01-12", "2027-01-12", named)]
  start = Child { ..mia(), additions: [dated_rule("0000-01-01", "9999-12-31", ["Tom"])] }
  child = each(
    Child { ..start, own_exceptions: exceptions },
    Child { ..start, family_exceptions: exceptions },
  )

  expect child.allowed(day("2027-01-12")) == adults(named + ["Tom"])
}

test "a prohibition overrides an addition" {
  child = Child {
    ..mia(),
    additions: [dated_rule("2027-01-13", "2027-01-16", ["Rick"])],
    prohibited: adults(["RICK"]),
  }

  expect child.allowed(day("2027-01-13")) == adults(["Wei"])
  expect child.allowed(day("2027-01-16")).is_empty()
}
