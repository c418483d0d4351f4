// Compares the printed sheets with a simple model's, on generated files. The model works out its
// answers without any of the program's code, so that one slip can't change both.
import time { Date }
import server/scenarios { run_command, write_file }
import ../grammar
import ../layout
import ../sheets
import ./harness { printed_rows, with_tool }

// The model's world is small, so that rules often meet. Its days run from Monday 28 December 2026.
table Pupil | classroom: Str {
  mia       | "Owls"
  leo       | "Owls"
  zoe       | "Bees"
}

// Whom a rule is written for. Mia and Leo share two families, and Mia and Zoe share none.
type Subject = mia | leo | zoe | chens | weekends | parks

fn Subject.pupils(self) -> List<Pupil> {
  match self {
    :mia => [:mia]
    :leo => [:leo]
    :zoe => [:zoe]
    :chens | :weekends => [:mia, :leo]
    :parks => [:leo, :zoe]
  }
}

fn Subject.is_family(self) -> Bool { self is :chens | :weekends | :parks }

type Grownup = wei | grace | rick
type Grownups = List<Grownup> where it.size > 0
type DayIndex = Int where 0 <= it <= 8

// Either end may come first. In a weekly rule, the ends are the weekdays of these days.
type Spans = List<(DayIndex, DayIndex)> where 1 <= it.size <= 3

const model_days: [DayIndex; 9] = [0, 1, 2, 3, 4, 5, 6, 7, 8]
const model_people = """
  class: Owls
  class: Bees
  child: mia | Owls
  child: zoe | bees
  family: chens | mia, leo
  family: weekends | LEO, Mia, leo
  family: parks | zoe, leo
  child: leo | OWLS
  adult: wei
  adult: grace
  adult: rick
  """

type ModelRule =
  | weekly(Subject, Spans, Grownups)
  | only(Subject, Spans, List<Grownup>)
  | also(Subject, Spans, Grownups)
  | barred(Subject, Grownups)

fn date_text(day: Int) -> Text {
  if day < 4 { "2026-12-{28 + day}" } else { "2027-01-0{day - 3}" }
}

fn day_text(day: Int) -> Text { ["Mon", "Tuesday", "wed", "Thu", "FRI", "Sat", "Sun"][day] }

fn range_text(a: Int, b: Int, end_text: fn(Int) -> Text) -> Text {
  if a == b { end_text(a) } else { "{end_text(min(a, b))} to {end_text(max(a, b))}" }
}

fn dates_text(spans: Spans) -> Text {
  spans.map(((a, b)) => range_text(a, b, date_text)).join(", ")
}

fn names_text(adults: [Grownup]) -> Text {
  if adults.is_empty() { "nobody" } else { adults.map(adult => adult.name).join(",") }
}

fn line_for(rule: ModelRule) -> Text {
  match rule {
    :weekly(whose, spans, adults) => {
      days = spans.map(((a, b)) => range_text(a % 7, b % 7, day_text))
      "weekly: {whose.name} | {days.join(", ")} | {names_text(adults)}"
    }
    :only(whose, spans, adults) => "only: {whose.name} | {dates_text(spans)} | {names_text(adults)}"
    :also(whose, spans, adults) => "also: {whose.name} | {dates_text(spans)} | {names_text(adults)}"
    :barred(whose, adults) => "never: {whose.name} | {names_text(adults)}".upper_ascii()
  }
}

fn is_between(day: Int, a: Int, b: Int) -> Bool { a <= day <= b or b <= day <= a }

fn exceptions_on(
  model: [ModelRule],
  pupil: Pupil,
  day: DayIndex,
  of_family: Bool,
) -> List<List<Grownup>> {
  model.filter_map(rule => {
    :only(whose, spans, adults) = rule else return none
    if whose.is_family() != of_family { return none }
    if whose.pupils().has(pupil) and spans.any(((a, b)) => is_between(day, a, b)) {
      adults
    } else {
      none
    }
  })
}

// In the order that the lines name them, with any repeats.
fn added_on(model: [ModelRule], pupil: Pupil, day: DayIndex) -> List<Grownup> {
  var added = List<Grownup>()
  for rule in model {
    :also(whose, spans, adults) = rule else continue
    if whose.pupils().has(pupil) and spans.any(((a, b)) => is_between(day, a, b)) {
      added.extend(adults)
    }
  }

  added
}

fn has_clash(model: [ModelRule]) -> Bool {
  Pupil.all.any(pupil => model_days.any(day => {
    [false, true].any(of_family => exceptions_on(model, pupil, day, of_family).size > 1)
  }))
}

fn is_barred(model: [ModelRule], pupil: Pupil, adult: Grownup) -> Bool {
  model.any(
    rule => rule is :barred(whose, adults) and whose.pupils().has(pupil) and adults.has(adult)
  )
}

// What the sheet should say, as one "classroom, child: row" for each row.
fn expected_rows(model: [ModelRule], pupil: Pupil, day: DayIndex) -> List<Text> {
  var rows = List<Text>()
  exceptions = exceptions_on(model, pupil, day, of_family: false)
    + exceptions_on(model, pupil, day, of_family: true)
  for adult in Grownup.all {
    is_weekly = model.any(rule => {
      :weekly(whose, spans, adults) = rule else return false
      is_on_day = spans.any(((a, b)) => is_between(day % 7, a % 7, b % 7))
      whose.pupils().has(pupil) and is_on_day and adults.has(adult)
    })

    is_named = if exceptions.is_empty() { is_weekly } else { exceptions[0].has(adult) }
    if is_barred(model, pupil, adult) {
      rows.push("!! NEVER WITH {adult.name}")
    } else if is_named {
      rows.push("May go with {adult.name}")
    } else if added_on(model, pupil, day).has(adult) {
      rows.push("Also today {adult.name}")
    }
  }

  if not rows.any(row => row.starts_with("May") or row.starts_with("Also")) {
    rows.push("!! WARNING NOBODY may take this child today. Call the office.")
  }

  if not exceptions.is_empty() {
    rows.push("Change today The usual weekly pickup does not apply.")
  }

  rows.map(row => "{pupil.classroom}, {pupil.name}: {row}")
}

fn expected_warnings(model: [ModelRule], day: DayIndex) -> List<Text> {
  Pupil.all
    .filter(pupil => expected_rows(model, pupil, day).any(row => row.contains("WARNING")))
    .map(pupil => "pickup: warning: nobody may take {pupil.name} ({pupil.classroom})")
}

fn expected_omissions(model: [ModelRule], day: DayIndex) -> List<Text> {
  var warnings = List<Text>()
  for pupil in Pupil.all {
    rows = expected_rows(model, pupil, day)
    for other in Pupil.all {
      are_siblings =
        Subject.all.any(whose => whose.pupils().has(pupil) and whose.pupils().has(other))
      for adult in Grownup.all {
        may_take = rows.any(
          row => row.ends_with("May go with {adult.name}")
            or row.ends_with("Also today {adult.name}")
        )
        if are_siblings and may_take and is_barred(model, other, adult) {
          warnings.push(
            "pickup: warning: {adult.name} may take {pupil.name} today, but is prohibited for {other.name}"
          )
        }
      }
    }
  }

  warnings
}

fn expect_sheets_to_match(model: [ModelRule]) {
  lines = model.map(line_for)
  half = lines.size / 2
  write_file("model.txt", "{lines[..half].join("\n")}\n{model_people}\n{lines[half..].join("\n")}")
  for day in model_days {
    printed = run_command("model.txt {date_text(day)}")
    if has_clash(model) {
      expect printed.exit_code == 1 and printed.stdout == ""
    } else {
      expected = Pupil.all.flat_map(pupil => expected_rows(model, pupil, day))
      warnings = printed.stderr.lines().map(line => copy line)
      expect printed.exit_code == 0
      expect printed_rows(printed.stdout).sorted() == expected.sorted()
      stranded = expected_warnings(model, day)
      expect warnings.first_items(stranded.size).sorted() == stranded.sorted()
      expect warnings[stranded.size..].sorted() == expected_omissions(model, day).sorted()
    }
  }
}

fn without_clashes(model: [ModelRule]) -> List<ModelRule> {
  var accepted = List<ModelRule>()
  for rule in model {
    if not has_clash(accepted + [rule]) { accepted.push(rule) }
  }

  accepted
}

test "the printed sheets match a simple model" (model: List<ModelRule>) with scenarios {
  // Most long models have a clash and are refused, so each is also tried without its clashes.
  accepted = without_clashes(model)
  with_tool(() => {
    expect_sheets_to_match(accepted)
    if accepted != model { expect_sheets_to_match(model) }
  })
}

test "every day, date and adult in a line's lists counts" with scenarios {
  with_tool(() => expect_sheets_to_match([
    :weekly(:mia, [(0, 0), (2, 4), (6, 6)], [:wei, :rick]),
    :only(:mia, [(7, 8), (0, 0), (3, 3)], [:rick, :grace]),
    :weekly(:zoe, [(0, 6)], [:wei, :grace, :rick]),
    :also(:parks, [(1, 1), (3, 5), (8, 8)], [:grace, :wei]),
    :barred(:zoe, [:grace, :rick]),
  ]))
}

// One child's rows, in the order that they're printed.
fn rows_for(model: [ModelRule], pupil: Pupil, day: DayIndex) -> List<Text> {
  lines = grammar.parse("{model_people}\n{model.map(line_for).join("\n")}")
  date = Date.parse(date_text(day)) else panic("the model's days exist")
  printed_rows(layout.render(sheets.prepare(lines, date), date))
    .filter_map(row => row.strip_prefix("{pupil.classroom}, {pupil.name}: ").map(rest => copy rest))
}

test "additions leave every other row in its place, and their adults follow in the file's order" (
  drawn: List<ModelRule>,
  day: DayIndex,
) {
  model = without_clashes(drawn)
  for pupil in Pupil.all {
    var expected = rows_for(model.filter(rule => rule is not :also(..)), pupil, day)
    for adult in added_on(model, pupil, day) {
      if expected.any(row => row.ends_with(" {adult.name}")) { continue }
      expected.retain(row => not row.contains("WARNING"))
      expected.push("Also today {adult.name}")
    }

    expect rows_for(model, pupil, day) == expected
  }
}
