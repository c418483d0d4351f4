// These tests run the real main on a simulated machine.
import server/scenarios { CommandResult, run_command, start_command, write_file }

const example: [u8] = embed "../example/school.txt"
const grammar_page: [u8] = embed "../GRAMMAR.md"
const refusal = "pickup: no sheets were printed, since a mistake could be hiding a prohibition\n"

fn with_tool(scene: fn()) {
  scenarios.run(main, autostart: false, files: [("school.txt", example)], scene)
}

test "the example's sheets, with a warning for the child whom nobody may take" with scenarios {
  with_tool(() => {
    expect run_command("school.txt 2027-01-12") == CommandResult {
      stdout: """
        PICKUP SHEET: Room 4
        Tuesday 12 January 2027                                      Page 1 of 1
        ========================================================================
        Mia Chen
           May go with    Wei Chen - father, 555-0101
           May go with    Grace Chen - grandmother, 555-0142
        ------------------------------------------------------------------------
        Sam Doyle
        !! NEVER WITH     Rick Doyle
        !! WARNING        NOBODY may take this child today. Call the office.
        ------------------------------------------------------------------------
        \u{c}PICKUP SHEET: Kindergarten
        Tuesday 12 January 2027                                      Page 1 of 1
        ========================================================================
        Leo Chen
           Change today   The usual weekly pickup does not apply.
           May go with    Grace Chen - grandmother, 555-0142
        ------------------------------------------------------------------------

        """,
      stderr: "pickup: warning: nobody may take Sam Doyle (Room 4)\n",
    }
  })
}

test "the sample in GRAMMAR.md is accepted" with scenarios {
  sample = grammar_page.utf8_lossy().split_text("```").list()[1].trim_prefix("text")
  with_tool(() => {
    write_file("sample.txt", sample)
    printed = run_command("sample.txt 2027-01-18")
    expect printed.exit_code == 0 and printed.stderr == ""
    expect printed.stdout.contains("Grace Chen") and not printed.stdout.contains("Wei Chen")
  })
}

test "each mistake is pointed to, and no sheets are printed" with scenarios {
  with_tool(() => {
    write_file("bad.txt", concat([example, "never: Mia Chan | Rik Doyle\n# \u{1b}[31m\n"]))
    expect run_command("bad.txt 2027-01-12") == CommandResult {
      exit_code: 1,
      stderr: """
        bad.txt:22: there's no child called "Mia Chan". Check the spelling, or add the missing child: line
        bad.txt:22: there's no adult called "Rik Doyle". Check the spelling, or add the missing adult: line
            never: Mia Chan | Rik Doyle
        bad.txt:23: there's a hidden control character here. Type the line again
            # \u{fffd}[31m
        {refusal}
        """,
    }
  })
}

test "an empty file isn't taken for an empty school" with scenarios {
  with_tool(() => {
    write_file("empty.txt", each("", "# Nothing yet\n"))
    expect run_command("empty.txt 2027-01-12") == CommandResult {
      exit_code: 1,
      stderr: "pickup: no sheets were printed, since the file has no class: line\n",
    }
  })
}

test "a missing file or a bad command line" with scenarios {
  with_tool(() => {
    expect run_command("x 2027-01-12")
      == CommandResult { exit_code: 2, stderr: "pickup: \"x\": no such file or folder\n" }
    refused = run_command(each("", "school.txt", "school.txt 2027-02-29", "school.txt 12/01/2027"))
    expect refused.exit_code == 2 and refused.stdout == ""
  })
}

test "lost output is reported" with scenarios {
  with_tool(() => {
    process = start_command("school.txt 2027-01-12")
    process.close_output()
    expect process.wait_for_exit(1m) == 3
  })
}

// The model's world is small, so that rules often meet. Its days run from Monday 28 December 2026.
type Pupil = mia | leo
type Grownup = wei | grace | rick
type DayIndex = Int where 0 <= it <= 8

const model_days: [DayIndex; 9] = [0, 1, 2, 3, 4, 5, 6, 7, 8]

type ModelRule =
  | weekly(Pupil, DayIndex, List<Grownup>, Grownup)
  | only(Pupil, DayIndex, DayIndex, List<Grownup>)
  | barred(Pupil, Grownup)

fn date_text(day: DayIndex) -> Text {
  if day < 4 { "2026-12-{28 + day}" } else { "2027-01-0{day - 3}" }
}

fn line_for(rule: ModelRule) -> Text {
  day_names = ["Mon", "Tuesday", "wed", "Thu", "FRI", "Sat", "Sun"]
  match rule {
    :weekly(pupil, day, others, adult) => "weekly: {pupil.name} | {day_names[day % 7]} | {(others + [adult]).map(one => one.name).join(", ")}"
    :only(pupil, a, b, adults) => {
      named = if adults.is_empty() { "nobody" } else { adults.map(one => one.name).join(",") }
      "only: {pupil.name} | {date_text(min(a, b))} to {date_text(max(a, b))} | {named}"
    }
    :barred(pupil, adult) => "never: {pupil.name.upper_ascii()} | {adult.name.upper_ascii()}"
  }
}

fn exceptions_on(model: [ModelRule], pupil: Pupil, day: DayIndex) -> List<List<Grownup>> {
  model.filter_map(rule => {
    :only(whose, a, b, adults) = rule else return none
    if whose == pupil and min(a, b) <= day <= max(a, b) { adults } else { none }
  })
}

// What the sheet should say, as one "child: row" for each row.
fn expected_rows(model: [ModelRule], pupil: Pupil, day: DayIndex) -> List<Text> {
  var rows = List<Text>()
  exceptions = exceptions_on(model, pupil, day)
  for adult in Grownup.all {
    is_weekly = model.any(rule => {
      :weekly(whose, weekday, others, last) = rule else return false
      whose == pupil and weekday % 7 == day % 7 and (last == adult or others.has(adult))
    })

    is_named = if exceptions.is_empty() { is_weekly } else { exceptions[0].has(adult) }
    if model.has(:barred(pupil, adult)) {
      rows.push("!! NEVER WITH {adult.name}")
    } else if is_named {
      rows.push("May go with {adult.name}")
    }
  }

  if not rows.any(row => row.starts_with("May")) {
    rows.push("!! WARNING NOBODY may take this child today. Call the office.")
  }

  if not exceptions.is_empty() {
    rows.push("Change today The usual weekly pickup does not apply.")
  }

  rows.map(row => "{pupil.name}: {row}")
}

// Reads the rows back from the printed pages.
fn printed_rows(output: Str) -> List<Text> {
  var rows = List<Text>(), child = ""
  for line in output.lines() {
    if line.starts_with("!") or line.starts_with(" ") {
      rows.push("{child}: {line.words().list().join(" ")}")
    } else {
      child = line
    }
  }

  rows
}

test "the printed sheets match a simple model" (model: List<ModelRule>) with scenarios {
  people = "class: A\nchild: mia | A\nchild: leo | A\nadult: wei\nadult: grace\nadult: rick"
  has_clash =
    Pupil.all.any(pupil => model_days.any(day => exceptions_on(model, pupil, day).size > 1))
  with_tool(() => {
    write_file("model.txt", "{model.map(line_for).join("\n")}\n{people}")
    for day in model_days {
      printed = run_command("model.txt {date_text(day)}")
      if has_clash {
        expect printed.exit_code == 1 and printed.stdout == ""
      } else {
        expected = Pupil.all.flat_map(pupil => expected_rows(model, pupil, day))
        expect printed.exit_code == 0
        expect printed_rows(printed.stdout).sorted() == expected.sorted()
      }
    }
  })
}

// Returns false if the file is refused.
fn allows_rick(file: [u8]) -> Bool {
  tuesday = Date { year: 2027, month: 1, day: 12 }
  prepared = sheets.prepare(grammar.parse(file), tuesday) catch _ { return false }
  layout.render(prepared, tuesday).contains("May go with    Rick")
}

test "no slip of one byte loses a prohibition, unless it makes the line a comment" {
  start = "class: A\nchild: Sam | A\nadult: Rick\nweekly: Sam | Tue | Rick\nadult: Al | uncle"
  line = "\nnever: Sam | Rick\n".bytes
  expect allows_rick(start)
  for at in 0..line.size {
    expect not allows_rick(concat([start, line[..at], line[at + 1..]]))
    for byte in 0..256 {
      typed: List<u8> = [u8(byte)]
      is_comment = at == 1 and byte == '#'
      expect allows_rick(concat([start, line[..at], typed, line[at + 1..]])) == is_comment
      expect allows_rick(concat([start, line[..at], typed, line[at..]])) == is_comment
    }
  }
}

test "a damaged file is either refused or printed" (position: u16, damage: Text, cut: u8) {
  at = Int(position) % example.size
  file = concat([example[..at], damage, example[min(at + cut % 8, example.size)..]])
  date = Date { year: 2027, month: 1, day: 12 }
  prepared = sheets.prepare(grammar.parse(file), date) catch school.Refused(refused) {
    expect not refused.mistakes.is_empty()
    expect refused.mistakes.all(mistake => 1 <= mistake.line_number <= file.split('\n').count())
    return
  }

  expect layout.render(prepared, date).count("PICKUP SHEET") >= prepared.size
}
