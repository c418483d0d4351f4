// Runs the real main on a simulated machine, and reads what it prints.
import server/scenarios { CommandResult, run_command, write_file }
import ../main

pub const example: [u8] = embed "../../example/school.txt"
const refusal = "pickup: no sheets were printed, since a mistake could be hiding a prohibition\n"

// The days that the tests print.
pub table Day | typed: Str   | printed: Str {
  tuesday     | "2027-01-12" | "Tuesday 12 January 2027"
  wednesday   | "2027-01-13" | "Wednesday 13 January 2027"
  thursday    | "2027-01-14" | "Thursday 14 January 2027"
  saturday    | "2027-01-16" | "Saturday 16 January 2027"
  next_monday | "2027-01-18" | "Monday 18 January 2027"
  leap_day    | "2028-02-29" | "Tuesday 29 February 2028"
}

// The machine has the example as school.txt.
pub fn with_tool(scene: fn()) {
  scenarios.run(main.main, autostart: false, files: [("school.txt", example)], scene)
}

pub fn run_on(file: [u8], day: Day = :tuesday) -> CommandResult {
  var printed: CommandResult? = none
  with_tool(() => {
    write_file("school.txt", file)
    printed = run_command("school.txt {day.typed}")
  })

  printed else panic("the scene has run")
}

pub fn expect_sheets(file: [u8], sheets: Str, day: Day = :tuesday, warnings: [Str] = []) {
  stderr = warnings.map(warning => "pickup: warning: {warning}\n").join("")
  expect run_on(file, day) == CommandResult { stdout: "{sheets}\n", stderr }
}

// `report` is all that's said of the file's lines.
pub fn expect_mistakes(file: [u8], report: Str) {
  expect run_on(file) == CommandResult { exit_code: 1, stderr: "{report}\n{refusal}" }
}

// `line_number` is that of the first mistake.
pub fn expect_refusal(file: [u8], line_number: Int) {
  printed = run_on(file)
  expect printed.exit_code == 1 and printed.stdout == ""
  expect printed.stderr.starts_with("school.txt:{line_number}: ")
}

// The rows that a page should begin with.
pub fn header(classroom: Str, day: Day = :tuesday, page: Str = "Page 1 of 1") -> Text {
  subtitle = day.printed.pad_end(36) + page.pad_start(36)
  "PICKUP SHEET: {classroom}\n{subtitle}\n{"=".repeat(72)}"
}

// Reads the rows back from the printed pages.
pub fn printed_rows(output: Str) -> List<Text> {
  var rows = List<Text>()
  for page in output.split('\u{c}') {
    classroom = page.lines()[0].trim_prefix("PICKUP SHEET: ")
    var child = ""
    for line in page.lines()[3..] {
      if line.starts_with("!") or line.starts_with(" ") {
        rows.push("{classroom}, {child}: {line.words().list().join(" ")}")
      } else {
        child = line
      }
    }
  }

  rows
}
