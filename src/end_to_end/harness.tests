// Runs the real main on a simulated machine, and reads what it prints.
import server/scenarios
import ../main

pub const example: [u8] = embed "../../example/school.txt"

// The machine has the example as school.txt.
pub fn with_tool(scene: fn()) {
  scenarios.run(main.main, autostart: false, files: [("school.txt", example)], scene)
}

// Reads the rows back from the printed pages.
pub fn printed_rows(output: Str) -> List<Text> {
  var rows = List<Text>()
  for page in output.split('\u{c}') {
    classroom = page.lines()[0].trim_prefix("PICKUP SHEET: ")
    var child = ""
    for line in page.lines()[3..] {
      if line.starts_with("!") or line.starts_with(" ") {
        rows.push("{classroom}, {child}: {line.words().list().join(" ")}")
      } else {
        child = line
      }
    }
  }

  rows
}
