// Runs the real main on the documents' samples, and with a bad command line or output. The tests of
// each rule are in end_to_end/.
import server/scenarios { CommandResult, run_command, start_command, write_file }
import ./end_to_end/harness { example, expect_sheets, header, printed_rows, run_on, with_tool }
import ./end_to_end/schools { sam }

const grammar_page: [u8] = embed "../GRAMMAR.md"
const readme: [u8] = embed "../README.md"
const room_4: [u8] = embed "../example/room4.txt"

test "the example's sheets, with a warning for the child whom nobody may take" with scenarios {
  sheets = """
    {header("Room 4")}
    Mia Chen
       May go with    Wei Chen - father, 555-0101
       May go with    Grace Chen - grandmother, 555-0142
    ------------------------------------------------------------------------
    Sam Doyle
    !! NEVER WITH     Rick Doyle
    !! WARNING        NOBODY may take this child today. Call the office.
    ------------------------------------------------------------------------
    \u{c}{header("Kindergarten")}
    Ada Doyle
    !! NEVER WITH     Rick Doyle
       May go with    Ana Doyle - mother, 555-0177
    ------------------------------------------------------------------------
    Leo Chen
       Change today   The usual weekly pickup does not apply.
       May go with    Grace Chen - grandmother, 555-0142
    ------------------------------------------------------------------------
    """

  expect_sheets(example, sheets, warnings: ["nobody may take Sam Doyle (Room 4)"])
}

test "the example adds a neighbor for one day" with scenarios {
  rows = printed_rows(run_on(example, :thursday).stdout)
  expect rows.filter(row => row.contains("Also today"))
    == ["Room 4, Mia Chen: Also today Tom Reed - neighbor, 555-0163"]
}

fn samples_in(page: [u8]) -> List<Text> {
  page.utf8_lossy().split_text("```").filter_map(block => copy try block.strip_prefix("text\n"))
}

test "the example in README.md runs as shown" with scenarios {
  samples = samples_in(readme)
  expect samples[0].bytes == room_4
  expect run_on(room_4) == CommandResult { stdout: samples[1], stderr: samples[2] }
}

test "the sample in GRAMMAR.md is accepted" with scenarios {
  sample = samples_in(grammar_page)[0]
  printed = run_on(sample, :next_monday)
  expect printed.exit_code == 0 and printed.stderr == ""
  expect printed.stdout.contains("Grace Chen") and not printed.stdout.contains("Wei Chen")
  expect run_on(sample, :thursday).stdout.count("Also today     Tom Reed") == 1
}

test "a word that's too wide for a row carries on in the next" with scenarios {
  file = sam + """
    adult: 田中花子 | 祖母です。迎えが遅れる場合は必ず母親の携帯電話に連絡してください
    adult: Ana | anastasia.featherstonehaugh-cholmondeley@pediatrics.riverside-general-hospital.example or call
    weekly: Sam Doyle | Tue | 田中花子, Ana
    """

  sheets = """
    {header("Room 4")}
    Sam Doyle
       May go with    田中花子 -
                      祖母です。迎えが遅れる場合は必ず母親の携帯電話に連絡し
                      てください
       May go with    Ana -
                      anastasia.featherstonehaugh-cholmondeley@pediatrics.ri
                      verside-general-hospital.example or call
    ------------------------------------------------------------------------
    """

  expect_sheets(file, sheets)
}

test "the file that's read, and named in a mistake, is the one that was given" with scenarios {
  with_tool(() => {
    write_file("bad.txt", "oops")
    expect run_command("bad.txt 2027-01-12").stderr.starts_with("bad.txt:1: ")
  })
}

test "a missing file or a bad command line" with scenarios {
  with_tool(() => {
    expect run_command("x 2027-01-12")
      == CommandResult { exit_code: 2, stderr: "pickup: \"x\": no such file or folder\n" }
    refused = run_command(each("", "school.txt", "school.txt 2027-02-29", "school.txt 12/01/2027"))
    expect refused.exit_code == 2 and refused.stdout == ""
  })
}

test "lost output is reported" with scenarios {
  with_tool(() => {
    process = start_command("school.txt 2027-01-12")
    process.close_output()
    expect process.wait_for_exit(1m) == 3
  })
}
