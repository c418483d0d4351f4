// These tests run the real main on a simulated machine.
import server/scenarios { CommandResult, run_command, start_command, write_file }

const example: [u8] = embed "../example/school.txt"
const grammar_page: [u8] = embed "../GRAMMAR.md"
const refusal = "pickup: no sheets were printed, since a mistake could be hiding a prohibition\n"

fn with_tool(scene: fn()) {
  scenarios.run(main, autostart: false, files: [("school.txt", example)], scene)
}

test "the example's sheets, with a warning for the child whom nobody may take" with scenarios {
  with_tool(() => {
    expect run_command("school.txt 2027-01-12") == CommandResult {
      stdout: """
        PICKUP SHEET: Room 4
        Tuesday 12 January 2027                                      Page 1 of 1
        ========================================================================
        Mia Chen
           May go with    Wei Chen - father, 555-0101
           May go with    Grace Chen - grandmother, 555-0142
        ------------------------------------------------------------------------
        Sam Doyle
        !! NEVER WITH     Rick Doyle
        !! WARNING        NOBODY may take this child today. Call the office.
        ------------------------------------------------------------------------
        \u{c}PICKUP SHEET: Kindergarten
        Tuesday 12 January 2027                                      Page 1 of 1
        ========================================================================
        Leo Chen
           Change today   The usual weekly pickup does not apply.
           May go with    Grace Chen - grandmother, 555-0142
        ------------------------------------------------------------------------

        """,
      stderr: "pickup: warning: nobody may take Sam Doyle (Room 4)\n",
    }
  })
}

test "the sample in GRAMMAR.md is accepted" with scenarios {
  sample = grammar_page.utf8_lossy().split_text("```").list()[1].trim_prefix("text")
  with_tool(() => {
    write_file("sample.txt", sample)
    printed = run_command("sample.txt 2027-01-18")
    expect printed.exit_code == 0 and printed.stderr == ""
    expect printed.stdout.contains("Grace Chen") and not printed.stdout.contains("Wei Chen")
  })
}

test "each mistake is pointed to, and no sheets are printed" with scenarios {
  with_tool(() => {
    write_file("bad.txt", concat([example, "never: Mia Chan | Rik Doyle\n# \u{1b}[31m\n"]))
    expect run_command("bad.txt 2027-01-12") == CommandResult {
      exit_code: 1,
      stderr: """
        bad.txt:22: there's no child called "Mia Chan". Check the spelling, or add the missing child: line
        bad.txt:22: there's no adult called "Rik Doyle". Check the spelling, or add the missing adult: line
            never: Mia Chan | Rik Doyle
        bad.txt:23: there's a hidden control character here. Type the line again
            # \u{fffd}[31m
        {refusal}
        """,
    }
  })
}

test "an empty file isn't taken for an empty school" with scenarios {
  with_tool(() => {
    write_file("empty.txt", each("", "# Nothing yet\n"))
    expect run_command("empty.txt 2027-01-12") == CommandResult {
      exit_code: 1,
      stderr: "pickup: no sheets were printed, since the file has no class: line\n",
    }
  })
}

test "a missing file or a bad command line" with scenarios {
  with_tool(() => {
    expect run_command("x 2027-01-12")
      == CommandResult { exit_code: 2, stderr: "pickup: \"x\": no such file or folder\n" }
    refused = run_command(each("", "school.txt", "school.txt 2027-02-29", "school.txt 12/01/2027"))
    expect refused.exit_code == 2 and refused.stdout == ""
  })
}

test "lost output is reported" with scenarios {
  with_tool(() => {
    process = start_command("school.txt 2027-01-12")
    process.close_output()
    expect process.wait_for_exit(1m) == 3
  })
}
