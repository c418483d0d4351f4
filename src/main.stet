// pickup FILE DATE
import cli
import io
import printf
import time { Date }
import ./grammar
import ./layout
import ./omissions
import ./problems { Mistake }
import ./school
import ./sheets { Sheet }

const exit_mistakes: u8 = 1
const exit_unreadable: u8 = 2
const exit_output_lost: u8 = 3

// Prints a sheet for each classroom, showing who may take each child home on DATE.
data Options {
  file: cli.File,  // the permission file
  date: Date,      // the day to print, as in 2027-01-12
}

Options is cli.Cli { file as "FILE", date as "DATE" }

// Nothing is printed but the sheets of a file that was accepted.
claim before io.write_stdout(output) {
  any sheets.prepare(_, date) returned prepared { output == layout.render(prepared, date).bytes }
}

// They come from the whole of the file that was named, and are for the date that was asked for.
claim before io.write_stdout(output) {
  any cli.read<Options>(_, _, _, _, _) returned options {
    any io.read(path, _) returned file {
      path == options.file.path()
        and sheets.prepare(grammar.parse(file), options.date) returns prepared
        and not prepared.is_empty()
        and output == layout.render(prepared, options.date).bytes
    }
  }
}

claim never uses Console except [io.write_stdout, cli.read, cli.report]

fn main() -> u8 {
  // The exit code is 0 just when the sheets were written, and they're never written twice.
  claim (result == 0) == io.write_stdout returned _
  claim io.write_stdout.calls.size <= 1

  // The file is always read if the command line is good, whatever the date.
  claim cli.read<Options> called
  claim after cli.read<Options>(_, _, _, _, _) returned _ { io.read called }

  // A file that has a classroom and no mistakes does get its sheets.
  claim after io.read(_, _) returned _ { sheets.prepare called }
  claim before sheets.prepare(parsed, _) {
    any io.read(_, _) returned file { parsed == grammar.parse(file) }
  }

  claim after sheets.prepare(_, _) returned prepared {
    prepared.is_empty() or io.write_stdout called
  }

  // All the mistakes of a file that's refused are shown.
  claim after sheets.prepare(_, _) failed school.Refused(refused) {
    point_to(found: refused.mistakes) called
  }

  options = cli.read<Options>("pickup") catch e { return cli.report(e) }
  file = io.read(options.file.path()) catch e { return io.report(exit_unreadable, "pickup: {e}") }
  lines = grammar.parse(file)
  prepared = sheets.prepare(lines, options.date) catch school.Refused(refused) {
    point_to(refused.mistakes, options.file.text(), file)
    return io.report(
      exit_mistakes,
      "pickup: no sheets were printed, since a mistake could be hiding a prohibition",
    )
  }

  if prepared.is_empty() {
    return io.report(
      exit_mistakes,
      "pickup: no sheets were printed, since the file has no class: line",
    )
  }

  io.write_stdout(layout.render(prepared, options.date)) catch e {
    return io.report(exit_output_lost, "pickup: the sheets are incomplete, so don't use them: {e}")
  }

  warn_of_stranded_children(prepared)
  for omission in omissions.find(prepared, lines) {
    io.print_error("pickup: warning: {omission.message()}")
  }

  0
}

// Prints each bad line once, below all that's wrong with it.
fn point_to(found: [Mistake], file_name: Str, file: [u8]) {
  lines = grammar.split_lines(file)
  for on_one_line in found.chunks_by(mistake => mistake.line_number) {
    number = on_one_line[0].line_number
    for mistake in on_one_line {
      io.print_error("{file_name}:{number}: {mistake.problem.message()}")
    }

    typed = lines[number - 1].utf8_lossy().replace("\t", " ")
    io.print_error("    {printf.replace_control_chars(typed)}")
  }
}

// The sheets have these warnings too, but they may have gone straight to a printer.
fn warn_of_stranded_children(prepared: [Sheet]) {
  for sheet in prepared {
    for entry in sheet.entries {
      if entry.allowed.is_empty() {
        io.print_error(
          "pickup: warning: nobody may take {entry.child.text} ({sheet.classroom.text})"
        )
      }
    }
  }
}
