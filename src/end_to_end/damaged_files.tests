// Damages a file in many small ways. There are too many to start main for each, so these tests
// call the parser, the sheets and the layout directly.
import ../grammar
import ../helpers { tuesday }
import ../layout
import ../school
import ../sheets
import ./harness { example }

// Returns false if the file is refused.
fn allows_rick(file: [u8]) -> Bool {
  prepared = sheets.prepare(grammar.parse(file), tuesday) catch _ { return false }
  layout.render(prepared, tuesday).contains("May go with    Rick")
}

test "no slip of one byte loses a prohibition, unless a # takes the place of its first letter" {
  above = each("adult: Al | uncle", "# Court order")
  start = "class: A\nchild: Sam | A\nadult: Rick\nweekly: Sam | Tue | Rick\n{above}"
  line = "\nnever: Sam | Rick\n".bytes
  expect allows_rick(start)
  for at in 0..line.size {
    expect not allows_rick(concat([start, line[..at], line[at + 1..]]))
    for byte in 0..256 {
      typed: List<u8> = [u8(byte)]
      is_comment = at == 1 and byte == '#'
      expect allows_rick(concat([start, line[..at], typed, line[at + 1..]])) == is_comment
      expect not allows_rick(concat([start, line[..at], typed, line[at..]]))
    }
  }
}

test "no slip of one byte drops a child from a family whose prohibition they need" {
  start = "class: A\nchild: Sam | A\nchild: Ada | A\nadult: Rick\nweekly: Sam | Tue | Rick\n# Them"
  line = "\nfamily: Doyles | {each("Ada, Sam", "Sam, Ada")}\n".bytes
  end = "never: Doyles | Rick"
  expect allows_rick(concat([start, "\nfamily: Doyles | Ada\n", end]))
  for at in 0..line.size {
    expect not allows_rick(concat([start, line[..at], line[at + 1..], end]))
    for byte in 0..256 {
      typed: List<u8> = [u8(byte)]
      expect not allows_rick(concat([start, line[..at], typed, line[at + 1..], end]))
      expect not allows_rick(concat([start, line[..at], typed, line[at..], end]))
    }
  }
}

test "a damaged file is either refused or printed" (position: u16, damage: Text, cut: u8) {
  at = Int(position) % example.size
  file = concat([example[..at], damage, example[min(at + cut % 8, example.size)..]])
  prepared = sheets.prepare(grammar.parse(file), tuesday) catch school.Refused(refused) {
    expect not refused.mistakes.is_empty()
    expect refused.mistakes.all(mistake => 1 <= mistake.line_number <= file.split('\n').count())
    return
  }

  expect layout.render(prepared, tuesday).count("PICKUP SHEET") >= prepared.size
}
