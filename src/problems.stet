// What can be wrong with a line, and how the secretary is told.
import time { Date }
import ./grammar { SyntaxError }
import ./mentions { Declaration, Mention }
import ./names { Name }

pub type Problem =
  | unreadable(SyntaxError)
  | unknown(Mention, alike: Declaration?, may_be_nobody: Bool)
  | declared_again(earlier: Declaration)
  | nested_name(earlier: Declaration)
  | overlap(date: Date, earlier_line_number: Int)
  | family_overlap(child: Name, date: Date, earlier_line_number: Int)
  // The child is named on a family's line.
  | confusing(adult: Name, prohibited: Name, child: Name?)

pub data Mistake { line_number: Int, problem: Problem }

pub fn Problem.message(self) -> Text {
  match self {
    :unreadable(error) => error.message()
    :unknown(used, alike, may_be_nobody) => unknown_message(used, alike, may_be_nobody)
    :declared_again(earlier) => "line {earlier.line_number} already has the {earlier.role.noun} \"{earlier.name.text}\". Remove one, or if they're different, add something to one name"
    :nested_name(earlier) => "line {earlier.line_number} already has the {earlier.role.noun} \"{earlier.name.text}\", and one name has every word of the other. Remove one, or if they're different, give each a word that the other lacks"
    :overlap(date, line_number) =>
      "line {line_number} is also an exception for this child on {date}. Give each date just one"
    :family_overlap(child, date, line_number) => "line {line_number} is also a family exception for \"{child.text}\" on {date}. Give each date just one"
    :confusing(adult, prohibited, child) => {
      whom = if child is some(name) { "\"{name.text}\"" } else { "this child" }
      "by name or note, \"{adult.text}\" could be taken for \"{prohibited.text}\", who is prohibited for {whom}. Prohibit both, reword the note, or give each name a word that the other lacks, as in Rick Doyle Sr and Rick Doyle Jr"
    }
  }
}

fn unknown_message(used: Mention, alike: Declaration?, may_be_nobody: Bool) -> Text {
  var message = "there's no {used.role.noun} called \"{used.name.text}\". {suggestion(used, alike)}"
  if may_be_nobody { message.add(" To allow no one, write nobody.") }

  // A message's last sentence has no period.
  message.trim_suffix(".")
}

fn suggestion(used: Mention, alike: Declaration?) -> Text {
  match alike {
    some(declared) if used.role == :child and declared.role == :family => "Line {declared.line_number} has the family \"{declared.name.text}\", but a family can only list children."
    some(declared) => "Did you mean \"{declared.name.text}\", on line {declared.line_number}?"
    none => "Check the spelling, or add the missing {used.role.keyword}: line."
  }
}

pub spec fn points_to(mistakes: [Mistake], index: Int) -> Bool {
  any mistake in mistakes { mistake.line_number == index + 1 }
}
