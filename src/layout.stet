// Lays the sheets out as pages of plain text, with a form feed between pages.
import time { Date }
import unicode
import unicode/wrapping
import ./rules { Adult }
import ./sheets { Entry, Sheet }

// A page of this size fits Letter or A4, with margins, at 10 characters and 6 lines to the inch.
const page_width = 72
const page_height = 56
const label_width = 18

// Rows that stay together on one page.
type Rows = List<Text>

pub fn render(all_sheets: [Sheet], date: Date) -> Text {
  all_sheets.flat_map(sheet => pages(sheet, date)).join("\u{c}")
}

fn pages(sheet: Sheet, date: Date) -> List<Text> {
  title = wrapped("PICKUP SHEET: ", sheet.classroom.text)
  bodies = if sheet.entries.is_empty() {
    [["No children are in this classroom.", line_of("-")]]
  } else {
    paginate(sheet.entries, page_height - title.size - 2)
  }

  var finished = List<Text>()
  for index, body in bodies {
    page_number = "Page {index + 1} of {bodies.size}"
    subtitle = long_date(date).pad_end(page_width - page_number.size) + page_number
    finished.push("{title.join("\n")}\n{subtitle}\n{line_of("=")}\n{body.join("\n")}\n")
  }

  finished
}

// A child's entry is only split if it's longer than a whole page, and then the name is repeated.
fn paginate(entries: [Entry], room: Int) -> List<Rows> {
  var bodies = List<Rows>(), body = Rows()
  for entry in entries {
    heading = wrapped("", entry.child.text)
    items = items_of(entry)
    height = heading.size + items.sum(item => item.size) + 1
    if not body.is_empty() and body.size + height > room { bodies.push(replace(edit body, [])) }

    body.append(heading)
    for index, item in items {
      if index > 0 and body.size + item.size + 1 > room {
        body.push("(continued on the next page)")
        bodies.push(replace(edit body, wrapped("", "{entry.child.text} (continued)")))
      }

      body.append(item)
    }

    body.push(line_of("-"))
  }

  bodies + [body]
}

// Every adult has a label of their own, so that no name can be read under the wrong one.
fn items_of(entry: Entry) -> List<Rows> {
  var items = entry.prohibited.map(adult => labeled("!! NEVER WITH", described(adult)))
  if entry.has_exception {
    items.push(labeled("   Change today", "The usual weekly pickup does not apply."))
  }

  for adult in entry.allowed { items.push(labeled("   May go with", described(adult))) }
  if entry.allowed.is_empty() {
    items.push(labeled("!! WARNING", "NOBODY may take this child today. Call the office."))
  }

  items
}

fn described(adult: Adult) -> Text {
  if adult.note.is_empty() { adult.name.text } else { "{adult.name.text} - {adult.note}" }
}

fn labeled(label: Str, text: Str) -> Rows { wrapped(label.pad_end(label_width), text) }

// Later rows are indented past the prefix. A word that's wider than the page is left whole.
fn wrapped(prefix: Str, text: Str) -> Rows {
  width = F64(page_width - prefix.size)
  var rows = Rows()
  for index, row in wrapping.at_spaces(text, width, word => F64(unicode.display_width(word))) {
    rows.push(if index == 0 { "{prefix}{row}" } else { " ".repeat(prefix.size) + row })
  }

  rows
}

fn line_of(mark: Str) -> Text { mark.repeat(page_width) }

fn long_date(date: Date) -> Text {
  weekday = rules.weekday_names[date.weekday() - 1]
  "{weekday} {date.day} {time.month_names[date.month - 1]} {date.year}"
}
