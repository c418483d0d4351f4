// Lays the sheets out as pages of plain text, with a form feed between pages.
import time { Date }
import ./names { Name }
import ./rules { Adult }
import ./sheets { Entry, Sheet }
import ./wrapping

// A page of this size fits Letter or A4, with margins, at 10 characters and 6 lines to the inch.
const page_width = 72
const page_height = 56
const label_width = 18

// `subtitle` and `footer` return arrays of these sizes, so the room that's left for them is right.
const subtitle_height = 2
const footer_height = 1

// Rows that stay together on one page.
type Rows = List<Text>

// One thing that a sheet says about a child.
type Item =
  | never_with(Adult)
  | change_today
  | may_go_with(Adult)
  | also_today(Adult)
  | nobody_warning

// What one page says about one child. It's their whole entry, unless that's longer than a page.
type Part { child: Name, items: List<Item>, is_first: Bool, is_last: Bool, rows: Rows }
  // The rows hold these items, below this child's name.
  claim @rows
    == heading(@child, @is_first) + @items.flat_map(item => item.rows()) + footer(@is_last)

fn Part.new(child: Name, take items: List<Item>, is_first: Bool, is_last: Bool) -> Part {
  rows = heading(child, is_first) + items.flat_map(item => item.rows()) + footer(is_last)
  Part { child, items, is_first, is_last, rows }
}

pub fn render(all_sheets: [Sheet], date: Date) -> Text {
  // No page is left out, and nothing is added.
  claim result == all_sheets.flat_map(sheet => pages(sheet, date)).join("\u{c}")

  all_sheets.flat_map(sheet => pages(sheet, date)).join("\u{c}")
}

fn pages(sheet: Sheet, date: Date) -> List<Text> {
  // Each page has this classroom's header, and between them they show just this sheet's entries.
  claim shows(paginate(sheet), sheet.entries) and result.size == paginate(sheet).size
  claim every index, body in paginate(sheet) {
    result[index] == header(sheet.classroom, date, index + 1, result.size) + body_text(body)
  }

  bodies = paginate(sheet)
  List.filled_by(bodies.size, index => {
    header(sheet.classroom, date, index + 1, bodies.size) + body_text(bodies[index])
  })
}

// Each entry begins once, in order, and all that it says is shown below its child's name.
spec fn shows(bodies: [List<Part>], entries: [Entry]) -> Bool {
  parts = parts_in(bodies)
  bodies.size > 0
    and (every body in bodies { body.is_empty() == entries.is_empty() })
    and shows_nothing_else(parts, entries)
    and shows_everything(parts, entries)
    and parts.filter(part => part.is_first).map(part => part.child)
      == entries.map(entry => entry.child)
}

spec fn parts_in(bodies: [List<Part>]) -> [Part] { bodies.flat_map(body => body) }

// Whatever is below a child's name is from that child's entry.
spec fn shows_nothing_else(parts: [Part], entries: [Entry]) -> Bool {
  every part in parts {
    any entry in entries {
      entry.child == part.child and every item in part.items { says(entry, item) }
    }
  }
}

spec fn shows_everything(parts: [Part], entries: [Entry]) -> Bool {
  every entry in entries {
    every item: Item {
      if says(entry, item) {
        any part in parts { part.child == entry.child and part.items.has(item) }
      }
    }
  }
}

spec fn says(entry: Entry, item: Item) -> Bool {
  match item {
    :never_with(adult) => entry.prohibited.has(adult)
    :change_today => entry.has_exception
    :may_go_with(adult) => entry.allowed.has(adult) and not entry.added.has(adult)
    :also_today(adult) => entry.allowed.has(adult) and entry.added.has(adult)
    :nobody_warning => entry.allowed.size == 0
  }
}

// Returns the parts that are on each page.
fn paginate(sheet: Sheet) -> List<List<Part>> {
  claim shows(result, sheet.entries)

  room = page_height - title(sheet.classroom).size - subtitle_height
  fill_pages(all_parts(sheet.entries, room), room)
}

fn all_parts(entries: [Entry], room: Int) -> List<Part> {
  claim shows_nothing_else(result, entries) and shows_everything(result, entries)
  claim result.filter(part => part.is_first).map(part => part.child)
    == entries.map(entry => entry.child)

  var parts = List<Part>()
  for index, entry in entries {
    // The parts so far show all of the entries so far.
    invariant shows_nothing_else(parts, entries) and shows_everything(parts, entries[..index])

    own = parts_of(entry, room)
    prove own[1..].filter(part => part.is_first).size == 0
    prove own == [own[0]] + own[1..]
    parts.append(own)
  }

  parts
}

// Each part of an entry that was split begins a new page.
fn fill_pages(take parts: List<Part>, room: Int) -> List<List<Part>> {
  claim parts_in(result) == old parts
  claim result.size > 0 and every body in result { body.is_empty() == (old parts).is_empty() }

  var bodies = List<List<Part>>(), body = List<Part>(), height = 0
  for index, part in take parts {
    invariant parts_in(bodies) + body == (old parts)[..index]

    fits = part.is_first and part.is_last and height + part.rows.size <= room
    if not body.is_empty() and not fits {
      bodies.push(replace(edit body, []))
      height = 0
    }

    height += part.rows.size
    body.push(part)
  }

  bodies + [body]
}

// A child's entry is only split if it's longer than a whole page.
fn parts_of(entry: Entry, room: Int) -> List<Part> {
  claim result.size > 0
    and every index, part in result { part.child == entry.child and part.is_first == (index == 0) }
  claim every item: Item {
    says(entry, item) == any part in result { part.items.has(item) }
  }

  whole = Part(entry.child, items_of(entry), is_first: true, is_last: true)
  if whole.rows.size <= room { return [whole] }

  var parts = List<Part>(), items = List<Item>(), height = heading(entry.child, true).size
  for index, item in whole.items {
    invariant parts.flat_map(part => part.items) + items == whole.items[..index]

    item_height = item.rows().size
    if not items.is_empty() and height + item_height + footer_height > room {
      parts.push(Part(entry.child, replace(edit items, []), parts.is_empty(), is_last: false))
      height = heading(entry.child, false).size
    }

    items.push(item)
    height += item_height
  }

  parts.push(Part(entry.child, items, parts.is_empty(), is_last: true))
  parts
}

fn items_of(entry: Entry) -> List<Item> {
  claim every item: Item { result.has(item) == says(entry, item) }

  var items = entry.prohibited.map(adult => Item.never_with(adult))
  if entry.has_exception { items.push(:change_today) }
  added = Set.of(entry.added)
  for adult in entry.allowed {
    items.push(if added.has(adult) { :also_today(adult) } else { :may_go_with(adult) })
  }

  if entry.allowed.is_empty() { items.push(:nobody_warning) }
  items
}

fn title(classroom: Name) -> Rows { wrapped("PICKUP SHEET: ", classroom.text) }

fn subtitle(date: Date, number: Int, count: Int) -> [Text; subtitle_height] {
  page_number = "Page {number} of {count}"
  [long_date(date).pad_end(page_width - page_number.size) + page_number, line_of("=")]
}

fn header(classroom: Name, date: Date, number: Int, count: Int) -> Text {
  "{title(classroom).join("\n")}\n{subtitle(date, number, count).join("\n")}\n"
}

fn body_text(parts: [Part]) -> Text {
  claim parts.is_empty() or result == parts.flat_map(part => part.rows).join("\n") + "\n"

  if parts.is_empty() {
    return "No children are in this classroom.\n{line_of("-")}\n"
  }

  parts.flat_map(part => part.rows).join("\n") + "\n"
}

fn heading(child: Name, is_first: Bool) -> Rows {
  if is_first { wrapped("", child.text) } else { wrapped("", "{child.text} (continued)") }
}

fn footer(is_last: Bool) -> [Text; footer_height] {
  [if is_last { line_of("-") } else { "(continued on the next page)" }]
}

// Every adult has a label of their own, so that no name can be read under the wrong one.
fn Item.rows(self) -> Rows {
  match self {
    :never_with(adult) => labeled("!! NEVER WITH", described(adult))
    :change_today => labeled("   Change today", "The usual weekly pickup does not apply.")
    :may_go_with(adult) => labeled("   May go with", described(adult))
    :also_today(adult) => labeled("   Also today", described(adult))
    :nobody_warning => labeled("!! WARNING", "NOBODY may take this child today. Call the office.")
  }
}

fn described(adult: Adult) -> Text {
  if adult.note.is_empty() { adult.name.text } else { "{adult.name.text} - {adult.note}" }
}

fn labeled(label: Str, text: Str) -> Rows { wrapped(label.pad_end(label_width), text) }

// Later rows are indented past the prefix.
fn wrapped(prefix: Str, text: Str) -> Rows {
  var rows = Rows()
  for index, row in wrapping.rows_of(text, page_width - prefix.size) {
    rows.push(if index == 0 { "{prefix}{row}" } else { " ".repeat(prefix.size) + row })
  }

  rows
}

fn line_of(mark: Str) -> Text { mark.repeat(page_width) }

fn long_date(date: Date) -> Text {
  weekday = rules.weekday_names[date.weekday() - 1]
  "{weekday} {date.day} {time.month_names[date.month - 1]} {date.year}"
}
