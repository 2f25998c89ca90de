// Reads items, or rows of measurements, from the cells of a spreadsheet.
import ./inputs { Description, ItemDetails, Reference, Title }
import ./measure { Count, Dimension, Drawing, Location, Metres, Row, Unit }
import ./splitting { Unreadable }

// A first line is told from data by the `word` in one of its columns.
data Heading { column: Int, word: Str }

// Calls `read_line` on each line that isn't blank or headings, and names any that it refuses.
fn read_lines(lines: [List<Text>], heading: Heading, read_line: fn([Text]) fails Unreadable) {
  for index, cells in lines {
    if is_blank(cells) or (index == 0 and is_headings(cells, heading)) { continue }
    read_line(cells) catch problem { fail problem.at_line(index) }
  }
}

// A line with a figure in it is never headings.
fn is_headings(cells: [Text], heading: Heading) -> Bool {
  cell(cells, heading.column).lower_ascii() == heading.word
    and not cells.any(text => text.bytes.any(byte => byte.is_digit()))
}

fn is_blank(cells: [Text]) -> Bool { cells.all(text => text.is_blank()) }

// A spreadsheet may leave off the blank cells at the end of a line.
fn cell(cells: [Text], column: Int) -> Text { cells.get(column)?.trim() else "" }

// ## Items
// A line has four cells about its item, and then a row of measurements.

const item_columns = 4

pub data PastedItem { reference: Reference, details: ItemDetails, rows: List<Row> = [] }

pub fn read_items(text: Str) -> List<PastedItem> {
  var items = List<PastedItem>()
  heading = Heading { column: 3, word: "unit" }
  read_lines(splitting.cells_of_items(text), heading, cells => read_item_line(edit items, cells))
  items
}

// A line goes on with the item above if it leaves the item's cells blank, or repeats them.
fn read_item_line(edit items: List<PastedItem>, cells: [Text]) {
  split = min(item_columns, cells.size)
  if items.is_empty() or not is_blank(cells[..split]) {
    item = read_item(cells)
    is_repeated = items.last() is some(above)
      and above.reference == item.reference
      and above.details == item.details
    if not is_repeated { items.push(item) }
  }

  if not is_blank(cells[split..]) { items[items.size - 1].rows.push(read_row(cells[split..])) }
}

fn read_item(cells: [Text]) -> PastedItem {
  reference = Reference.of(cell(cells, 0).upper_ascii())
    else fail Unreadable { reason: "A reference has up to 12 letters, digits, dots or dashes." }
  section = Title.of(cell(cells, 1))
    else fail Unreadable { reason: "Name the section, in up to 100 characters." }
  description = Description.of(cell(cells, 2))
    else fail Unreadable { reason: "Describe the item, in up to 500 characters." }
  typed_unit = cell(cells, 3).lower_ascii()
  unit = Unit.all.first_where(it => typed_unit == it.name or typed_unit == it.symbol)
    else fail Unreadable { reason: "The unit should be nr, m, m2 or m3." }

  PastedItem { reference, details: ItemDetails { section, description, unit } }
}

// ## Rows
// A row's cells are in the same order as the form's fields.

pub fn read_rows(text: Str) -> List<Row> {
  var rows = List<Row>()
  heading = Heading { column: 1, word: "location" }
  read_lines(splitting.cells_of_rows(text), heading, cells => rows.push(read_row(cells)))
  rows
}

// Some people mark a deduction with a negative count.
pub fn read_row(cells: [Text]) -> Row {
  typed_count = cell(cells, 2)
  Row {
    drawing: Drawing.of(cell(cells, 0))
      else fail Unreadable { reason: "Name the drawing, in up to 40 characters." },
    location: Location.of(cell(cells, 1))
      else fail Unreadable { reason: "Say where it is, in up to 100 characters." },
    count: read_count(typed_count.strip_prefix("-") else typed_count),
    length: read_dimension(cell(cells, 3)),
    width: read_dimension(cell(cells, 4)),
    depth: read_dimension(cell(cells, 5)),
    is_deduction: read_tick(cell(cells, 6))
      or (typed_count.to_int() is some(number) and number < 0),
  }
}

fn read_count(text: Str) -> Count {
  if text.is_empty() { return 1 }
  if text.to_int() is some(number) and Count.of(number) is some(count) { return count }
  fail Unreadable { reason: "“{text}” isn't a count from 1 to 9,999." }
}

fn read_dimension(text: Str) -> Dimension? {
  if text is "" | "-" { return none }
  if Metres.read(text) is some(metres) and Dimension.of(metres) is some(size) { return size }
  fail Unreadable { reason: "“{text}” isn't a size in metres, such as 2.4." }
}

fn read_tick(text: Str) -> Bool {
  match text.lower_ascii() {
    "" | "-" | "n" | "no" | "false" => false
    "y" | "yes" | "true" | "x" | "ddt" | "deduct" => true
    else => fail Unreadable {
      reason: "The Deduct column should be “yes” or blank, and not “{text}”.",
    }
  }
}
