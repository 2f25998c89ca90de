// Reads rows of measurements from a spreadsheet's cells, which are in the same order as the form's.
import ./measure { Count, Dimension, Drawing, Location, Metres, Row }

pub data Unreadable { reason: Text }

// Says which line of the spreadsheet is at fault. `index` counts from 0.
pub fn Unreadable.at_line(self, index: Int) -> Unreadable {
  Unreadable { reason: "Line {index + 1}: {@reason}" }
}

// A spreadsheet may leave off the blank cells at the end of a line.
pub fn cell(cells: [Text], column: Int) -> Text { cells.get(column)?.trim() else "" }

pub fn is_blank(cells: [Text]) -> Bool { cells.all(text => text.is_blank()) }

// Blank lines and a line of headings are skipped.
pub fn read_rows(lines: [List<Text>]) -> List<Row> {
  var rows = List<Row>()
  for index, cells in lines {
    if is_blank(cells) or (index == 0 and cell(cells, 1).lower_ascii() == "location") { continue }
    rows.push(read_row(cells) catch problem { fail problem.at_line(index) })
  }

  rows
}

// Some people mark a deduction with a negative count.
pub fn read_row(cells: [Text]) -> Row {
  typed_count = cell(cells, 2)
  Row {
    drawing: Drawing.of(cell(cells, 0))
      else fail Unreadable { reason: "Name the drawing, in up to 40 characters." },
    location: Location.of(cell(cells, 1))
      else fail Unreadable { reason: "Say where it is, in up to 100 characters." },
    count: read_count(typed_count.strip_prefix("-") else typed_count),
    length: read_dimension(cell(cells, 3)),
    width: read_dimension(cell(cells, 4)),
    depth: read_dimension(cell(cells, 5)),
    is_deduction: read_tick(cell(cells, 6))
      or (typed_count.to_int() is some(number) and number < 0),
  }
}

fn read_count(text: Str) -> Count {
  if text.is_empty() { return 1 }
  if text.to_int() is some(number) and Count.of(number) is some(count) { return count }
  fail Unreadable { reason: "“{text}” isn't a count from 1 to 9,999." }
}

fn read_dimension(text: Str) -> Dimension? {
  if text is "" | "-" { return none }
  if Metres.read(text) is some(metres) and Dimension.of(metres) is some(size) { return size }
  fail Unreadable { reason: "“{text}” isn't a size in metres, such as 2.4." }
}

fn read_tick(text: Str) -> Bool {
  match text.lower_ascii() {
    "" | "-" | "n" | "no" | "false" => false
    "y" | "yes" | "true" | "x" | "ddt" | "deduct" => true
    else => fail Unreadable {
      reason: "The Deduct column should be “yes” or blank, and not “{text}”.",
    }
  }
}
