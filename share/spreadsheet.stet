// Reads rows of measurements from a spreadsheet's cells, which are in the same order as the form's.
import unicode
import ./measure { Count, Dimension, Drawing, Location, Metres, Row }

pub data Unreadable { reason: Text }

// Says which line of the spreadsheet is at fault. `index` counts from 0.
pub fn Unreadable.at_line(self, index: Int) -> Unreadable {
  Unreadable { reason: "Line {index + 1}: {@reason}" }
}

// Some programs end a line with just a carriage return.
pub fn with_line_feeds(text: Str) -> Text { text.replace("\r\n", "\n").replace("\r", "\n") }

// A quotation mark at the start of a cell quotes all that comes before the next one, so a ditto or
// a stray mark would swallow other cells and lines. Call this before splitting `text` into cells.
pub fn check_quotes(text: Str, separator: u8) {
  var rest = with_line_feeds(text).bytes[..], index = 0
  while not rest.is_empty() {
    quoted = quoted_part(rest)
    after = rest[quoted.size..]
    end = quoted.size
      + (after.find_where(byte => byte == separator or byte == '\n') else after.size)
    check_cell(rest[..end].utf8_lossy(), separator) catch problem { fail problem.at_line(index) }
    if rest.get(end) == '\n' { index += 1 }
    rest = rest[min(end + 1, rest.size)..]
  }
}

// Returns as much of `text` as a mark at its start would quote, with the marks.
fn quoted_part(text: [u8]) -> [u8] {
  var end = 0

  // A doubled mark is like one quotation straight after another.
  while text.get(end) == '"' { end += 2 + (text[end + 1..].find('"') else return text) }
  text[..end]
}

fn check_cell(written: Str, separator: u8) {
  inside = written.strip_prefix("\"")?.strip_suffix("\"")

  // A mark that ends its line may open a cell that begins with a line break.
  is_one_cell = inside is some(text) and not text.is_blank() and not text.has(separator)
  is_ditto = (is_mark(written.cut(separator).0.cut('\n').0) and not is_one_cell)
    or (inside is some(text) and is_mark(text.replace("\"\"", "\"")))
  if is_ditto {
    fail Unreadable { reason: "A cell is just a quotation mark. Write out what it stands for." }
  }

  if written.has('\t') {
    fail Unreadable {
      reason: "A cell begins with a quotation mark that isn't closed before a tab.",
    }
  }
}

fn is_mark(text: Str) -> Bool { unicode.trim(text) is "\"" | "“" | "”" }

// A spreadsheet may leave off the blank cells at the end of a line.
pub fn cell(cells: [Text], column: Int) -> Text { cells.get(column)?.trim() else "" }

pub fn is_blank(cells: [Text]) -> Bool { cells.all(text => text.is_blank()) }

// Whether a first line is headings, going by one column's. A line with a figure in it never is.
pub fn is_headings(cells: [Text], column: Int, heading: Str) -> Bool {
  cell(cells, column).lower_ascii() == heading
    and not cells.any(text => text.bytes.any(byte => byte.is_digit()))
}

// Blank lines and a line of headings are skipped.
pub fn read_rows(lines: [List<Text>]) -> List<Row> {
  var rows = List<Row>()
  for index, cells in lines {
    if is_blank(cells) or (index == 0 and is_headings(cells, 1, "location")) { continue }
    rows.push(read_row(cells) catch problem { fail problem.at_line(index) })
  }

  rows
}

// Some people mark a deduction with a negative count.
pub fn read_row(cells: [Text]) -> Row {
  typed_count = cell(cells, 2)
  Row {
    drawing: Drawing.of(cell(cells, 0))
      else fail Unreadable { reason: "Name the drawing, in up to 40 characters." },
    location: Location.of(cell(cells, 1))
      else fail Unreadable { reason: "Say where it is, in up to 100 characters." },
    count: read_count(typed_count.strip_prefix("-") else typed_count),
    length: read_dimension(cell(cells, 3)),
    width: read_dimension(cell(cells, 4)),
    depth: read_dimension(cell(cells, 5)),
    is_deduction: read_tick(cell(cells, 6))
      or (typed_count.to_int() is some(number) and number < 0),
  }
}

fn read_count(text: Str) -> Count {
  if text.is_empty() { return 1 }
  if text.to_int() is some(number) and Count.of(number) is some(count) { return count }
  fail Unreadable { reason: "“{text}” isn't a count from 1 to 9,999." }
}

fn read_dimension(text: Str) -> Dimension? {
  if text is "" | "-" { return none }
  if Metres.read(text) is some(metres) and Dimension.of(metres) is some(size) { return size }
  fail Unreadable { reason: "“{text}” isn't a size in metres, such as 2.4." }
}

fn read_tick(text: Str) -> Bool {
  match text.lower_ascii() {
    "" | "-" | "n" | "no" | "false" => false
    "y" | "yes" | "true" | "x" | "ddt" | "deduct" => true
    else => fail Unreadable {
      reason: "The Deduct column should be “yes” or blank, and not “{text}”.",
    }
  }
}
