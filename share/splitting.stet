// Splits pasted text into lines of cells. Items and rows are checked alike, but split differently:
//
// - Items are pasted into a box of their own, and may come from a CSV file, so text with no tab in
//   it is split at commas. A cell that goes on after its closing mark, such as `"Osma" run`, is
//   refused, as a CSV reader would refuse it.
// - Rows are pasted into one of a form's fields, where a comma may be part of a location, so only
//   tabs split them. They're read as a spreadsheet's clipboard is, which keeps `"Osma" run` whole.
import csv
import unicode
import extra/data_table/clipboard_text

pub data Unreadable { reason: Text }

// Says which line of the spreadsheet is at fault. `index` counts from 0.
pub fn Unreadable.at_line(self, index: Int) -> Unreadable {
  Unreadable { reason: "Line {index + 1}: {@reason}" }
}

pub fn cells_of_items(text: Str) -> List<List<Text>> {
  separator: csv.Separator = if text.has('\t') { '\t' } else { ',' }
  repaired = as_strict_csv(text, separator, :allow_bare)
  var reader = csv.reader_with_blank_lines(repaired, separator)
  reader.read_all() catch problem {
    fail Unreadable { reason: "Line {problem.line} has a quotation mark that can't be read." }
  }
}

pub fn cells_of_rows(text: Str) -> List<List<Text>> {
  clipboard_text.read(as_strict_csv(with_line_feeds(text), '\t', :allow_stray))
}

// Either of the modes that are passed for `quotes` takes the mark in `4" pipe` as part of its cell.
// Without that, one inch mark would stop every quoted cell from being read as one.
fn as_strict_csv(text: Str, separator: csv.Separator, quotes: csv.QuoteMode) -> Text {
  check_quotes(text, separator)
  csv.repair(text, separator, leniency: csv.Leniency { quotes })
}

// Some programs end a line with just a carriage return.
fn with_line_feeds(text: Str) -> Text { text.replace("\r\n", "\n").replace("\r", "\n") }

// ## Marks that would swallow other cells
// A quotation mark at the start of a cell quotes all that comes before the next one. So a ditto or
// a stray mark would take in the cells and lines that follow it, and no reader would notice.

fn check_quotes(text: Str, separator: u8) {
  var rest = with_line_feeds(text).bytes[..], index = 0
  while not rest.is_empty() {
    end = end_of_cell(rest, separator)
    if fault_in(rest[..end].utf8_lossy(), separator) is some(fault) {
      fail Unreadable { reason: fault.reason }.at_line(index)
    }

    if rest.get(end) == '\n' { index += 1 }
    rest = rest[min(end + 1, rest.size)..]
  }
}

// Where a reader would take the first cell of `text` to end.
fn end_of_cell(text: [u8], separator: u8) -> Int {
  var quoted = 0

  // A doubled mark is like one quotation straight after another.
  while text.get(quoted) == '"' {
    quoted += 2 + (text[quoted + 1..].find('"') else return text.size)
  }

  after = text[quoted..]
  quoted + (after.find_where(byte => byte == separator or byte == '\n') else after.size)
}

table Fault  | reason: Str {
  ditto      | "A cell is just a quotation mark. Write out what it stands for."
  quoted_tab | "A cell begins with a quotation mark that isn't closed before a tab."
}

// `written` is what a reader would take for one cell, with its marks and all that they swallowed.
fn fault_in(written: Str, separator: u8) -> Fault? {
  if is_ditto(written, separator) { return :ditto }
  if written.has('\t') { :quoted_tab } else { none }
}

fn is_ditto(written: Str, separator: u8) -> Bool {
  // A ditto has the separator or the end of its line straight after it.
  starts_as_ditto = is_mark(written.cut(separator).0.cut('\n').0)
  inside = written.strip_prefix("\"")?.strip_suffix("\"") else return starts_as_ditto

  // A spreadsheet quotes a cell that's just a mark, and doubles that, which makes `""""`.
  if is_mark(inside.replace("\"\"", "\"")) { return true }

  // A real cell that begins with a line break starts as a ditto does. But between two dittos
  // there's a separator, or nothing at all.
  starts_as_ditto and (inside.has(separator) or inside.is_blank())
}

fn is_mark(text: Str) -> Bool { unicode.trim(text) is "\"" | "“" | "”" }
