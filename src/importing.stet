// The estimator brings a whole bill, with its measurements, from a spreadsheet.
import calls
import csv
import server/backend { Staff, Tx }
import ../share/inputs { Description, ItemDetails, Reference, Title }
import ../share/measure { Row, Unit }
import ../share/spreadsheet { Unreadable, cell }
import ./access
import ./measuring
import ./state { Item, State }
import ./takeoff { Line, Takeoff }

// Adds every item in `text` to the draft, or none of them.
export mutation add_items(staff: Staff, edit db: State, edit tx: Tx, text: Text) {
  claim identical(db, State {
    ..old db,
    items: db.items,
    takeoffs: db.takeoffs,
    decisions: db.decisions,
  })

  claim if succeeds {
    only_adds_drafts(old db, db) and state.stays_backed(old db, db)
  }

  _ = access.unissued_tender(db, staff)
  items = read_items(text) catch problem { fail calls.invalid(problem.reason) }
  if items.is_empty() { fail calls.invalid("There are no items in that.") }
  for item in items {
    invariant not db.is_issued() and state.stays_backed(old db, db)

    add_item(edit db, staff, item, measuring.new_row_id(edit tx))
  }
}

pub spec fn only_adds_drafts(before: State, after: State) -> Bool {
  after.items.has_same_origin(before.items) and every reference: Text {
    identical(after.items.row(reference), before.items.row(reference))
      or (before.items.row(reference) is none
        and before.drafts.row(reference) is none
        and after.items.row(reference) is some(added)
        and added.quantity == added.original)
  }
}

data Imported { reference: Reference, details: ItemDetails, rows: List<Row> = [] }

fn add_item(edit db: State, staff: Staff, item: Imported, first_id: Int) {
  proved require not db.is_issued()

  Imported { reference, details, rows } = item
  if access.is_reference_taken(db, staff, reference) {
    fail calls.invalid("Two items can't both be {reference}.")
  }

  if measure.problem(rows, details.unit) is some(reason) {
    fail calls.invalid("{reference}: {reason}")
  }

  db.items.insert(reference, Item { details })
  lines = List.filled_by(rows.size, index => Line { id: first_id + index, working: rows[index] })
  measuring.store_takeoff(edit db, staff, reference, Takeoff { lines })
}

// A line has this many cells about its item, and then a row of measurements.
const item_columns = 4

fn read_items(text: Str) -> List<Imported> {
  separator: csv.Separator = if text.has('\t') { '\t' } else { ',' }
  spreadsheet.check_quotes(text, separator)
  repaired = csv.repair(text, separator, leniency: csv.Leniency { quotes: :allow_bare })
  var reader = csv.reader_with_blank_lines(repaired, separator)
  lines = reader.read_all() catch problem {
    fail Unreadable { reason: "Line {problem.line} has a quotation mark that can't be read." }
  }

  var items = List<Imported>()
  for index, cells in lines {
    is_headings = index == 0 and spreadsheet.is_headings(cells, 3, "unit")
    if is_headings or spreadsheet.is_blank(cells) { continue }
    read_line(edit items, cells) catch problem { fail problem.at_line(index) }
  }

  items
}

// A line goes on with the item above if it leaves the item's cells blank, or repeats them.
fn read_line(edit items: List<Imported>, cells: [Text]) {
  split = min(item_columns, cells.size)
  if items.is_empty() or not spreadsheet.is_blank(cells[..split]) {
    item = read_item(cells)
    is_repeated = items.last() is some(above)
      and above.reference == item.reference
      and above.details == item.details
    if not is_repeated { items.push(item) }
  }

  if not spreadsheet.is_blank(cells[split..]) {
    items[items.size - 1].rows.push(spreadsheet.read_row(cells[split..]))
  }
}

fn read_item(cells: [Text]) -> Imported {
  reference = Reference.of(cell(cells, 0).upper_ascii())
    else fail Unreadable { reason: "A reference has up to 12 letters, digits, dots or dashes." }
  section = Title.of(cell(cells, 1))
    else fail Unreadable { reason: "Name the section, in up to 100 characters." }
  description = Description.of(cell(cells, 2))
    else fail Unreadable { reason: "Describe the item, in up to 500 characters." }
  typed_unit = cell(cells, 3).lower_ascii()
  unit = Unit.all.first_where(it => typed_unit == it.name or typed_unit == it.symbol)
    else fail Unreadable { reason: "The unit should be nr, m, m2 or m3." }

  Imported { reference, details: ItemDetails { section, description, unit } }
}
