// The estimator brings a whole bill, with its measurements, from a spreadsheet.
import calls
import server/backend { Staff, Tx }
import ../share/measure
import ../share/spreadsheet { PastedItem }
import ./access
import ./measuring
import ./state { Item, State }
import ./takeoff { Line, Takeoff }

// Adds every item in `text` to the unissued bill, or none of them.
export mutation add_items(staff: Staff, edit db: State, edit tx: Tx, text: Text) {
  claim identical(db, State {
    ..old db,
    items: db.items,
    takeoffs: db.takeoffs,
    decisions: db.decisions,
  })

  claim if succeeds {
    only_adds_originals(old db, db) and state.stays_backed(old db, db)
  }

  _ = access.unissued_tender(db, staff)
  items = spreadsheet.read_items(text) catch problem { fail calls.invalid(problem.reason) }
  if items.is_empty() { fail calls.invalid("There are no items in that.") }
  for item in items {
    invariant not db.is_issued() and state.stays_backed(old db, db)

    add_item(edit db, staff, item, measuring.new_row_id(edit tx))
  }
}

// Whether the only change to the items is to add some, each at its original quantity.
pub spec fn only_adds_originals(before: State, after: State) -> Bool {
  after.items.has_same_origin(before.items) and every reference: Text {
    identical(after.items.row(reference), before.items.row(reference))
      or (before.items.row(reference) is none
        and before.drafts.row(reference) is none
        and after.items.row(reference) is some(added)
        and added.quantity == added.original)
  }
}

fn add_item(edit db: State, staff: Staff, item: PastedItem, first_id: Int) {
  proved require not db.is_issued()

  PastedItem { reference, details, rows } = item
  if access.is_reference_taken(db, staff, reference) {
    fail calls.invalid("Two items can't both be {reference}.")
  }

  if measure.problem(rows, details.unit) is some(reason) {
    fail calls.invalid("{reference}: {reason}")
  }

  db.items.insert(reference, Item { details })
  lines = List.filled_by(rows.size, index => Line { id: first_id + index, working: rows[index] })
  measuring.store_original(edit db, staff, reference, Takeoff { lines })
}
