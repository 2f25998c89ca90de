// The estimator reads and edits her own measurements.
import calls { Edit }
import server/backend { Staff, Tx }
import server/private_rows { Private }
import ../share/inputs { Billed, Entry }
import ../share/measure { Quantity }
import ./accepting
import ./access
import ./state { Item, State, office }
import ./takeoff { Takeoff, only_keeps_changes, published_in, working_in }

export query entries(staff: Staff, db: State, reference: Text) -> List<Entry> {
  _ = access.item_to_manage(db, staff, reference)
  access.measurements(db, staff, reference).entries()
}

export mutation save(
  staff: Staff,
  edit db: State,
  reference: Text,
  change: Edit<List<Entry>>,
) -> List<Entry> {
  claim if succeeds { state.stays_backed(old db, db) }
  claim if (old db).is_issued() { db.differs_only_privately(old db) }

  // Saving a draft's rows makes none of them Adopted.
  claim if succeeds and (old db).is_issued() and not (old db).items.has(reference) {
    only_keeps_changes(
      access.measurements(old db, staff, reference).lines,
      access.measurements(db, staff, reference).lines,
    )
  }

  saved = access.measurements(db, staff, reference)
  typed = change.over(saved.entries())
  if Set.of(typed.map(entry => entry.id)).size < typed.size {
    fail calls.invalid("Two of those rows have the same id. Reload the page and try again.")
  }

  store_takeoff(edit db, staff, reference, saved.edited(typed))
  typed
}

// A form puts an unsaved change back by its row's id, so a new row mustn't have one that any row
// had before. Like the page's, these are random, and are small enough for a browser's numbers.
pub fn new_row_id(edit tx: Tx) -> Int {
  tx.new_id()[20..].parse_digits(16) else panic("an id ends in random hex digits")
}

pub spec fn her_total(db: State, staff: Staff, reference: Str) -> Quantity {
  working_in(access.saved_measurements(db, staff, reference).lines)
}

// Every change to her working rows is saved by this. An unissued bill follows them at once, but an
// issued one waits for an addendum.
pub fn store_takeoff(edit db: State, staff: Staff, reference: Str, measured: Takeoff) {
  // Only an addendum changes what's behind an issued quantity.
  proved require if db.is_issued() {
    published_in(measured) == published_in(access.measurements(db, staff, reference))
  }

  claim if succeeds { state.stays_backed(old db, db) }
  claim if succeeds {
    her_total(db, staff, reference) == working_in(measured.lines)
  }

  claim if succeeds and (old db).is_issued() {
    identical(access.saved_measurements(db, staff, reference), measured)
  }

  claim identical(db, State {
    ..old db,
    items: db.items,
    takeoffs: db.takeoffs,
    decisions: db.decisions,
  })

  claim if (old db).is_issued() { identical(db.items, old db.items) }

  item = access.item_to_manage(db, staff, reference)
  if measure.problem(measured.working_rows(), item.details.unit) is some(reason) {
    fail calls.invalid(reason)
  }

  if db.is_issued() {
    before = access.measurements(db, staff, reference)
    db.takeoffs.put(reference, Private(office, measured))
    prove state.is_backed(db, reference) or not state.is_backed(old db, reference)
    prove state.stays_backed(old db, db)
    reopen_lapsed(edit db, staff, reference, before, measured)
  } else {
    unissued = access.unissued_item(db, staff, reference)
    total = Billed.of(measured.working_total()) else panic("a negative total was refused above")
    db.takeoffs.put(reference, Private(office, measured.settled()))
    db.items.put(reference, Item { ..unissued, original: total, quantity: total })
    prove state.is_backed(db, reference)
    prove state.stays_backed(old db, db)
  }
}

// A bidder mustn't be told that their query was accepted if its correction has been undone.
fn reopen_lapsed(edit db: State, staff: Staff, reference: Str, before: Takeoff, after: Takeoff) {
  claim identical(db, State { ..old db, decisions: db.decisions })

  for key in access.queries_on(db, staff, reference) {
    if access.unsent_decision(db, staff, key)?.verdict != :accepted { continue }
    sent = access.query_to_review(db, staff, key)
    if not accepting.outlasts(sent, before, after) { db.decisions.remove(key) }
  }
}
