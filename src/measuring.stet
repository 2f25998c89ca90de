// The estimator reads and edits her own measurements.
import calls { Edit }
import server/backend { Staff, Tx }
import server/private_rows { Private }
import ../share/inputs { Billed, Entry }
import ../share/measure { Quantity }
import ./accepting
import ./access
import ./saved_takeoff { SavedTakeoff }
import ./state { Item, State, office }
import ./takeoff { Takeoff, baseline_in, only_keeps_changes, working_in }

export query entries(staff: Staff, db: State, reference: Text) -> List<Entry> {
  _ = access.item_to_manage(db, staff, reference)
  access.measurements(db, staff, reference).entries()
}

export mutation save(
  staff: Staff,
  edit db: State,
  reference: Text,
  change: Edit<List<Entry>>,
) -> List<Entry> {
  claim if succeeds { state.stays_backed(old db, db) }
  claim if (old db).is_issued() { db.differs_only_privately(old db) }

  // Saving a draft's rows makes none of them Adopted.
  claim if succeeds and (old db).is_issued() and not (old db).items.has(reference) {
    only_keeps_changes(
      access.measurements(old db, staff, reference).lines,
      access.measurements(db, staff, reference).lines,
    )
  }

  saved = access.measurements(db, staff, reference)
  typed = change.over(saved.entries())
  if Set.of(typed.map(entry => entry.id)).size < typed.size {
    fail calls.invalid("Two of those rows have the same id. Reload the page and try again.")
  }

  if not db.is_issued() {
    store_original(edit db, staff, reference, saved.edited(typed))
  } else if access.is_draft(db, staff, reference) {
    store_changes(edit db, staff, reference, saved.retyped(typed))
  } else {
    store_changes(edit db, staff, reference, saved.edited(typed))
  }

  typed
}

// A form puts an unsaved change back by its row's id, so a new row mustn't have one that any row
// had before. Like the page's, these are random, and are small enough for a browser's numbers.
pub fn new_row_id(edit tx: Tx) -> Int {
  tx.new_id()[20..].parse_digits(16) else panic("an id ends in random hex digits")
}

pub spec fn her_total(db: State, staff: Staff, reference: Str) -> Quantity {
  stored = db.takeoffs.row(reference) else return 0
  working_in(access.open_as_estimator(staff, stored).lines)
}

// Saves her rows for an item of the unissued bill, whose quantity follows them at once.
pub fn store_original(edit db: State, staff: Staff, reference: Str, measured: Takeoff) {
  proved require not db.is_issued()

  claim if succeeds { state.stays_backed(old db, db) }
  claim if succeeds {
    her_total(db, staff, reference) == working_in(measured.lines)
  }

  claim identical(db, State { ..old db, items: db.items, takeoffs: db.takeoffs })

  check_rows(db, staff, reference, measured)
  item = access.unissued_item(db, staff, reference)
  total = Billed.of(measured.working_total()) else panic("a negative total was refused above")
  db.takeoffs.put(reference, Private(office, SavedTakeoff(measured.settled())))
  db.items.put(reference, Item { ..item, original: total, quantity: total })
  prove state.is_backed(db, reference)
}

// Saves changes to her rows that wait for an addendum.
pub fn store_changes(edit db: State, staff: Staff, reference: Str, measured: Takeoff) {
  // Only an addendum changes what's behind a quantity in the bill.
  proved require access.is_draft(db, staff, reference)
    or baseline_in(measured.lines) == baseline_in(access.measurements(db, staff, reference).lines)

  claim if succeeds { state.stays_backed(old db, db) }
  claim if succeeds {
    her_total(db, staff, reference) == working_in(measured.lines)
  }

  claim if succeeds {
    identical(access.measurements(db, staff, reference), measured)
  }

  claim identical(db, State { ..old db, takeoffs: db.takeoffs, decisions: db.decisions })

  check_rows(db, staff, reference, measured)
  before = access.measurements(db, staff, reference)
  saved = SavedTakeoff(measured, is_draft: access.is_draft(db, staff, reference))
  db.takeoffs.put(reference, Private(office, saved))
  prove state.is_backed(db, reference) or not state.is_backed(old db, reference)
  reopen_lapsed(edit db, staff, reference, before, measured)
}

fn check_rows(db: State, staff: Staff, reference: Str, measured: Takeoff) {
  unit = access.item_to_manage(db, staff, reference).details.unit
  if measure.problem(measured.working_rows(), unit) is some(reason) { fail calls.invalid(reason) }
}

// A bidder mustn't be told that their query was accepted if its correction has been undone.
fn reopen_lapsed(edit db: State, staff: Staff, reference: Str, before: Takeoff, after: Takeoff) {
  claim identical(db, State { ..old db, decisions: db.decisions })

  for key in access.queries_on(db, staff, reference) {
    if access.unsent_decision(db, staff, key)?.verdict != :accepted { continue }
    sent = access.query_to_review(db, staff, key)
    if not accepting.outlasts(sent, before, after) { db.decisions.remove(key) }
  }
}
