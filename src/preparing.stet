// The estimator sets up the tender, prepares its bill and issues it.
import calls { Edit, Seen }
import server/backend { Staff, Tx }
import ../share/inputs { ItemDetails, Reference, TenderDetails }
import ../share/measure
import ./access
import ./bill { BillItem }
import ./state { Item, State, Tender }

export mutation start(_: Staff, edit db: State, details: TenderDetails) {
  if db.tender is not none { fail calls.invalid("A tender has already been started.") }
  db.tender = Tender { details }
}

export mutation edit_tender(
  staff: Staff,
  edit db: State,
  change: Edit<TenderDetails>,
) -> TenderDetails {
  saved = access.tender_to_manage(db, staff)
  details = change.over(saved.details)
  db.tender = Tender { ..saved, details }
  details
}

export mutation add_item(staff: Staff, edit db: State, reference: Reference, details: ItemDetails) {
  _ = access.unissued_tender(db, staff)
  if access.is_reference_taken(db, staff, reference) {
    fail calls.invalid("Another item has that reference.", field: "reference")
  }

  db.items.insert(reference, Item { details })
}

export mutation edit_item(
  staff: Staff,
  edit db: State,
  reference: Text,
  change: Edit<ItemDetails>,
) -> ItemDetails {
  item = access.unissued_item(db, staff, reference)
  details = change.over(item.details)
  db.items.put(reference, Item { ..item, details })
  details
}

export mutation remove_item(staff: Staff, edit db: State, seen: Seen<BillItem>) {
  reference = seen.value.reference
  seen.check_unchanged(bill.describe(reference, access.unissued_item(db, staff, reference)))
  db.items.remove(reference)
  db.takeoffs.remove(reference)
}

// Makes the bill public, and fixes its original quantities for good.
export mutation issue(staff: Staff, edit db: State, edit tx: Tx, seen: Seen<List<BillItem>>) {
  tender = access.unissued_tender(db, staff)
  items = bill.in_order(access.items_to_manage(db, staff))
  seen.check_unchanged(items)
  if items.is_empty() { fail calls.invalid("Add an item before you issue the bill.") }
  for item in items { check_measured(db, staff, item) }
  if tender.details.queries_close <= tx.now {
    fail calls.invalid("The deadline for queries has already passed. Choose a later one first.")
  }

  db.tender = Tender { ..tender, issued_at: tx.now }
}

// An item's unit may have been changed since it was measured.
fn check_measured(db: State, staff: Staff, item: BillItem) {
  rows = access.measurements(db, staff, item.reference).working_rows()
  if rows.is_empty() {
    fail calls.invalid("{item.reference} has no measurements yet.")
  }

  if measure.problem(rows, item.unit) is some(reason) {
    fail calls.invalid("{item.reference}: {reason}")
  }
}
