// The estimator sets up the tender, and drafts its bill.
import calls { Edit, Seen }
import server/backend { Staff }
import ../share/inputs { ItemDetails, Reference, TenderDetails }
import ./access
import ./bill { BillItem }
import ./state { Item, State, Tender }

export mutation start(_: Staff, edit db: State, details: TenderDetails) {
  if db.tender is not none { fail calls.invalid("A tender has already been started.") }
  db.tender = Tender { details }
}

export mutation edit_tender(
  staff: Staff,
  edit db: State,
  change: Edit<TenderDetails>,
) -> TenderDetails {
  saved = access.tender_to_manage(db, staff)
  details = change.over(saved.details)
  db.tender = Tender { ..saved, details }
  details
}

export mutation add_item(staff: Staff, edit db: State, reference: Reference, details: ItemDetails) {
  _ = access.draft_tender(db, staff)
  if db.items.has(reference) {
    fail calls.invalid("Another item has that reference.", field: "reference")
  }

  db.items.insert(reference, Item { details })
}

export mutation edit_item(
  staff: Staff,
  edit db: State,
  reference: Text,
  change: Edit<ItemDetails>,
) -> ItemDetails {
  _ = access.draft_tender(db, staff)
  item = access.item_to_manage(db, staff, reference)
  details = change.over(item.details)
  db.items.put(reference, Item { ..item, details })
  details
}

export mutation remove_item(staff: Staff, edit db: State, seen: Seen<BillItem>) {
  _ = access.draft_tender(db, staff)
  reference = seen.value.reference
  seen.check_unchanged(bill.describe(reference, access.item_to_manage(db, staff, reference)))
  db.items.remove(reference)
}
