// The estimator drafts items that the issued bill left out. Nobody else can tell until she
// publishes.
import calls { Edit, Seen }
import server/backend { Staff }
import server/private_rows { Private }
import ../share/inputs { ItemDetails, Reference }
import ../share/measure { Quantity }
import ./access
import ./bill { BillItem }
import ./filing
import ./state { DraftItem, Item, State, office }

// An item is in the bill, or else is a draft, which she has included or kept back.
pub table Stage | is_draft: Bool {
  in_bill       | false
  included      | true
  kept_back     | true
}

pub fn stage_of(db: State, staff: Staff, reference: Str) -> Stage {
  if not access.is_draft(db, staff, reference) { return :in_bill }
  if access.is_kept_back(db, staff, reference) { :kept_back } else { :included }
}

// A new item is one that the bill was issued without: a draft, or one that an addendum has added.
// `total` is what her rows come to now.
pub data NewItem { item: BillItem, total: Quantity, stage: Stage }

fn with_total(db: State, staff: Staff, item: BillItem) -> NewItem {
  NewItem {
    item,
    total: access.measurements(db, staff, item.reference).working_total(),
    stage: stage_of(db, staff, item.reference),
  }
}

// These are in order of reference.
export query new_items(staff: Staff, db: State) -> List<NewItem> {
  items = access.items_to_manage(db, staff)
    .filter(((reference, _)) => access.is_new_item(db, staff, reference))
  bill.in_order(items).map(item => with_total(db, staff, item))
}

export query one(staff: Staff, db: State, reference: Text) -> NewItem {
  details = access.draft(db, staff, reference).details
  with_total(db, staff, bill.describe(reference, Item { details }))
}

export mutation add(staff: Staff, edit db: State, reference: Reference, details: ItemDetails) {
  claim db.differs_only_privately(old db)

  if not db.is_issued() {
    fail calls.invalid("Until the bill is issued, add items to it directly.")
  }

  if access.is_reference_taken(db, staff, reference) {
    fail calls.invalid("Another item or draft has that reference.", field: "reference")
  }

  db.drafts.insert(reference, Private(office, DraftItem { details }))
}

export mutation reword(
  staff: Staff,
  edit db: State,
  reference: Text,
  change: Edit<ItemDetails>,
) -> ItemDetails {
  claim db.differs_only_privately(old db)
  claim access.is_kept_back(db, staff, reference) == access.is_kept_back(old db, staff, reference)

  saved = access.draft(db, staff, reference)
  details = change.over(saved.details)
  if details.unit != saved.details.unit {
    if is_in_use(db, staff, reference) {
      fail calls.invalid(
        "The unit can't change while this draft has rows or reports.",
        field: "unit",
      )
    }

    // Undo mustn't bring back a row in the old unit.
    db.takeoffs.remove(reference)
  }

  db.drafts.put(reference, Private(office, DraftItem { ..saved, details }))
  details
}

fn is_in_use(db: State, staff: Staff, reference: Str) -> Bool {
  not access.measurements(db, staff, reference).working_rows().is_empty()
    or not access.reports_under(db, staff, reference).is_empty()
}

// Keeps a draft out of her addenda, or includes it again.
export mutation set_kept_back(staff: Staff, edit db: State, reference: Text, is_kept_back: Bool) {
  claim db.differs_only_privately(old db)
  claim if succeeds { access.is_kept_back(db, staff, reference) == is_kept_back }

  saved = access.draft(db, staff, reference)
  db.drafts.put(reference, Private(office, DraftItem { ..saved, is_kept_back }))
}

export mutation discard(staff: Staff, edit db: State, seen: Seen<NewItem>) {
  claim db.differs_only_privately(old db)

  reference = seen.value.item.reference
  seen.check_unchanged(one(staff, db, reference))
  for key in access.reports_under(db, staff, reference) { filing.take_out(edit db, staff, key) }
  db.drafts.remove(reference)
  db.takeoffs.remove(reference)
}
