// What each rule in `State.rules` and `State.invariants` means.
part of state

fn is_unchanged<K: store.SavedKey, V: Copy + Owned + Equal, By: store.Indexes<K, V>>(
  before: store.Table<K, V, store.InMemory, By>,
  after: store.Table<K, V, store.InMemory, By>,
) -> Bool {
  after.all_changes(before, (_, _, _) => false)
}

fn contents<T: Copy>(stored: Private<T>) -> T {
  copy (stored.read(private_rows.read_as(stored.owner)) else panic("that's its owner's reader"))
}

fn leaves_tender_alone(before: State, after: State) -> Bool {
  // A new table won't compile until it's listed here.
  State {
    names: _,
    tender,
    items,
    addenda,
    corrections,
    takeoffs,
    queries: _,
    decisions,
    disabled: _,
    drafts,
    filings,
  } = after

  tender == before.tender
    and is_unchanged(before.items, items)
    and is_unchanged(before.addenda, addenda)
    and is_unchanged(before.corrections, corrections)
    and is_unchanged(before.takeoffs, takeoffs)
    and is_unchanged(before.decisions, decisions)
    and is_unchanged(before.drafts, drafts)
    and is_unchanged(before.filings, filings)
}

fn keeps_originals(before: State, after: State) -> Bool {
  if not before.is_issued() { return true }
  if not after.is_issued() { return false }

  after.items.all_changes(before.items, (_, old_item, new_item) => {
    was = old_item else return true
    now = new_item else return false
    Item { ..now, quantity: was.quantity } == was
  })
}

fn adds_by_addendum(before: State, after: State) -> Bool {
  if not before.is_issued() { return true }

  next = before.addenda.size() + 1
  after.items.all_changes(before.items, (reference, old_item, new_item) => {
    (none, some(added)) = (old_item, new_item) else return true
    added.original == 0 and added.added_by == next and after.corrections.has((reference, next))
  })
}

fn leaves_out_kept_back(before: State, after: State) -> Bool {
  after.items.all_changes(before.items, (reference, old_item, _) => {
    old_item is not none or not is_kept_back(before, reference)
  })
}

fn is_kept_back(db: State, reference: Str) -> Bool {
  db.drafts.get(reference) is some(draft) and contents(draft).is_kept_back
}

fn keeps_drafts_apart(before: State, after: State) -> Bool {
  after.drafts.all_changes(before.drafts, (reference, _, draft) => {
    draft is none or not after.items.has(reference)
  })
    and after.items.all_changes(before.items, (reference, old_item, _) => {
      old_item is not none or not after.drafts.has(reference)
    })
}

// A published item never changes its unit or leaves, but a draft may.
fn files_fittingly(before: State, after: State) -> Bool {
  after.filings.all_changes(before.filings, (key, _, _) => is_filed_fittingly(after, key))
    and after.drafts.all_changes(before.drafts, (reference, _, _) => {
      after.filings
        .all_with_key(it => it.item, reference)
        .keys()
        .all(key => is_filed_fittingly(after, key))
    })
}

fn is_filed_fittingly(db: State, key: QueryKey) -> Bool {
  Filing { reference } = db.filings.get(key) else return true
  :missing(missing) = subject_of(db.queries.get(key) else return false) else return false
  if db.drafts.get(reference) is some(draft) { return contents(draft).details.unit == missing.unit }
  db.items.get(reference) is some(item)
    and item.added_by is not none
    and item.details.unit == missing.unit
}

fn subject_of(stored: Private<Query>) -> Subject {
  stored.read(private_rows.read_as(stored.owner))?.subject else panic("that's its owner's reader")
}

fn raises_fairly(before: State, after: State, tx: Tx) -> Bool {
  // The sample job's queries come in the change that starts its tender.
  is_sample = before.tender is none and tx.role >= Role.estimator.rank()

  after.queries.all_changes(before.queries, (key, old_row, new_row) => {
    (none, some(raised)) = (old_row, new_row) else return true
    is_own = raised.owner == tx.user_id and before.takes_queries(tx.now)
    raised.owner == key.0 and (is_own or is_sample)
  })
}

// A bidder may already be over the limit, with queries from before there was one.
fn stays_within_rows(before: State, after: State) -> Bool {
  after.queries.all_changes(before.queries, (key, old_row, _) => {
    if old_row is not none { return true }
    sent = after.queries.all().under(key.0).values()
    sent.sum(stored => row_count(stored)) <= max_rows_from_bidder
  })
}

fn row_count(stored: Private<Query>) -> Int {
  stored.read(private_rows.read_as(stored.owner))?.rows.size else panic("that's its owner's reader")
}

fn stays_within_reports(before: State, after: State) -> Bool {
  after.queries.all_changes(before.queries, (key, old_row, _) => {
    if old_row is not none { return true }
    after.queries.all().under(key.0).values().count(stored => subject_of(stored) is :missing(_))
      <= max_reports_from_bidder
  })
}

fn keeps_queries(before: State, after: State) -> Bool {
  after.queries.all_changes(before.queries, (_, old_row, new_row) => {
    was = old_row else return true
    now = new_row else return false
    now.owner == was.owner and Query { ..contents(now), status: :waiting } == contents(was)
  })
}

fn closes_fairly(before: State, after: State, tx: Tx) -> Bool {
  after.queries.all_changes(before.queries, (_, _, new_row) => {
    stored = new_row else return true
    match contents(stored).status {
      :waiting => true
      :withdrawn => tx.user_id == stored.owner
      :answered(_) => tx.role >= Role.estimator.rank()
    }
  })
}

// This goes by her rows as they were before, since no row shows as Adopted once it's published.
fn accepts_with_grounds(before: State, after: State) -> Bool {
  after.queries.all_changes(before.queries, (key, old_row, new_row) => {
    // The sample job's first query is answered in the change that adds it.
    (some(_), some(stored)) = (old_row, new_row) else return true
    sent = contents(stored)
    :answered(answer) = sent.status else return true
    if answer.decision.verdict is :declined { return true }
    reference = before.reference_of(key, sent) else return false
    accepting.has_grounds(
      sent,
      before.takeoffs.get(reference).map(it => contents(it).opened()) else Takeoff {},
    )
  })
}

// An acceptance names the report's item, so it would tell of one that's still a draft.
fn accepts_only_billed(before: State, after: State) -> Bool {
  after.queries.all_changes(before.queries, (key, _, new_row) => {
    sent = contents(new_row else return true)
    :answered(answer) = sent.status else return true
    answer.decision.verdict is :declined
      or (after.reference_of(key, sent) is some(reference) and after.items.has(reference))
  })
}

fn keeps_addenda(before: State, after: State) -> Bool {
  next = before.addenda.size() + 1
  only_adds_next = after.addenda.all_changes(before.addenda, (number, old_row, _) => {
    old_row is none and number == next
  })

  only_fills_next = after.corrections.all_changes(before.corrections, (key, old_row, new_row) => {
    (none, some(added)) = (old_row, new_row) else return false
    key.0 == added.reference and key.1 == next and after.addenda.has(next)
  })

  only_adds_next and only_fills_next
}

fn shows_true_figures(before: State, after: State) -> Bool {
  after.corrections.all_changes(before.corrections, (_, _, new_row) => {
    shown = new_row else return true
    item = after.items.get(shown.reference) else return false

    // A new item comes in the same change as its addendum, and so do the sample job's.
    replaced = before.items.get(shown.reference)?.quantity else item.original
    shown.before == replaced and shown.after == item.quantity and shown.before != shown.after
  })
}

// If any reply or correction went out by itself, it would tell that others were on their way.
fn publishes_together(before: State, after: State) -> Bool {
  sends_no_reply = after.queries.all_changes(before.queries, (_, _, new_row) => {
    contents(new_row else return true).status is not :answered(_)
  })

  if sends_no_reply and is_unchanged(before.addenda, after.addenda) { return true }
  after.decisions.all().keys().all(key => waits_for_draft(after, key))
    and after.drafts.all().keys().all(reference => is_kept_back(after, reference))
    and has_no_corrections_left(after)
}

fn waits_for_draft(db: State, key: QueryKey) -> Bool {
  (some(decision), some(filing)) = (db.decisions.get(key), db.filings.get(key)) else return false
  contents(decision).verdict is :accepted and is_kept_back(db, filing.reference)
}

fn has_no_corrections_left(db: State) -> Bool {
  claim result == every reference: Text { is_up_to_date(db, reference) }

  items = db.items.all().to_list()
  prove every (reference, item) in items { db.items.row(reference) == item }
  prove every reference: Text {
    if db.items.row(reference) is some(item) { items.has((reference, item)) }
  }

  items.all(((reference, item)) => {
    stored = db.takeoffs.get(reference) else return item.quantity == 0
    item.quantity == contents(stored).opened().working_total()
  })
}

spec fn is_up_to_date(db: State, reference: Str) -> Bool {
  item = db.items.row(reference) else return true
  stored = db.takeoffs.row(reference) else return item.quantity == 0
  item.quantity == working_in(contents(stored).lines)
}

fn quantities_add_up(before: State, after: State) -> Bool {
  after.corrections.totals_match(
    before.corrections,
    key: correction => correction.reference,
    amount: correction => correction.after.units - correction.before.units,
    totals: after.items,
    totals_before: before.items,
    total: item => item.quantity.units - item.original.units,
  )
}

// A start tests every row, since an empty State passes. So a change only has to keep what was true.
fn follows_measurements(before: State, after: State) -> Bool {
  after.items.all_changes(before.items, (reference, _, _) => {
    is_measured(after, reference) or not is_measured(before, reference)
  })
    and after.takeoffs.all_changes(before.takeoffs, (reference, _, _) => {
      is_measured(after, reference) or not is_measured(before, reference)
    })
    and after.drafts.all_changes(before.drafts, (reference, _, _) => {
      is_measured(after, reference) or not is_measured(before, reference)
    })
}

fn is_measured(db: State, reference: Str) -> Bool {
  claim result == is_backed(db, reference)

  quantity = db.items.get(reference)?.quantity
  stored = db.takeoffs.get(reference) else return (quantity else 0) == 0
  saved = contents(stored)
  if quantity is some(billed) {
    billed == saved.published_total() and not saved.has_typed_baselines
  } else {
    db.drafts.has(reference) and saved.published_total() == 0
  }
}

// What `is_measured` finds, for claims to use. A draft may have rows, but none that are published.
pub spec fn is_backed(db: State, reference: Str) -> Bool {
  quantity = db.items.row(reference)?.quantity
  stored = db.takeoffs.row(reference) else return (quantity else 0) == 0
  published = published_in(contents(stored))
  billed = quantity else return db.drafts.row(reference) is not none and published == 0
  billed == published and not contents(stored).has_typed_baselines
}

pub spec fn stays_backed(before: State, after: State) -> Bool {
  after.items.has_same_origin(before.items)
    and after.takeoffs.has_same_origin(before.takeoffs)
    and after.drafts.has_same_origin(before.drafts)
    and every reference: Text {
      is_backed(after, reference) or not is_backed(before, reference)
    }
}
