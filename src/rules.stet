// What each rule in `State.rules` means.
part of state

fn is_unchanged<K: store.SavedKey, V: Copy + Owned + Equal, By: store.Indexes<K, V>>(
  before: store.Table<K, V, store.InMemory, By>,
  after: store.Table<K, V, store.InMemory, By>,
) -> Bool {
  after.all_changes(before, (_, _, _) => false)
}

fn leaves_tender_alone(before: State, after: State) -> Bool {
  // A new table won't compile until it's listed here.
  State { names: _, tender, items, takeoffs, queries: _, decisions } = after

  tender == before.tender
    and is_unchanged(before.items, items)
    and is_unchanged(before.takeoffs, takeoffs)
    and is_unchanged(before.decisions, decisions)
}

fn keeps_originals(before: State, after: State) -> Bool {
  if not before.is_issued() { return true }
  if not after.is_issued() { return false }

  after.items.all_changes(before.items, (_, old_item, new_item) => {
    (some(was), some(now)) = (old_item, new_item) else return false
    was.details == now.details and was.original == now.original
  })
}

fn raises_fairly(before: State, after: State, tx: Tx) -> Bool {
  after.queries.all_changes(before.queries, (key, old_row, new_row) => {
    (none, some(raised)) = (old_row, new_row) else return true
    raised.owner == key.0 and raised.owner == tx.user_id and before.takes_queries(tx.now)
  })
}

fn keeps_queries(before: State, after: State, tx: Tx) -> Bool {
  after.queries.all_changes(before.queries, (key, old_row, new_row) => {
    if old_row is none { return true }
    reader = private_rows.read_as(key.0)
    was = old_row?.read(reader) else return false
    now = new_row?.read(reader) else return false
    may_close = match now.status {
      :waiting => false
      :withdrawn => key.0 == tx.user_id
    }

    was.status is :waiting and may_close and Query { ..now, status: :waiting } == was
  })
}
