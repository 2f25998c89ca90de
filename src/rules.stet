// What each rule in `State.rules` means.
part of state

fn is_unchanged<K: store.SavedKey, V: Copy + Owned + Equal, By: store.Indexes<K, V>>(
  before: store.Table<K, V, store.InMemory, By>,
  after: store.Table<K, V, store.InMemory, By>,
) -> Bool {
  after.all_changes(before, (_, _, _) => false)
}

fn leaves_tender_alone(before: State, after: State) -> Bool {
  // A new table won't compile until it's listed here.
  State { names: _, tender, items, takeoffs } = after

  tender == before.tender
    and is_unchanged(before.items, items)
    and is_unchanged(before.takeoffs, takeoffs)
}

fn keeps_originals(before: State, after: State) -> Bool {
  if not before.is_issued() { return true }
  if not after.is_issued() { return false }

  after.items.all_changes(before.items, (_, old_item, new_item) => {
    (some(was), some(now)) = (old_item, new_item) else return false
    was.details == now.details and was.original == now.original
  })
}
