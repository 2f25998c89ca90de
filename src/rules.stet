// The rules that every change has to follow, whichever mutation makes it. A change that breaks one
// saves nothing. Each `proved require` also has `stet prove` show that no mutation ever would.
part of state

fn check_roles(before: State, after: State, edit tx: Tx) {
  // A new table won't compile until it's listed here.
  State { names, tender, items } = after
  is_estimator = tx.role >= Role.estimator.rank()

  only_own_name = names.all_changes(before.names, (id, _, _) => id == tx.user_id)
  tx.guard_rule("only an estimator can set someone else's name", only_own_name or is_estimator)

  is_untouched = tender == before.tender and items.all_changes(before.items, (_, _, _) => false)
  kept_roles = tx.keeps_rule("only an estimator runs the tender", is_estimator or is_untouched)
  proved require kept_roles
}

fn check_issued_bill(before: State, after: State, edit tx: Tx) {
  if not before.is_issued() { return }

  is_fixed = after.is_issued()
    and after.items.all_changes(before.items, (_, old_item, new_item) => {
      old_item is some(was)
        and new_item is some(now)
        and was.details == now.details
        and was.original == now.original
    })

  kept_originals = tx.keeps_rule("an issued bill keeps its items and their originals", is_fixed)
  proved require kept_originals
}
