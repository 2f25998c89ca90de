// A bidder's own queries. Nothing here reads the estimator's measurements or her decisions, so no
// answer or refusal can give away a correction early.
import calls
import server/backend { Tx, User }
import server/private_rows { Private }
import ../share/inputs { Working }
import ../share/measure { Quantity, Row }
import ./access
import ./bill { BillItem }
import ./state { Item, Query, Rows, State, Status, max_rows_from_bidder }

pub data OwnQuery {
  key number: Int,
  item: BillItem,
  challenged: Quantity,
  rows: List<Row>,
  note: Text,
  sent_at: Moment,
  status: Status,
}

// The newest comes first.
export query mine(user: User, db: State) -> List<OwnQuery> {
  access.own_queries(db, user).reversed().map(((number, saved)) => OwnQuery {
    number,
    item: bill.describe(saved.reference, access.item(db, user, saved.reference)),
    challenged: saved.challenged,
    rows: saved.rows,
    note: saved.note,
    sent_at: saved.sent_at,
    status: saved.status,
  })
}

// Each bidder's queries have their own numbers, which say nothing about anyone else's.
export mutation raise(user: User, edit db: State, edit tx: Tx, reference: Text, working: Working) {
  // What's saved is the working that was sent, against the quantity that the bill has now.
  claim if succeeds {
    db.queries.row((tx.user_id, access.own_queries(old db, user).size + 1)) is some(stored)
      and stored == Private(tx.user_id, Query {
        reference,
        challenged: access.item(old db, user, reference).quantity,
        rows: working.entries.map(entry => entry.row),
        note: working.note,
        sent_at: tx.now,
      })
  }

  // Withdrawn and answered queries count towards the limit too.
  claim if succeeds {
    access.own_queries(old db, user).sum(((_, sent)) => sent.rows.size) + working.entries.size
      <= 10_000
  }

  item = access.item_to_query(db, user, reference, tx.now)
  earlier = access.own_queries(db, user)
  check_room(earlier.map(((_, sent)) => sent).filter(sent => sent.reference == reference))
  raised = Query {
    reference,
    challenged: item.quantity,
    rows: checked_rows(working, item),
    note: working.note,
    sent_at: tx.now,
  }

  check_rows_left(earlier.sum(((_, sent)) => sent.rows.size), raised.rows.size)
  db.queries.insert((tx.user_id, earlier.size + 1), Private(tx.user_id, raised))
}

// Anyone can join, so without this one bidder could bury the estimator in withdrawn queries.
const max_queries_on_item = 20

fn check_room(on_item: [Query]) {
  if on_item.any(sent => sent.status is :waiting) {
    fail calls.invalid("You already have a query waiting on this item. Withdraw that one first.")
  }

  if on_item.size >= max_queries_on_item {
    fail calls.invalid("You can't query one item more than {max_queries_on_item} times.")
  }
}

fn check_rows_left(used: Int, wanted: Int) {
  if wanted <= max_rows_from_bidder - used { return }
  fail calls.invalid(
    "All your queries together can have at most {max_rows_from_bidder.with_commas()} rows, "
      + "including withdrawn and answered ones. You've used {used.with_commas()}, "
      + "and this one has {wanted}."
  )
}

fn checked_rows(working: Working, item: Item) -> Rows {
  rows = Rows.of(working.entries.map(entry => entry.row))
    else fail calls.invalid("Show your working, with at least one row.")
  if measure.problem(rows, item.details.unit) is some(reason) { fail calls.invalid(reason) }
  if measure.total(rows) == item.quantity {
    fail calls.invalid("Your rows come to the quantity in the bill, so there's nothing to correct.")
  }

  rows
}

export mutation withdraw(user: User, edit db: State, edit tx: Tx, number: Int) {
  saved = access.own_query(db, user, number)
  if saved.status is not :waiting { fail calls.invalid("That query is no longer waiting.") }
  db.queries.put((tx.user_id, number), Private(tx.user_id, Query { ..saved, status: :withdrawn }))
}
