// A bidder's own queries. Nothing here reads the estimator's measurements or her decisions, so no
// answer or refusal can give away a correction early.
import calls
import server/backend { Tx, User }
import server/private_rows { Private }
import ../share/inputs { MissingItem, Report, Working }
import ../share/measure { Quantity, Row, Unit }
import ./access
import ./bill { BillItem }
import ./state { Query, Rows, State, Status, max_reports_from_bidder, max_rows_from_bidder }

// A report has no `item`, wherever she has filed it, and its `description` is the bidder's own.
pub data OwnQuery {
  key number: Int,
  item: BillItem?,
  description: Text,
  unit: Unit,
  challenged: Quantity,
  rows: List<Row>,
  note: Text,
  sent_at: Moment,
  status: Status,
}

// The newest comes first.
export query mine(user: User, db: State) -> List<OwnQuery> {
  access.own_queries(db, user)
    .reversed()
    .map(((number, saved)) => describe(db, user, number, saved))
}

fn describe(db: State, user: User, number: Int, saved: Query) -> OwnQuery {
  Query { subject, challenged, rows, note, sent_at, status } = saved
  match subject {
    :item(reference) => {
      item = bill.describe(reference, access.item(db, user, reference))
      BillItem { description, unit, .. } = item
      OwnQuery { number, item, description, unit, challenged, rows, note, sent_at, status }
    }
    :missing(MissingItem { description, unit }) => OwnQuery {
      number,
      item: none,
      description,
      unit,
      challenged,
      rows,
      note,
      sent_at,
      status,
    }
  }
}

// Each bidder's queries have their own numbers, which say nothing about anyone else's.
export mutation raise(user: User, edit db: State, edit tx: Tx, reference: Text, working: Working) {
  // What's saved is the working that was sent, against the quantity that the bill has now.
  claim if succeeds {
    db.queries.row((tx.user_id, access.own_queries(old db, user).size + 1)) is some(stored)
      and stored == Private(tx.user_id, Query {
        subject: :item(reference),
        challenged: access.item(old db, user, reference).quantity,
        rows: working.entries.map(entry => entry.row),
        note: working.note,
        sent_at: tx.now,
      })
  }

  // Withdrawn and answered queries count towards the limit too.
  claim if succeeds {
    access.own_queries(old db, user).sum(((_, sent)) => sent.rows.size) + working.entries.size
      <= 10_000
  }

  item = access.item_to_query(db, user, reference, tx.now)
  earlier = access.own_queries(db, user)
  check_room(earlier.map(((_, sent)) => sent).filter(sent => sent.subject == :item(reference)))
  rows = checked_rows(working, item.details.unit)
  if measure.total(rows) == item.quantity {
    fail calls.invalid("Your rows come to the quantity in the bill, so there's nothing to correct.")
  }

  raised = Query {
    subject: :item(reference),
    challenged: item.quantity,
    rows,
    note: working.note,
    sent_at: tx.now,
  }

  add(edit db, tx.user_id, earlier, raised)
}

export mutation report(user: User, edit db: State, edit tx: Tx, typed: Report) {
  // What's saved is what was sent, as a challenge to a quantity of zero.
  spec before = access.own_queries(old db, user)
  claim if succeeds {
    db.queries.row((tx.user_id, before.size + 1)) is some(stored)
      and stored == Private(tx.user_id, Query {
        subject: :missing(typed.missing),
        challenged: 0,
        rows: typed.working.entries.map(entry => entry.row),
        note: typed.working.note,
        sent_at: tx.now,
      })
  }

  claim if succeeds {
    typed.working.entries.sum(entry => entry.row.quantity()) > 0
      and before.count(((_, sent)) => sent.subject is :missing(_)) < 50
      and before.sum(((_, sent)) => sent.rows.size) + typed.working.entries.size <= 10_000
  }

  Report { missing, working } = typed
  access.check_may_report(db, user, tx.now)
  earlier = access.own_queries(db, user)
  if earlier.count(((_, sent)) => sent.subject is :missing(_)) >= max_reports_from_bidder {
    fail calls.invalid(
      "You can send at most {max_reports_from_bidder} reports, including withdrawn and answered ones."
    )
  }

  rows = checked_rows(working, missing.unit)
  if measure.total(rows) <= 0 {
    fail calls.invalid("Your rows have to come to more than zero.")
  }

  reported = Query {
    subject: :missing(missing),
    challenged: 0,
    rows,
    note: working.note,
    sent_at: tx.now,
  }

  add(edit db, tx.user_id, earlier, reported)
}

fn add(edit db: State, bidder_id: Str, earlier: [(Int, Query)], raised: Query) {
  check_rows_left(earlier.sum(((_, sent)) => sent.rows.size), raised.rows.size)
  db.queries.insert((bidder_id, earlier.size + 1), Private(bidder_id, raised))
}

// Anyone can join, so without this one bidder could bury the estimator in withdrawn queries.
const max_queries_on_item = 20

fn check_room(on_item: [Query]) {
  if on_item.any(sent => sent.status is :waiting) {
    fail calls.invalid("You already have a query waiting on this item. Withdraw that one first.")
  }

  if on_item.size >= max_queries_on_item {
    fail calls.invalid("You can't query one item more than {max_queries_on_item} times.")
  }
}

fn check_rows_left(used: Int, wanted: Int) {
  if wanted <= max_rows_from_bidder - used { return }
  fail calls.invalid(
    "All your queries together can have at most {max_rows_from_bidder.with_commas()} rows, "
      + "including withdrawn and answered ones. You've used {used.with_commas()}, "
      + "and this one has {wanted}."
  )
}

fn checked_rows(working: Working, unit: Unit) -> Rows {
  rows = Rows.of(working.entries.map(entry => entry.row))
    else fail calls.invalid("Show your working, with at least one row.")
  if measure.problem(rows, unit) is some(reason) { fail calls.invalid(reason) }
  rows
}

export mutation withdraw(user: User, edit db: State, edit tx: Tx, number: Int) {
  saved = access.own_query(db, user, number)
  if saved.status is not :waiting { fail calls.invalid("That query is no longer waiting.") }
  db.queries.put((tx.user_id, number), Private(tx.user_id, Query { ..saved, status: :withdrawn }))
}
