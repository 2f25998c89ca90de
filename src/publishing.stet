// The estimator publishes her corrections as an addendum, and sends her replies with it. That's one
// transaction, so nobody hears of any part before anyone else.
import calls { Seen }
import server/backend { Staff, Tx }
import server/private_rows { Private }
import ../share/inputs { Billed }
import ./access
import ./account
import ./addendum_mail
import ./bill { BillItem }
import ./state { Addendum, Answer, Correction, Decision, Item, Query, QueryKey, State, office }
import ./takeoff { Line }

// `changes` are the rows behind the correction, which stay private.
pub data PendingCorrection { item: BillItem, corrected: Billed, changes: List<Line> }

pub data PendingReply {
  bidder_id: Text,
  number: Int,
  bidder: Text,
  reference: Text,
  decision: Decision,
}

// All that would go out if she published now. `number` is the next addendum's.
pub data Pending { number: Int, corrections: List<PendingCorrection>, replies: List<PendingReply> }

export query pending(staff: Staff, db: State) -> Pending {
  items = bill.in_order(access.items_to_manage(db, staff))
  Pending {
    number: db.addenda.size() + 1,
    corrections: items.filter_map(item => pending_correction(db, staff, item)),
    replies: db.decisions.all().keys().filter_map(key => pending_reply(db, staff, key)),
  }
}

fn pending_correction(db: State, staff: Staff, item: BillItem) -> PendingCorrection? {
  measured = access.measurements(db, staff, item.reference)
  corrected = Billed.of(measured.working_total()) else panic("a negative total is never saved")
  if corrected == item.quantity { return none }

  changes = measured.lines.filter(line => line.published != line.working)
  PendingCorrection { item, corrected, changes }
}

// Returns none if the bidder has withdrawn the query since it was decided.
fn pending_reply(db: State, staff: Staff, key: QueryKey) -> PendingReply? {
  sent = access.query_to_review(db, staff, key)
  if sent.status is not :waiting { return none }

  PendingReply {
    bidder_id: key.0,
    number: key.1,
    bidder: account.name_of(db, key.0),
    reference: sent.reference,
    decision: try access.unsent_decision(db, staff, key),
  }
}

// allow(mass-assignment): What comes from the browser is only compared, and is never saved.
export mutation publish(staff: Staff, edit db: State, edit tx: Tx, seen: Seen<Pending>) {
  current = pending(staff, db)
  seen.check_unchanged(current)
  if current.corrections.is_empty() and current.replies.is_empty() {
    fail calls.invalid("There's nothing to publish.")
  }

  release(edit db, staff, current, tx.now)
  if not current.corrections.is_empty() {
    title = access.tender_to_manage(db, staff).details.title
    addendum_mail.announce(edit tx, title, current.number)
  }
}

pub fn release(edit db: State, staff: Staff, going_out: Pending, now: Moment) {
  if not going_out.corrections.is_empty() { add_addendum(edit db, going_out.corrections, now) }
  settle_takeoffs(edit db, staff)
  send_replies(edit db, staff, going_out.replies, now)
  db.decisions.clear()
}

fn add_addendum(edit db: State, corrections: [PendingCorrection], now: Moment) {
  number = db.addenda.size() + 1
  db.addenda.insert(number, Addendum { published_at: now })
  for PendingCorrection { item: BillItem { reference, .. }, corrected, .. } in corrections {
    item = db.items.get(reference) else panic("an issued bill keeps its items")
    db.corrections.insert((reference, number), Correction {
      reference,
      before: item.quantity,
      after: corrected,
    })

    db.items.put(reference, Item { ..item, quantity: corrected })
  }
}

fn settle_takeoffs(edit db: State, staff: Staff) {
  for reference in db.takeoffs.all().keys() {
    measured = access.measurements(db, staff, reference)
    settled = measured.settled()
    if settled != measured { db.takeoffs.put(reference, Private(office, settled)) }
  }
}

fn send_replies(edit db: State, staff: Staff, replies: [PendingReply], now: Moment) {
  spec unanswered = db.queries
  for reply in replies {
    // The proofs of the rules about queries need to know that this only gives answers.
    invariant every key: QueryKey {
      identical(db.queries.row(key), unanswered.row(key))
        or gains_answer(staff, unanswered.row(key), db.queries.row(key))
    }

    send_reply(edit db, staff, reply, now)
  }
}

spec fn gains_answer(staff: Staff, old_row: Private<Query>?, new_row: Private<Query>?) -> Bool {
  (some(was), some(now)) = (old_row, new_row) else return false
  answered = access.open_as_estimator(staff, now)
  now.owner == was.owner
    and answered.status is :answered(_)
    and Query { ..answered, status: :waiting } == access.open_as_estimator(staff, was)
}

fn send_reply(edit db: State, staff: Staff, reply: PendingReply, now: Moment) {
  key = (reply.bidder_id, reply.number)
  sent = access.query_to_review(db, staff, key)
  if sent.status is not :waiting { panic("only a waiting query has a pending reply") }

  is_accepted = reply.decision.verdict is :accepted
  addendum = if is_accepted { latest_addendum(db, sent.reference) } else { none }
  answer = Answer { decision: reply.decision, addendum, sent_at: now }
  db.queries.put(key, Private(key.0, Query { ..sent, status: :answered(answer) }))
}

fn latest_addendum(db: State, reference: Str) -> Int? {
  db.corrections.all().under(reference).keys().map(key => key.1).max()
}
