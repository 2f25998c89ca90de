// The estimator publishes her corrections as an addendum, and sends her replies with it. That's one
// transaction, so nobody hears of any part before anyone else.
import calls { Seen }
import server/backend { Staff, Tx }
import server/private_rows { Private }
import ../share/inputs { Billed }
import ../share/measure { Quantity }
import ./access
import ./account
import ./addendum_mail
import ./bill { BillItem }
import ./measuring { her_total }
import ./state { Addendum, Answer, Correction, Decision, Item, Query, QueryKey, State, office }
import ./takeoff { Line, published_in }

// `changes` are the rows behind the correction, which stay private.
pub data PendingCorrection { item: BillItem, corrected: Billed, changes: List<Line> }

pub data PendingReply {
  bidder_id: Text,
  number: Int,
  bidder: Text,
  reference: Text,
  decision: Decision,
}

// All that would go out if she published now. `number` is the next addendum's.
pub data Pending { number: Int, corrections: List<PendingCorrection>, replies: List<PendingReply> }

export query pending(staff: Staff, db: State) -> Pending {
  claim if succeeds { are_due(db, staff, result.corrections) }

  items = bill.in_order(access.items_to_manage(db, staff))
  Pending {
    number: db.addenda.size() + 1,
    corrections: items.filter_map(item => pending_correction(db, staff, item)),
    replies: db.decisions.all().keys().filter_map(key => pending_reply(db, staff, key)),
  }
}

fn pending_correction(db: State, staff: Staff, item: BillItem) -> PendingCorrection? {
  claim (result is none) == (item.quantity == her_total(db, staff, item.reference))
  claim if result is some(it) {
    it.item == item and it.corrected == her_total(db, staff, item.reference)
  }

  measured = access.measurements(db, staff, item.reference)
  corrected = Billed.of(measured.working_total()) else panic("a negative total is never saved")
  if corrected == item.quantity { return none }

  changes = measured.lines.filter(line => line.published != line.working)
  PendingCorrection { item, corrected, changes }
}

// Returns none if the bidder has withdrawn the query since it was decided.
fn pending_reply(db: State, staff: Staff, key: QueryKey) -> PendingReply? {
  sent = access.query_to_review(db, staff, key)
  if sent.status is not :waiting { return none }

  PendingReply {
    bidder_id: key.0,
    number: key.1,
    bidder: account.name_of(db, key.0),
    reference: sent.reference,
    decision: try access.unsent_decision(db, staff, key),
  }
}

// allow(mass-assignment): What comes from the browser is only compared, and is never saved.
export mutation publish(staff: Staff, edit db: State, edit tx: Tx, seen: Seen<Pending>) {
  claim if succeeds { has_published(old db, db, staff, tx.now) }

  current = pending(staff, db)
  seen.check_unchanged(current)
  if current.corrections.is_empty() and current.replies.is_empty() {
    fail calls.invalid("There's nothing to publish.")
  }

  release(edit db, staff, current, tx.now)
  if not current.corrections.is_empty() {
    title = access.tender_to_manage(db, staff).details.title
    addendum_mail.announce(edit tx, title, current.number)
  }
}

// This and `add_addendum` have no claims, since the proof that quantities add up has to follow
// their edits one by one, and a claim would hide those.
pub fn release(edit db: State, staff: Staff, going_out: Pending, now: Moment) {
  if not going_out.corrections.is_empty() { add_addendum(edit db, going_out.corrections, now) }
  settle_takeoffs(edit db, staff)
  send_replies(edit db, staff, going_out.replies, now)
  db.decisions.clear()
}

fn add_addendum(edit db: State, corrections: [PendingCorrection], now: Moment) {
  spec before = db
  number = db.addenda.size() + 1
  db.addenda.insert(number, Addendum { published_at: now })
  for index, PendingCorrection { item: BillItem { reference, .. }, corrected, .. } in corrections {
    invariant every it in corrections[..index] {
      is_corrected(before, db, it.item.reference, it.corrected)
    }

    invariant every other: Text {
      is_left_alone(before, db, other)
        or any it in corrections[..index] { it.item.reference == other }
    }

    item = db.items.get(reference) else panic("an issued bill keeps its items")
    db.corrections.insert((reference, number), Correction {
      reference,
      before: item.quantity,
      after: corrected,
    })

    db.items.put(reference, Item { ..item, quantity: corrected })
  }
}

fn settle_takeoffs(edit db: State, staff: Staff) {
  claim identical(db, State { ..old db, takeoffs: db.takeoffs })
  claim db.takeoffs.has_same_origin(old db.takeoffs)
  claim every reference: Text { is_settled(old db, db, staff, reference) }

  references = db.takeoffs.all().keys()
  for index, reference in references {
    invariant db.takeoffs.has_same_origin(old db.takeoffs)
    invariant every other: Text {
      her_total(db, staff, other) == her_total(old db, staff, other)
        and (db.takeoffs.row(other) is none) == ((old db).takeoffs.row(other) is none)
    }

    invariant every done in references[..index] { is_settled(old db, db, staff, done) }

    measured = access.measurements(db, staff, reference)
    settled = measured.settled()
    if settled != measured { db.takeoffs.put(reference, Private(office, settled)) }
  }
}

fn send_replies(edit db: State, staff: Staff, replies: [PendingReply], now: Moment) {
  claim identical(db, State { ..old db, queries: db.queries })
  claim only_answers(staff, old db, db)

  for reply in replies {
    invariant only_answers(staff, old db, db)

    send_reply(edit db, staff, reply, now)
  }
}

fn send_reply(edit db: State, staff: Staff, reply: PendingReply, now: Moment) {
  key = (reply.bidder_id, reply.number)
  sent = access.query_to_review(db, staff, key)
  if sent.status is not :waiting { panic("only a waiting query has a pending reply") }

  is_accepted = reply.decision.verdict is :accepted
  addendum = if is_accepted { latest_addendum(db, sent.reference) } else { none }
  answer = Answer { decision: reply.decision, addendum, sent_at: now }
  db.queries.put(key, Private(key.0, Query { ..sent, status: :answered(answer) }))
}

fn latest_addendum(db: State, reference: Str) -> Int? {
  db.corrections.all().under(reference).keys().map(key => key.1).max()
}

// ## What the claims above mean

spec fn is_due(db: State, staff: Staff, reference: Str) -> Bool {
  db.items.row(reference) is some(item) and item.quantity != her_total(db, staff, reference)
}

// Whether these take just the items that differ from her totals to those totals.
pub spec fn are_due(db: State, staff: Staff, corrections: [PendingCorrection]) -> Bool {
  (every it in corrections {
    is_due(db, staff, it.item.reference) and it.corrected == her_total(db, staff, it.item.reference)
  })
    and every reference: Text {
      if is_due(db, staff, reference) {
        any it in corrections { it.item.reference == reference }
      }
    }
}

// Whether `after` has the addendum that her totals call for, and no other change to what's public.
// Nothing here looks at a query, a decision or a name.
pub spec fn has_published(before: State, after: State, staff: Staff, now: Moment) -> Bool {
  next = before.addenda.size() + 1
  is_needed = any reference: Text { is_due(before, staff, reference) }
  identical(after.tender, before.tender)
    and (every number: Int {
      if number == next and is_needed {
        after.addenda.row(number) == Addendum { published_at: now }
      } else {
        after.addenda.row(number) == before.addenda.row(number)
      }
    })
    and (every reference: Text {
      if is_due(before, staff, reference) {
        is_corrected(before, after, reference, her_total(before, staff, reference))
      } else {
        is_left_alone(before, after, reference)
      }
    })
    and every key: (Text, Int) {
      key.1 == next or after.corrections.row(key) == before.corrections.row(key)
    }
}

spec fn is_corrected(before: State, after: State, reference: Text, total: Quantity) -> Bool {
  key = (reference, before.addenda.size() + 1)
  before.items.row(reference) is some(was)
    and after.items.row(reference) is some(item)
    and item == Item { ..was, quantity: item.quantity }
    and item.quantity == total
    and before.corrections.row(key) is none
    and after.corrections.row(key)
      == Correction { reference, before: was.quantity, after: item.quantity }
}

spec fn is_left_alone(before: State, after: State, reference: Text) -> Bool {
  key = (reference, before.addenda.size() + 1)
  identical(after.items.row(reference), before.items.row(reference))
    and identical(after.corrections.row(key), before.corrections.row(key))
}

spec fn is_settled(before: State, after: State, staff: Staff, reference: Str) -> Bool {
  total = her_total(before, staff, reference)
  (after.takeoffs.row(reference) is none) == (before.takeoffs.row(reference) is none)
    and her_total(after, staff, reference) == total
    and published_in(access.measurements(after, staff, reference).lines) == total
}

spec fn only_answers(staff: Staff, before: State, after: State) -> Bool {
  after.queries.has_same_origin(before.queries) and every key: QueryKey {
    identical(after.queries.row(key), before.queries.row(key))
      or gains_answer(staff, before.queries.row(key), after.queries.row(key))
  }
}

spec fn gains_answer(staff: Staff, old_row: Private<Query>?, new_row: Private<Query>?) -> Bool {
  (some(was), some(now)) = (old_row, new_row) else return false
  answered = access.open_as_estimator(staff, now)
  now.owner == was.owner
    and answered.status is :answered(_)
    and Query { ..answered, status: :waiting } == access.open_as_estimator(staff, was)
}
