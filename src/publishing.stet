// The estimator publishes her corrections as an addendum, and sends her replies with it. That's one
// transaction, so nobody hears of any part before anyone else.
part publishing_specs

import calls { Seen }
import server/backend { Staff, Tx }
import server/private_rows { Private }
import ../share/inputs { Billed }
import ../share/measure { Quantity, Row }
import ./accepting
import ./access
import ./account
import ./addendum_mail
import ./bill { BillItem }
import ./measuring { her_total }
import ./saved_takeoff { SavedTakeoff }
import ./state { Addendum, Answer, Correction, Decision, Item, Query, QueryKey, State, office }
import ./takeoff { Line, baseline_in, working_in }

// `changes` are the rows behind the correction, which stay private. A draft `is_new`, and goes out
// as a correction from zero. It starts with the rows that she `typed`, and its changes are adopted.
pub data PendingCorrection {
  item: BillItem,
  corrected: Billed,
  typed: List<Row>,
  changes: List<Line>,
  is_new: Bool,
}

// A report that she declined without filing it has no `reference`.
pub data PendingReply {
  bidder_id: Text,
  number: Int,
  bidder: Text,
  reference: Text?,
  decision: Decision,
}

// All that would go out if she published now, so no draft that's kept back. `number` is the next
// addendum's.
pub data Pending { number: Int, corrections: List<PendingCorrection>, replies: List<PendingReply> }

export query pending(staff: Staff, db: State) -> Pending {
  claim if succeeds { are_due(db, staff, result.corrections) }
  claim if succeeds { are_decided(db, staff, result.replies) }

  items = items_and_drafts(db, staff)
  Pending {
    number: db.addenda.size() + 1,
    corrections: items.filter_map(item => pending_correction(db, staff, item)),
    replies: pending_replies(db, staff),
  }
}

fn items_and_drafts(db: State, staff: Staff) -> List<BillItem> {
  claim every it in result {
    db.drafts.row(it.reference) is not none or db.items.row(it.reference)?.quantity == it.quantity
  }

  claim every reference: Text {
    if db.items.row(reference) is not none or db.drafts.row(reference) is not none {
      any it in result { it.reference == reference }
    }
  }

  managed = access.items_to_manage(db, staff)
  prove every (reference, item) in managed {
    db.drafts.row(reference) is not none or db.items.row(reference) == item
  }

  prove every reference: Text {
    if db.items.row(reference) is some(item) { managed.has((reference, item)) }
  }

  prove every reference: Text {
    if db.drafts.row(reference) is not none {
      any it in managed { it.0 == reference }
    }
  }

  items = bill.in_order(managed)
  prove every (reference, item) in managed { items.has(bill.describe(reference, item)) }
  items
}

fn pending_correction(db: State, staff: Staff, item: BillItem) -> PendingCorrection? {
  claim (result is none)
    == (is_kept_back(db, staff, item.reference)
      or (item.quantity == her_total(db, staff, item.reference)
        and db.drafts.row(item.reference) is none))
  claim if result is some(it) {
    it.item == item and it.corrected == her_total(db, staff, item.reference)
  }

  if access.is_kept_back(db, staff, item.reference) { return none }

  measured = access.measurements(db, staff, item.reference)
  prove working_in(measured.lines) == her_total(db, staff, item.reference)
  corrected = Billed.of(measured.working_total()) else panic("a negative total is never saved")
  is_new = db.drafts.has(item.reference)
  if corrected == item.quantity and not is_new { return none }

  changes = measured.lines.filter(line => line.baseline != line.working)
  typed: List<Row> = if is_new { measured.lines.filter_map(line => line.baseline) } else { [] }
  PendingCorrection { item, corrected, typed, changes, is_new }
}

fn pending_replies(db: State, staff: Staff) -> List<PendingReply> {
  claim if succeeds { are_decided(db, staff, result) }

  keys = db.decisions.all().keys()
  prove every key: QueryKey { reply_due(db, staff, key) is none or keys.has(key) }
  var replies = List<PendingReply>()
  for index, key in keys {
    invariant every it in replies {
      reply_due(db, staff, (it.bidder_id, it.number)) == it.decision
    }

    invariant every done in keys[..index] {
      reply_due(db, staff, done) is none or any it in replies { (it.bidder_id, it.number) == done }
    }

    if pending_reply(db, staff, key) is some(reply) { replies.push(reply) }
  }

  replies
}

// Accepting a report names its item, so that would give away a draft that's kept back.
fn waits_for_draft(db: State, staff: Staff, key: QueryKey) -> Bool {
  access.unsent_decision(db, staff, key)?.verdict == :accepted
    and db.filings.get(key) is some(filing)
    and access.is_kept_back(db, staff, filing.reference)
}

// Returns none if the bidder has withdrawn the query since it was decided, or if it has to wait.
fn pending_reply(db: State, staff: Staff, key: QueryKey) -> PendingReply? {
  claim if succeeds { result?.decision == reply_due(db, staff, key) }
  claim if succeeds and result is some(reply) { (reply.bidder_id, reply.number) == key }

  sent = access.query_to_review(db, staff, key)
  if sent.status is not :waiting or waits_for_draft(db, staff, key) { return none }

  PendingReply {
    bidder_id: key.0,
    number: key.1,
    bidder: account.name_of(db, key.0),
    reference: db.reference_of(key, sent),
    decision: try access.unsent_decision(db, staff, key),
  }
}

// allow(mass-assignment): What comes from the browser is only compared, and is never saved.
export mutation publish(staff: Staff, edit db: State, edit tx: Tx, seen: Seen<Pending>) {
  current = pending(staff, db)
  seen.check_unchanged(current)
  if current.corrections.is_empty() and current.replies.is_empty() {
    fail calls.invalid("There's nothing to publish.")
  }

  check_grounds(db, staff, current.replies)
  release(edit db, staff, current, tx.now)
  if not current.corrections.is_empty() {
    title = access.tender_to_manage(db, staff).details.title
    addendum_mail.announce(edit tx, title, current.number)
  }
}

// An acceptance is reopened as it loses its grounds, but an earlier release may have saved one that
// never had any.
fn check_grounds(db: State, staff: Staff, replies: [PendingReply]) {
  claim if succeeds {
    every it in replies {
      it.decision.verdict is :declined or is_deserved(db, staff, (it.bidder_id, it.number))
    }
  }

  for reply in replies {
    if reply.decision.verdict is :declined { continue }
    key = (reply.bidder_id, reply.number)
    sent = access.query_to_review(db, staff, key)
    reference = db.reference_of(key, sent) else panic("only a filed report is accepted")
    if not accepting.has_grounds(sent, access.measurements(db, staff, reference)) {
      fail calls.invalid(
        "Reopen the query from {reply.bidder} on {reference} first. {accepting.no_grounds}"
      )
    }
  }
}

// This, `publish` and `add_addendum` have no claims, since the proofs of the rules have to follow
// their edits one by one, and a claim would hide those. `publish_as_claimed` has them instead.
pub fn release(edit db: State, staff: Staff, going_out: Pending, now: Moment) {
  spec before = db
  spec is_all_due = are_due(db, staff, going_out.corrections)
  prove if is_all_due {
    going_out.corrections.is_empty() or is_due(db, staff, going_out.corrections[0].item.reference)
  }

  if not going_out.corrections.is_empty() {
    add_addendum(edit db, staff, going_out.corrections, now)
  }

  prove if is_all_due { has_published(before, db, staff, now) }

  settle_takeoffs(edit db, staff)
  send_replies(edit db, staff, going_out.replies, now)
  clear_decisions(edit db, staff)
  clear_drafts(edit db, staff)
}

fn add_addendum(edit db: State, staff: Staff, corrections: [PendingCorrection], now: Moment) {
  spec before = db
  number = db.addenda.size() + 1
  db.addenda.insert(number, Addendum { published_at: now })
  for index, PendingCorrection { item: BillItem { reference, .. }, corrected, .. } in corrections {
    invariant every it in corrections[..index] {
      is_corrected(before, db, staff, it.item.reference, it.corrected)
    }

    invariant every other: Text {
      is_left_alone(before, db, other)
        or any it in corrections[..index] { it.item.reference == other }
    }

    invariant every key: (Text, Int) {
      key.1 == number or db.corrections.row(key) == before.corrections.row(key)
    }

    item = db.items.get(reference)
      else Item { details: access.draft(db, staff, reference).details, added_by: number }

    // Only a draft is pending while her total is the same as its quantity.
    if corrected == item.quantity {
      fail calls.invalid("{reference} comes to zero. Measure it, keep it back or discard it first.")
    }

    db.corrections.insert((reference, number), Correction {
      reference,
      before: item.quantity,
      after: corrected,
    })

    db.items.put(reference, Item { ..item, quantity: corrected })
  }
}

fn settle_takeoffs(edit db: State, staff: Staff) {
  claim identical(db, State { ..old db, takeoffs: db.takeoffs })
  claim db.takeoffs.has_same_origin(old db.takeoffs)
  claim every reference: Text { is_settled(old db, db, staff, reference) }

  references = db.takeoffs.all().keys()
  for index, reference in references {
    invariant db.takeoffs.has_same_origin(old db.takeoffs)
    invariant every other: Text {
      her_total(db, staff, other) == her_total(old db, staff, other)
        and (db.takeoffs.row(other) is none) == ((old db).takeoffs.row(other) is none)
    }

    invariant every other: Text {
      if is_kept_back(old db, staff, other) { is_settled(old db, db, staff, other) }
    }

    invariant every done in references[..index] { is_settled(old db, db, staff, done) }

    if access.is_kept_back(db, staff, reference) { continue }
    saved = access.open_as_estimator(staff, db.takeoffs.get(reference) else never)
    was_typed = saved.has_typed_baselines
    measured = saved.opened()
    settled = measured.settled()
    if was_typed or settled != measured {
      db.takeoffs.put(reference, Private(office, SavedTakeoff(settled)))
    }
  }
}

fn clear_decisions(edit db: State, staff: Staff) {
  claim identical(db, State { ..old db, decisions: db.decisions })
  claim db.decisions.has_same_origin(old db.decisions)
  claim every key: QueryKey {
    if is_held(old db, staff, key) {
      identical(db.decisions.row(key), (old db).decisions.row(key))
    } else {
      db.decisions.row(key) is none
    }
  }

  keys = db.decisions.all().keys()
  prove every key: QueryKey { db.decisions.row(key) is none or keys.has(key) }
  for index, key in keys {
    invariant db.decisions.has_same_origin(old db.decisions)
    invariant every other: QueryKey {
      identical(db.decisions.row(other), (old db).decisions.row(other))
        or (db.decisions.row(other) is none and not is_held(old db, staff, other))
    }

    invariant every done in keys[..index] {
      is_held(old db, staff, done) or db.decisions.row(done) is none
    }

    if not waits_for_draft(db, staff, key) { db.decisions.remove(key) }
  }
}

fn clear_drafts(edit db: State, staff: Staff) {
  claim identical(db, State { ..old db, drafts: db.drafts })
  claim db.drafts.has_same_origin(old db.drafts)
  claim every reference: Text {
    if is_kept_back(old db, staff, reference) {
      identical(db.drafts.row(reference), (old db).drafts.row(reference))
    } else {
      db.drafts.row(reference) is none
    }
  }

  published = db.drafts.all().keys().filter(it => not access.is_kept_back(db, staff, it))
  for reference in published { db.drafts.remove(reference) }
}

fn send_replies(edit db: State, staff: Staff, replies: [PendingReply], now: Moment) {
  claim identical(db, State { ..old db, queries: db.queries })
  claim only_answers(staff, old db, db)
  claim if succeeds { has_sent(old db, db, staff, replies) }

  for index, reply in replies {
    invariant only_answers(staff, old db, db)
    invariant has_sent(old db, db, staff, replies[..index])

    send_reply(edit db, staff, reply, now)
  }
}

fn send_reply(edit db: State, staff: Staff, reply: PendingReply, now: Moment) {
  key = (reply.bidder_id, reply.number)
  sent = access.query_to_review(db, staff, key)
  if sent.status is not :waiting { panic("only a waiting query has a pending reply") }

  var answer = Answer { decision: reply.decision, addendum: none, sent_at: now }
  if reply.decision.verdict is :accepted and reply.reference is some(reference) {
    answer.addendum = addendum_to_name(db, reference, sent)
    if sent.subject is :missing(_) { answer.filed_under = reference }
  }

  db.queries.put(key, Private(key.0, Query { ..sent, status: :answered(answer) }))
}

// Returns the item's latest addendum. Except for a report, that's none if it came before the query.
fn addendum_to_name(db: State, reference: Str, sent: Query) -> Int? {
  (number, correction) = try access.corrections_of(db, reference).max_by(it => it.0)
  if sent.subject is :missing(_) { return number }
  addendum = db.addenda.get(number) else panic("a correction is saved with its addendum")

  // Two changes can be saved at the same time, so that only decides if the figures can't.
  is_since = correction.after != sent.challenged or addendum.published_at > sent.sent_at
  if is_since { number } else { none }
}
