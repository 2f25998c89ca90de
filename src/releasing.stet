// Saves what's pending as published: the addendum, her rows behind it, and the replies.
import calls
import server/backend { Staff }
import server/private_rows { Private }
import ./access
import ./bill { BillItem }
import ./pending { Pending, PendingCorrection, PendingReply }
import ./publishing_specs as specs
import ./saved_takeoff { SavedTakeoff }
import ./state { Addendum, Answer, Correction, Item, Query, QueryKey, State, office }

// This, `publish` and `add_addendum` have no claims, since the proofs of the rules have to follow
// their edits one by one, and a claim would hide those. `publish_as_claimed` has them instead.
pub fn release(edit db: State, staff: Staff, going_out: Pending, now: Moment) {
  spec before = db
  spec is_all_due = specs.are_due(db, staff, going_out.corrections)
  prove if is_all_due {
    going_out.corrections.is_empty()
      or specs.is_due(db, staff, going_out.corrections[0].item.reference)
  }

  if not going_out.corrections.is_empty() {
    add_addendum(edit db, staff, going_out.corrections, now)
  }

  prove if is_all_due { specs.has_published(before, db, staff, now) }

  settle_takeoffs(edit db, staff)
  send_replies(edit db, staff, going_out.replies, now)
  clear_decisions(edit db, staff)
  clear_drafts(edit db, staff)
}

fn add_addendum(edit db: State, staff: Staff, corrections: [PendingCorrection], now: Moment) {
  spec before = db
  number = db.addenda.size() + 1
  db.addenda.insert(number, Addendum { published_at: now })
  for index, PendingCorrection { item: BillItem { reference, .. }, corrected, .. } in corrections {
    invariant specs.has_corrected(before, db, staff, corrections[..index])

    item = db.items.get(reference)
      else Item { details: access.draft(db, staff, reference).details, added_by: number }

    // Only a draft is pending while her total is the same as its quantity.
    if corrected == item.quantity {
      fail calls.invalid("{reference} comes to zero. Measure it, keep it back or discard it first.")
    }

    db.corrections.insert((reference, number), Correction {
      reference,
      before: item.quantity,
      after: corrected,
    })

    db.items.put(reference, Item { ..item, quantity: corrected })
  }
}

fn settle_takeoffs(edit db: State, staff: Staff) {
  claim identical(db, State { ..old db, takeoffs: db.takeoffs })
  claim db.takeoffs.has_same_origin(old db.takeoffs)
  claim every reference: Text { specs.is_settled(old db, db, staff, reference) }

  references = db.takeoffs.all().keys()
  for index, reference in references {
    invariant specs.has_settled(old db, db, staff, references[..index])

    if access.is_kept_back(db, staff, reference) { continue }
    saved = access.open_as_estimator(staff, db.takeoffs.get(reference) else never)
    was_typed = saved.has_typed_baselines
    measured = saved.opened()
    settled = measured.settled()
    if was_typed or settled != measured {
      db.takeoffs.put(reference, Private(office, SavedTakeoff(settled)))
    }
  }
}

fn send_replies(edit db: State, staff: Staff, replies: [PendingReply], now: Moment) {
  claim identical(db, State { ..old db, queries: db.queries })
  claim specs.only_answers(staff, old db, db)
  claim if succeeds { specs.has_sent(old db, db, staff, replies) }

  for index, reply in replies {
    invariant specs.has_sent(old db, db, staff, replies[..index])

    send_reply(edit db, staff, reply, now)
  }
}

fn send_reply(edit db: State, staff: Staff, reply: PendingReply, now: Moment) {
  key = (reply.bidder_id, reply.number)
  sent = access.query_to_review(db, staff, key)
  if sent.status is not :waiting { panic("only a waiting query has a pending reply") }

  var answer = Answer { decision: reply.decision, addendum: none, sent_at: now }
  if reply.decision.verdict is :accepted and reply.reference is some(reference) {
    answer.addendum = addendum_to_name(db, reference, sent)
    if sent.subject is :missing(_) { answer.filed_under = reference }
  }

  db.queries.put(key, Private(key.0, Query { ..sent, status: :answered(answer) }))
}

// Returns the item's latest addendum. Except for a report, that's none if it came before the query.
fn addendum_to_name(db: State, reference: Str, sent: Query) -> Int? {
  (number, correction) = try access.corrections_of(db, reference).max_by(it => it.0)
  if sent.subject is :missing(_) { return number }
  addendum = db.addenda.get(number) else panic("a correction is saved with its addendum")

  // Two changes can be saved at the same time, so that only decides if the figures can't.
  is_since = correction.after != sent.challenged or addendum.published_at > sent.sent_at
  if is_since { number } else { none }
}

fn clear_decisions(edit db: State, staff: Staff) {
  claim identical(db, State { ..old db, decisions: db.decisions })
  claim db.decisions.has_same_origin(old db.decisions)
  claim every key: QueryKey {
    if specs.waits_for_draft(old db, staff, key) {
      identical(db.decisions.row(key), (old db).decisions.row(key))
    } else {
      db.decisions.row(key) is none
    }
  }

  keys = db.decisions.all().keys()
  for index, key in keys {
    invariant specs.has_cleared(old db, db, staff, keys[..index])

    if not pending.waits_for_draft(db, staff, key) { db.decisions.remove(key) }
  }
}

fn clear_drafts(edit db: State, staff: Staff) {
  claim identical(db, State { ..old db, drafts: db.drafts })
  claim db.drafts.has_same_origin(old db.drafts)
  claim every reference: Text {
    if specs.is_kept_back(old db, staff, reference) {
      identical(db.drafts.row(reference), (old db).drafts.row(reference))
    } else {
      db.drafts.row(reference) is none
    }
  }

  published = db.drafts.all().keys().filter(it => not access.is_kept_back(db, staff, it))
  for reference in published { db.drafts.remove(reference) }
}
