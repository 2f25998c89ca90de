// What publishing is proved to do. None of this runs.
import calls { Seen }
import server/backend { Staff, Tx }
import server/private_rows { Private }
import ../share/measure { Quantity }
import ./accepting
import ./access
import ./addendum_mail
import ./bill
import ./measuring { her_total }
import ./pending { Pending, PendingCorrection, PendingReply }
import ./publishing
import ./state { Addendum, Correction, Decision, Item, Query, QueryKey, State }
import ./takeoff { baseline_in, working_in }

pub fn publish_as_claimed(staff: Staff, edit db: State, edit tx: Tx, seen: Seen<Pending>) {
  claim if succeeds { has_published(old db, db, staff, tx.now) }
  claim if succeeds { has_replied(old db, db, staff) }

  // What she has kept back is just as she left it.
  claim if succeeds {
    every reference: Text { stays_if_kept_back(old db, db, staff, reference) }
  }

  claim identical(db.filings, old db.filings)
  claim if succeeds {
    every key: QueryKey {
      if waits_for_draft(old db, staff, key) {
        identical(db.decisions.row(key), (old db).decisions.row(key))
      }
    }
  }

  // No bidder is told Accepted about what is still a draft.
  claim if succeeds {
    every key: QueryKey {
      if db.filings.row(key) is some(filing) and db.drafts.row(filing.reference) is not none {
        reply_sent(db, staff, key)?.verdict != :accepted
          or identical(db.queries.row(key), (old db).queries.row(key))
      }
    }
  }

  // Nobody is told Accepted without grounds, whatever decisions were saved.
  claim if succeeds {
    every key: QueryKey {
      reply_due(old db, staff, key)?.verdict != :accepted or is_deserved(old db, staff, key)
    }
  }

  // Mail goes out just when there's an addendum, and is only told what's public.
  claim if succeeds {
    (addendum_mail.announce called) == (db.addenda.size() > old db.addenda.size())
  }

  claim before addendum_mail.announce(_, job_title, number) {
    job_title == (old db).tender?.details.title and number == old db.addenda.size() + 1
  }

  publishing.publish(staff, edit db, edit tx, seen)
}

pub spec fn is_kept_back(db: State, staff: Staff, reference: Str) -> Bool {
  stored = db.drafts.row(reference) else return false
  db.items.row(reference) is none and access.open_as_estimator(staff, stored).is_kept_back
}

spec fn stays_if_kept_back(before: State, after: State, staff: Staff, reference: Str) -> Bool {
  if not is_kept_back(before, staff, reference) { return true }
  after.items.row(reference) is none
    and identical(after.drafts.row(reference), before.drafts.row(reference))
    and identical(after.takeoffs.row(reference), before.takeoffs.row(reference))
}

pub spec fn is_due(db: State, staff: Staff, reference: Str) -> Bool {
  if is_kept_back(db, staff, reference) { return false }
  db.drafts.row(reference) is not none
    or (db.items.row(reference) is some(item) and item.quantity != her_total(db, staff, reference))
}

// Whether these take just the included drafts, and the items that differ from her totals, to those
// totals.
pub spec fn are_due(db: State, staff: Staff, corrections: [PendingCorrection]) -> Bool {
  (every it in corrections {
    is_due(db, staff, it.item.reference) and it.corrected == her_total(db, staff, it.item.reference)
  })
    and every reference: Text {
      if is_due(db, staff, reference) {
        any it in corrections { it.item.reference == reference }
      }
    }
}

// Whether `after` has the addendum that her totals and drafts call for, and no other change to
// what's public. Nothing here looks at a query, a decision or a name.
pub spec fn has_published(before: State, after: State, staff: Staff, now: Moment) -> Bool {
  next = before.addenda.size() + 1
  is_needed = any reference: Text { is_due(before, staff, reference) }
  identical(after.tender, before.tender)
    and (every number: Int {
      if number == next and is_needed {
        after.addenda.row(number) == Addendum { published_at: now }
      } else {
        after.addenda.row(number) == before.addenda.row(number)
      }
    })
    and (every reference: Text {
      if is_due(before, staff, reference) {
        is_corrected(before, after, staff, reference, her_total(before, staff, reference))
      } else {
        is_left_alone(before, after, reference)
      }
    })
    and every key: (Text, Int) {
      key.1 == next or after.corrections.row(key) == before.corrections.row(key)
    }
}

// What the next addendum starts from. For a draft, that's her wording and nothing measured.
spec fn starting_item(db: State, staff: Staff, reference: Text) -> Item? {
  if db.items.row(reference) is some(item) { return item }
  details = access.open_as_estimator(staff, try db.drafts.row(reference)).details
  Item { details, original: 0, quantity: 0, added_by: db.addenda.size() + 1 }
}

spec fn is_corrected(
  before: State,
  after: State,
  staff: Staff,
  reference: Text,
  total: Quantity,
) -> Bool {
  key = (reference, before.addenda.size() + 1)
  starting_item(before, staff, reference) is some(was)
    and after.items.row(reference) is some(item)
    and item == Item { ..was, quantity: item.quantity }
    and item.quantity == total
    and item.quantity != was.quantity
    and before.corrections.row(key) is none
    and after.corrections.row(key)
      == Correction { reference, before: was.quantity, after: item.quantity }
}

spec fn is_left_alone(before: State, after: State, reference: Text) -> Bool {
  key = (reference, before.addenda.size() + 1)
  identical(after.items.row(reference), before.items.row(reference))
    and identical(after.corrections.row(key), before.corrections.row(key))
}

pub spec fn is_settled(before: State, after: State, staff: Staff, reference: Str) -> Bool {
  if is_kept_back(before, staff, reference) {
    return identical(after.takeoffs.row(reference), before.takeoffs.row(reference))
  }

  stored = after.takeoffs.row(reference) else return before.takeoffs.row(reference) is none
  (saved, total) = (access.open_as_estimator(staff, stored), her_total(before, staff, reference))
  before.takeoffs.row(reference) is not none
    and not saved.has_typed_baselines
    and working_in(saved.lines) == total
    and baseline_in(saved.lines) == total
}

// Whether she has accepted a report whose draft is kept back.
pub spec fn waits_for_draft(db: State, staff: Staff, key: QueryKey) -> Bool {
  (some(decision), some(filing)) = (db.decisions.row(key), db.filings.row(key)) else return false
  access.open_as_estimator(staff, decision).verdict is :accepted
    and is_kept_back(db, staff, filing.reference)
}

// The decision that she has made about a query, if that's unanswered and needn't wait for a draft.
pub spec fn reply_due(db: State, staff: Staff, key: QueryKey) -> Decision? {
  if waits_for_draft(db, staff, key) { return none }
  if access.open_as_estimator(staff, try db.queries.row(key)).status is not :waiting { return none }
  access.open_as_estimator(staff, try db.decisions.row(key))
}

pub spec fn is_deserved(db: State, staff: Staff, key: QueryKey) -> Bool {
  stored = db.queries.row(key) else return false
  sent = access.open_as_estimator(staff, stored)
  reference = db.reference_of(key, sent) else return false
  accepting.has_grounds(sent, access.measurements(db, staff, reference))
}

spec fn reply_sent(db: State, staff: Staff, key: QueryKey) -> Decision? {
  :answered(answer) =
    access.open_as_estimator(staff, try db.queries.row(key)).status else return none
  answer.decision
}

pub spec fn are_decided(db: State, staff: Staff, replies: [PendingReply]) -> Bool {
  (every it in replies {
    reply_due(db, staff, (it.bidder_id, it.number)) == it.decision
  })
    and every key: QueryKey {
      reply_due(db, staff, key) is none or any it in replies { (it.bidder_id, it.number) == key }
    }
}

// Whether each query with a reply due got that decision, and no other query was touched.
pub spec fn has_replied(before: State, after: State, staff: Staff) -> Bool {
  every key: QueryKey {
    if reply_due(before, staff, key) is some(decision) {
      reply_sent(after, staff, key) == decision
    } else {
      identical(after.queries.row(key), before.queries.row(key))
    }
  }
}

pub spec fn has_sent(before: State, after: State, staff: Staff, replies: [PendingReply]) -> Bool {
  (every it in replies {
    reply_sent(after, staff, (it.bidder_id, it.number)) == it.decision
  })
    and every key: QueryKey {
      identical(after.queries.row(key), before.queries.row(key))
        or any it in replies { (it.bidder_id, it.number) == key }
    }
}

pub spec fn only_answers(staff: Staff, before: State, after: State) -> Bool {
  after.queries.has_same_origin(before.queries) and every key: QueryKey {
    identical(after.queries.row(key), before.queries.row(key))
      or gains_answer(staff, before.queries.row(key), after.queries.row(key))
  }
}

spec fn gains_answer(staff: Staff, old_row: Private<Query>?, new_row: Private<Query>?) -> Bool {
  (some(was), some(now)) = (old_row, new_row) else return false
  answered = access.open_as_estimator(staff, now)
  now.owner == was.owner
    and answered.status is :answered(_)
    and Query { ..answered, status: :waiting } == access.open_as_estimator(staff, was)
}

// ## Steps of the proofs

// The list that she manages has just the items and the drafts, each item at its quantity.
pub proof fn all_are_listed(db: State, staff: Staff) {
  spec managed = access.items_to_manage(db, staff)
  spec items = bill.in_order(managed)
  claim every it in items {
    db.drafts.row(it.reference) is not none or db.items.row(it.reference)?.quantity == it.quantity
  }

  claim every reference: Text {
    if db.items.row(reference) is not none or db.drafts.row(reference) is not none {
      any it in items { it.reference == reference }
    }
  }

  prove every reference: Text {
    if db.drafts.row(reference) is not none {
      any it in managed { it.0 == reference }
    }
  }
}

// Each of the rest says what a loop has achieved, once it has been through `done`.

pub spec fn are_decided_among(
  db: State,
  staff: Staff,
  replies: [PendingReply],
  done: [QueryKey],
) -> Bool {
  (every it in replies {
    reply_due(db, staff, (it.bidder_id, it.number)) == it.decision
  })
    and every key in done {
      reply_due(db, staff, key) is none or any it in replies { (it.bidder_id, it.number) == key }
    }
}

pub spec fn has_corrected(
  before: State,
  after: State,
  staff: Staff,
  done: [PendingCorrection],
) -> Bool {
  (every it in done {
    is_corrected(before, after, staff, it.item.reference, it.corrected)
  })
    and (every other: Text {
      is_left_alone(before, after, other) or any it in done { it.item.reference == other }
    })
    and every key: (Text, Int) {
      key.1 == before.addenda.size() + 1
        or after.corrections.row(key) == before.corrections.row(key)
    }
}

pub spec fn has_settled(before: State, after: State, staff: Staff, done: [Text]) -> Bool {
  after.takeoffs.has_same_origin(before.takeoffs)
    and (every other: Text {
      identical(after.takeoffs.row(other), before.takeoffs.row(other))
        or is_settled(before, after, staff, other)
    })
    and every reference in done { is_settled(before, after, staff, reference) }
}

pub spec fn has_cleared(before: State, after: State, staff: Staff, done: [QueryKey]) -> Bool {
  after.decisions.has_same_origin(before.decisions)
    and (every other: QueryKey {
      identical(after.decisions.row(other), before.decisions.row(other))
        or (after.decisions.row(other) is none and not waits_for_draft(before, staff, other))
    })
    and every key in done {
      waits_for_draft(before, staff, key) or after.decisions.row(key) is none
    }
}
