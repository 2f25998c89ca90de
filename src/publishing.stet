// The estimator publishes her corrections as an addendum, and sends her replies with it. That's one
// transaction, so nobody hears of any part before anyone else.
import calls { Seen }
import server/backend { Staff, Tx }
import ./accepting
import ./access
import ./addendum_mail
import ./pending { Pending, PendingReply }
import ./publishing_specs as specs
import ./releasing
import ./state { State }

export query pending(staff: Staff, db: State) -> Pending {
  claim if succeeds { specs.are_due(db, staff, result.corrections) }
  claim if succeeds { specs.are_decided(db, staff, result.replies) }

  Pending {
    number: db.addenda.size() + 1,
    corrections: pending.corrections_due(db, staff),
    replies: pending.replies_due(db, staff),
  }
}

// allow(mass-assignment): What comes from the browser is only compared, and is never saved.
export mutation publish(staff: Staff, edit db: State, edit tx: Tx, seen: Seen<Pending>) {
  current = pending(staff, db)
  seen.check_unchanged(current)
  if current.corrections.is_empty() and current.replies.is_empty() {
    fail calls.invalid("There's nothing to publish.")
  }

  check_grounds(db, staff, current.replies)
  releasing.release(edit db, staff, current, tx.now)
  if not current.corrections.is_empty() {
    title = access.tender_to_manage(db, staff).details.title
    addendum_mail.announce(edit tx, title, current.number)
  }
}

// An acceptance is reopened as it loses its grounds, but an earlier release may have saved one that
// never had any.
fn check_grounds(db: State, staff: Staff, replies: [PendingReply]) {
  claim if succeeds {
    every it in replies {
      it.decision.verdict is :declined or specs.is_deserved(db, staff, (it.bidder_id, it.number))
    }
  }

  for reply in replies {
    if reply.decision.verdict is :declined { continue }
    key = (reply.bidder_id, reply.number)
    sent = access.query_to_review(db, staff, key)
    reference = db.reference_of(key, sent) else panic("only a filed report is accepted")
    if not accepting.has_grounds(sent, access.measurements(db, staff, reference)) {
      fail calls.invalid(
        "Reopen the query from {reply.bidder} on {reference} first. {accepting.no_grounds}"
      )
    }
  }
}
