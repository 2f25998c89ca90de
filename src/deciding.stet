// What the estimator does about a query. None of it reaches a bidder until she publishes.
import calls { Seen }
import server/backend { Staff, Tx }
import server/private_rows { Private }
import ../share/inputs { Note }
import ../share/measure { quantity_of }
import ./accepting
import ./access
import ./comparison { Pair }
import ./measuring { her_total }
import ./review { QueryId }
import ./state { Decision, Query, State, Verdict, office }
import ./takeoff { Line }

pub fn waiting_query(db: State, staff: Staff, id: QueryId) -> Query {
  sent = access.query_to_review(db, staff, id.to_key())
  match sent.status {
    :waiting => sent
    :withdrawn => fail calls.invalid("The bidder has withdrawn that query.")
    :answered(_) => fail calls.invalid("That query has already been answered.")
  }
}

const unfiled = "File this report under a new item first."
const row_changed = "That row has changed since you saw it. Have another look."

// `seen` comes from the browser, so it only picks out one of the pairs that are there now.
export mutation adopt(staff: Staff, edit db: State, edit tx: Tx, id: QueryId, seen: Seen<Pair>) {
  claim db.differs_only_privately(old db)
  claim identical(db.queries, old db.queries)
  claim if succeeds { state.stays_backed(old db, db) }
  claim if succeeds {
    db.reference_of(id.to_key(), access.query_to_review(db, staff, id.to_key())) is some(reference)
      and her_total(db, staff, reference) == her_total(old db, staff, reference) + seen.value.gap()
  }

  sent = waiting_query(db, staff, id)
  reference = db.reference_of(id.to_key(), sent) else fail calls.invalid(unfiled)
  measured = access.measurements(db, staff, reference)
  pair = comparison.ranked(measured, sent.rows).first_where(it => it == seen.value)
    else fail calls.invalid(row_changed)
  adopted = comparison.adopt(measured, pair, measuring.new_row_id(edit tx))
  measuring.store_changes(edit db, staff, reference, adopted)
}

// Puts a row back as it was published, or on a draft as she typed it.
export mutation undo(staff: Staff, edit db: State, reference: Text, seen: Seen<Line>) {
  claim db.differs_only_privately(old db)
  claim identical(db.queries, old db.queries)
  claim if succeeds { state.stays_backed(old db, db) }
  claim if succeeds {
    her_total(db, staff, reference)
      == her_total(old db, staff, reference)
        - quantity_of(seen.value.working)
        + quantity_of(seen.value.baseline)
  }

  measured = access.measurements(db, staff, reference)
  line = measured.lines.first_where(it => it == seen.value) else fail calls.invalid(row_changed)
  restored = measured.with_working_row(line, line.baseline)
  measuring.store_changes(edit db, staff, reference, restored)
}

export mutation decide(staff: Staff, edit db: State, id: QueryId, verdict: Verdict, note: Note) {
  claim db.differs_only_privately(old db)

  sent = waiting_query(db, staff, id)
  if db.decisions.has(id.to_key()) { fail calls.invalid("That query has already been decided.") }
  if verdict is :declined and note.is_blank() {
    fail calls.invalid("Give the bidder a reason.", field: "note")
  }

  if verdict is :accepted {
    reference = db.reference_of(id.to_key(), sent) else fail calls.invalid(unfiled)
    if not accepting.has_grounds(sent, access.measurements(db, staff, reference)) {
      fail calls.invalid("{accepting.no_grounds} Adopt a row first, or decline the query.")
    }
  }

  db.decisions.insert(id.to_key(), Private(office, Decision { verdict, note }))
}

// allow(mass-assignment): The decision from the browser is only compared, and is never saved.
export mutation reopen(staff: Staff, edit db: State, id: QueryId, seen: Seen<Decision?>) {
  claim db.differs_only_privately(old db)

  _ = waiting_query(db, staff, id)
  seen.check_unchanged(access.unsent_decision(db, staff, id.to_key()))
  db.decisions.remove(id.to_key())
}
