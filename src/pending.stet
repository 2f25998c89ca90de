// Works out what would go out if she published now. This changes nothing.
import server/backend { Staff }
import ../share/inputs { Billed }
import ../share/measure { Row }
import ./access
import ./account
import ./bill { BillItem }
import ./measuring { her_total }
import ./publishing_specs as specs
import ./state { Decision, QueryKey, State }
import ./takeoff { Line, working_in }

// This leaves out the drafts that are kept back. `number` is the next addendum's.
pub data Pending { number: Int, corrections: List<PendingCorrection>, replies: List<PendingReply> }

// A draft goes out as a correction from zero.
pub data PendingCorrection { item: BillItem, corrected: Billed, source: Source }

// What's being corrected, with the rows behind that, which stay private.
pub type Source = bill_item(changes: List<Line>) | draft(typed: List<Row>, adopted: List<Line>)

// A report that she declined without filing it has no `reference`.
pub data PendingReply {
  bidder_id: Text,
  number: Int,
  bidder: Text,
  reference: Text?,
  decision: Decision,
}

// These are in the bill's order.
pub fn corrections_due(db: State, staff: Staff) -> List<PendingCorrection> {
  claim if succeeds { specs.are_due(db, staff, result) }

  proof specs.all_are_listed(db, staff)
  items = bill.in_order(access.items_to_manage(db, staff))
  items.filter_map(item => correction_of(db, staff, item))
}

fn correction_of(db: State, staff: Staff, item: BillItem) -> PendingCorrection? {
  claim (result is none)
    == (specs.is_kept_back(db, staff, item.reference)
      or (item.quantity == her_total(db, staff, item.reference)
        and db.drafts.row(item.reference) is none))
  claim if result is some(it) {
    it.item == item and it.corrected == her_total(db, staff, item.reference)
  }

  if access.is_kept_back(db, staff, item.reference) { return none }

  measured = access.measurements(db, staff, item.reference)
  prove working_in(measured.lines) == her_total(db, staff, item.reference)
  corrected = Billed.of(measured.working_total()) else panic("a negative total is never saved")
  if db.drafts.has(item.reference) {
    typed = measured.lines.filter_map(line => line.baseline)
    return PendingCorrection { item, corrected, source: :draft(typed, measured.changed_lines()) }
  }

  if corrected == item.quantity { return none }
  PendingCorrection { item, corrected, source: :bill_item(measured.changed_lines()) }
}

pub fn replies_due(db: State, staff: Staff) -> List<PendingReply> {
  claim if succeeds { specs.are_decided(db, staff, result) }

  keys = db.decisions.all().keys()
  var replies = List<PendingReply>()
  for index, key in keys {
    invariant specs.are_decided_among(db, staff, replies, keys[..index])

    if reply_to(db, staff, key) is some(reply) { replies.push(reply) }
  }

  replies
}

// Returns none if the bidder has withdrawn the query since it was decided, or if it has to wait.
fn reply_to(db: State, staff: Staff, key: QueryKey) -> PendingReply? {
  claim if succeeds { result?.decision == specs.reply_due(db, staff, key) }
  claim if succeeds and result is some(reply) { (reply.bidder_id, reply.number) == key }

  sent = access.query_to_review(db, staff, key)
  if sent.status is not :waiting or waits_for_draft(db, staff, key) { return none }

  PendingReply {
    bidder_id: key.0,
    number: key.1,
    bidder: account.name_of(db, key.0),
    reference: db.reference_of(key, sent),
    decision: try access.unsent_decision(db, staff, key),
  }
}

// Accepting a report names its item, so that would give away a draft that's kept back.
pub fn waits_for_draft(db: State, staff: Staff, key: QueryKey) -> Bool {
  access.unsent_decision(db, staff, key)?.verdict == :accepted
    and db.filings.get(key) is some(filing)
    and access.is_kept_back(db, staff, filing.reference)
}
