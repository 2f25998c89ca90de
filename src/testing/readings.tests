// What people are sent, in forms that a test can compare.
import csv
import server/scenarios { TestClient, anonymous }
import ../../share/measure { Quantity, Row }
import ../addenda
import ../bill
import ../comparison { Standing }
import ../measuring
import ../queries
import ../review { Review }
import ../state { Status }
import ../takeoff { Takeoff }

// ## Anyone

pub fn quantities(reader: TestClient) -> List<Quantity> {
  reader.send(Server.bill.whole())?.items.map(item => item.quantity) else []
}

pub fn downloaded() -> List<Text> {
  csv.rows(anonymous().get("/bill.csv").body, ',').map(cells => cells.join("|"))
}

// A line for each item in each addendum, as a visitor gets them.
pub fn addenda_lines() -> List<Text> {
  anonymous().send(Server.addenda.list()).flat_map(addendum => addendum.items.map(it => {
    was: Text = if it.is_new { "new" } else { "{it.before}" }
    "{addendum.number}: {it.reference} {was} to {it.after}"
  }))
}

// ## A bidder

pub fn statuses(bidder: TestClient) -> List<Status> {
  bidder.send(Server.queries.mine()).map(own => own.status)
}

// The bill, the download, the addenda and their own queries, as this person is sent them.
pub fn all_seen_by(reader: TestClient) -> List<Text> {
  [
    reader.post_call(Server.bill.whole()),
    reader.get("/bill.csv"),
    reader.post_call(Server.addenda.list()),
    reader.post_call(Server.queries.mine()),
  ].map(reply => reply.body)
}

// ## The estimator

// In the order that her form has them.
pub fn saved_rows(eve: TestClient, reference: Str) -> List<Row> {
  eve.send(Server.measuring.entries(reference)).map(entry => entry.row)
}

// Each heading in the queue, with its bidders and any decision that she hasn't sent.
pub fn queue_lines(eve: TestClient) -> List<Text> {
  eve.send(Server.review.queue()).map(group => {
    bidders = group.queries.map(it => "{it.bidder} {it.unsent?.verdict.name else "undecided"}")
    "{group.item?.reference else "unfiled"}: {bidders.join(", ")}"
  })
}

// Returns the review of the bidder's first query in the queue.
pub fn review_of(eve: TestClient, bidder: Str) -> Review {
  summaries = eve.send(Server.review.queue()).flat_map(it => it.queries)
  summary = summaries.first_where(it => it.bidder == bidder) else panic("they haven't asked")
  eve.send(Server.review.one(summary.id))
}

// A line for each row of the review.
pub fn findings(shown: Review) -> List<Text> {
  shown.findings.map(it => written_out(it.effect, it.explanation, it.standing, it.seconded_by))
}

// The same lines with no server, and so no other bidders.
pub fn compared(measured: Takeoff, theirs: [Row]) -> List<Text> {
  pairs = comparison.ranked(measured, theirs)
  pairs.map(it => written_out(it.effect(), comparison.explain(it, pairs).text, it.standing(), []))
}

// Such as "-3.00 You never deducted this (adopted) with birch", if Birch also found it.
fn written_out(effect: Quantity, cause: Str, standing: Standing, seconded_by: [Text]) -> Text {
  line: Text = "{effect} {cause} ({standing.name})"
  if seconded_by.is_empty() { line } else { "{line} with {seconded_by.join(", ")}" }
}
