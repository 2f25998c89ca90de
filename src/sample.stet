// A sample job for an estimator to try: a bill, three made-up bidders and a first addendum.
import calls
import csv
import server/backend { Staff, Tx }
import server/private_rows { Private }
import ../share/inputs { MissingItem, TenderDetails }
import ../share/measure { Row }
import ../share/spreadsheet
import ./access
import ./comparison
import ./deciding
import ./importing
import ./measuring
import ./preparing
import ./publishing
import ./releasing
import ./review { QueryId }
import ./state { Query, QueryKey, State, Tender }

const bill_csv: Str = embed "sample_job/bill.csv"
const queries_csv: Str = embed "sample_job/queries.csv"
const day = 24h

export mutation load(staff: Staff, edit db: State, edit tx: Tx) {
  prepare(edit db, edit tx, staff)
  releasing.release(edit db, staff, publishing.pending(staff, db), tx.now - day * 5)
}

// Issues the bill, adds the queries and accepts the first.
fn prepare(edit db: State, edit tx: Tx, staff: Staff) {
  // The proofs of the rules go by these, since there are too many edits here to follow.
  claim if succeeds { old db.tender is none and db.is_issued() }
  claim identical(db.addenda, old db.addenda) and identical(db.corrections, old db.corrections)
  claim identical(db.drafts, old db.drafts)
  claim if succeeds { importing.only_adds_originals(old db, db) }
  claim if succeeds { state.stays_backed(old db, db) }
  claim if succeeds { only_adds_waiting(staff, old db, db) }

  now: Moment = tx.now
  details = TenderDetails {
    title: "Alder Lane Primary School extension",
    client: "Wendle Borough Council",
    queries_close: noon_on(now + day * 14),
  }

  preparing.start(staff, edit db, details)
  importing.add_items(staff, edit db, edit tx, bill_csv)
  db.tender = Tender { details, issued_at: now - day * 7 }

  ids = add_queries(edit db, staff, read_queries(db, now - day * 6) + [missing_trays(now - 5h)])
  accept(edit db, edit tx, staff, ids[0])
}

spec fn only_adds_waiting(staff: Staff, before: State, after: State) -> Bool {
  after.queries.has_same_origin(before.queries) and every key: QueryKey {
    identical(after.queries.row(key), before.queries.row(key))
      or (before.queries.row(key) is none
        and after.queries.row(key) is some(added)
        and added.owner == key.0
        and access.open_as_estimator(staff, added).status is :waiting)
  }
}

fn noon_on(moment: Moment) -> Moment {
  moment - Duration.from_ms(moment.ms().floor_mod(day.ms())) + 12h
}

data SampleQuery { bidder: Text, sent: Query }

// A line with no bidder adds a row to the query above it.
fn read_queries(db: State, first_sent: Moment) -> List<SampleQuery> {
  var samples = List<SampleQuery>()
  lines = csv.rows(queries_csv, ',') catch _ { panic("the sample is valid") }
  for cells in lines[1..] {
    row = spreadsheet.read_row(cells[3..]) catch _ { panic("the sample is valid") }
    if cells[0].is_empty() {
      samples[samples.size - 1].sent.rows.push(row)
      continue
    }

    item = db.items.get(cells[1]) else panic("the sample's bill has that item")
    sent_at = first_sent + 25h * samples.size
    sent = Query {
      subject: :item(cells[1]),
      challenged: item.quantity,
      rows: [row],
      note: cells[2],
      sent_at,
    }

    samples.push(SampleQuery { bidder: cells[0], sent })
  }

  samples
}

fn missing_trays(sent_at: Moment) -> SampleQuery {
  sent = Query {
    subject: :missing(MissingItem {
      description: "Cavity trays over the windows and the link roof",
      unit: :m,
    }),
    challenged: 0,
    rows: [
      Row { drawing: "A-201", location: "Over W1", count: 6, length: 2.7 },
      Row { drawing: "A-201", location: "Over W2", count: 4, length: 1.5 },
      Row { drawing: "A-203", location: "Link roof abutments", count: 2, length: 3 },
    ],
    note: "They're on the wall sections, but we can't find an item for them.",
    sent_at,
  }

  SampleQuery { bidder: "Okafor Building", sent }
}

// The bidders have no accounts, so nobody can sign in as one.
fn add_queries(edit db: State, staff: Staff, samples: [SampleQuery]) -> List<QueryId> {
  claim only_adds_waiting(staff, old db, db)

  var ids = List<QueryId>()
  for sample in samples {
    invariant only_adds_waiting(staff, old db, db)

    bidder_id: Text = "sample-{sample.bidder.cut(' ').0.lower_ascii()}"
    id = QueryId { bidder_id, number: db.queries.count_under(bidder_id) + 1 }
    db.names.put(bidder_id, sample.bidder)
    db.queries.insert(id.to_key(), Private(bidder_id, Query { ..sample.sent, status: :waiting }))
    ids.push(id)
  }

  ids
}

fn accept(edit db: State, edit tx: Tx, staff: Staff, id: QueryId) {
  sent = access.query_to_review(db, staff, id.to_key())
  measured = access.measurements_for(db, staff, id.to_key(), sent)
  largest = comparison.ranked(measured, sent.rows)[0]
  deciding.adopt(staff, edit db, edit tx, id, calls.Seen.of(largest))
  deciding.decide(staff, edit db, id, :accepted, "Thank you. The link had been left out.")
}
