// A sample job for an estimator to try: a bill, three made-up bidders and a first addendum.
import calls
import csv
import server/backend { Staff, Tx }
import server/private_rows { Private }
import ../share/inputs { TenderDetails }
import ../share/spreadsheet
import ./access
import ./comparison
import ./deciding
import ./importing
import ./measuring
import ./preparing
import ./publishing
import ./review { QueryId }
import ./state { Query, QueryKey, State, Tender }

const bill_csv: Str = embed "sample_job/bill.csv"
const queries_csv: Str = embed "sample_job/queries.csv"
const day = 24h

export mutation load(staff: Staff, edit db: State, edit tx: Tx) {
  details = TenderDetails {
    title: "Alder Lane Primary School extension",
    client: "Wendle Borough Council",
    queries_close: noon_on(tx.now + day * 14),
  }

  preparing.start(staff, edit db, details)
  importing.add_items(staff, edit db, bill_csv)
  db.tender = Tender { details, issued_at: tx.now - day * 7 }

  ids = add_queries(edit db, staff, read_queries(db, tx.now - day * 6))
  accept_and_publish(edit db, staff, ids[0], tx.now - day * 5)
}

fn noon_on(moment: Moment) -> Moment {
  moment - Duration.from_ms(moment.ms().floor_mod(day.ms())) + 12h
}

data SampleQuery { bidder: Text, sent: Query }

// A line with no bidder adds a row to the query above it.
fn read_queries(db: State, first_sent: Moment) -> List<SampleQuery> {
  var samples = List<SampleQuery>()
  lines = csv.rows(queries_csv, ',') catch _ { panic("the sample is valid") }
  for cells in lines[1..] {
    row = spreadsheet.read_row(cells[3..]) catch _ { panic("the sample is valid") }
    if cells[0].is_empty() {
      samples[samples.size - 1].sent.rows.push(row)
      continue
    }

    item = db.items.get(cells[1]) else panic("the sample's bill has that item")
    sent_at = first_sent + 25h * samples.size
    sent = Query {
      reference: cells[1],
      challenged: item.quantity,
      rows: [row],
      note: cells[2],
      sent_at,
    }

    samples.push(SampleQuery { bidder: cells[0], sent })
  }

  samples
}

// The bidders have no accounts, so nobody can sign in as one.
fn add_queries(edit db: State, staff: Staff, samples: [SampleQuery]) -> List<QueryId> {
  var ids = List<QueryId>()
  spec earlier = db.queries
  for sample in samples {
    // The proofs of the rules about queries need to know that this only adds waiting ones.
    invariant every key: QueryKey {
      identical(db.queries.row(key), earlier.row(key))
        or (earlier.row(key) is none
          and db.queries.row(key) is some(added)
          and added.owner == key.0
          and access.open_as_estimator(staff, added).status is :waiting)
    }

    bidder_id: Text = "sample-{sample.bidder.cut(' ').0.lower_ascii()}"
    id = QueryId { bidder_id, number: db.queries.count_under(bidder_id) + 1 }
    db.names.put(bidder_id, sample.bidder)
    db.queries.insert(id.to_key(), Private(bidder_id, Query { ..sample.sent, status: :waiting }))
    ids.push(id)
  }

  ids
}

fn accept_and_publish(edit db: State, staff: Staff, id: QueryId, at: Moment) {
  sent = access.query_to_review(db, staff, id.to_key())
  measured = access.measurements(db, staff, sent.reference)
  largest = comparison.ranked(measured, sent.rows)[0]
  deciding.adopt(staff, edit db, id, calls.Seen.of(largest))
  deciding.decide(staff, edit db, id, :accepted, "Thank you. The link had been left out.")
  publishing.release(edit db, staff, publishing.pending(staff, db), at)
}
