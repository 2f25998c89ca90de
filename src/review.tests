import server/scenarios { TestClient }
import ../share/measure { opening, wall }
import ./main { play }
import ./measuring { issued }
import ./queries { querying, raising }

with scenarios

// These come to 69 m². They have the south wall once, as Ash's do, but W2 is smaller.
pub fn birchs_rows() -> List<Row> {
  [wall("North wall", 14, 3), wall("South wall", 10, 3), opening("W1", 2, 1), opening("W2", 1, 1)]
}

// Returns the review of the bidder's first query in the queue.
pub fn review_of(eve: TestClient, bidder: Str) -> Review {
  summaries = eve.send(Server.review.queue()).flat_map(it => it.queries)
  summary = summaries.first_where(it => it.bidder == bidder) else panic("they haven't asked")
  eve.send(Server.review.one(summary.id))
}

test "queries on the same item sit together" {
  play(() => {
    (eve, ash) = (issued(), querying("ash"))
    ash.send(raising("F2", [wall("Partition", 10, 2.5)]))
    _ = querying("birch", rows: birchs_rows())
    listed = eve.send(Server.review.queue()).map(queried => {
      "{queried.item.reference}: {queried.queries.map(it => "{it.bidder} {it.gap}").join(", ")}"
    })

    expect listed == ["F1: ash -31.50, birch -31.00", "F2: ash 5.00"]
  })
}

test "a difference is seconded only by a waiting query that has the same one" {
  play(() => {
    (eve, _, birch) = (issued(), querying("ash"), querying("birch", rows: birchs_rows()))
    _ = querying("cedar")
    found =
      review_of(eve, "ash").findings.map(it => "{it.effect} {it.seconded_by.sorted().join(" ")}")
    expect found == ["-30.00 birch cedar", "-3.00 cedar", "1.50 cedar", "0.00 ", "0.00 "]
    birch.send(Server.queries.withdraw(1))
    expect review_of(eve, "ash").findings[0].seconded_by == ["cedar"]
  })
}

test "a bidder can't read the review, even of their own query" {
  play(() => {
    (eve, ash) = (issued(), querying("ash"))
    expect ash.send(Server.review.queue()) fails e and e.kind is :forbidden
    expect ash.send(Server.review.one(review_of(eve, "ash").summary.id)) fails e
      and e.kind is :forbidden
  })
}
