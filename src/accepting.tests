import server/scenarios { TestClient }
import ../share/measure { Dimension, Row, wall }
import ./deciding { adopting_at, decide_on, undoing_at }
import ./main { play }
import ./measuring { issued, quantities, remeasure }
import ./publishing { publication }
import ./queries { querying, statuses }
import ./review { review_of }
import ./state { Decision }

with scenarios

// Both are 3 m high, so these come to 60 m² unless a length is given.
pub fn two_walls(north: Dimension = 10, south: Dimension = 10) -> List<Row> {
  [wall("North wall", north, 3), wall("South wall", south, 3)].map(row => Row {
    ..row,
    drawing: "A-201",
  })
}

// The decision that she has made about the bidder's query, and not yet sent.
fn unsent(eve: TestClient, bidder: Str) -> Decision? { review_of(eve, bidder).summary.unsent }

test "a bidder who asked for more isn't accepted because another's row made it less" {
  play(() => {
    eve = issued(rows: two_walls())
    _ = (querying("ash", rows: two_walls(north: 12)), querying("birch", rows: two_walls(south: 9)))
    eve.send(adopting_at(eve, "birch", "South wall"))
    decide_on(eve, "birch", :accepted)
    expect decide_on(eve, "ash", :accepted) fails e and e.message.contains("hasn't moved their way")
    expect unsent(eve, "ash") is none
  })
}

test "two bidders whose corrections cancel can both be accepted" {
  play(() => {
    eve = issued(rows: two_walls())
    _ = (querying("ash", rows: two_walls(north: 11)), querying("birch", rows: two_walls(south: 9)))
    eve.send(adopting_at(eve, "ash", "North wall"))
    decide_on(eve, "ash", :accepted, note: "Well spotted")
    eve.send(adopting_at(eve, "birch", "South wall"))
    expect review_of(eve, "ash").working_total == 60
    expect unsent(eve, "ash") == Decision { verdict: :accepted, note: "Well spotted" }
    decide_on(eve, "birch", :accepted)
  })
}

test "undoing a bidder's last adopted row reopens their query, which she may accept again" {
  play(() => {
    eve = issued(rows: two_walls())
    ash = querying("ash", rows: two_walls(north: 12))
    birch = querying("birch", rows: two_walls(south: 11))
    eve.send(adopting_at(eve, "ash", "North wall"))
    eve.send(adopting_at(eve, "birch", "South wall"))
    for bidder in ["ash", "birch"] { decide_on(eve, bidder, :accepted) }
    eve.send(undoing_at(eve, "ash", "North wall"))
    expect unsent(eve, "ash") is none and unsent(eve, "birch")?.verdict == :accepted

    accepts_again = each(false, true)
    if accepts_again { decide_on(eve, "ash", :accepted) }
    eve.send(publication(eve))
    expect quantities(ash)[0] == 63 and statuses(birch)[0] is :answered(_)
    expect (statuses(ash) == [:waiting]) == not accepts_again
  })
}

test "her own remeasuring lets her accept a query, for as long as it goes the bidder's way" {
  play(() => {
    (eve, _) = (issued(rows: two_walls()), querying("ash", rows: two_walls(north: 12)))
    remeasure(eve, "F1", two_walls(north: 11.5))
    decide_on(eve, "ash", :accepted)
    remeasure(eve, "F1", two_walls(north: 9.5))
    expect unsent(eve, "ash") is none
    expect decide_on(eve, "ash", :accepted) fails e and e.message.contains("hasn't moved their way")
  })
}
