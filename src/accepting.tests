import random
import server/scenarios { TestClient }
import ../share/measure { Dimension, Row }
import ./deciding
import ./main { play }
import ./state { Decision }
import ./testing/actions { adopting_at, decide_on, publication, remeasure, undoing_at }
import ./testing/readings { addenda_lines, findings, quantities, review_of, statuses }
import ./testing/rows { two_walls }
import ./testing/setups { issued, querying }

with scenarios

// The decision that she has made about the bidder's query, and not yet sent.
fn unsent(eve: TestClient, bidder: Str) -> Decision? { review_of(eve, bidder).summary.unsent }

test "a bidder who asked for more isn't accepted because another's row made it less" {
  play(() => {
    eve = issued(rows: two_walls())
    _ = (querying("ash", rows: two_walls(north: 12)), querying("birch", rows: two_walls(south: 9)))
    eve.send(adopting_at(eve, "birch", "South wall"))
    decide_on(eve, "birch", :accepted)
    expect decide_on(eve, "ash", :accepted) fails e and e.message.contains("hasn't moved their way")
    expect unsent(eve, "ash") is none
  })
}

test "two bidders whose corrections cancel can both be accepted" {
  play(() => {
    eve = issued(rows: two_walls())
    _ = (querying("ash", rows: two_walls(north: 11)), querying("birch", rows: two_walls(south: 9)))
    eve.send(adopting_at(eve, "ash", "North wall"))
    decide_on(eve, "ash", :accepted, note: "Well spotted")
    eve.send(adopting_at(eve, "birch", "South wall"))
    expect review_of(eve, "ash").working_total == 60
    expect unsent(eve, "ash") == Decision { verdict: :accepted, note: "Well spotted" }
    decide_on(eve, "birch", :accepted)
  })
}

test "if she publishes with only one of those accepted, the other can no longer be" {
  play(() => {
    eve = issued(rows: two_walls())
    _ = (querying("ash", rows: two_walls(north: 11)), querying("birch", rows: two_walls(south: 9)))
    eve.send(adopting_at(eve, "ash", "North wall"))
    eve.send(adopting_at(eve, "birch", "South wall"))
    decide_on(eve, "ash", :accepted)
    eve.send(publication(eve))
    expect addenda_lines().is_empty()
    expect findings(review_of(eve, "birch"))
      == ["-3.00 The lengths differ (differs)", "0.00 Agrees (agrees)"]
    expect decide_on(eve, "birch", :accepted) fails e
      and e.message.contains("hasn't moved their way")
  })
}

test "undoing a bidder's last adopted row reopens their query, which she may accept again" {
  play(() => {
    eve = issued(rows: two_walls())
    ash = querying("ash", rows: two_walls(north: 12))
    birch = querying("birch", rows: two_walls(south: 11))
    eve.send(adopting_at(eve, "ash", "North wall"))
    eve.send(adopting_at(eve, "birch", "South wall"))
    for bidder in ["ash", "birch"] { decide_on(eve, bidder, :accepted) }
    eve.send(undoing_at(eve, "ash", "North wall"))
    expect unsent(eve, "ash") is none and unsent(eve, "birch")?.verdict == :accepted

    accepts_again = each(false, true)
    if accepts_again { decide_on(eve, "ash", :accepted) }
    eve.send(publication(eve))
    expect quantities(ash)[0] == 63 and statuses(birch)[0] is :answered(_)
    expect (statuses(ash) == [:waiting]) == not accepts_again
  })
}

test "her own remeasuring lets her accept a query, for as long as it goes the bidder's way" {
  play(() => {
    (eve, _) = (issued(rows: two_walls()), querying("ash", rows: two_walls(north: 12)))
    remeasure(eve, "F1", two_walls(north: 11.5))
    decide_on(eve, "ash", :accepted)
    remeasure(eve, "F1", two_walls(north: 9.5))
    expect unsent(eve, "ash") is none
    expect decide_on(eve, "ash", :accepted) fails e and e.message.contains("hasn't moved their way")
  })
}

// ## Against a plain model

// The lengths of the north and south walls, in metres.
type Walls = (Int, Int)

fn rows_of(walls: Walls) -> List<Row> {
  lengths: List<Dimension> = [9, 10, 11, 12]
  two_walls(lengths[walls.0 - 9], lengths[walls.1 - 9])
}

fn drawn_walls(edit rng: random.Rng) -> Walls { (rng.between(9, 12), rng.between(9, 12)) }
fn length_of(walls: Walls) -> Int { walls.0 + walls.1 }

data Asker { name: Text, client: TestClient, walls: Walls, challenged: Int, is_accepted: Bool }
data Desk { published: Walls = (10, 10), working: Walls = (10, 10) }

fn Desk.shows_adopted(self, asker: Asker) -> Bool {
  (@working.0 != @published.0 and @working.0 == asker.walls.0)
    or (@working.1 != @published.1 and @working.1 == asker.walls.1)
}

fn Desk.allows_accepting(self, asker: Asker) -> Bool {
  (asked, moved) =
    (length_of(asker.walls) - asker.challenged, length_of(@working) - asker.challenged)
  @shows_adopted(asker) or asked * moved > 0
}

test "whatever she changes, queries are accepted and reopened just as the rules say" (seed: u32) {
  set_time_limit(5m)
  var rng = random.new(seed)
  play(() => {
    eve = issued(rows: two_walls())
    var desk = Desk {}, waiting = List<Asker>()
    for step in 0..16 {
      walls = drawn_walls(edit rng)
      if waiting.size < 2 and length_of(walls) != length_of(desk.published) {
        name: Text = "bidder{step}"
        client = querying(name, rows: rows_of(walls))
        challenged = length_of(desk.published)
        waiting.push(Asker { name, client, walls, challenged, is_accepted: false })
        continue
      }

      before = copy desk
      if rng.chance(0.5) { desk.working.0 = walls.0 } else { desk.working.1 = walls.1 }
      remeasure(eve, "F1", rows_of(desk.working))
      for edit asker in waiting {
        has_lost_adoption = before.shows_adopted(asker) and not desk.shows_adopted(asker)
        if has_lost_adoption or not desk.allows_accepting(asker) { asker.is_accepted = false }
        expect unsent(eve, asker.name)?.note == if asker.is_accepted { asker.name } else { none }

        if asker.is_accepted or rng.chance(0.3) { continue }
        id = review_of(eve, asker.name).summary.id
        reply = eve.post_call(Server.deciding.decide(id, :accepted, asker.name))
        asker.is_accepted = desk.allows_accepting(asker)
        expect reply.status() == if asker.is_accepted { 200 } else { 400 }
      }

      is_corrected = length_of(desk.working) != length_of(desk.published)
      if rng.chance(0.3) and (is_corrected or waiting.any(it => it.is_accepted)) {
        eve.send(publication(eve))
        desk.published = desk.working
        for asker in waiting {
          expect (statuses(asker.client)[0] is :answered(_)) == asker.is_accepted
        }

        waiting.retain(it => not it.is_accepted)
      }
    }
  })
}
