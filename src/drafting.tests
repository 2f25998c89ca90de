import server/scenarios { TestClient, anonymous, checkpoint, kill, last_as_reply, start, wait }
import ../share/measure { Count, Dimension, Location, Row }
import ./accepting { two_walls }
import ./account { joined }
import ./addenda
import ./download { downloaded }
import ./importing
import ./main { play, racing }
import ./measuring { issue, quantities, remeasure }
import ./preparing { brickwork, drafted }
import ./publishing { publication }

with scenarios

pub const trays = ItemDetails { section: "Masonry", description: "Cavity trays", unit: :m }

pub fn run_of(location: Location, length: Dimension, count: Count = 1) -> Row {
  Row { drawing: "A-201", location, count, length }
}

// These come to 27 m.
pub fn tray_rows() -> List<Row> {
  [run_of("North wall", 10), run_of("South wall", 10), run_of("Link", 3.5, count: 2)]
}

// Issues a bill that has F10.1 at 60 m² and J42.2 at 68 m. Returns its estimator.
pub fn issued_without_trays() -> TestClient {
  eve = drafted()
  eve.send(Server.preparing.remove_item(Seen.of(bill.describe("F1", Item { details: brickwork }))))
  eve.send(Server.preparing.add_item("F10.1", brickwork))
  remeasure(eve, "F10.1", two_walls())
  eve.send(Server.importing.add_items("J42.2,Roofing,Coping,m,A-201,Parapets,2,34"))
  issue(eve)
  eve
}

// Drafts F30.1, with these rows.
pub fn draft_trays(eve: TestClient, rows: List<Row> = []) {
  eve.send(Server.drafting.add("F30.1", trays))
  if not rows.is_empty() { remeasure(eve, "F30.1", rows) }
}

pub fn discarding(eve: TestClient, reference: Str) -> calls.ExportCall<()> {
  Server.drafting.discard(Seen.of(eve.send(Server.drafting.one(reference))))
}

pub fn rewording(details: ItemDetails) -> calls.ExportCall<ItemDetails> {
  Server.drafting.reword("F30.1", Edit.of(trays, details))
}

// A line for each item in each addendum, as a visitor gets them.
pub fn addenda_lines() -> List<Text> {
  anonymous().send(Server.addenda.list()).flat_map(addendum => addendum.items.map(it => {
    was: Text = if it.is_new { "new" } else { "{it.before}" }
    "{addendum.number}: {it.reference} {was} to {it.after}"
  }))
}

test "a draft alone uses a number, joins the bill from zero and sends the usual mail" {
  play(() => {
    (eve, ash) = (issued_without_trays(), joined("ash"))
    draft_trays(eve, rows: tray_rows())
    expect quantities(ash) == [60, 68] and downloaded().size == 3

    since = checkpoint()
    eve.send(publication(eve))
    wait(1m)
    expect last_as_reply(since.outgoing_calls("MAIL ash@example.com")).body
      .starts_with("Addendum 1: School")

    kill()
    start([])
    expect quantities(ash) == [60, 27, 68] and addenda_lines() == ["1: F30.1 new to 27.00"]
    expect anonymous()
      .get("/bill.csv")
      .contains("F30.1,Masonry,Cavity trays,m,27.00,0.00,Addendum 1")
    expect eve.send(Server.publishing.pending()).corrections.is_empty()
  })
}

test "a draft needs an issued bill, and a reference of its own" {
  play(() => {
    if each(true, false) {
      expect draft_trays(drafted()) fails e and e.message.starts_with("Until the bill is issued")
      return
    }

    eve = issued_without_trays()
    draft_trays(eve)
    for taken in ["F10.1", "F30.1"] {
      expect eve.send(Server.drafting.add(taken, brickwork)) fails e
        and e.message == "Another item or draft has that reference."
    }
  })
}

test "of two drafts that are made at once with one reference, one is kept" {
  play(() => {
    eve = issued_without_trays()
    replies = racing(2, _ => eve.post_call(Server.drafting.add("F30.1", trays)))
    expect replies.map(reply => reply.status()).sorted() == [200, 400]
  })
}

test "a draft can be reworded, but its unit only changes while it has no rows" {
  play(() => {
    eve = issued_without_trays()
    draft_trays(eve, rows: tray_rows())
    by_number = ItemDetails { ..trays, unit: :nr }
    expect eve.send(rewording(by_number)) fails e and e.message.starts_with("The unit can't change")
    expect remeasure(eve, "F30.1", two_walls()) fails e and e.message.contains("one dimension")

    reworded = each(by_number, ItemDetails { ..trays, section: "Sundries", description: "Trays" })
    if reworded == by_number { remeasure(eve, "F30.1", []) }
    _ = eve.send(rewording(reworded))
    expect eve.send(Server.drafting.one("F30.1")).item
      == bill.describe("F30.1", Item { details: reworded })
  })
}

test "a discarded draft takes its rows with it, unless they've changed since she looked" {
  play(() => {
    eve = issued_without_trays()
    draft_trays(eve)
    while_empty = discarding(eve, "F30.1")
    remeasure(eve, "F30.1", tray_rows())
    expect eve.send(while_empty) fails e and e.code == "changed_elsewhere"
    eve.send(discarding(eve, "F30.1"))
    expect eve.send(publication(eve)) fails e and e.message == "There's nothing to publish."
    draft_trays(eve)
    expect eve.send(Server.measuring.entries("F30.1")).is_empty()
  })
}

test "nothing is published while a draft comes to zero, or has been reworded since she looked" {
  play(() => {
    eve = issued_without_trays()
    remeasure(eve, "F10.1", two_walls(north: 11))
    cancelling = [run_of("North wall", 10), Row { ..run_of("Door", 10), is_deduction: true }]
    draft_trays(eve, rows: if each(true, false) { cancelling } else { [] })
    expect eve.send(publication(eve)) fails e and e.message.starts_with("F30.1 comes to zero")

    remeasure(eve, "F30.1", tray_rows())
    as_seen = publication(eve)
    _ = eve.send(rewording(ItemDetails { ..trays, description: "Trays" }))
    expect eve.send(as_seen) fails e and e.code == "changed_elsewhere"
    expect quantities(anonymous()) == [60, 68] and addenda_lines().is_empty()
  })
}

test "a published new item keeps its wording, and is corrected like any other, even to zero" {
  play(() => {
    eve = issued_without_trays()
    draft_trays(eve, rows: tray_rows())
    too_late = discarding(eve, "F30.1")
    eve.send(publication(eve))
    refusal = "F30.1 is in the bill, so only an addendum can change it."
    expect eve.send(too_late) fails e and e.message == refusal
    expect eve.send(rewording(trays)) fails e and e.message == refusal

    for rows in [List<Row>(), tray_rows()[..1].list()] {
      remeasure(eve, "F30.1", rows)
      eve.send(publication(eve))
    }

    expect addenda_lines()
      == ["3: F30.1 0.00 to 10.00", "2: F30.1 27.00 to 0.00", "1: F30.1 new to 27.00"]
  })
}
