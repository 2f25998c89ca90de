import test_tabs { css, open_tab }
import server/scenarios { anonymous, checkpoint, kill, last_as_reply, start, wait }
import ../share/measure { Row }
import ./account { joined }
import ./main { play, racing }
import ./measuring
import ./publishing
import ./testing/actions { discarding, draft_trays, publication, remeasure, rewording }
import ./testing/readings { addenda_lines, downloaded, quantities }
import ./testing/rows { brickwork, run_of, tray_rows, trays, two_runs, two_walls }
import ./testing/screens { type_rows, type_trays }
import ./testing/setups { issued_without_trays, unissued }

with scenarios

test "a draft alone uses a number, joins the bill from zero and sends the usual mail" {
  play(() => {
    (eve, ash) = (issued_without_trays(), joined("ash"))
    draft_trays(eve, rows: tray_rows())
    expect quantities(ash) == [60, 68] and downloaded().size == 3

    since = checkpoint()
    eve.send(publication(eve))
    wait(1m)
    expect last_as_reply(since.outgoing_calls("MAIL ash@example.com")).body
      .starts_with("Addendum 1: School")

    kill()
    start([])
    expect quantities(ash) == [60, 27, 68] and addenda_lines() == ["1: F30.1 new to 27.00"]
    expect anonymous()
      .get("/bill.csv")
      .contains("F30.1,Masonry,Cavity trays,m,27.00,0.00,Addendum 1")
    expect eve.send(Server.publishing.pending()).corrections.is_empty()
  })
}

test "a draft needs an issued bill, and a reference of its own" {
  play(() => {
    if each(true, false) {
      expect draft_trays(unissued()) fails e and e.message.starts_with("Until the bill is issued")
      return
    }

    eve = issued_without_trays()
    draft_trays(eve)
    for taken in ["F10.1", "F30.1"] {
      expect eve.send(Server.drafting.add(taken, brickwork)) fails e
        and e.message == "Another item or draft has that reference."
    }
  })
}

test "of two drafts that are made at once with one reference, one is kept" {
  play(() => {
    eve = issued_without_trays()
    replies = racing(2, _ => eve.post_call(Server.drafting.add("F30.1", trays)))
    expect replies.map(reply => reply.status()).sorted() == [200, 400]
  })
}

test "a draft can be reworded, but its unit only changes while it has no rows" {
  play(() => {
    eve = issued_without_trays()
    draft_trays(eve, rows: tray_rows())
    by_number = ItemDetails { ..trays, unit: :nr }
    expect eve.send(rewording(by_number)) fails e and e.message.starts_with("The unit can't change")
    expect remeasure(eve, "F30.1", two_walls()) fails e and e.message.contains("one dimension")

    reworded = each(by_number, ItemDetails { ..trays, section: "Sundries", description: "Trays" })
    if reworded == by_number { remeasure(eve, "F30.1", []) }
    _ = eve.send(rewording(reworded))
    expect eve.send(Server.drafting.one("F30.1")).item
      == bill.describe("F30.1", Item { details: reworded })
  })
}

test "a discarded draft takes its rows with it, unless they've changed since she looked" {
  play(() => {
    eve = issued_without_trays()
    draft_trays(eve)
    while_empty = discarding(eve, "F30.1")
    remeasure(eve, "F30.1", tray_rows())
    expect eve.send(while_empty) fails e and e.code == "changed_elsewhere"
    eve.send(discarding(eve, "F30.1"))
    expect eve.send(publication(eve)) fails e and e.message == "There's nothing to publish."
    draft_trays(eve)
    expect eve.send(Server.measuring.entries("F30.1")).is_empty()
  })
}

test "nothing is published while a draft comes to zero, or has been reworded since she looked" {
  play(() => {
    eve = issued_without_trays()
    remeasure(eve, "F10.1", two_walls(north: 11))
    cancelling = [run_of("North wall", 10), Row { ..run_of("Door", 10), is_deduction: true }]
    draft_trays(eve, rows: if each(true, false) { cancelling } else { [] })
    expect eve.send(publication(eve)) fails e and e.message.starts_with("F30.1 comes to zero")

    remeasure(eve, "F30.1", tray_rows())
    as_seen = publication(eve)
    _ = eve.send(rewording(ItemDetails { ..trays, description: "Trays" }))
    expect eve.send(as_seen) fails e and e.code == "changed_elsewhere"
    expect quantities(anonymous()) == [60, 68] and addenda_lines().is_empty()
  })
}

test "a published new item keeps its wording, and is corrected like any other, even to zero" {
  play(() => {
    eve = issued_without_trays()
    draft_trays(eve, rows: tray_rows())
    too_late = discarding(eve, "F30.1")
    eve.send(publication(eve))
    refusal = "F30.1 is in the bill, so only an addendum can change it."
    expect eve.send(too_late) fails e and e.message == refusal
    expect eve.send(rewording(trays)) fails e and e.message == refusal

    for rows in [List<Row>(), tray_rows()[..1].list()] {
      remeasure(eve, "F30.1", rows)
      eve.send(publication(eve))
    }

    expect addenda_lines()
      == ["3: F30.1 0.00 to 10.00", "2: F30.1 27.00 to 0.00", "1: F30.1 new to 27.00"]
  })
}

// ## Through the page

test "she drafts an item, measures it and publishes it, and only then does a visitor see it"
    with test_tabs {
  play(() => {
    (tab, visitor) = (issued_without_trays().open_tab("/"), open_tab("/", browser: "visitor"))
    tab.click("Draft a new item")
    type_trays(tab)
    tab.type("Measured in", "m")
    tab.click("Save the draft")
    type_rows(tab, tray_rows())
    tab.click("Save measurements")
    tab.click("Bill")
    wait(3s)
    expect tab.texts(css(".drafts a, .drafts small, .drafts .measured"))
      == ["F30.1 · Masonry", "Cavity trays", "27.00 m"]
    expect tab.texts(css("td .reference")) == ["F10.1", "J42.2"]
    expect not visitor.screen().contains("F30.1") and not visitor.is_visible("Draft a new item")

    tab.visit("/publish")
    previewed = tab.texts(css("td"))
    tab.click("Publish Addendum 1")
    expect tab.has_text(css("dialog"), "This sends 1 new item, 0 corrections and 0 replies")
    tab.click("Send now")
    wait(3s)
    expect visitor.texts(css("td .reference")) == ["F10.1", "F30.1", "J42.2"]
    expect visitor.texts(css("td .badge")) == ["Added by Addendum 1"]
    visitor.click("F30.1")
    expect visitor.is_visible("Added by Addendum 1")
    expect visitor.texts(css("dd")) == ["0.00 m", "+27.00 m", "27.00 m"]
    visitor.click("Addenda")
    expect visitor.texts(css("td")) == previewed
    expect previewed == ["F30.1", "New item Masonry Cavity trays", "0.00 m", "+27.00 m", "27.00 m"]
    tab.click("Bill")
    expect tab.count(css(".drafts")) == 0
  })
}

test "the publish screen leads her to a draft with no rows, which she rewords and discards"
    with test_tabs {
  play(() => {
    eve = issued_without_trays()
    draft_trays(eve)
    tab = eve.open_tab("/publish")
    expect tab.has_text(css(".alert"), "F30.1 comes to zero") and tab.is_visible("New item")
    tab.click(css("td a"))
    tab.click("Edit draft")
    tab.type("What's measured", "Stepped trays")
    tab.click("Save")
    expect tab.is_visible("Stepped trays")
    tab.click("Discard draft")
    tab.click("Discard")
    expect tab.address() == "/" and eve.send(Server.drafting.new_items()).is_empty()
  })
}

test "a new item in a new section renumbers the later ones" with test_tabs {
  play(() => {
    (eve, tab) = (issued_without_trays(), open_tab("/"))

    // Each ends with its number of items.
    headings = css("tbody tr:not(:has(.reference))")
    expect tab.texts(headings) == ["01 Masonry 1", "02 Roofing 1"]
    eve.send(Server.drafting.add("G20.1", ItemDetails { ..trays, section: "Carpentry" }))
    remeasure(eve, "G20.1", two_runs())
    eve.send(publication(eve))
    wait(3s)
    expect tab.texts(headings) == ["01 Masonry 1", "02 Carpentry 1", "03 Roofing 1"]
  })
}
