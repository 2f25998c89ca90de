import test_tabs { css, open_tab }
import server/scenarios { anonymous }
import ./account { joined, signed_in }
import ./main { play }
import ./testing/rows { brickwork }
import ./testing/setups { unissued }

with scenarios

test "the estimator starts a tender, and edits its details" with test_tabs {
  play(() => {
    tab = signed_in("admin").open_tab("/")
    tab.type("Job", "Hall roof")
    tab.type("Client", "Council")
    tab.type("Queries close", "2027-03-19T12:00")
    tab.click("Start the tender")
    expect tab.texts(css("h1")) == ["Hall roof"] and tab.is_visible("The bill has no items yet.")
    tab.click("Edit details")
    tab.type("Job", "Gym roof")
    tab.click("Save")
    expect tab.texts(css("h1")) == ["Gym roof"]
  })
}

test "items are listed in the order of their references, which can't repeat" with test_tabs {
  play(() => {
    tab = unissued().open_tab("/")
    for reference in ["F10", "F2", "F1"] {
      tab.click("Add an item")
      tab.type("Reference", reference)
      tab.type("Section", "Masonry")
      tab.type("What's measured", "Blockwork")
      tab.click("Add")
    }

    expect tab.is_visible("Another item has that reference.")
    tab.click("Cancel")
    expect tab.texts(css("td .reference")) == ["F1", "F2", "F10"]
  })
}

test "an unissued bill is hidden from everyone else, and only an estimator can edit it"
    with test_tabs {
  play(() => {
    (_, ash) = (unissued(), joined("ash"))
    expect ash.send(Server.bill.whole()) is none and anonymous().send(Server.bill.whole()) is none
    expect ash.send(Server.preparing.add_item("F2", brickwork)) fails e and e.kind is :forbidden
    expect open_tab("/").is_visible("Nothing is out to tender yet")
  })
}

test "a second tender can't replace the first" {
  play(() => {
    other = TenderDetails { title: "Depot", client: "Council", queries_close: Clock.now() }
    expect unissued().send(Server.preparing.start(other)) fails e
      and e.message == "A tender has already been started."
  })
}

test "an item isn't removed from a screen that's out of date" {
  play(() => {
    eve = unissued()
    seen = bill.describe("F1", Item { details: brickwork })
    _ = eve.send(Server.preparing.edit_item("F1", Edit.of(brickwork, ItemDetails {
      ..brickwork,
      unit: :m,
    })))

    expect eve.send(Server.preparing.remove_item(Seen.of(seen))) fails e
      and e.code == "changed_elsewhere"
    eve.send(Server.preparing.remove_item(Seen.of(BillItem { ..seen, unit: :m })))
    expect eve.send(Server.bill.whole())?.items.size == 0
  })
}
