import test_tabs { css, open_tab }
import server/scenarios { anonymous, wait }
import ../share/inputs { ItemDetails }
import ./account { joined }
import ./bill
import ./main { play }
import ./preparing
import ./testing/actions { issue, remeasure }
import ./testing/readings { quantities }
import ./testing/rows { brickwork, entries_of, her_rows, opening, wall }
import ./testing/screens { type_row }
import ./testing/setups { issued, unissued }

with scenarios

test "an unissued bill follows her measurements, but an issued one doesn't" {
  play(() => {
    eve = issued()
    expect quantities(anonymous()) == [100, 20]
    remeasure(eve, "F2", [wall("Partition", 9, 2.5)])
    expect quantities(anonymous()) == [100, 20]
  })
}

test "a bill isn't issued while an item lacks suitable measurements, or after its deadline" {
  play(() => {
    eve = unissued()
    expect issue(eve) fails e and e.message == "F1 has no measurements yet."
    remeasure(eve, "F1", her_rows())
    by_volume = ItemDetails { ..brickwork, unit: :m3 }
    _ = eve.send(Server.preparing.edit_item("F1", Edit.of(brickwork, by_volume)))
    expect issue(eve) fails e and e.message.starts_with("F1: Row 1 (North wall) needs a length")
    _ = eve.send(Server.preparing.edit_item("F1", Edit.of(by_volume, brickwork)))
    wait(169h)
    expect issue(eve) fails e and e.message.contains("has already passed")
  })
}

test "an issued bill's items can't be added to, reworded or removed" {
  play(() => {
    eve = issued()
    refusal = "The bill has been issued, so only an addendum can change it."
    seen =
      calls.Seen.of(bill.describe("F1", Item { details: brickwork, original: 100, quantity: 100 }))
    expect eve.send(Server.preparing.add_item("F3", brickwork)) fails e and e.message == refusal
    expect eve.send(Server.preparing.edit_item("F1", Edit.of(brickwork, brickwork))) fails e
      and e.message == refusal
    expect eve.send(Server.preparing.remove_item(seen)) fails e and e.message == refusal
    expect issue(eve) fails e and e.message == refusal
  })
}

test "a removed item takes its measurements with it" {
  play(() => {
    eve = unissued()
    remeasure(eve, "F1", her_rows())
    seen = bill.describe("F1", Item { details: brickwork, original: 100, quantity: 100 })
    eve.send(Server.preparing.remove_item(calls.Seen.of(seen)))
    eve.send(Server.preparing.add_item("F1", brickwork))
    expect eve.send(Server.measuring.entries("F1")).is_empty()
  })
}

test "measurements are refused if they're negative, repeat an id or overwrite newer ones" {
  play(() => {
    eve = issued()
    expect remeasure(eve, "F2", [opening("Door", 1, 2)]) fails e
      and e.message.contains("deductions")
    saved = eve.send(Server.measuring.entries("F2"))
    expect eve.send(Server.measuring.save("F2", Edit.of(saved, saved + saved))) fails e
      and e.message.contains("same id")
    remeasure(eve, "F2", [wall("Partition", 9, 2.5)])
    expect eve.send(Server.measuring.save("F2", Edit.of(saved, []))) fails e
      and e.code == "changed_elsewhere"
  })
}

test "nobody else can read or edit her measurements" {
  play(() => {
    (_, ash) = (issued(), joined("ash"))
    clearing = Server.measuring.save("F1", Edit.of(entries_of(her_rows()), []))
    expect ash.send(Server.measuring.entries("F1")) fails e and e.kind is :forbidden
    expect ash.send(clearing) fails e and e.kind is :forbidden
    expect anonymous().send(Server.measuring.entries("F1")) fails e and e.kind is :signed_out
  })
}

// ## Through the page

test "she measures an item and issues the bill, which a visitor then sees" with test_tabs {
  play(() => {
    (tab, visitor) = (unissued().open_tab("/items/F1"), open_tab("/", browser: "visitor"))
    type_row(tab, 1, wall("Long walls", 250.5, 3, count: 2))
    tab.press_in("Depth 1", "enter")
    expect tab.is_focused("Location 2") and tab.value("Drawing 2") == "A-101"
    type_row(tab, 2, opening("Door", 0.9, 2.1))
    expect tab.texts(css(".row-quantity")) == ["1,503.00", "−1.89"]
    expect tab.texts(css("output")) == ["Total 1,501.11 m²"]

    tab.click("Save measurements")
    tab.click("Bill")
    tab.click("Issue the bill")
    tab.click("Issue")
    wait(3s)
    expect visitor.texts(css("td .measured")) == ["1,501.11 m²"]
  })
}

test "a mistake in a row is explained, and what was typed stays" with test_tabs {
  play(() => {
    tab = issued().open_tab("/items/F2")
    tab.type("Length 1", "2400")
    tab.click("Save measurements")
    expect tab.is_visible("Enter metres, such as 2.4.") and tab.value("Length 1") == "2400"
    tab.type("Length 1", "")
    tab.click("Save measurements")
    expect tab.is_visible("Row 1 (Partition) needs two dimensions, as this item is in m².")
  })
}

test "she rewords an unissued bill's item, and then removes it" with test_tabs {
  play(() => {
    tab = unissued().open_tab("/items/F1")
    tab.click("Edit item")
    tab.type("What's measured", "Stonework")
    tab.click("Save")
    expect tab.is_visible("Stonework")
    tab.click("Remove item")
    tab.click("Remove")
    expect tab.address() == "/" and tab.is_visible("The bill has no items yet.")
  })
}
