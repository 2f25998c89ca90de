import test_tabs { css }
import server/scenarios
import ../share/spreadsheet { has_digit, near_headings }
import ./account { joined }
import ./main { play }
import ./testing/readings { quantities }
import ./testing/setups { drafted, issued }

with scenarios

const two_items = """
  Ref,Section,Description,Unit,Drawing,Location,Count,Length,Width,Depth,Deduct
  g1,Roof,"Deck, 18 mm",m²,A-1,Hall,1,10,5
  ,,,,A-1,Rooflight,2,1,1,,yes

  L1,Doors,Doorsets,nr,A-2,Hall,3
  L1,Doors,Doorsets,nr,A-2,Store,1
  """

test "she pastes a bill, and each quantity comes from its rows" with test_tabs {
  play(() => {
    tab = drafted().open_tab("/")
    tab.click("Paste items")
    tab.type("Your spreadsheet's cells", two_items)
    tab.click("Add them")
    expect tab.texts(css("td .reference")) == ["F1", "G1", "L1"]
    expect tab.texts(css("td .measured")) == ["0.00 m²", "48.00 m²", "4.00 nr"]
  })
}

test "one bad line means that nothing is added" {
  play(() => {
    eve = drafted()
    for (line, refusal) in [
      ("M1,Paint,Walls,kg", "Line 7: The unit should be nr, m, m2 or m3."),
      ("F1,Paint,Walls,m2", "Two items can't both be F1."),
      ("L1,Doors,Frames,nr", "Two items can't both be L1."),
      ("M1,Paint,Rail,m,A-1,Hall", "M1: Row 1 (Hall) needs one dimension, as this item is in m."),
    ] {
      expect eve.send(Server.importing.add_items("{two_items}\n{line}")) fails e
        and e.message == refusal
    }

    expect quantities(eve) == [0]
  })
}

test "cells that are split by tabs may have commas and inch marks in them" {
  items = read_items("R1\tDrains\t4\" pipe, bedded, jointed\tm\tC-1\tYard\t1\t12")
  expect items[0].details.description == "4\" pipe, bedded, jointed"
}

fn outcome(text: Str) -> Text {
  "{(read_items(text) catch problem { return problem.reason.cut(':').1 else never }).size} items"
}

test "a first line with a digit in any cell is read just as it would be further down" {
  for cells in near_headings(["Ref", "Section", "Description", "UNIT", "Drawing", "Location", ""]) {
    line = cells.join("\t")
    expect outcome(line) == if has_digit(cells) { outcome("\n{line}") } else { "0 items" }
  }
}

test "nothing can be imported into an issued bill, or by a bidder" {
  play(() => {
    importing = Server.importing.add_items(two_items)
    expect issued().send(importing) fails e and e.message.contains("has been issued")
    expect joined("ash").send(importing) fails e and e.kind is :forbidden
  })
}
