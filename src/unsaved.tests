// A change that hasn't been saved comes back on its own row, and never on another.
import calls { Edit, Seen }
import random
import test_tabs { css }
import server/scenarios { TestClient, kill, start }
import ../share/measure { Location, Row }
import ./bill
import ./deciding
import ./importing
import ./main { play }
import ./measuring
import ./preparing
import ./queries
import ./testing/actions { issue, publication, raising, save_form }
import ./testing/readings { addenda_lines, review_of }
import ./testing/rows { on_a201, two_walls, two_walls_and_link, wall }
import ./testing/setups { issued, querying, unissued }

with scenarios

fn with_link_and_porch() -> List<Row> { two_walls_and_link() + [on_a201(wall("Porch", 2, 3))] }

test "an unsaved change to a row that she undid doesn't land on the next that she adopts"
    with test_tabs {
  play(() => {
    (eve, _) = (issued(rows: two_walls()), querying("ash", rows: with_link_and_porch()))
    tab = eve.open_tab("/review")
    tab.click("Adopt Link")
    tab.click("Edit your rows")
    tab.type("Count 3", "2")
    tab.back()
    tab.click("Undo Link")
    tab.click("Adopt Porch")
    tab.click("Edit your rows")
    expect tab.value("Location 3") == "Porch" and tab.value("Count 3") == "1"

    tab.type("Length 1", "11")
    tab.click("Save measurements")
    eve.send(publication(eve))
    expect addenda_lines() == ["1: F1 60.00 to 69.00"]
  })
}

fn paste_walls(eve: TestClient, second: Str) {
  first = "F10.1,Masonry,Brickwork,m2,A-201,North wall,1,10,,3"
  eve.send(Server.importing.add_items("{first}\n,,,,A-201,{second},,3"))
}

test "an unsaved change to an item that she removed doesn't land on the one that she pastes again"
    with test_tabs {
  play(() => {
    eve = unissued()
    paste_walls(eve, "South wall,1,10")
    tab = eve.open_tab("/items/F10.1")
    tab.type("Count 2", "2")
    tab.click("Remove item")
    tab.click("Remove")
    paste_walls(eve, "East wall,1,6")
    tab.visit("/items/F10.1")
    expect tab.value("Location 2") == "East wall" and tab.value("Count 2") == "1"
    expect tab.texts(css("output")) == ["Total 48.00 m²"]
  })
}

test "an unsaved change to a row that's still there comes back" with test_tabs {
  play(() => {
    (eve, _) = (issued(rows: two_walls()), querying("ash", rows: with_link_and_porch()))
    tab = eve.open_tab("/review")
    tab.click("Adopt Link")
    tab.click("Edit your rows")
    tab.type("Length 1", "11")
    tab.back()
    tab.click("Undo Link")
    tab.click("Adopt Porch")
    tab.click("Edit your rows")
    expect tab.texts(css(".row-quantity")) == ["33.00", "30.00", "6.00"]
  })
}

test "if a row that she changed has gone, all of her unsaved changes are only listed"
    with test_tabs {
  play(() => {
    (eve, _) = (issued(rows: two_walls()), querying("ash", rows: two_walls_and_link()))
    tab = eve.open_tab("/review")
    tab.click("Adopt Link")
    tab.click("Edit your rows")
    tab.type("Length 1", "11")
    tab.type("Count 3", "2")
    tab.back()
    tab.click("Undo Link")
    tab.click("Edit your rows")
    expect tab.texts(css(".row-quantity")) == ["30.00", "30.00"]
    expect tab.screen().contains("These couldn't be put back:\nLength 1\n11\nCount 3\n2\n")
  })
}

// A bidder's form starts from their last query, and numbers its rows afresh each time.
test "a bidder's unsaved change doesn't land on the rows of a later query" with test_tabs {
  play(() => {
    (_, ash) = (issued(rows: two_walls()), querying("ash", rows: two_walls_and_link()))
    ash.send(Server.queries.withdraw(1))
    tab = ash.open_tab("/items/F1")
    tab.type("Count 3", "2")
    tab.click("Bill")
    ash.send(raising("F1", two_walls() + with_link_and_porch()[3..]))
    ash.send(Server.queries.withdraw(2))
    tab.visit("/items/F1")
    expect tab.texts(css(".row-quantity")) == ["30.00", "30.00", "6.00"]
    tab.click("Continue here")
    expect tab.value("Location 3") == "Link" and tab.value("Count 3") == "2"
  })
}

// A form finds a change's row by its id. So whatever makes a row, its id has to be a new one.
test "however her rows come and go, an id only ever stands for one of them" (seed: u32) {
  set_time_limit(2m)
  var rng = random.new(seed), places = Map<Int, Text>()
  play(() => {
    eve = unissued()
    for step in 0..24 {
      if step < 3 {
        item = eve.send(Server.bill.whole())?.items.first() else never
        eve.send(Server.preparing.remove_item(Seen.of(item)))
        lines = List.filled_by(
          rng.between(1, 3),
          bay => "F1,Masonry,Brickwork,m2,A-1,Bay {step}.{bay},1,1,1",
        )
        eve.send(Server.importing.add_items(lines.join("\n")))
      } else if step == 3 {
        issue(eve)
        _ = querying("ash", rows: with_link_and_porch())
      } else {
        change_rows(eve, edit rng)
      }

      for entry in eve.send(Server.measuring.entries("F1")) {
        expect places.get_or_insert(entry.id, entry.row.location) == entry.row.location
      }
    }
  })
}

fn change_rows(eve: TestClient, edit rng: random.Rng) {
  shown = review_of(eve, "ash")
  finding = rng.choice(shown.findings) else never
  match rng.below(8) {
    0 => {
      kill()
      start([])
    }
    1 => save_form(eve, "F1", form => form.filter(_ => rng.chance(0.5)))
    2 if shown.working_total != shown.item()?.quantity => eve.send(publication(eve))
    else => if finding.standing is :adopted and finding.pair.line is some(line) {
      eve.send(Server.deciding.undo("F1", Seen.of(line)))
    } else {
      eve.send(Server.deciding.adopt(shown.summary.id, Seen.of(finding.pair)))
    }
  }
}
