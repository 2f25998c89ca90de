// The review screen, as the estimator uses it.
import test_tabs { css, role }
import server/scenarios { TestClient, becomes_true, wait }
import ../share/measure { Row }
import ./account { joined, signed_in }
import ./deciding
import ./main { play }
import ./measuring
import ./queries
import ./review
import ./sample
import ./testing/actions { adopting, decide_on, publication, raising, remeasure, set_disabled }
import ./testing/readings { review_of }
import ./testing/rows {
  birchs_rows, her_rows, on_a201, opening, two_walls, wall, wall_with_windows,
}
import ./testing/screens { press, totals }
import ./testing/setups { issued, querying, two_windows_found }

with scenarios, test_tabs

test "the first query opens with both sets of rows, and the largest difference on top" {
  play(() => {
    (eve, ash, _) = (issued(), querying("ash"), querying("birch", rows: birchs_rows()))
    ash.send(raising("F2", [wall("Partition", 10, 2.5)]))
    tab = eve.open_tab("/review")
    expect tab.texts(css(".queue .bidder")) == ["ash", "birch", "ash"]
    expect tab.texts(css(".queue .measured")) == ["−31.50 m²", "−31.00 m²", "+5.00 m²"]
    expect tab.texts(role(:tab)) == ["ash · 68.50", "birch · 69.00"]
    expect totals(tab) == "100.00 | 100.00 | 68.50 | −31.50"
    expect tab.texts(css(".cause")) == [
      "You counted this twice",
      "You never deducted this",
      "The lengths differ",
      "Agrees",
      "Agrees",
    ]
    expect tab.texts(css(".sum"))[..6].chunks(2).map(sides => sides.join(" | ")) == [
      "1 × 10.00 × 3.00 = 30.00 | No row",
      "No row | Deduct 1 × 2.00 × 1.50 = 3.00",
      "1 × 14.00 × 3.00 = 42.00 | 1 × 14.50 × 3.00 = 43.50",
    ]
    expect tab.texts(css(".effect")) == ["−30.00 m²", "−3.00 m²", "+1.50 m²"]
    expect tab.texts(css(".seconded")) == ["Also found by birch"]
    expect tab.attribute(css("#finding-1 .bar.downward"), "style")?.contains("width: 5%") == true
    expect tab.count(css(".bar.downward")) == 2
  })
}

test "an adopted row keeps its place, shows for the other bidder too, and can be undone" {
  play(() => {
    (eve, _, _) = (issued(), querying("ash"), querying("birch", rows: birchs_rows()))
    tab = eve.open_tab("/review")
    tab.click("Adopt South wall")
    tab.click("Adopt N wall")
    expect totals(tab) == "100.00 | 71.50 | 68.50 | −3.00"
    expect tab.has_text(css("#finding-0"), "Adopted")
      and not tab.has_text(css("#finding-1"), "Adopted")
    tab.click("birch · 69.00")
    tab.click("Undo South wall")
    expect totals(tab) == "100.00 | 101.50 | 69.00 | −32.50"
  })
}

test "the window in the next classroom isn't shown as a double count, or as found by another" {
  play(() => {
    eve = two_windows_found("Classroom 1 window W1", "Classroom 2 window W1")
    tab = eve.open_tab("/review")
    expect tab.texts(css(".cause")) == ["You never deducted this", "Agrees"]
    expect tab.count(css(".seconded")) == 0

    remeasure(eve, "F1", wall_with_windows(["Classroom 1 window W1", "Classroom 2 window W1"]))
    eve.send(publication(eve))
    tab.reload()
    expect tab.texts(css(".cause")) == ["They never deducted this", "Agrees", "Agrees"]
    expect tab.texts(css(".effect")) == ["+3.00 m²"]
    expect totals(tab) == "54.00 | 54.00 | 57.00 | +3.00"
  })
}

test "windows that only agree in size come between the differences and the rows that agree" {
  play(() => {
    eve = issued(rows: two_walls() + [on_a201(opening("Hall window", 2, 1.5))])
    ashs = [wall("North wall", 12, 3), wall("S elevation", 10, 3), opening("Store window", 2, 1.5)]
    _ = querying("ash", rows: ashs.map(row => on_a201(row)))
    tab = eve.open_tab("/review")
    expect tab.texts(css(".cause"))
      == ["The lengths differ", "Same quantity, different name", "Agrees"]
    expect tab.texts(css(".effect")) == ["+6.00 m²"] and tab.count(css("td button")) == 1
    expect tab.texts(css("#finding-1 small")) == ["Hall window · A-201", "Store window · A-201"]
    press(tab, "j a")
    expect totals(tab) == "57.00 | 57.00 | 63.00 | +6.00"
  })
}

test "a double count shows the location and drawing of the row that it repeats" {
  play(() => {
    ground_floor = wall("North wall", 10, 3)
    first_floor = Row { ..ground_floor, drawing: "A-102" }
    eve = issued(rows: [ground_floor, first_floor])
    _ = querying("ash", rows: [ground_floor])
    tab = eve.open_tab("/review")
    expect tab.texts(css(".cause"))[0] == "You counted this twice"
    expect tab.texts(css(".effect")) == ["−30.00 m²"]
    expect tab.texts(css("#finding-0 small"))
      == ["Repeats North wall · A-101", "North wall · A-102"]

    partition = wall("Partition", 8, 2.5)
    joined("birch").send(raising("F2", [partition, Row { ..partition, drawing: "A-300" }]))
    wait(3s)
    press(tab, "n")
    expect tab.texts(css(".cause"))[0] == "They counted this twice"
    expect tab.texts(css("#finding-0 small")) == ["Repeats Partition · A-101", "Partition · A-300"]
  })
}

test "a new query opens by itself, and loses its buttons when it's withdrawn" {
  play(() => {
    tab = issued().open_tab("/review")
    expect tab.is_visible("There's nothing to decide")
    ash = querying("ash")
    wait(3s)
    expect tab.is_visible("Adopt South wall") and tab.is_visible("1 to decide")
    ash.send(Server.queries.withdraw(1))
    wait(3s)
    expect not tab.is_visible("Adopt South wall") and tab.is_visible("0 to decide")
  })
}

test "a query that waits through an addendum is set against the corrected bill" {
  play(() => {
    (eve, _) = (issued(), querying("ash"))
    eve.send(adopting(eve, "ash", 0))
    eve.send(publication(eve))
    tab = eve.open_tab("/review")
    expect tab.texts(css(".queue .measured")) == ["−1.50 m²"]
    expect totals(tab) == "70.00 | 70.00 | 68.50 | −1.50"
    expect tab.has_text(css(".comparison"), "when the bill had 100.00 m²")
  })
}

// Both call themselves Ash Ltd and ask for the same, from ash@example.com and other@example.com.
fn two_ashes() -> List<TestClient> {
  ["ash", "other"].map(name => {
    bidder = joined(name, company: "Ash Ltd")
    bidder.send(raising("F1", two_walls(north: 12)))
    bidder
  })
}

test "bidders with one name are told apart by their addresses, which only estimators see" {
  play(() => {
    (eve, bidders) = (issued(rows: two_walls()), two_ashes())
    tab = eve.open_tab("/review")
    expect tab.texts(css(".sender")) == ["Ash Ltd · ash@example.com"]
    press(tab, "n")
    expect tab.texts(css(".sender")) == ["Ash Ltd · other@example.com"]

    ids = eve.send(Server.review.queue())[0].queries.map(it => it.id)
    for id in ids {
      eve.send(Server.deciding.decide(id, :declined, "See A-201."))
    }

    tab.visit("/publish")
    expect tab.texts(css(".replies a")) == ["F1 · Ash Ltd", "F1 · Ash Ltd"]
    expect tab.texts(css(".replies .email")) == ["ash@example.com", "other@example.com"]

    asking = Server.review.emails(ids.map(id => id.bidder_id))
    expect bidders[0].send(asking) fails e and e.kind is :forbidden
  })
}

test "a disabled bidder's query is set aside, and comes back when they're enabled" {
  play(() => {
    (eve, _) = (issued(rows: two_walls()), two_ashes())
    tab = eve.open_tab("/review")
    set_disabled(eve, "other", true)
    expect becomes_true(3s, () => tab.is_visible("1 to decide"))
    expect tab.count(css(".seconded")) == 0 and tab.count(role(:tab)) == 1
    expect tab.texts(css("nav .badge")) == ["1"]
    expect eve.open_tab("/publish").is_visible("1 query to decide")
    press(tab, "n")
    expect tab.texts(css(".sender")) == ["Ash Ltd · ash@example.com"]
    tab.click("1 answered, withdrawn or set aside")
    expect tab.texts(css("details a")) == ["Ash Ltd Disabled bidder"]

    set_disabled(eve, "other", false)
    expect becomes_true(3s, () => tab.is_visible("2 to decide"))
    expect tab.count(css("details")) == 0
    for email in ["ash@example.com", "other@example.com"] {
      expect tab.texts(css(".sender")) == ["Ash Ltd · {email}"]
      expect tab.texts(css(".seconded")) == ["Also found by Ash Ltd"]
      press(tab, "n")
    }
  })
}

test "she can still open a disabled bidder's query, adopt from it and decide it" {
  play(() => {
    (eve, _) = (issued(), querying("ash"))
    set_disabled(eve, "ash", true)
    tab = eve.open_tab("/review")
    expect tab.is_visible("There's nothing to decide")
    tab.click("1 answered, withdrawn or set aside")
    tab.click(css("details a"))
    expect tab.texts(css(".sender")) == ["ash · ash@example.com Disabled bidder"]
    press(tab, "a y enter")
    expect tab.texts(css(".queue .badge")) == ["Accepted"] and tab.count(css("details")) == 0
    eve.send(publication(eve))
    expect review_of(eve, "ash").summary.status is :answered(_)
  })
}

test "the sample's bidders have no address" {
  play(() => {
    eve = signed_in("admin")
    eve.send(Server.sample.load())
    tab = eve.open_tab("/review")
    expect tab.texts(css(".sender")) == ["Okafor Building"]
    decide_on(eve, "Okafor Building", :declined, note: "See S-100.")
    tab.visit("/publish")
    expect tab.texts(css(".replies small")) == ["See S-100."]
  })
}

test "she works through the queue from the keyboard" {
  play(() => {
    (eve, _, _) = (issued(), querying("ash"), querying("birch", rows: birchs_rows()))
    tab = eve.open_tab("/review")
    press(tab, "a a j a down a k u")
    expect totals(tab) == "100.00 | 71.50 | 68.50 | −3.00"
    press(tab, "y")
    expect tab.is_visible("The next addendum will correct the quantity to 71.50 m².")
    press(tab, "enter")
    expect totals(tab) == "100.00 | 71.50 | 69.00 | −2.50"

    wait(1s)
    press(tab, "d enter")
    expect tab.is_visible("Give the bidder a reason.")
    wait(1s)
    tab.type(css("dialog input"), "W2 is larger.")
    press(tab, "enter")
    expect tab.is_visible("There's nothing to decide")
    expect tab.texts(css(".queue .badge")) == ["Accepted", "Declined"]
  })
}

test "one key doesn't delete a row that she has typed and not yet published" {
  play(() => {
    (eve, _) = (issued(), querying("ash"))
    remeasure(eve, "F1", her_rows() + [wall("Porch", 20, 2)])
    tab = eve.open_tab("/review")
    press(tab, "a")
    expect totals(tab) == "100.00 | 140.00 | 68.50 | −71.50"
    expect tab.has_text(css("dialog"), "1 × 20.00 × 2.00")
    press(tab, "escape")
    expect totals(tab) == "100.00 | 140.00 | 68.50 | −71.50"
  })
}

type Unpublished = typed | resized | removed | adopted_from_another

// Leaves her with one such change. Returns the place of the row in Ash's review that would undo it.
fn make_change(eve: TestClient, change: Unpublished) -> Text {
  match change {
    :typed => remeasure(eve, "F1", her_rows() + [wall("Porch", 20, 2)])
    :resized => remeasure(eve, "F1", [wall("North wall", 15, 3)] + her_rows()[1..])
    :removed => remeasure(eve, "F1", her_rows()[..3])
    :adopted_from_another => {
      _ = querying("birch", rows: [wall("North wall", 16, 3)] + her_rows()[1..])
      eve.send(adopting(eve, "birch", 0))
    }
  }

  match change {
    :typed => "Porch"
    :removed => "W1"
    else => "N wall"
  }
}

test "no unpublished change is adopted over until she agrees" {
  play(() => {
    (eve, _) = (issued(), querying("ash"))
    button: Text = "Adopt {make_change(eve, each(Unpublished.all))}"
    (before, tab) = (eve.send(Server.measuring.entries("F1")), eve.open_tab("/review"))
    tab.click(button)
    expect eve.send(Server.measuring.entries("F1")) == before
    tab.click("Keep mine")
    expect eve.send(Server.measuring.entries("F1")) == before

    wait(1s)
    tab.click(button)
    tab.click("Adopt theirs")
    expect eve.send(Server.measuring.entries("F1")) != before and not tab.is_visible(button)
  })
}

test "the keys also go between queries, reopen one, and list themselves" {
  play(() => {
    (eve, _, _, _) = (issued(), querying("ash"), querying("birch"), querying("cedar"))
    decide_on(eve, "ash", :declined, note: "See A-101.")
    (tab, current) = (eve.open_tab("/review"), css("#current-query .bidder"))
    expect tab.texts(current) == ["birch"] and tab.is_visible("2 to decide")
    press(tab, "p r")
    expect tab.texts(current) == ["ash"] and tab.is_visible("3 to decide")
    press(tab, "n n ?")
    expect tab.is_visible("Put your published row back")
    press(tab, "escape")
    expect tab.texts(current) == ["cedar"]
    press(tab, "e")
    expect tab.address() == "/items/F1"
  })
}

test "the largest query that a bidder can send is shown exactly" {
  set_time_limit(2m)
  play(() => {
    huge = Row { ..wall("All", 999.999, 999.999, count: 9_999), width: 999.997 }
    eve = signed_in("admin")
    eve.send(Server.sample.load())
    joined("ash").send(raising("D20.2", List.filled(299, huge) + [Row { ..huge, count: 1 }]))
    tab = eve.open_tab("/review")
    press(tab, "n")  // past the sample's report
    expect tab.texts(css("dd"))[2] == "2,989,687,051,510,927.02 m³"
    expect tab.count(css(".cause")) == 305
  })
}
