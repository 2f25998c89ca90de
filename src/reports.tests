// Reports of missing items, until they're filed.
import tasks
import test_tabs { BrowserTab, css, open_tab }
import server/scenarios { TestClient, anonymous, becomes_true, wait }
import ../share/measure { Row }
import ./account { joined }
import ./main { play }
import ./queries
import ./testing/actions { adopting, decide_on, publication, raising, reporting, set_disabled }
import ./testing/readings { addenda_lines, statuses }
import ./testing/rows { birchs_trays, run_of, two_runs, two_walls, wall }
import ./testing/screens { type_rows }
import ./testing/setups { issued_without_trays, reported, unissued }

with scenarios

test "reports are numbered with a bidder's other queries, and several can wait" {
  play(() => {
    (_, ash, birch) = reported()
    ash.send(raising("F10.1", two_walls(north: 11)))
    ash.send(reporting([wall("Plinth", 4, 1)], description: "No plinth", unit: :m2))
    ash.send(Server.queries.withdraw(1))
    expect ash.send(Server.queries.mine()).map(it => "{it.number} {it.description} {it.unit.name}")
      == ["3 No plinth m2", "2 Brickwork m2", "1 No cavity trays, says Ash Ltd m"]
    expect statuses(ash) == [:waiting, :waiting, :withdrawn] and statuses(birch) == [:waiting]
  })
}

test "only a bidder can report, and only once the bill is issued" {
  play(() => {
    (eve, ash, sending) = (unissued(), joined("ash"), reporting(two_runs()))
    expect ash.send(sending) fails e and e.kind is :not_found
    expect eve.send(sending) fails e and e.kind is :forbidden
    expect anonymous().send(sending) fails e and e.kind is :signed_out
  })
}

test "a bidder can send fifty reports in all, even at once, and can then still query an item" {
  set_time_limit(5m)
  play(() => {
    (_, ash, birch) = reported()
    sending = reporting([run_of("Porch", 2)])
    for number in 2..=49 {
      ash.send(sending)
      ash.send(Server.queries.withdraw(number))
    }

    expect tasks.map_index(3, _ => ash.post_call(sending).status()).sorted() == [200, 400, 400]
    ash.send(Server.queries.withdraw(50))
    expect ash.send(sending) fails e and e.message.contains("at most 50 reports")
    ash.send(raising("F10.1", two_walls(north: 11)))
    birch.send(sending)
  })
}

test "reports and other queries share a bidder's 10,000 rows" {
  set_time_limit(5m)
  play(() => {
    (_, ash) = (issued_without_trays(), joined("ash"))
    runs = List.filled(301, run_of("Pier", 1))
    expect ash.send(reporting(runs)) fails e and e.message.contains("at most 300 rows")
    expect ash.send(reporting([])) fails e and e.message.starts_with("Show your working")
    for _ in 0..33 { ash.send(reporting(runs[..300])) }
    expect ash.send(raising("J42.2", runs[..101])) fails e and e.message.contains("10,000 rows")
    ash.send(raising("J42.2", runs[..99]))
    expect ash.send(reporting(runs[..2])) fails e and e.message.contains("10,000 rows")
    ash.send(reporting(runs[..1]))
  })
}

test "a report that isn't filed can be declined, but not adopted from or accepted" with test_tabs {
  play(() => {
    (eve, ash, _) = reported()
    refusal = "File this report under a new item first."
    expect eve.send(adopting(eve, "ash", 0)) fails e and e.message == refusal
    expect decide_on(eve, "ash", :accepted) fails e and e.message == refusal
    decide_on(eve, "ash", :declined, note: "Measured elsewhere")
    expect eve.open_tab("/publish").texts(css(".replies a")) == ["Not in the bill · ash"]
    eve.send(publication(eve))

    tab = ash.open_tab("/queries")
    expect tab.texts(css("article .badge")) == ["Declined"] and addenda_lines().is_empty()
    expect tab.texts(css("article p"))
      == ["No cavity trays, says Ash Ltd", "You measured 20.00 m.", "Measured elsewhere"]
  })
}

test "reports come first in the queue, as they were sent, unless their bidder is disabled"
    with test_tabs {
  play(() => {
    (eve, ash, birch) = (issued_without_trays(), joined("ash"), joined("birch"))
    ash.send(raising("F10.1", two_walls(north: 11)))
    birch.send(reporting(birchs_trays().reversed()))
    ash.send(reporting(two_runs(), description: "No trays"))
    tab = eve.open_tab("/review")
    expect tab.texts(css(".queue :is(h2, h3, a)")) == [
      "3 to decide",
      "Not in the bill",
      "birch +17.00 m Trays missing",
      "ash +20.00 m No trays",
      "F10.1 Brickwork",
      "ash +3.00 m²",
    ]
    expect tab.texts(css(".reported")) == ["Reported as missing: Trays missing"]
    expect tab.has_text(css(".comparison"), "“See the sections.”")
    expect tab.texts(css("td")).chunks(4).map(cells => cells.join(" | "))
      == ["Link | A-201 | 2 × 3.50 | 7.00", "North wall | A-201 | 1 × 10.00 | 10.00"]
    tab.press("j")
    expect tab.has_text(css("tr[aria-current]"), "North wall")

    set_disabled(eve, "birch", true)
    expect becomes_true(3s, () => tab.is_visible("2 to decide"))
    expect tab.texts(css("nav .badge")) == ["2"]
    expect tab.texts(css("details a")) == ["birch Disabled bidder Trays missing"]
  })
}

// ## The bidder's form

fn begin_report(bidder: TestClient, rows: [Row]) -> BrowserTab {
  tab = bidder.open_tab("/")
  tab.click("Report a missing item")
  tab.type("What's missing", "Trays missing")
  tab.type("Measured in", "m")
  type_rows(tab, rows)
  tab
}

test "a bidder reports from the bill once, whatever the network does, and withdraws it"
    with test_tabs {
  play(() => {
    (_, birch) = (issued_without_trays(), joined("birch"))
    tab = begin_report(birch, birchs_trays())
    tab.type("Note for the estimator (optional)", "See the sections.")
    expect tab.texts(css("output")) == ["Total 17.00 m"]
    tab.set_network(each(:ok, :lost_reply(1)))
    tab.click("Send the report")
    wait(45s)
    expect tab.texts(css("article :is(h3, p, .badge)"))
      == ["Missing item", "Waiting", "Trays missing", "You measured 17.00 m."]
    expect birch.send(Server.queries.mine()).map(it => (it.rows, it.note))
      == [(birchs_trays(), Text("See the sections."))]

    tab.click("Withdraw query 1")
    tab.click("Withdraw")
    expect statuses(birch) == [:withdrawn]
    tab.visit("/report")
    expect tab.value("What's missing") == "" and tab.value("Location 1") == ""
  })
}

table Mistake    | refusal: Str {
  blank          | "Describe it in up to 500 characters."
  too_long       | "Describe it in up to 500 characters."
  two_dimensions | "Row 1 (North wall) needs one dimension, as this item is in m."
  nothing_left   | "Your rows have to come to more than zero."
  too_late       | "The deadline for queries has passed."
}

test "a report that's refused says why, and the form keeps what was typed" with test_tabs {
  set_time_limit(5m)
  play(() => {
    (_, ash, mistake) = (issued_without_trays(), joined("ash"), each(Mistake.all))
    wait(167h + 59m)
    north = run_of("North wall", 10)
    tab = begin_report(ash, [north])
    match mistake {
      :blank => tab.type("What's missing", " ")
      :too_long => tab.type("What's missing", "x".repeat(501))
      :two_dimensions => tab.type("Depth 1", "3")
      :nothing_left => type_rows(tab, [north, Row { ..north, is_deduction: true }])
      :too_late => wait(2m)
    }

    fields = ["What's missing", "Measured in", "Location 1", "Length 1", "Depth 1"]
    typed = fields.map(field => tab.value(field))
    tab.click("Send the report")
    expect tab.has_text(css("form"), mistake.refusal) and statuses(ash).is_empty()
    expect fields.map(field => tab.value(field)) == typed and typed[2] == "North wall"
  })
}

test "a visitor is asked to sign in first, and the bill offers no report after the deadline"
    with test_tabs {
  play(() => {
    desk = issued_without_trays().open_tab("/")
    expect not desk.is_visible("Report a missing item")
    desk.close()
    tab = open_tab("/", browser: "visitor")
    tab.click("Report a missing item")
    expect tab.is_visible("Password") and not tab.is_visible("Send the report")
    tab.close()
    wait(169h)
    expect not open_tab("/", browser: "visitor").is_visible("Report a missing item")
  })
}
