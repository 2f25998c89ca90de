import test_tabs { css, role }
import server/scenarios { TestClient, anonymous, kill, start, wait }
import ../share/inputs { ItemDetails }
import ./account { joined }
import ./drafting
import ./main { play }
import ./measuring
import ./publishing
import ./queries
import ./testing/actions {
  adopting_at, decide_on, discarding, draft_trays, file_under, publication, raising, remeasure,
  reporting, rewording, undoing_at,
}
import ./testing/readings {
  addenda_lines, downloaded, findings, quantities, queue_lines, review_of, statuses,
}
import ./testing/rows { birchs_trays, run_of, tray_rows, trays, two_runs, two_walls }
import ./testing/screens { press, replies_to, totals, type_trays }
import ./testing/setups { reported }

with scenarios

// Drafts F30.1, files these bidders' reports under it, adopts both of Ash's rows and accepts him.
fn accept_ash(eve: TestClient, filed: [Str]) {
  draft_trays(eve)
  for bidder in filed { file_under(eve, bidder) }
  for wall in ["North wall", "South wall"] { eve.send(adopting_at(eve, "ash", wall)) }
  decide_on(eve, "ash", :accepted)
}

test "two reports become one new item, and each reply names it" with test_tabs {
  play(() => {
    (eve, ash, birch) = reported()
    expect queue_lines(eve) == ["unfiled: ash undecided, birch undecided"]
    draft_trays(eve)
    for bidder in ["ash", "birch"] { file_under(eve, bidder) }
    expect findings(review_of(eve, "ash")) == [
      "10.00 You never measured this (differs) with birch",
      "10.00 You never measured this (differs)",
    ]

    for wall in ["North wall", "South wall"] { eve.send(adopting_at(eve, "ash", wall)) }
    shown = review_of(eve, "birch")
    expect shown.working_total == 20 and shown.summary.challenged == 0
    expect shown.findings.map(it => "{it.effect} {it.standing.name}").sorted()
      == ["-10.00 differs", "10.00 adopted", "7.00 differs"]

    eve.send(adopting_at(eve, "birch", "Link"))
    for bidder in ["ash", "birch"] { decide_on(eve, bidder, :accepted) }
    kill()
    start([])
    eve.send(publication(eve))
    expect addenda_lines() == ["1: F30.1 new to 27.00"] and quantities(anonymous()) == [60, 27, 68]
    expect downloaded()[2] == "F30.1|Masonry|Cavity trays|m|27.00|0.00|Addendum 1"
    for bidder in [ash, birch] {
      expect replies_to(bidder)
        == ["Accepted", "This is now item F30.1 in the bill. See Addendum 1."]
    }
  })
}

test "a report is only filed under a new item of its unit, which then keeps that unit" {
  play(() => {
    (eve, ash, _) = reported()
    draft_trays(eve)
    eve.send(Server.drafting.add("F30.2", ItemDetails { ..trays, unit: :m2 }))
    expect file_under(eve, "ash", reference: "F30.2") fails e
      and e.message == "This report is in m, but F30.2 is in m²."
    expect file_under(eve, "ash", reference: "J42.2") fails e
      and e.message.contains("original bill")
    expect file_under(eve, "ash", reference: "F99.9") fails e and e.kind is :not_found
    file_under(eve, "ash")
    expect eve.send(rewording(ItemDetails { ..trays, unit: :m2 })) fails e
      and e.message.starts_with("The unit can't change")

    for wall in ["North wall", "South wall"] { eve.send(adopting_at(eve, "ash", wall)) }
    decide_on(eve, "ash", :accepted)
    expect eve.send(publication(eve)) fails e and e.message.starts_with("F30.2 comes to zero")
    expect statuses(ash) == [:waiting] and addenda_lines().is_empty()
    eve.send(discarding(eve, "F30.2"))
    eve.send(publication(eve))
    expect statuses(ash)[0] is :answered(_) and addenda_lines() == ["1: F30.1 new to 20.00"]
  })
}

test "only a report that's waiting can be filed or unfiled" {
  play(() => {
    (eve, _, birch) = reported()
    accept_ash(eve, ["ash", "birch"])
    birch.send(Server.queries.withdraw(1))
    joined("cedar").send(raising("J42.2", two_runs()))
    eve.send(publication(eve))
    for (bidder, why) in [("ash", "answered"), ("birch", "withdrawn"), ("cedar", "Only a report")] {
      expect file_under(eve, bidder) fails e and e.message.contains(why)
      expect eve.send(Server.filing.unfile(review_of(eve, bidder).summary.id)) fails e
        and e.message.contains(why)
    }
  })
}

test "discarding a draft unfiles its reports, reopens an acceptance and leaves a decline"
    with test_tabs {
  play(() => {
    (eve, ash, birch) = reported()
    accept_ash(eve, ["ash", "birch"])
    decide_on(eve, "birch", :declined, note: "Measured elsewhere")
    eve.send(discarding(eve, "F30.1"))
    expect queue_lines(eve) == ["unfiled: ash undecided, birch declined"]

    eve.send(publication(eve))
    expect replies_to(birch) == ["Declined", "Measured elsewhere"] and statuses(ash) == [:waiting]
    expect eve.send(Server.publishing.pending()).number == 1
    draft_trays(eve)
    expect eve.send(Server.measuring.entries("F30.1")).is_empty()
    expect review_of(eve, "ash").item() is none
  })
}

test "moving or unfiling a report reopens its acceptance, and leaves her rows alone" {
  play(() => {
    (eve, _, _) = reported()
    accept_ash(eve, ["ash"])
    file_under(eve, "ash")
    expect queue_lines(eve)[1] == "F30.1: ash accepted"

    eve.send(Server.drafting.add("F30.3", trays))
    if each(true, false) {
      file_under(eve, "ash", reference: "F30.3")
      expect queue_lines(eve) == ["unfiled: birch undecided", "F30.3: ash undecided"]
    } else {
      eve.send(Server.filing.unfile(review_of(eve, "ash").summary.id))
      expect queue_lines(eve) == ["unfiled: ash undecided, birch undecided"]
    }

    expect decide_on(eve, "ash", :accepted) fails e and e.kind is :invalid
    expect eve.send(Server.drafting.new_items()).map(it => it.total) == [20, 0]
  })
}

test "undoing a report's last adopted row reopens it" {
  play(() => {
    (eve, _, _) = reported()
    accept_ash(eve, ["ash"])
    eve.send(undoing_at(eve, "ash", "North wall"))
    expect queue_lines(eve)[1] == "F30.1: ash accepted"
    eve.send(undoing_at(eve, "ash", "South wall"))
    expect queue_lines(eve)[1] == "F30.1: ash undecided"
  })
}

test "a report waits through its item's addendum, beside an ordinary query, and then corrects it"
    with test_tabs {
  play(() => {
    (eve, _, birch) = reported()
    accept_ash(eve, ["ash", "birch"])
    remeasure(eve, "F10.1", two_walls(north: 11))
    eve.send(publication(eve))
    first: List<Text> = ["1: F10.1 60.00 to 63.00", "1: F30.1 new to 20.00"]
    expect addenda_lines() == first
    birch.send(raising("F30.1", birchs_trays()))
    expect statuses(birch) == [:waiting, :waiting]

    eve.send(adopting_at(eve, "birch", "Link"))
    decide_on(eve, "birch", :accepted)
    eve.send(publication(eve))
    expect addenda_lines() == ["2: F30.1 20.00 to 27.00"] + first
    expect replies_to(birch)
      == ["Waiting", "Accepted", "This is now item F30.1 in the bill. See Addendum 2."]
    expect birch.open_tab("/").texts(css("td .badge")) == ["Issued as 60.00", "Added by Addendum 1"]
    expect downloaded()[2] == "F30.1|Masonry|Cavity trays|m|27.00|0.00|Addendum 1, Addendum 2"
  })
}

test "a report that comes after its item names that addendum, and a declined one names nothing"
    with test_tabs {
  play(() => {
    (eve, ash, _) = reported()
    draft_trays(eve, rows: tray_rows())
    eve.send(publication(eve))
    cedar = joined("cedar")
    cedar.send(reporting(tray_rows()))
    for bidder in ["ash", "cedar"] { file_under(eve, bidder) }
    decide_on(eve, "cedar", :accepted)
    decide_on(eve, "ash", :declined, note: "Too low")
    eve.send(publication(eve))
    expect replies_to(cedar) == ["Accepted", "This is now item F30.1 in the bill. See Addendum 1."]
    expect replies_to(ash) == ["Declined", "Too low"] and addenda_lines().size == 1
  })
}

test "a bidder with several reports on an item is one of the thirty, and seconds from any of them" {
  set_time_limit(5m)
  play(() => {
    (eve, ash, birch) = reported()
    ash.send(reporting(two_runs()))
    birch.send(reporting(two_runs()))
    names = List.filled_by(30, number => "rival{number}")
    for name in names {
      rival = joined(name)
      for row in [run_of("Porch", 2), run_of("North wall", 10)] { rival.send(reporting([row])) }
    }

    draft_trays(eve)
    for it in eve.send(Server.review.queue())[0].queries {
      eve.send(Server.filing.file(it.id, "F30.1"))
    }

    expect review_of(eve, "ash").findings.map(it => it.seconded_by)
      == [["birch"] + names[..29], ["birch"]]
  })
}

test "filed reports use up none of their bidder's twenty queries on the item" {
  play(() => {
    (eve, ash, _) = reported()
    draft_trays(eve, rows: tray_rows())
    file_under(eve, "ash")
    eve.send(publication(eve))
    for number in 2..=21 {
      ash.send(raising("F30.1", two_runs()))
      ash.send(Server.queries.withdraw(number))
    }

    expect ash.send(raising("F30.1", two_runs())) fails e and e.message.contains("20 times")
  })
}

// ## Through the page

test "she drafts an item from a report, files both, adopts and accepts, all from the keyboard"
    with test_tabs {
  play(() => {
    (eve, _, _) = reported()
    tab = eve.open_tab("/review")
    expect tab.texts(css(".queue :is(h2, h3)")) == ["2 to decide", "Not in the bill"]
    press(tab, "a y")
    expect tab.has_text(css(".toast"), "File this report") and not tab.is_visible("Accept")

    press(tab, "f enter")
    fields = ["Reference", "Section", "What's measured", "Measured in"]
    expect fields.map(field => tab.value(field)) == ["", "", "", "m"]
      and tab.is_focused("Reference")
    type_trays(tab)
    tab.press_in("Section", "enter")
    expect tab.texts(css("h1")) == ["F30.1 Cavity trays"] and tab.is_visible("Draft")
    expect tab.texts(css(".reported")) == ["Reported as missing: No cavity trays, says Ash Ltd"]

    press(tab, "n f enter n")
    expect tab.texts(role(:tab)) == ["ash · 20.00", "birch · 17.00"]
    expect tab.texts(css(".cause")) == ["You never measured this", "You never measured this"]
    expect tab.texts(css(".effect")) == ["+10.00 m", "+10.00 m"]
    expect tab.texts(css("#finding-0 .seconded")) == ["Also found by birch"]
    press(tab, "a j a y")
    expect tab.has_text(css("dialog"), "Your draft of F30.1 comes to 20.00 m")
    press(tab, "enter")

    expect tab.texts(css(".effect")) == ["−10.00 m", "+10.00 m", "+7.00 m"]
    expect tab.has_text(css("#finding-1"), "Adopted")
    press(tab, "j j a")
    expect totals(tab) == "0.00 m | 27.00 m | 17.00 m | −10.00 m"
    wait(1s)
    press(tab, "y enter")
    expect queue_lines(eve) == ["F30.1: ash accepted, birch accepted"]
  })
}

test "the keys move a report to another item of its unit, unfile it and decline it" with test_tabs {
  play(() => {
    (eve, _, _) = reported()
    accept_ash(eve, ["ash"])
    for reference in ["F30.3", "F30.4"] { eve.send(Server.drafting.add(reference, trays)) }
    eve.send(Server.drafting.add("F30.2", ItemDetails { ..trays, unit: :m2 }))
    tab = eve.open_tab("/review")
    press(tab, "n f")
    expect tab.texts(role(:option))
      == ["F30.3 Cavity trays Draft", "F30.4 Cavity trays Draft", "Draft a new item…"]
    press(tab, "down enter")
    expect queue_lines(eve)[1] == "F30.4: ash undecided"

    wait(1s)
    press(tab, "f")
    tab.type("New item", "30.3")
    press(tab, "enter e")
    expect tab.address() == "/drafts/F30.3"
    tab.back()
    press(tab, "x d")
    tab.type(css("dialog input"), "Measured elsewhere")
    press(tab, "enter")
    expect queue_lines(eve) == ["unfiled: ash declined, birch undecided"]
  })
}
