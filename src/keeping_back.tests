// Publishing without the drafts that she has kept back.
import test_tabs { BrowserTab, css }
import server/scenarios { TestClient, anonymous, checkpoint, kill, last_as_reply, start, wait }
import ../share/inputs { ItemDetails }
import ./account { joined }
import ./bill
import ./drafting
import ./main { play }
import ./measuring
import ./people { invited }
import ./queries
import ./testing/actions {
  adopting_at, decide_on, discarding, draft_trays, enter_again, file_under, include, keep_back,
  publication, remeasure, reporting, rewording, undoing_at,
}
import ./testing/readings {
  addenda_lines, downloaded, quantities, queue_lines, review_of, statuses,
}
import ./testing/rows { birchs_trays, run_of, trays, two_runs, two_walls }
import ./testing/screens { press, replies_to }
import ./testing/setups { issued_without_trays }

with scenarios

// She has corrected F10.1 to 63 m², and drafted F30.1 with 10 m so far. Returns Eve and Ash.
fn half_measured() -> (TestClient, TestClient) {
  eve = issued_without_trays()
  remeasure(eve, "F10.1", two_walls(north: 11))
  draft_trays(eve, rows: [run_of("North wall", 10)])
  (eve, joined("ash"))
}

fn draft_lines(eve: TestClient) -> List<Text> {
  eve.send(Server.drafting.new_items()).filter(it => it.stage.is_draft).map(it => {
    "{it.item.reference} {it.total} {if it.stage is :kept_back { "kept back" } else { "included" }}"
  })
}

test "a draft stays kept back through addenda and a restart" {
  play(() => {
    (eve, ash) = half_measured()
    keep_back(eve)
    since = checkpoint()
    eve.send(publication(eve))
    wait(1m)
    expect addenda_lines() == ["1: F10.1 60.00 to 63.00"]
    expect last_as_reply(since.outgoing_calls("MAIL ash@example.com")).body
      .starts_with("Addendum 1: School")
    expect quantities(ash) == [63, 68] and downloaded().size == 3
    expect draft_lines(eve) == ["F30.1 10.00 kept back"]

    kill()
    start([])
    expect draft_lines(eve) == ["F30.1 10.00 kept back"]
    enter_again(eve, "J42.2", [run_of("Parapets", 70)])
    eve.send(publication(eve))
    expect addenda_lines() == ["2: J42.2 68.00 to 70.00", "1: F10.1 60.00 to 63.00"]
    expect draft_lines(eve) == ["F30.1 10.00 kept back"]
  })
}

test "she works on it meanwhile, and once any estimator includes it, it goes out as it then is" {
  play(() => {
    (eve, _) = half_measured()
    keep_back(eve)
    eve.send(publication(eve))
    _ = eve.send(rewording(ItemDetails { ..trays, description: "Cavity trays, stepped" }))
    remeasure(eve, "F30.1", two_runs())
    expect draft_lines(eve) == ["F30.1 20.00 kept back"]

    include(if each(true, false) { eve } else { invited("fay", :estimator).0 })
    eve.send(publication(eve))
    expect addenda_lines() == ["2: F30.1 new to 20.00", "1: F10.1 60.00 to 63.00"]
    expect anonymous().send(Server.bill.history("F30.1")).item.added_by == 2
    expect downloaded()[2] == "F30.1|Masonry|Cavity trays, stepped|m|20.00|0.00|Addendum 2"
    expect draft_lines(eve).is_empty()
  })
}

test "a draft that comes to zero only stops publishing while it's included" {
  play(() => {
    (eve, _) = half_measured()
    eve.send(Server.drafting.add("F30.2", trays))
    refusal = "F30.2 comes to zero. Measure it, keep it back or discard it first."
    expect eve.send(publication(eve)) fails e and e.message == refusal
    keep_back(eve, reference: "F30.2")
    eve.send(publication(eve))
    expect addenda_lines() == ["1: F10.1 60.00 to 63.00", "1: F30.1 new to 10.00"]
    include(eve, reference: "F30.2")
    expect eve.send(publication(eve)) fails e and e.message == refusal
  })
}

test "with only a draft that's kept back, no number is used and no mail is sent" {
  play(() => {
    (eve, _) = half_measured()
    remeasure(eve, "F10.1", two_walls())
    keep_back(eve)
    since = checkpoint()
    expect eve.send(publication(eve)) fails e and e.message == "There's nothing to publish."
    wait(1m)
    expect since.outgoing_calls("MAIL").is_empty()
    include(eve)
    eve.send(publication(eve))
    expect addenda_lines() == ["1: F30.1 new to 10.00"]
  })
}

// Ash reports 17 m of trays. She files that under F30.1 and adopts the link, which is 7 m.
fn adopt_link(eve: TestClient, ash: TestClient) {
  ash.send(reporting([run_of("South wall", 10), run_of("Link", 3.5, count: 2)]))
  file_under(eve, "ash")
  eve.send(adopting_at(eve, "ash", "Link"))
}

test "publishing without a draft leaves its report filed, and its adopted row can still be undone" {
  play(() => {
    (eve, ash) = half_measured()
    adopt_link(eve, ash)
    keep_back(eve)
    as_it_was = review_of(eve, "ash")
    eve.send(publication(eve))
    shown = review_of(eve, "ash")
    expect shown == as_it_was and shown.item()?.reference == "F30.1" and shown.working_total == 17
    expect shown.summary.status is :waiting and shown.summary.unsent is none
    expect shown.findings.filter(it => it.standing is :adopted).map(it => it.effect) == [7]
    eve.send(undoing_at(eve, "ash", "Link"))
    expect draft_lines(eve) == ["F30.1 10.00 kept back"]
  })
}

test "an acceptance waits with its draft, but a decline goes out" with test_tabs {
  play(() => {
    ((eve, ash), birch) = (half_measured(), joined("birch"))
    adopt_link(eve, ash)
    birch.send(reporting(birchs_trays()))
    file_under(eve, "birch")
    decide_on(eve, "ash", :accepted, note: "Well spotted")
    decide_on(eve, "birch", :declined, note: "Too low")
    keep_back(eve)
    ashs_list = ash.send(Server.queries.mine())
    eve.send(publication(eve))
    expect ash.send(Server.queries.mine()) == ashs_list
    expect replies_to(birch) == ["Declined", "Too low"]
    expect review_of(eve, "birch").item()?.reference == "F30.1"
    expect eve.send(publication(eve)) fails e and e.message == "There's nothing to publish."

    kill()
    start([])
    include(eve)
    eve.send(publication(eve))
    expect replies_to(ash)
      == ["Accepted", "This is now item F30.1 in the bill. See Addendum 2.", "Well spotted"]
  })
}

test "an acceptance that has waited through an addendum is reopened like any other" {
  play(() => {
    (eve, ash) = half_measured()
    adopt_link(eve, ash)
    keep_back(eve)
    decide_on(eve, "ash", :accepted)
    eve.send(publication(eve))
    expect queue_lines(eve) == ["F30.1: ash accepted"]

    if each(true, false) {
      eve.send(undoing_at(eve, "ash", "Link"))
      expect queue_lines(eve) == ["F30.1: ash undecided"]
    } else {
      eve.send(discarding(eve, "F30.1"))
      expect queue_lines(eve) == ["unfiled: ash undecided"]
    }
  })
}

test "a report that's withdrawn while its acceptance waits gets no reply" {
  play(() => {
    (eve, ash) = half_measured()
    adopt_link(eve, ash)
    decide_on(eve, "ash", :accepted)
    keep_back(eve)
    ash.send(Server.queries.withdraw(1))
    eve.send(publication(eve))
    include(eve)
    eve.send(publication(eve))
    expect statuses(ash) == [:withdrawn] and quantities(ash) == [63, 17, 68]
  })
}

test "a draft that's discarded and drafted again starts as included" {
  play(() => {
    (eve, _) = half_measured()
    keep_back(eve)
    eve.send(discarding(eve, "F30.1"))
    draft_trays(eve)
    expect draft_lines(eve) == ["F30.1 0.00 included"]
    expect eve.send(Server.measuring.entries("F30.1")).is_empty()
  })
}

test "only a draft can be kept back or included, and only by an estimator" {
  play(() => {
    (eve, ash) = half_measured()
    wanted = each(true, false)
    eve.send(Server.drafting.set_kept_back("F30.1", not wanted))
    as_it_was = draft_lines(eve)
    expect eve.send(Server.drafting.set_kept_back("F10.1", wanted)) fails e and e.kind is :invalid
    expect eve.send(Server.drafting.set_kept_back("F99.9", wanted)) fails e and e.kind is :not_found
    expect ash.send(Server.drafting.set_kept_back("F30.1", wanted)) fails e and e.kind is :forbidden
    expect draft_lines(eve) == as_it_was
  })
}

test "she looks again if a draft is kept back or included, but not if a kept one is remeasured" {
  play(() => {
    (eve, _) = half_measured()
    with_trays = publication(eve)
    keep_back(eve)
    expect eve.send(with_trays) fails e and e.code == "changed_elsewhere"

    without_trays = publication(eve)
    include(eve)
    expect eve.send(without_trays) fails e and e.code == "changed_elsewhere"

    keep_back(eve)
    remeasure(eve, "F30.1", [run_of("North wall", 12)])
    eve.send(without_trays)
    expect addenda_lines() == ["1: F10.1 60.00 to 63.00"]
  })
}

// ## Through the page

fn beside_publish(tab: BrowserTab) -> List<Text> { tab.texts(css("nav a[href='/publish'] .badge")) }

// What the list with this class shows.
fn listed(tab: BrowserTab, class: Str) -> List<Text> {
  tab.texts(css(".{class} :is(a, .badge, small, .measured, button)"))
}

test "she keeps a draft back and publishes, and no screen says that it will go out" with test_tabs {
  play(() => {
    tab = half_measured().0.open_tab("/publish")
    expect beside_publish(tab) == ["2"] and tab.texts(css("td .reference")) == ["F10.1", "F30.1"]
    expect listed(tab, "included") == ["F30.1 · Masonry", "Cavity trays", "10.00 m", "Keep back"]
    expect not tab.is_visible("Kept back")

    tab.click("Keep back F30.1")
    marked: List<Text> = ["F30.1 · Masonry", "Kept back", "Cavity trays", "10.00 m"]
    expect beside_publish(tab) == ["1"] and tab.texts(css("td .reference")) == ["F10.1"]
    expect listed(tab, "kept-back") == marked + ["Include"] and listed(tab, "included").is_empty()
    expect tab.texts(css(".changed-rows .measured")) == ["+3.00 m²"]
    tab.click("Publish Addendum 1")
    expect tab.has_text(css("dialog"), "This sends 1 correction and 0 replies")
    tab.click("Send now")
    expect addenda_lines() == ["1: F10.1 60.00 to 63.00"]

    tab.click("Bill")
    expect listed(tab, "drafts") == marked and tab.texts(css("td .reference")) == ["F10.1", "J42.2"]
    expect tab.screen().contains("apart from any that you keep back")
    tab.click("F30.1 · Masonry")
    expect tab.texts(css("h1 .badge")) == ["Draft", "Kept back"]
    expect not tab.screen().contains("next addendum")

    tab.click("publish screen")
    tab.click("Include F30.1")
    tab.click("F30.1 · Masonry")
    expect tab.texts(css("h1 .badge")) == ["Draft"] and tab.screen().contains("next addendum")
  })
}

test "with nothing else waiting, the publish screen still lists it to include" with test_tabs {
  play(() => {
    tab = half_measured().0.open_tab("/publish")
    tab.click(css(".changed-rows li:first-child button"))
    tab.click("Keep back F30.1")
    expect beside_publish(tab).is_empty() and not tab.is_visible("Publish Addendum 1")
    expect tab.has_text(css(".empty"), "nothing to publish")
    tab.click("Include F30.1")
    expect beside_publish(tab) == ["1"] and not tab.is_visible("Kept back")
    tab.click("Publish Addendum 1")
    tab.click("Send now")
    expect addenda_lines() == ["1: F30.1 new to 10.00"] and listed(tab, "included").is_empty()
  })
}

test "the warning about a draft at zero offers keeping it back, which clears it" with test_tabs {
  play(() => {
    (eve, _) = half_measured()
    eve.send(Server.drafting.add("F30.2", trays))
    tab = eve.open_tab("/publish")
    expect tab.texts(css(".alert")) == [
      "F30.2 comes to zero, so you can't publish until you measure it, keep it back or discard it.",
    ]
    tab.click("Keep back F30.2")
    expect tab.count(css(".alert")) == 0 and beside_publish(tab) == ["2"]
    expect tab.texts(css(".included a")) == ["F30.1 · Masonry"]
    expect tab.texts(css(".kept-back a")) == ["F30.2 · Masonry"]
  })
}

test "the review and the publish screen tell her that an acceptance will wait" with test_tabs {
  play(() => {
    (eve, ash) = half_measured()
    adopt_link(eve, ash)
    keep_back(eve)
    eve.send(publication(eve))
    tab = eve.open_tab("/review")
    expect tab.is_visible("1 to decide") and tab.is_visible("Adopted")
    press(tab, "d")
    expect tab.has_text(css("dialog"), "is kept back. The reply goes out when you publish.")
    tab.click("Cancel")

    press(tab, "y")
    waits = "The reply waits until you include the draft and publish."
    expect tab.has_text(css("dialog"), "F30.1 comes to 17.00 m, and is kept back. {waits}")
    press(tab, "enter")
    id = review_of(eve, "ash").summary.id
    tab.visit("/review/{id.bidder_id}/{id.number}")
    expect tab.is_visible(waits)

    tab.visit("/publish")
    expect tab.texts(css(".kept-back small")) == ["Cavity trays", "1 acceptance waits with it."]
    expect beside_publish(tab).is_empty() and tab.count(css(".replies")) == 0
    tab.click("Include F30.1")
    expect beside_publish(tab) == ["2"] and tab.texts(css(".replies a")) == ["F30.1 · ash"]
  })
}
