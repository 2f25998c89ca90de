// A draft's typed rows are reviewed as published ones are, and only what she adopts can be undone.
import calls { Edit }
import test_tabs { css }
import server/scenarios { TestClient, kill, start }
import ../share/inputs { Entry }
import ../share/measure { Row }
import ./account { joined }
import ./deciding { adopting_at, decide_on, undoing_at }
import ./drafting { draft_trays, issued_without_trays, run_of }
import ./filing { file_under }
import ./main { play }
import ./measuring
import ./reports { reporting }
import ./review { review_of }
import ./review_page { totals }

with scenarios

// She drafts F30.1 with the `typed` rows, and files Ash's report under it. Returns the estimator.
fn filed(typed: List<Row>, reported: List<Row>) -> TestClient {
  eve = issued_without_trays()
  draft_trays(eve, rows: typed)
  joined("ash").send(reporting(reported))
  file_under(eve, "ash")
  eve
}

fn findings(eve: TestClient) -> List<Text> {
  review_of(eve, "ash").findings.map(it => "{it.effect} {it.explanation} ({it.standing.name})")
}

fn rows(eve: TestClient) -> List<Row> {
  eve.send(Server.measuring.entries("F30.1")).map(entry => entry.row)
}

test "a wall that she typed twice on a draft is a double count" with test_tabs {
  play(() => {
    north = run_of("North wall", 10)
    tab = filed([north, north], [north]).open_tab("/review")
    shown = css(".cause, .findings .badge, .findings button")
    expect tab.texts(shown) == ["You counted this twice", "Adopt", "Agrees"]
    expect tab.texts(css(".effect")) == ["−10.00 m"]
    tab.click("Adopt North wall")
    expect tab.texts(shown) == ["You counted this twice", "Adopted", "Undo", "Agrees"]
    expect totals(tab) == "0.00 m | 10.00 m | 10.00 m | 0.00 m"
    tab.click("Undo North wall")
    expect totals(tab) == "0.00 m | 20.00 m | 10.00 m | −10.00 m"
  })
}

fn typed_walls() -> List<Row> { [run_of("North wall", 10), run_of("South wall", 10)] }

fn reported_walls() -> List<Row> {
  [run_of("North wall", 12), run_of("South wall", 10), run_of("Link", 7)]
}

test "what she adopts into a draft outlasts a save and a restart, and is undone to what she typed" {
  play(() => {
    eve = filed(typed_walls(), reported_walls())
    expect findings(eve) == [
      "7.00 You never measured this (differs)",
      "2.00 The lengths differ (differs)",
      "0.00 Agrees (agrees)",
    ]
    for place in ["Link", "North wall"] { eve.send(adopting_at(eve, "ash", place)) }
    expect review_of(eve, "ash").working_total == 29

    (saved, porch) = (eve.send(Server.measuring.entries("F30.1")), run_of("Porch", 2))
    _ = eve.send(
      Server.measuring.save("F30.1", Edit.of(saved, saved + [Entry { id: 9, row: porch }]))
    )
    kill()
    start([])
    expect review_of(eve, "ash").working_total == 31
      and findings(eve) == [
        "7.00 You never measured this (adopted)",
        "-2.00 They never measured this (differs)",
        "2.00 The lengths differ (adopted)",
        "0.00 Agrees (agrees)",
      ]

    for place in ["Link", "North wall"] { eve.send(undoing_at(eve, "ash", place)) }
    expect review_of(eve, "ash").working_total == 22 and rows(eve) == typed_walls() + [porch]
    decide_on(eve, "ash", :accepted)
  })
}

test "the publish screen lists a draft's typed rows, and only has Undo for what she adopted"
    with test_tabs {
  play(() => {
    eve = filed(typed_walls(), reported_walls())
    for place in ["Link", "North wall"] { eve.send(adopting_at(eve, "ash", place)) }
    tab = eve.open_tab("/publish")
    expect tab.texts(css(".changed-rows small, .changed-rows button")) == [
      "No row → 1 × 10.00",
      "No row → 1 × 10.00",
      "1 × 10.00 → 1 × 12.00",
      "Undo",
      "No row → 1 × 7.00",
      "Undo",
    ]
    expect tab.texts(css(".changed-rows .measured"))
      == ["+10.00 m", "+10.00 m", "+2.00 m", "+7.00 m"]
    for place in ["Link", "North wall"] { tab.click("Undo {place}") }
    expect rows(eve) == typed_walls() and tab.count(css(".changed-rows button")) == 0
  })
}
