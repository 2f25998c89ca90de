// A draft's typed rows are reviewed as published ones are, and only what she adopts can be undone.
import calls { Seen }
import random { Rng }
import test_tabs { css }
import server/scenarios { TestClient, kill, start }
import ../share/inputs { Entry, ItemDetails }
import ../share/measure { Dimension, Location, Row }
import ./account { joined }
import ./deciding
import ./filing
import ./main { play }
import ./publishing
import ./testing/actions {
  adopting, adopting_at, decide_on, draft_trays, file_under, publication, remeasure, reporting,
  rewording, save_form, undoing_at,
}
import ./testing/readings { findings, review_of, saved_rows }
import ./testing/rows { run_of, trays, two_runs }
import ./testing/screens { totals }
import ./testing/setups { issued_without_trays }

with scenarios

// She drafts F30.1 with the `typed` rows, and files Ash's report under it. Returns the estimator.
fn filed(typed: List<Row>, reported: List<Row>) -> TestClient {
  eve = issued_without_trays()
  draft_trays(eve, rows: typed)
  joined("ash").send(reporting(reported))
  file_under(eve, "ash")
  eve
}

test "a wall that she typed twice on a draft is a double count" with test_tabs {
  play(() => {
    north = run_of("North wall", 10)
    tab = filed([north, north], [north]).open_tab("/review")
    shown = css(".cause, .findings .badge, .findings button")
    expect tab.texts(shown) == ["You counted this twice", "Adopt", "Agrees"]
    expect tab.texts(css(".effect")) == ["−10.00 m"]
    tab.click("Adopt North wall")
    expect tab.texts(shown) == ["You counted this twice", "Adopted", "Undo", "Agrees"]
    expect totals(tab) == "0.00 m | 10.00 m | 10.00 m | 0.00 m"
    tab.click("Undo North wall")
    expect totals(tab) == "0.00 m | 20.00 m | 10.00 m | −10.00 m"
  })
}

fn reported_walls() -> List<Row> { two_runs(north: 12) + [run_of("Link", 7)] }

test "what she adopts into a draft outlasts a save and a restart, and is undone to what she typed" {
  play(() => {
    eve = filed(two_runs(), reported_walls())
    expect findings(review_of(eve, "ash")) == [
      "7.00 You never measured this (differs)",
      "2.00 The lengths differ (differs)",
      "0.00 Agrees (agrees)",
    ]
    for place in ["Link", "North wall"] { eve.send(adopting_at(eve, "ash", place)) }
    expect review_of(eve, "ash").working_total == 29

    porch = run_of("Porch", 2)
    save_form(eve, "F30.1", form => form + [Entry { id: 9, row: porch }])
    kill()
    start([])
    expect review_of(eve, "ash").working_total == 31
      and findings(review_of(eve, "ash")) == [
        "7.00 You never measured this (adopted)",
        "-2.00 They never measured this (differs)",
        "2.00 The lengths differ (adopted)",
        "0.00 Agrees (agrees)",
      ]

    for place in ["Link", "North wall"] { eve.send(undoing_at(eve, "ash", place)) }
    expect review_of(eve, "ash").working_total == 22
      and saved_rows(eve, "F30.1") == two_runs() + [porch]
    decide_on(eve, "ash", :accepted)
  })
}

test "the publish screen lists a draft's typed rows, and only has Undo for what she adopted"
    with test_tabs {
  play(() => {
    eve = filed(two_runs(), reported_walls())
    for place in ["Link", "North wall"] { eve.send(adopting_at(eve, "ash", place)) }
    tab = eve.open_tab("/publish")
    expect tab.texts(css(".changed-rows small, .changed-rows button")) == [
      "No row → 1 × 10.00",
      "No row → 1 × 10.00",
      "1 × 10.00 → 1 × 12.00",
      "Undo",
      "No row → 1 × 7.00",
      "Undo",
    ]
    expect tab.texts(css(".changed-rows .measured"))
      == ["+10.00 m", "+10.00 m", "+2.00 m", "+7.00 m"]
    expect tab.texts(css(".changed-rows .badge")) == ["Typed", "Typed"]
    for place in ["Link", "North wall"] { tab.click("Undo {place}") }
    expect saved_rows(eve, "F30.1") == two_runs() and tab.count(css(".changed-rows button")) == 0
  })
}

test "an adopted row counts as typed once she changes its quantity, or makes it another place" {
  play(() => {
    eve = filed([], [run_of("Link", 7)])
    eve.send(adopting_at(eve, "ash", "Link"))
    link = Row { ..run_of("The link", 3.5, count: 2), drawing: "A-202" }
    for row in [copy link, each(run_of("Link", 8), run_of("Porch", 7))] {
      expect findings(review_of(eve, "ash")) == ["7.00 You never measured this (adopted)"]
      remeasure(eve, "F30.1", [row])
    }

    remeasure(eve, "F30.1", [link])
    expect findings(review_of(eve, "ash")) == ["0.00 Agrees (agrees)"]
  })
}

test "an adopted row that's pasted back stays Adopted in one save, and counts as typed after two" {
  play(() => {
    (north, link) = (run_of("North wall", 10), run_of("Link", 7))
    eve = filed([north], [north, link])
    eve.send(adopting_at(eve, "ash", "Link"))
    decide_on(eve, "ash", :accepted, note: "Thanks")

    saves_between = each(false, true)
    if saves_between { remeasure(eve, "F30.1", [north]) }
    save_form(eve, "F30.1", form => [form[0], Entry { id: 9, row: link }])
    shown = review_of(eve, "ash")
    expect shown.working_total == 17
    if saves_between {
      expect findings(shown) == ["0.00 Agrees (agrees)", "0.00 Agrees (agrees)"]
      expect shown.summary.unsent is none
      decide_on(eve, "ash", :accepted)
    } else {
      expect findings(shown) == ["7.00 You never measured this (adopted)", "0.00 Agrees (agrees)"]
      expect shown.summary.unsent?.note == "Thanks"
    }
  })
}

test "once a draft is in the bill, Undo goes back to the published row" {
  play(() => {
    eve = filed(two_runs(), reported_walls())
    eve.send(adopting_at(eve, "ash", "Link"))
    eve.send(publication(eve))
    remeasure(eve, "F30.1", two_runs(north: 11) + [run_of("Link", 7)])
    eve.send(adopting_at(eve, "ash", "North wall"))
    expect findings(review_of(eve, "ash")).count(it => it.ends_with("(adopted)")) == 1
    eve.send(undoing_at(eve, "ash", "North wall"))
    expect saved_rows(eve, "F30.1") == two_runs() + [run_of("Link", 7)]
  })
}

test "a draft's unit can change once adopting has removed its last row" {
  play(() => {
    eve = filed([run_of("Porch", 20)], [run_of("Link", 7)])
    eve.send(adopting(eve, "ash", 0))
    eve.send(Server.filing.unfile(review_of(eve, "ash").summary.id))
    _ = eve.send(rewording(ItemDetails { ..trays, unit: :nr }))
    expect eve.send(Server.publishing.pending()).corrections[0].source == :draft([], [])
  })
}

// ## Against a plain model

const places: List<Location> = ["East wall", "North wall", "South wall"]

// The length that she last typed for one place, and the one that she has now. None is no row.
data Lengths { typed: Dimension?, now: Dimension? }

fn drawn_length(edit rng: Rng) -> Dimension? {
  lengths: List<Dimension?> = [none, 10, 12]
  lengths[rng.below(3)]
}

fn runs(lengths: [Dimension?]) -> List<Row> {
  List
    .filled_by(places.size, at => lengths[at].map(it => run_of(places[at], it)))
    .filter_map(it => it)
}

// The form with this row for the place, typed where the old one stood or pasted at the end.
fn with_run(
  take form: List<Entry>,
  place: Location,
  length: Dimension?,
  new_id: Int,
  is_pasted: Bool,
) -> List<Entry> {
  at = form.find_where(entry => entry.row.location == place) else form.size
  old_id = if at < form.size { some(form.remove(at).id) } else { none }
  row = length.map(it => run_of(place, it)) else return form
  if is_pasted {
    form.push(Entry { id: new_id, row })
  } else {
    form.insert(at, Entry { id: old_id else new_id, row })
  }

  form
}

test "on a draft, just what she adopts shows as Adopted, and Undo goes back to what she typed" (
  seed: u32,
) {
  set_time_limit(2m)
  var rng = random.new(seed)
  play(() => {
    var model = places.map(_ => drawn_length(edit rng)).map(it => Lengths { typed: it, now: it })
    bidders = ["ash", "birch"]
    reports: List<List<Dimension?>> = [
      [12, drawn_length(edit rng), none],
      [drawn_length(edit rng), 10, drawn_length(edit rng)],
    ]
    eve = filed(runs(model.map(it => it.typed)), runs(reports[0]))
    joined("birch").send(reporting(runs(reports[1])))
    file_under(eve, "birch")

    for step in 0..20 {
      (who, at) = (rng.below(2), rng.below(places.size))
      (shown, theirs) = (review_of(eve, bidders[who]), reports[who][at])
      finding = shown.findings.first_where(it => {
        (it.ours?.location else it.pair.theirs?.location else "") == places[at]
      })

      edit hers = model[at]
      is_adopted = hers.now != hers.typed and hers.now == theirs
      expect (finding?.standing == :adopted) == is_adopted
      expect finding?.ours?.length == if is_adopted { hers.typed } else { hers.now }

      if rng.chance(0.4) {
        (length, is_pasted) = (drawn_length(edit rng), rng.chance(0.5))
        save_form(eve, "F30.1", form => with_run(form, places[at], length, 100 + step, is_pasted))
        if length != hers.now { hers = Lengths { typed: length, now: length } }
      } else if is_adopted {
        eve.send(Server.deciding.undo("F30.1", Seen.of(finding?.pair.line else never)))
        hers.now = hers.typed
      } else if hers.now != theirs {
        eve.send(Server.deciding.adopt(shown.summary.id, Seen.of(finding?.pair else never)))
        hers.now = theirs
      }

      expect saved_rows(eve, "F30.1").sorted_by(row => row.location)
        == runs(model.map(it => it.now))
    }
  })
}
