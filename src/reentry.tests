import random { Rng }
import test_tabs { BrowserTab, css }
import server/scenarios { wait }
import ../share/inputs { Entry }
import ../share/measure { Dimension, Location, Row }
import ./comparison
import ./main { play }
import ./takeoff { Takeoff }
import ./testing/actions { adopting_at, decide_on, enter_again, remeasure }
import ./testing/readings { compared, findings, review_of, saved_rows }
import ./testing/rows {
  adopted, entries_of, opening, takeoff_of, two_walls, two_walls_and_link, wall,
}
import ./testing/screens { totals }
import ./testing/setups { issued, querying }

with scenarios

// From the review, she removes her last `count` rows, pastes these lines, saves and goes back.
fn paste_over(tab: BrowserTab, count: Int, lines: [Str], saves_between: Bool) {
  tab.click("Edit your rows")
  tab.click("Add a row")
  for number in reverse 3 - count..=2 {
    tab.click("Remove row {number}")
    wait(1s)
  }

  if saves_between {
    tab.click("Remove row {3 - count}")
    tab.click("Save measurements")
    wait(1s)
    tab.click("Add a row")
  }

  tab.paste("Drawing 1", lines.join("\n").replace("|", "\t"))
  tab.click("Save measurements")
  tab.back()
}

test "rows that she removes and pastes back are reviewed as if she had edited them" with test_tabs {
  play(() => {
    (eve, _) = (issued(rows: two_walls()), querying("ash", rows: two_walls(north: 12)))
    (tab, saves_between) = (eve.open_tab("/review"), each(false, true))
    south = "A-201|South wall|1|10||3"
    paste_over(tab, 1, [south], saves_between)
    expect tab.texts(css(".cause, .findings .badge")) == ["The lengths differ", "Agrees"]
    expect tab.texts(css(".effect")) == ["+6.00 m²"]
    expect decide_on(eve, "ash", :accepted) fails e and e.message.contains("Adopt a row first")

    paste_over(tab, 2, ["A-201|North wall|1|9||3", south], saves_between)
    expect tab.texts(css(".cause, .findings .badge")) == ["The lengths differ", "Agrees"]
    expect tab.texts(css(".effect")) == ["+9.00 m²"]
    expect totals(tab) == "60.00 | 57.00 | 66.00 | +9.00"
    expect decide_on(eve, "ash", :accepted) fails e and e.message.contains("Adopt a row first")

    tab.click("Adopt North wall")
    tab.click("Adopt theirs")
    expect totals(tab) == "60.00 | 66.00 | 66.00 | 0.00"
    tab.click("Undo North wall")
    expect totals(tab) == "60.00 | 60.00 | 66.00 | +6.00"
  })
}

test "an adopted row stays Adopted when all are pasted back, but not once it names another place" {
  play(() => {
    (eve, _) = (issued(rows: two_walls()), querying("ash", rows: two_walls_and_link()))
    eve.send(adopting_at(eve, "ash", "Link"))
    decide_on(eve, "ash", :accepted, note: "Thanks")

    var pasted = two_walls_and_link().reversed()
    enter_again(eve, "F1", pasted)
    expect saved_rows(eve, "F1") == pasted
    expect findings(review_of(eve, "ash"))[0] == "21.00 You never measured this (adopted)"
    expect review_of(eve, "ash").summary.unsent?.note == "Thanks"

    pasted[0].location = "Link roof"
    remeasure(eve, "F1", pasted)
    shown = review_of(eve, "ash")
    expect shown.working_total == 81 and shown.summary.unsent is none
    expect findings(shown) == [
      "-21.00 They never measured this (differs)",
      "21.00 You never measured this (differs)",
      "0.00 Agrees (agrees)",
      "0.00 Agrees (agrees)",
    ]
  })
}

test "a row that's just as it was published counts as that one, even if she has changed that"
    with test_tabs {
  play(() => {
    (eve, _) = (issued(rows: two_walls()), querying("ash", rows: two_walls(north: 12)))
    changed = two_walls(north: 11)
    remeasure(eve, "F1", changed)
    remeasure(eve, "F1", changed + [two_walls()[0]])
    expect review_of(eve, "ash").working_total == 93
    expect findings(review_of(eve, "ash")) == [
      "-33.00 They never measured this (differs)",
      "6.00 The lengths differ (differs)",
      "0.00 Agrees (agrees)",
    ]
    expect eve.open_tab("/publish").texts(css(".changed-rows small"))
      == ["No row → 1 × 11.00 × 3.00"]
  })
}

test "of several removed rows for one place, an entered row is the one that it's most like" {
  ground = wall("North wall", 10, 3)
  first = Row { ..wall("North wall", 8, 3), drawing: "A-102" }
  window = opening("North wall", 2, 1)
  pasted = [opening("N wall", 3, 1), Row { ..first, length: 9 }, wall("North wall", 11, 3)]
  after = takeoff_of([ground, first, window])
    .edited([])
    .edited(entries_of(pasted).map(entry => Entry { ..entry, id: entry.id + 100 }))

  expect after.lines.map(line => line.id) == [102, 101, 100]
}

test "saving other rows doesn't join two that she adopted for one place" {
  theirs = [wall("South wall", 10, 3), opening("North wall", 2, 1)]
  var measured = takeoff_of(two_walls())
  for rank in 0..2 {
    measured = adopted(measured, comparison.ranked(measured, theirs)[rank])
  }

  after = measured.edited(measured.entries() + [Entry { id: 99, row: wall("Porch", 1, 1) }])
  expect reviewed(after, theirs)[..2] == reviewed(measured, theirs)[..2]
}

// ## Any rows

// Most of these are alike enough to be paired on a guess, so ties are common.
const locations: List<Location> = ["East wall A", "East wall B", "East wall", "Hall", "Hall store"]

fn drawn_row(edit rng: Rng, location: Location) -> Row {
  lengths: List<Dimension> = [5, 10, 12]
  Row {
    ..wall(location, lengths[rng.below(3)], 3),
    drawing: if rng.chance(0.8) { "A-101" } else { "A-102" },
    is_deduction: rng.chance(0.1),
  }
}

// These often have several rows for one place.
fn drawn_rows(edit rng: Rng) -> List<Row> {
  List.filled_by(rng.between(1, 6), _ => drawn_row(edit rng, locations[rng.below(5)]))
}

// All that the review shows, and what Undo would put back.
fn reviewed(measured: Takeoff, theirs: [Row]) -> List<(Text, Row?, Row?, Row?)> {
  (lines, pairs) = (compared(measured, theirs), comparison.ranked(measured, theirs))
  List.filled_by(pairs.size, at => {
    (lines[at], pairs[at].line?.baseline, pairs[at].line?.working, pairs[at].theirs)
  })
}

test "a row that's entered for the place of a removed one is that row, edited" (seed: u32) {
  var rng = random.new(seed)
  published = takeoff_of(locations.map(location => drawn_row(edit rng, location)))

  // She may already have resized or renamed a row.
  before = published.edited(published.entries().map(entry => match rng.below(4) {
    0 => Entry { ..entry, row: drawn_row(edit rng, entry.row.location) }
    1 => Entry { ..entry, row: drawn_row(edit rng, "Gable {entry.id}") }
    else => entry
  }))

  var in_place = List<Entry>(), kept = List<Entry>(), pasted = List<Entry>()
  for entry in before.entries() {
    if rng.chance(0.4) {
      in_place.push(entry)
      kept.push(entry)
    } else {
      row = drawn_row(edit rng, "{entry.row.location.upper_ascii().replace("EAST", "E")}")
      in_place.push(Entry { ..entry, row })
      pasted.push(Entry { id: 100 + rng.below(100) * 10 + entry.id, row })
    }
  }

  rng.shuffle(edit pasted)
  theirs = drawn_rows(edit rng)
  for first_save in [before.entries(), copy kept, before.entries() + pasted] {
    after = before.edited(first_save).edited(kept + pasted)
    expect reviewed(after, theirs) == reviewed(before.edited(in_place), theirs)
    expect after.entries() == kept + pasted
  }
}

test "entering the same rows again, in any order and any number of saves, changes none" (
  seed: u32,
) {
  var rng = random.new(seed)
  rows = drawn_rows(edit rng)

  // She has also made one real change.
  porch = Entry { id: 99, row: wall("Porch", 2, 3) }
  var form = entries_of(rows) + [porch], measured = takeoff_of(rows)
  var steps = entries_of(rows).flat_map(entry => [(true, entry), (false, entry)])
  rng.shuffle(edit steps)
  for (is_removal, entry) in steps {
    if is_removal {
      form.retain(it => it.id != entry.id)
    } else {
      form.push(Entry { ..entry, id: entry.id + 100 })
    }

    if rng.chance(0.5) { measured = measured.edited(form) }
  }

  changed = measured.edited(form).lines.filter(line => line.baseline != line.working)
  expect changed.map(line => line.id) == [porch.id]
}

test "typing the same rows over each other makes nothing show as Adopted" (seed: u32) {
  var rng = random.new(seed), rows = drawn_rows(edit rng)
  published = takeoff_of(rows)
  rng.shuffle(edit rows)
  retyped = published.edited(entries_of(rows))
  for theirs in [rows, drawn_rows(edit rng)] {
    expect not comparison.has_adopted(comparison.ranked(retyped, theirs))
  }
}
