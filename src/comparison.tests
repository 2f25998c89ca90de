import random
import ../share/measure { Dimension, Location }
import ./testing/made_up_places { alike_places, written }
import ./testing/readings { compared }
import ./testing/rows { adopted, entries_of, opening, takeoff_of, wall, wall_with_windows }

test "differences are ranked by size, whichever way they go" {
  ours = [
    wall("North", 14, 3), wall("South", 10, 3), wall("South", 10, 3), opening("W1", 2, 1),
    wall("Porch", 2, 2),
  ]
  theirs = [opening("W2", 2, 1.5), wall("N", 14.5, 3), wall("S", 10, 3), wall("Gable", 5, 2)]
  expect compared(takeoff_of(ours), theirs) == [
    "-30.00 You counted this twice (differs)",
    "10.00 You never measured this (differs)",
    "-4.00 They never measured this (differs)",
    "-3.00 You never deducted this (differs)",
    "2.00 They never deducted this (differs)",
    "1.50 The lengths differ (differs)",
    "0.00 Agrees (agrees)",
  ]
}

test "a repeat is told from another wall of the same size" {
  north = wall("North", 10, 3)
  expect compared(takeoff_of([north]), [north, north])[0]
    == "30.00 They counted this twice (differs)"
  expect compared(takeoff_of([north]), [north, wall("South", 10, 3)])[0]
    == "30.00 You never measured this (differs)"
}

// The differences when only she has the second window, and then when only the bidder does.
fn differences_of_second(first: Location, second: Location) -> List<Text> {
  (one, both) = (wall_with_windows([first]), wall_with_windows([first, second]))
  (compared(takeoff_of(both), one) + compared(takeoff_of(one), both)).filter(
    line => line != "0.00 Agrees (agrees)"
  )
}

test "a window of the same size in another place isn't a double count" {
  (first, second) = each(
    ("Classroom 1 window W1", "Classroom 2 window W1"),
    ("Classroom 1 window W2", "Classroom 2 window W1"),
    ("Room 1.1 window", "Room 1.2 window"),
    ("Room 1.2 window", "Room 2.1 window"),
    ("Hall window", "Hall store window"),
    ("North window", "North east window"),
    ("North east window", "North north east window"),
    ("Head's office window", "Head office south window"),
    ("Level 1 window", "Level 1½ window"),
  )

  expect differences_of_second(first, second)
    == ["3.00 They never deducted this (differs)", "-3.00 You never deducted this (differs)"]
}

test "she isn't told that they never deducted a window that they name as she does" {
  hers = takeoff_of([opening("Hall window", 2, 1.5), opening("Hall store window", 1, 1)])
  expect compared(hers, [opening("Hall window", 1, 1)])
    == ["2.00 The sizes differ (differs)", "1.00 They never deducted this (differs)"]
}

test "her window doesn't agree with the one in the next classroom" {
  hers = takeoff_of(wall_with_windows(["Classroom 1 window W1"]))
  expect compared(hers, wall_with_windows(["Classroom 2 window W1"])) == [
    "3.00 They never deducted this (differs)",
    "-3.00 You never deducted this (differs)",
    "0.00 Agrees (agrees)",
  ]
}

test "rows of the same size agree just when they name the same place" (seed: u32) {
  var rng = random.new(seed)
  places = alike_places(edit rng)
  hers = takeoff_of(wall_with_windows([written(edit rng, places[0])]))
  for place in places {
    lines = compared(hers, wall_with_windows([written(edit rng, place)]))
    expect lines.count(line => line.contains("Agrees")) == if place == places[0] { 2 } else { 1 }
    expect lines.last() == "0.00 Agrees (agrees)"
  }
}

test "a row that she's missing isn't adopted under the name of one that she has removed" {
  hers = takeoff_of(wall_with_windows(["Hall window"]))
  theirs = wall_with_windows(["Store window"])
  expect adopt_each(hers.with_working_row(hers.lines[1], none), theirs).working_rows() == theirs
}

test "the same window under another spelling is a double count" {
  (first, second) = each(
    ("Classroom 1 window W1", "W01, class 1"),
    ("East wall window", "Window to E elevation"),
    ("Door D2", "D02 door"),
    ("Head’s office window", "Heads office window"),
  )

  expect differences_of_second(first, second)
    == ["3.00 You counted this twice (differs)", "-3.00 They counted this twice (differs)"]
}

test "a row in the same place is only a double count if it's measured the same way" {
  north = wall("North", 10, 3)
  expect compared(takeoff_of([north]), [north, wall("N", 3, 10)])[0]
    == "30.00 They counted this twice (differs)"
  expect compared(takeoff_of([north]), [north, wall("N", 15, 2)])[0]
    == "30.00 You never measured this (differs)"
}

test "a window that they have twice is a double count once she has adopted it" {
  theirs = wall_with_windows(["W4", "Window W4"])
  hers = takeoff_of(wall_with_windows([]))
  expect compared(adopted(hers, ranked(hers, theirs)[0]), theirs)[..2]
    == ["-3.00 You never deducted this (adopted)", "-3.00 They counted this twice (differs)"]
}

test "a wall that she had twice is no longer a double count once she has renamed one" {
  (south, porch) = (wall("South wall", 10, 3), wall("Porch", 4, 3))
  hers = takeoff_of([south, south]).edited(entries_of([south, porch]))
  expect compared(hers, [porch])[0] == "-30.00 They never measured this (differs)"
}

test "once she has removed a double count, a bidder who cites its drawing agrees with her" {
  on_plan = wall("East wall", 10, 3)
  on_elevation = Row { ..on_plan, drawing: "A-203" }
  hers = takeoff_of([on_plan, on_elevation])
  corrected = adopted(hers, ranked(hers, [on_plan])[0])
  expect compared(corrected, [on_elevation])
    == ["-30.00 You counted this twice (adopted)", "0.00 Agrees (agrees)"]
}

test "a second window is a double count just when it's in the same place" (seed: u32) {
  var rng = random.new(seed)
  places = alike_places(edit rng)
  for place in places {
    lines = differences_of_second(written(edit rng, places[0]), written(edit rng, place))
    expect lines
      == if place == places[0] {
        ["3.00 You counted this twice (differs)", "-3.00 They counted this twice (differs)"]
      } else {
        ["3.00 They never deducted this (differs)", "-3.00 You never deducted this (differs)"]
      }
  }
}

test "a mismatch names what differs" {
  ours = wall("North", 10, 3)
  expect explain_mismatch(ours, wall("North", 5, 3, count: 2)) == "Agrees"
  expect explain_mismatch(ours, wall("North", 3, 10, count: 2)) == "You count 1, and they count 2"
  expect explain_mismatch(ours, wall("North", 10, 4)) == "The depths differ"
  expect explain_mismatch(ours, wall("North", 11, 4)) == "The sizes differ"
  expect explain_mismatch(ours, wall("North", 11, 3, count: 2)) == "The counts and sizes differ"
  expect explain_mismatch(Row { ..ours, width: 1 }, Row { ..ours, width: 2 }) == "The widths differ"
  expect explain_mismatch(ours, opening("North", 10, 3)) == "You add this, and they deduct it"
  expect explain_mismatch(opening("North", 10, 3), ours) == "You deduct this, and they add it"
}

test "a row that's adopted from one bidder counts as adopted for another who found it too" {
  before = takeoff_of([wall("North", 10, 3)])
  after = adopted(before, ranked(before, [wall("North", 10, 3), opening("Window W2", 2, 1.5)])[0])
  expect after.working_total() == 27 and after.baseline_total() == 30
  expect compared(after, [opening("W2", 1.5, 2), wall("N", 10, 3)])
    == ["-3.00 You never deducted this (adopted)", "0.00 Agrees (agrees)"]
}

test "adopting one size doesn't pull another of the bidder's rows onto that line" {
  before = takeoff_of([wall("North wall", 1, 3), wall("North wall", 1, 3)])
  theirs = [wall("North wall", 2.5, 3), wall("Wall", 2.5, 3, count: 2)]
  expect compared(adopted(before, ranked(before, theirs)[0]), theirs)
    == ["12.00 The counts and sizes differ (adopted)", "4.50 The lengths differ (differs)"]
}

test "adopting a row that the bidder has twice doesn't unsettle the other pairs" {
  theirs = [wall("South", 2.5, 3), wall("South", 1, 3), wall("South", 2.5, 3)]
  expect adopt_each(takeoff_of([wall("South", 10, 3)]), theirs).working_total() == 18
}

// Adopts the largest difference, at most once for each pair.
fn adopt_each(take measured: Takeoff, theirs: [Row]) -> Takeoff {
  for _ in 0..ranked(measured, theirs).size {
    pairs = ranked(measured, theirs)
    measured = adopted(measured, pairs.first_where(pair => pair.standing() is :differs) else break)
  }

  measured
}

// Few names and sizes make ties, repeats and near misses common.
fn drawn_rows(seeds: [u8]) -> List<Row> {
  places: List<Location> = ["North wall", "N wall", "South wall", "Wall", "W1", "Window 1"]
  lengths: List<Dimension> = [1, 2.5, 10]
  seeds[..min(seeds.size, 12)].map(seed => Row {
    ..wall(places[seed % 6], lengths[seed / 6 % 3], 3, count: 1 + Int(seed) / 18 % 2),
    is_deduction: seed > 180,
  })
}

test "adopting a pair moves her total by its gap, and by nothing else" (
  ours: List<u8>,
  theirs: List<u8>,
) {
  measured = takeoff_of(drawn_rows(ours))
  for pair in ranked(measured, drawn_rows(theirs)) {
    after = adopted(measured, pair)
    expect after.working_total() == measured.working_total() + pair.gap()
    expect after.baseline_total() == measured.baseline_total()
  }
}

test "adopting each difference in turn ends at the bidder's total" (
  ours: List<u8>,
  theirs: List<u8>,
) {
  rows = drawn_rows(theirs)
  measured = adopt_each(takeoff_of(drawn_rows(ours)), rows)
  expect measured.working_total() == measure.total(rows)
  expect ranked(measured, rows).all(pair => pair.standing() is not :differs)
}
