import ./testing/rows { entries_of, opening, takeoff_of, wall }

test "editing changes the working rows, and remembers the published ones until it's settled" {
  before = takeoff_of([wall("North", 10, 3), wall("South", 8, 3)])
  entries = [Entry { id: 7, row: opening("W1", 2, 1) }, Entry { id: 1, row: wall("South", 9, 3) }]
  after = before.edited(entries)
  expect after.entries() == entries
  expect after.baseline_total() == 54 and after.working_total() == 25
  expect after.settled().baseline_total() == 25 and after.settled().lines.size == 2
}

test "a row that's added and removed again leaves no trace" {
  before = takeoff_of([wall("North", 10, 3)])
  added = before.edited(entries_of([wall("North", 10, 3), opening("W1", 2, 1)]))
  expect added.edited(before.entries()) == before
}
