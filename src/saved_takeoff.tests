import ./testing/rows { wall }

test "all the rows of a draft that an earlier release saved count as typed" {
  north = wall("North", 10, 3)
  draft = SavedTakeoff { lines: [Line { id: 0, working: north }] }.opened(is_draft: true)
  expect draft.lines == [Line { id: 0, baseline: north, working: north }]
  expect SavedTakeoff(draft, is_draft: true).published_total() == 0

  with_link = draft.with_new_row(1, wall("Link", 7, 3))
  expect SavedTakeoff(with_link, is_draft: true).opened(is_draft: true) == with_link
}

test "a row that she has added to an item in the bill stays unpublished, even if it's the only one" {
  added = Takeoff {}.with_new_row(0, wall("North", 10, 3))
  expect SavedTakeoff(added).opened() == added and SavedTakeoff(added).published_total() == 0
}
