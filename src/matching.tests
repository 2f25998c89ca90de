import random
import ../share/measure { Location }
import ./testing/made_up_places { MadeUp, alike_places, written }
import ./testing/rows { opening, takeoff_of, wall }

fn are_paired(ours: Row, theirs: Row) -> Bool {
  partners(takeoff_of([ours]).lines, [theirs]) == [some(0)]
}

// The sizes differ, so only the names can pair these.
fn names_match(ours: Location, theirs: Location) -> Bool {
  are_paired(wall(ours, 10, 3), wall(theirs, 11, 3))
}

test "a place is recognised however it's abbreviated" {
  expect names_match("North wall window 4", "W04, N elevation")
  expect names_match("Door D2", "d-2")
  expect names_match("Café – west wall", "CAFE W wall")
  expect names_match("Corridor", "Corridor to the hall")
}

test "places that only share a common word aren't paired" {
  expect not names_match("Hall wall", "Store wall")
  expect not names_match("Hall north wall", "Store north wall")
  expect not names_match("D1", "W1")
  expect not names_match("?", "Hall")
}

test "a different number, compass point or grid letter keeps even equal rows apart" {
  expect not are_paired(opening("Window W3", 2, 1), opening("Window W4", 2, 1))
  expect not are_paired(wall("North wall", 10, 3), wall("South wall", 10, 3))
  expect not are_paired(wall("Grid line A", 10, 3), wall("Grid line B", 10, 3))
}

test "numbered windows in numbered rooms are paired just when the numbers are the same" (
  seed: u32,
) {
  var rng = random.new(seed)
  depth = rng.between(1, 2)
  places: List<MadeUp> = List.filled_by(2, _ => [
    ("classroom", List.filled_by(depth, _ => rng.between(1, 2))),
    ("window", [rng.between(1, 2)]),
  ])

  rows = places.map(place => opening(written(edit rng, place), 2, 1))
  expect are_paired(rows[0], rows[1]) == (places[0] == places[1])
}

test "a name that only adds numbers is still paired" {
  expect are_paired(opening("W1", 2, 1), opening("Window W1 2000 x 1000", 2, 1))
  expect are_paired(opening("Window W1", 2, 1), opening("Classroom 2 window W1", 2, 1))
  expect are_paired(opening("W1", 2, 1), opening("W1 and W2", 2, 1))
}

test "a row that she has just added doesn't take a partner by a guess" {
  ours = takeoff_of([wall("East wall", 11, 3)]).with_new_row(1, wall("East gable", 10, 3))
  expect partners(ours.lines, [wall("East gable wall", 10, 3)]) == [some(0), none]
}

test "equal sizes on one drawing pair rows that are named differently, in any columns" {
  turned = Row { drawing: "a101", location: "Playground side", length: 3, width: 10 }
  expect are_paired(wall("North wall", 10, 3), turned)
  expect not are_paired(wall("North wall", 10, 3), Row { ..turned, drawing: "A-102" })
}

test "counted items have no sizes to go by" {
  hall = Row { drawing: "A-1", location: "Hall" }
  expect not are_paired(hall, Row { ..hall, location: "Store" })
}

test "an opening isn't paired with its wall, but is with itself added by mistake" {
  expect not are_paired(wall("North wall", 10, 3), opening("North wall", 2, 1))
  expect are_paired(wall("Window W1", 2, 1), opening("W1", 2, 1))
}

test "the likeliest partner wins whatever the order, and no row has two" {
  rows = [wall("North wall parapet", 10, 1), wall("North wall", 10, 3), wall("North wall", 10, 3)]
  ours = takeoff_of(rows).lines
  expect partners(ours, [wall("N wall", 10, 3)]) == [none, some(0), none]
  expect partners(ours, []) == [none, none, none] and partners([], rows).is_empty()
}

test "as many rows as can be are paired with one in the same place, whatever their sizes" (
  seed: u32,
) {
  var rng = random.new(seed)
  places = alike_places(edit rng)
  sides = List.filled_by(2, _ => List.filled_by(rng.between(1, 4), _ => places[rng.below(3)]))
  rows = sides.map(side => side.map(place => {
    opening(written(edit rng, place), if rng.chance(0.5) { 1 } else { 2 }, 1)
  }))

  chosen = partners(takeoff_of(rows[0]).lines, rows[1])
  for place in places {
    var paired = 0
    for ours, partner in chosen {
      if partner is some(theirs) and sides[0][ours] == place and sides[1][theirs] == place {
        paired += 1
      }
    }

    expect paired == min(sides[0].count(it => it == place), sides[1].count(it => it == place))
  }
}

// Otherwise the same row could be adopted again and again.
test "every row is paired with a copy of itself" (row: Row) {
  wordless = Row { drawing: "?", location: "?" }
  expect are_paired(row, row) and are_paired(wordless, wordless)
}
