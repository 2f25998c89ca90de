import ../src/testing/rows { opening, wall }

test "a row multiplies its count by whichever dimensions it has" {
  doors = Row { drawing: "A-1", location: "Hall", count: 4 }
  expect doors.quantity() == 4
  expect Row { ..doors, width: 2.5 }.quantity() == 10
  expect Row { ..doors, length: 3, depth: 2.5 }.quantity() == 30
  expect Row { ..doors, length: 3, width: 0.6, depth: 0.225 }.quantity() == 1.62
}

test "halves round away from zero, so a deduction cancels the same addition" {
  expect wall("Sill", 0.5, 0.25).quantity() == 0.13
  expect opening("Sill", 0.5, 0.25).quantity() == -0.13
  expect wall("Sill", 0.499, 0.25).quantity() == 0.12
}

test "a row is rounded once, after its count, and a total adds the rounded rows" {
  expect wall("Sill", 0.5, 0.25, count: 2).quantity() == 0.25
  expect total([wall("Sill", 0.5, 0.25), wall("Sill", 0.5, 0.25)]) == 0.26
}

test "the largest measurements don't overflow" {
  largest = Row { ..wall("All", 999.999, 999.999, count: 9_999), width: 999.999 }
  expect largest.quantity() == 9_998_970_003_030
  expect total(List.filled(max_rows, largest)) == 2_999_691_000_909_000
}

test "rows have to suit the unit, and can't add up to less than nothing" {
  rows = [wall("North", 10, 3), opening("W1", 2, 1)]
  expect problem(rows, :m2) is none
  expect problem(rows, :m) == "Row 1 (North) needs one dimension, as this item is in m."
  expect problem(rows, each(Unit.nr, Unit.m3)) is not none
  expect problem(rows[1..], :m2) == "The deductions would come to more than everything else."
  expect problem(List.filled(300, rows[0]), :m2) is none
  expect problem(List.filled(301, rows[0]), :m2) == "An item can have at most 300 rows."
}
