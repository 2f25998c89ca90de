import ../src/testing/rows { opening, wall }

fn read_text(text: Str) -> List<Row> {
  read_rows(text.lines().map(line => line.split(',').list().map(piece => Text(piece))))
}

test "headings and blank lines are skipped, and a deduction can be marked either way" {
  text = "Dwg,Location\nA-101, North ,,10,,3\n,,\nA-101,W1,-2,2,-,1\nA-101,W2,1,2,,1,Ddt"
  expect read_text(text)
    == [wall("North", 10, 3), opening("W1", 2, 1, count: 2), opening("W2", 2, 1)]
}

test "a cell that can't be read is reported with its line" {
  expect read_text("A-1,Hall\nA-1,Hall,1,2400") fails e
    and e.reason == "Line 2: “2400” isn't a size in metres, such as 2.4."
  expect read_text("A-1,Hall,1.5") fails e and e.reason.contains("isn't a count")
  expect read_text("A-1,Hall,1,2,,3,6.00") fails e and e.reason.contains("Deduct column")
  expect read_text(each(",Hall", "A-1")) fails _
}

// Lines that look like headings, with a digit in any one cell or in none.
pub fn near_headings(headings: [Text]) -> List<List<Text>> {
  [headings.list()] + List.filled_by(headings.size, at => {
    List.filled_by(headings.size, column => if column == at { "2" } else { headings[column] })
  })
}

pub fn has_digit(cells: [Text]) -> Bool { cells.join("").bytes.any(byte => byte.is_digit()) }

fn outcome(lines: [List<Text>]) -> Text {
  "{(read_rows(lines) catch problem { return problem.reason.cut(':').1 else never }).size} rows"
}

test "a first line with a digit in any cell is read just as it would be further down" {
  for cells in near_headings(["Drawing", "LOCATION", "", "", "", "", "", "Notes"]) {
    expect outcome([cells]) == if has_digit(cells) { outcome([[], cells]) } else { "0 rows" }
  }
}
