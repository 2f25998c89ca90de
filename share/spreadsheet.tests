import ./measure { opening, wall }

fn read_text(text: Str) -> List<Row> {
  read_rows(text.lines().map(line => line.split(',').list().map(piece => Text(piece))))
}

test "headings and blank lines are skipped, and a deduction can be marked either way" {
  text = "Dwg,Location\nA-101, North ,,10,,3\n,,\nA-101,W1,-2,2,-,1\nA-101,W2,1,2,,1,Ddt"
  expect read_text(text)
    == [wall("North", 10, 3), opening("W1", 2, 1, count: 2), opening("W2", 2, 1)]
}

test "a cell that can't be read is reported with its line" {
  expect read_text("A-1,Hall\nA-1,Hall,1,2400") fails e
    and e.reason == "Line 2: “2400” isn't a size in metres, such as 2.4."
  expect read_text("A-1,Hall,1.5") fails e and e.reason.contains("isn't a count")
  expect read_text("A-1,Hall,1,2,,3,6.00") fails e and e.reason.contains("Deduct column")
  expect read_text(each(",Hall", "A-1")) fails _
}
