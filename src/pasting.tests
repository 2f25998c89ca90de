// Cells that are pasted into "Paste items", or into a form of rows, arrive whole or not at all.
import random
import test_tabs { css }
import server/scenarios { TestClient, wait }
import ../share/measure { Row }
import ../share/splitting { Unreadable }
import ../share/spreadsheet
import ./account { joined }
import ./bill
import ./importing
import ./main { play }
import ./measuring
import ./testing/readings { quantities, saved_rows }
import ./testing/rows { opening, wall }
import ./testing/setups { issued, issued_without_trays, unissued }

with scenarios

// A `|` stands for the separator.
fn pasted(lines: [Text], separator: Str = "\t") -> Text { lines.join("\n").replace("|", separator) }

fn add_items(eve: TestClient, text: Text) { eve.send(Server.importing.add_items(text)) }

// ## Items

const two_items = """
  Ref,Section,Description,Unit,Drawing,Location,Count,Length,Width,Depth,Deduct
  g1,Roof,"Deck, 18 mm",m²,A-1,Hall,1,10,5
  ,,,,A-1,Rooflight,2,1,1,,yes

  L1,Doors,Doorsets,nr,A-2,Hall,3
  L1,Doors,Doorsets,nr,A-2,Store,1
  """

test "she pastes a bill, and each quantity comes from its rows" with test_tabs {
  play(() => {
    tab = unissued().open_tab("/")
    tab.click("Paste items")
    tab.type("Your spreadsheet's cells", two_items)
    tab.click("Add them")
    expect tab.texts(css("td .reference")) == ["F1", "G1", "L1"]
    expect tab.texts(css("td .measured")) == ["0.00 m²", "48.00 m²", "4.00 nr"]
  })
}

test "one bad line means that nothing is added" {
  play(() => {
    eve = unissued()
    for (line, refusal) in [
      ("M1,Paint,Walls,kg", "Line 7: The unit should be nr, m, m2 or m3."),
      ("F1,Paint,Walls,m2", "Two items can't both be F1."),
      ("L1,Doors,Frames,nr", "Two items can't both be L1."),
      ("M1,Paint,Rail,m,A-1,Hall", "M1: Row 1 (Hall) needs one dimension, as this item is in m."),
    ] {
      expect eve.send(Server.importing.add_items("{two_items}\n{line}")) fails e
        and e.message == refusal
    }

    expect quantities(eve) == [0]
  })
}

test "nothing can be imported into an issued bill, or by a bidder" {
  play(() => {
    importing = Server.importing.add_items(two_items)
    expect issued().send(importing) fails e and e.message.contains("has been issued")
    expect joined("ash").send(importing) fails e and e.kind is :forbidden
  })
}

test "a count that's blank or a dash is 1, and a negative one is a deduction" {
  play(() => {
    eve = unissued()
    add_items(eve, pasted([
      "N10.2|Fittings|Basin|nr|A-201|WC|3",
      "||||A-201|Store|-",
      "||||A-201|Hall|",
      "||||A-201|Lobby|-2",
    ]))
    expect quantities(eve) == [0, 3]
    expect saved_rows(eve, "N10.2").map(row => (Int(row.count), row.is_deduction))
      == [(3, false), (1, false), (1, false), (2, true)]
  })
}

// ## Rows

fn read_pasted(text: Text) -> List<Row> { spreadsheet.read_rows(pasted([text])) }

test "rows pasted from a spreadsheet replace the blank one, unless one can't be read"
    with test_tabs {
  play(() => {
    (_, tab) = (issued(), joined("ash").open_tab("/items/F2"))
    tab.paste("Drawing 1", "A-101\tPartition\t2\t9\t\t2.5\r\nA-101\tDoor\t-1\t0.9\t\t2\r\n")
    expect tab.texts(css(".row-quantity")) == ["45.00", "−1.80"]
    tab.paste("Drawing 1", "A-101\tHatch\t1\t1\t\t1\nA-101\tPier\t1\ttwo")
    expect tab.has_text(css(".toast"), "Line 2: “two” isn't a size")
    expect tab.texts(css("output")) == ["Total 43.20 m²"]
  })
}

test "headings and blank lines are skipped, and a deduction can be marked either way" {
  text = "Dwg|Location\nA-101| North ||10||3\n||\nA-101|W1|-2|2|-|1\nA-101|W2|1|2||1|Ddt"
  expect read_pasted(text)
    == [wall("North", 10, 3), opening("W1", 2, 1, count: 2), opening("W2", 2, 1)]
}

test "a cell that can't be read is reported with its line" {
  expect read_pasted("A-1|Hall\nA-1|Hall|1|2400") fails e
    and e.reason == "Line 2: “2400” isn't a size in metres, such as 2.4."
  expect read_pasted("A-1|Hall|1.5") fails e and e.reason.contains("isn't a count")
  expect read_pasted("A-1|Hall|1|2||3|6.00") fails e and e.reason.contains("Deduct column")
  expect read_pasted(each("|Hall", "A-1")) fails _
}

test "a form doesn't split cells at commas, so that text goes into the field" with test_tabs {
  play(() => {
    tab = unissued().open_tab("/items/F1")
    tab.click("Add a row")
    tab.paste("Location 1", "A-201,Link,1,10")
    expect tab.value("Location 1") == "A-201,Link,1,10" and not tab.is_visible("Location 2")
  })
}

// ## Headings

test "a first item whose unit is written “unit” is refused, but real headings are skipped" {
  play(() => {
    eve = unissued()
    basin: Text = "N10.2|Fittings|Basin|nr|A-201|WC|3"
    expect add_items(eve, pasted(["N10.1|Fittings|Sink|unit|A-201|Kitchen|2", basin])) fails e
      and e.message == "Line 1: The unit should be nr, m, m2 or m3."
    expect quantities(eve) == [0]
    add_items(eve, pasted(["Ref|Section|Description|Unit|Drawing|Location|Count", basin]))
    expect quantities(eve) == [0, 3]
  })
}

test "a first row whose location is “Location” is pasted with the rest" with test_tabs {
  play(() => {
    tab = issued_without_trays().open_tab("/items/J42.2")
    tab.click("Remove row 1")
    tab.click("Add a row")
    tab.paste("Drawing 1", pasted(["A-201|Location|1|100", "A-201|Porch|1|1"]))
    expect tab.texts(css("output")) == ["Total 101.00 m"]
  })
}

// Lines that look like headings, with a digit in any one cell or in none.
fn near_headings(headings: [Text]) -> List<List<Text>> {
  [headings.list()] + List.filled_by(headings.size, at => {
    List.filled_by(headings.size, column => if column == at { "2" } else { headings[column] })
  })
}

fn has_digit(cells: [Text]) -> Bool { cells.join("").bytes.any(byte => byte.is_digit()) }

// How many it reads, or why it refuses them, without the line's number.
fn outcome(count: fn() -> Int fails Unreadable) -> Text {
  "{count() catch problem { return problem.reason.cut(':').1 else never }} read"
}

test "a first line of items with a digit in any cell is read just as it would be further down" {
  for cells in near_headings(["Ref", "Section", "Description", "UNIT", "Drawing", "Location", ""]) {
    line = cells.join("\t")
    further_down = outcome(() => spreadsheet.read_items("\n{line}").size)
    expect outcome(() => spreadsheet.read_items(line).size)
      == if has_digit(cells) { further_down } else { "0 read" }
  }
}

test "a first line of rows with a digit in any cell is read just as it would be further down" {
  for cells in near_headings(["Drawing", "LOCATION", "", "", "", "", "", "Notes"]) {
    line = cells.join("\t")
    further_down = outcome(() => spreadsheet.read_rows("\n{line}").size)
    expect outcome(() => spreadsheet.read_rows(line).size)
      == if has_digit(cells) { further_down } else { "0 read" }
  }
}

// ## Quotation marks

test "cells that are split by tabs may have commas and inch marks in them" {
  items = spreadsheet.read_items("R1\tDrains\t4\" pipe, bedded, jointed\tm\tC-1\tYard\t1\t12")
  expect items[0].details.description == "4\" pipe, bedded, jointed"
}

// 70 m, with `mark` under Drawing on the last two lines.
fn coping_rows(mark: Str) -> List<Text> {
  ["A-201|North wall|1|10", "{mark}|South wall|1|20", "{mark}|Link|1|40"]
}

fn coping(mark: Str) -> List<Text> {
  rows = coping_rows(mark)
  ["J42.2|Roofing|Coping|m|{rows[0]}", "||||{rows[1]}", "||||{rows[2]}"]
}

test "items with ditto marks are refused, naming the first line that has one" {
  play(() => {
    eve = unissued()
    under_section: List<Text> = [
      "F10.1|Masonry|Brickwork|m|A-201|North wall|1|10",
      `F10.2|"|Blockwork|m|A-201|South wall|1|20`,
      `F10.3|"|Coping|m|A-201|Link|1|40`,
    ]
    for separator in ["\t", ","] {
      for lines in [coping(`"`), coping(`""""`), copy under_section] {
        expect add_items(eve, pasted(lines, separator: separator)) fails e
          and e.message.starts_with("Line 2: A cell is just a quotation mark.")
      }
    }

    expect quantities(eve) == [0]
    add_items(eve, pasted(coping("A-201")))
    expect quantities(eve) == [0, 70]
  })
}

test "rows with ditto marks are refused in her form and a bidder's, which stay as they were"
    with test_tabs {
  play(() => {
    (eve, ash) = (issued_without_trays(), joined("ash"))
    for tab in [eve.open_tab("/items/J42.2"), ash.open_tab("/items/J42.2")] {
      before = tab.texts(css(".row-quantity"))
      tab.paste("Drawing 1", pasted(coping_rows(each(`"`, `""""`))))
      expect tab.texts(css(".row-quantity")) == before
      expect tab.has_text(css(".toast"), "Nothing was pasted. Line 2: A cell is just a quotation")
    }
  })
}

fn pipes(description: Str) -> Text {
  pasted([
    "R10.1|Drainage|{description}|m|A-201|Yard|1|10",
    `R10.2|Drainage|Pipe 6"|m|A-201|Road|1|20`,
  ])
}

test "a quoted cell may have two lines, but may not take in a tab" {
  play(() => {
    eve = unissued()
    expect add_items(eve, pipes(`"Clay pipe`)) fails e and e.message.starts_with("Line 1: ")

    description = each("Clay pipe", "\"Clay pipe,\nin trench\"")
    add_items(eve, pipes(description))
    expect quantities(eve) == [0, 10, 20]
    expect eve.send(Server.bill.whole())?.items.map(item => item.description)
      == ["Brickwork", description.replace("\"", ""), `Pipe 6"`]
  })
}

test "a cell that goes on after its closing mark is refused for items, but kept in a form"
    with test_tabs {
  play(() => {
    eve = unissued()
    expect add_items(eve, pasted([`R10.1|Drainage|Pipe|m|A-201|"Osma" run|1|10`])) fails e
      and e.message == "Line 1 has a quotation mark that can't be read."

    add_items(eve, "R10.1,Drainage,Pipe,m")
    tab = eve.open_tab("/items/R10.1")
    tab.click("Add a row")
    tab.paste("Drawing 1", pasted([`A-201|"Osma" run|1|10`]))
    expect tab.value("Location 1") == `"Osma" run` and tab.texts(css(".row-quantity")) == ["10.00"]
  })
}

// ## Any sheet

// A cell as it's pasted, and what it means. One that has to be refused means nothing.
data Cell { written: Text, meant: Text? }

fn drawn_cell(edit rng: random.Rng, separator: Str) -> Cell {
  sound = [
    Cell { written: "Yard", meant: "Yard" },
    Cell { written: `4" pipe`, meant: `4" pipe` },
    Cell { written: `Pipe 6"`, meant: `Pipe 6"` },
    Cell { written: `"Pipe, 6"""`, meant: `Pipe, 6"` },
    Cell { written: `"""A"" pipe"`, meant: `"A" pipe` },
    Cell { written: "\"Clay,\npipe\"", meant: "Clay,\npipe" },
    Cell { written: "\"\nClay pipe\n\"", meant: "Clay pipe" },
  ]
  if rng.chance(0.9) { return rng.choice(sound) else never }

  var faulty: List<Text> = [`"`, `" `, ` "`, `""""`, `" "" "`, "”", "“"]
  if separator == "\t" { faulty.extend([`"Clay`, "\"Clay\tpipe\""]) }
  Cell { written: rng.choice(faulty) else never, meant: none }
}

// Each of its lines has `width` cells of text.
fn drawn_sheet(edit rng: random.Rng, width: Int, separator: Str) -> List<List<Cell>> {
  List.filled_by(
    rng.between(1, 4),
    _ => List.filled_by(width, _ => drawn_cell(edit rng, separator)),
  )
}

// How the refusal has to begin, if there's one.
fn refusal_of(sheet: [List<Cell>]) -> Text? {
  "Line {try sheet.find_where(cells => cells.any(it => it.meant is none)) + 1}: "
}

fn drawn_line_end(edit rng: random.Rng) -> Str { rng.choice(["\n", "\r\n", "\r"]) else never }

test "every pasted item arrives as it was meant, or the first faulty line is named" (seed: u32) {
  set_time_limit(2m)
  var rng = random.new(seed)
  play(() => {
    eve = unissued()
    for round in 0..20 {
      separator = if rng.chance(0.5) { "\t" } else { "," }
      sheet = drawn_sheet(edit rng, 4, separator)
      lines = List.filled_by(sheet.size, index => {
        [section, description, drawing, location] = sheet[index].map(it => it.written) else never
        ["R{round}.{index}", section, description, "m", drawing, location, "1", "10"].join(
          separator
        )
      })

      (text, before) = (lines.join(drawn_line_end(edit rng)), quantities(eve))
      if refusal_of(sheet) is some(refusal) {
        expect add_items(eve, text) fails e and e.message.starts_with(refusal)
        expect quantities(eve) == before
        continue
      }

      add_items(eve, text)
      added = (eve.send(Server.bill.whole()) else never).items[before.size..].list()
      expect added.size == sheet.size and added.all(item => item.quantity == 10)
      for index, item in added {
        row = eve.send(Server.measuring.entries(item.reference))[0].row
        arrived: List<Text?> = [item.section, item.description, row.drawing, row.location]
        expect arrived == sheet[index].map(it => it.meant)
      }
    }
  })
}

test "every row that's pasted into a form arrives, or the first faulty line is named" (seed: u32)
    with test_tabs {
  set_time_limit(2m)
  var rng = random.new(seed)
  play(() => {
    tab = issued_without_trays().open_tab("/items/J42.2")
    var shown: List<Text> = ["68.00"]
    for _ in 0..8 {
      // The last cell is a remark, in a column that isn't read.
      sheet = drawn_sheet(edit rng, 3, "\t")
      lines = sheet.map(cells => {
        [drawing, location, remark] = cells.map(it => it.written) else never
        [drawing, location, "1", "10", "", "", "", remark, "Checked"].join("\t")
      })

      tab.paste("Drawing 1", lines.join(drawn_line_end(edit rng)))
      if refusal_of(sheet) is some(refusal) {
        expect tab.texts(css(".toast")).any(it => it.contains("Nothing was pasted. {refusal}"))
        wait(20s)
      } else {
        shown.extend(sheet.map(_ => "10.00"))
      }

      expect tab.texts(css(".row-quantity")) == shown
    }
  })
}
