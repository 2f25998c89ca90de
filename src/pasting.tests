// Cells that are pasted into "Paste items", or into a form of rows, arrive whole or not at all.
import random
import test_tabs { css }
import server/scenarios { TestClient, wait }
import ./account { joined }
import ./bill
import ./importing
import ./main { play }
import ./measuring
import ./testing/readings { quantities, saved_rows }
import ./testing/setups { drafted, issued_without_trays }

with scenarios

// A `|` stands for the separator.
fn pasted(lines: [Text], separator: Str = "\t") -> Text { lines.join("\n").replace("|", separator) }

fn add_items(eve: TestClient, text: Text) { eve.send(Server.importing.add_items(text)) }

// 70 m, with `mark` under Drawing on the last two lines.
fn coping_rows(mark: Str) -> List<Text> {
  ["A-201|North wall|1|10", "{mark}|South wall|1|20", "{mark}|Link|1|40"]
}

fn coping(mark: Str) -> List<Text> {
  rows = coping_rows(mark)
  ["J42.2|Roofing|Coping|m|{rows[0]}", "||||{rows[1]}", "||||{rows[2]}"]
}

test "items with ditto marks are refused, naming the first line that has one" {
  play(() => {
    eve = drafted()
    under_section: List<Text> = [
      "F10.1|Masonry|Brickwork|m|A-201|North wall|1|10",
      `F10.2|"|Blockwork|m|A-201|South wall|1|20`,
      `F10.3|"|Coping|m|A-201|Link|1|40`,
    ]
    for separator in ["\t", ","] {
      for lines in [coping(`"`), coping(`""""`), copy under_section] {
        expect add_items(eve, pasted(lines, separator: separator)) fails e
          and e.message.starts_with("Line 2: A cell is just a quotation mark.")
      }
    }

    expect quantities(eve) == [0]
    add_items(eve, pasted(coping("A-201")))
    expect quantities(eve) == [0, 70]
  })
}

test "rows with ditto marks are refused in her form and a bidder's, which stay as they were"
    with test_tabs {
  play(() => {
    (eve, ash) = (issued_without_trays(), joined("ash"))
    for tab in [eve.open_tab("/items/J42.2"), ash.open_tab("/items/J42.2")] {
      before = tab.texts(css(".row-quantity"))
      tab.paste("Drawing 1", pasted(coping_rows(each(`"`, `""""`))))
      expect tab.texts(css(".row-quantity")) == before
      expect tab.has_text(css(".toast"), "Nothing was pasted. Line 2: A cell is just a quotation")
    }
  })
}

fn pipes(description: Str) -> Text {
  pasted([
    "R10.1|Drainage|{description}|m|A-201|Yard|1|10",
    `R10.2|Drainage|Pipe 6"|m|A-201|Road|1|20`,
  ])
}

test "a quoted cell may have two lines, but may not take in a tab" {
  play(() => {
    eve = drafted()
    expect add_items(eve, pipes(`"Clay pipe`)) fails e and e.message.starts_with("Line 1: ")

    description = each("Clay pipe", "\"Clay pipe,\nin trench\"")
    add_items(eve, pipes(description))
    expect quantities(eve) == [0, 10, 20]
    expect eve.send(Server.bill.whole())?.items.map(item => item.description)
      == ["Brickwork", description.replace("\"", ""), `Pipe 6"`]
  })
}

test "a first item whose unit is written “unit” is refused, but real headings are skipped" {
  play(() => {
    eve = drafted()
    basin: Text = "N10.2|Fittings|Basin|nr|A-201|WC|3"
    expect add_items(eve, pasted(["N10.1|Fittings|Sink|unit|A-201|Kitchen|2", basin])) fails e
      and e.message == "Line 1: The unit should be nr, m, m2 or m3."
    expect quantities(eve) == [0]
    add_items(eve, pasted(["Ref|Section|Description|Unit|Drawing|Location|Count", basin]))
    expect quantities(eve) == [0, 3]
  })
}

test "a first row whose location is “Location” is pasted with the rest" with test_tabs {
  play(() => {
    tab = issued_without_trays().open_tab("/items/J42.2")
    tab.click("Remove row 1")
    tab.click("Add a row")
    tab.paste("Drawing 1", pasted(["A-201|Location|1|100", "A-201|Porch|1|1"]))
    expect tab.texts(css("output")) == ["Total 101.00 m"]
  })
}

test "a cell that goes on after its closing mark is refused for items, but kept in a form"
    with test_tabs {
  play(() => {
    eve = drafted()
    expect add_items(eve, pasted([`R10.1|Drainage|Pipe|m|A-201|"Osma" run|1|10`])) fails e
      and e.message == "Line 1 has a quotation mark that can't be read."

    add_items(eve, "R10.1,Drainage,Pipe,m")
    tab = eve.open_tab("/items/R10.1")
    tab.click("Add a row")
    tab.paste("Drawing 1", pasted([`A-201|"Osma" run|1|10`]))
    expect tab.value("Location 1") == `"Osma" run` and tab.texts(css(".row-quantity")) == ["10.00"]
  })
}

test "a count that's blank or a dash is 1, and a negative one is a deduction" {
  play(() => {
    eve = drafted()
    add_items(eve, pasted([
      "N10.2|Fittings|Basin|nr|A-201|WC|3",
      "||||A-201|Store|-",
      "||||A-201|Hall|",
      "||||A-201|Lobby|-2",
    ]))
    expect quantities(eve) == [0, 3]
    expect saved_rows(eve, "N10.2").map(row => (Int(row.count), row.is_deduction))
      == [(3, false), (1, false), (1, false), (2, true)]
  })
}

test "a form doesn't split cells at commas, so that text goes into the field" with test_tabs {
  play(() => {
    tab = drafted().open_tab("/items/F1")
    tab.click("Add a row")
    tab.paste("Location 1", "A-201,Link,1,10")
    expect tab.value("Location 1") == "A-201,Link,1,10" and not tab.is_visible("Location 2")
  })
}

// ## Any sheet

// A cell as it's pasted, and what it means. One that has to be refused means nothing.
data Cell { written: Text, meant: Text? }

fn drawn_cell(edit rng: random.Rng, separator: Str) -> Cell {
  sound = [
    Cell { written: "Yard", meant: "Yard" },
    Cell { written: `4" pipe`, meant: `4" pipe` },
    Cell { written: `Pipe 6"`, meant: `Pipe 6"` },
    Cell { written: `"Pipe, 6"""`, meant: `Pipe, 6"` },
    Cell { written: `"""A"" pipe"`, meant: `"A" pipe` },
    Cell { written: "\"Clay,\npipe\"", meant: "Clay,\npipe" },
    Cell { written: "\"\nClay pipe\n\"", meant: "Clay pipe" },
  ]
  if rng.chance(0.9) { return rng.choice(sound) else never }

  var faulty: List<Text> = [`"`, `" `, ` "`, `""""`, `" "" "`, "”", "“"]
  if separator == "\t" { faulty.extend([`"Clay`, "\"Clay\tpipe\""]) }
  Cell { written: rng.choice(faulty) else never, meant: none }
}

// Each of its lines has `width` cells of text.
fn drawn_sheet(edit rng: random.Rng, width: Int, separator: Str) -> List<List<Cell>> {
  List.filled_by(
    rng.between(1, 4),
    _ => List.filled_by(width, _ => drawn_cell(edit rng, separator)),
  )
}

// How the refusal has to begin, if there's one.
fn refusal_of(sheet: [List<Cell>]) -> Text? {
  "Line {try sheet.find_where(cells => cells.any(it => it.meant is none)) + 1}: "
}

fn drawn_line_end(edit rng: random.Rng) -> Str { rng.choice(["\n", "\r\n", "\r"]) else never }

test "every pasted item arrives as it was meant, or the first faulty line is named" (seed: u32) {
  set_time_limit(2m)
  var rng = random.new(seed)
  play(() => {
    eve = drafted()
    for round in 0..20 {
      separator = if rng.chance(0.5) { "\t" } else { "," }
      sheet = drawn_sheet(edit rng, 4, separator)
      lines = List.filled_by(sheet.size, index => {
        [section, description, drawing, location] = sheet[index].map(it => it.written) else never
        ["R{round}.{index}", section, description, "m", drawing, location, "1", "10"].join(
          separator
        )
      })

      (text, before) = (lines.join(drawn_line_end(edit rng)), quantities(eve))
      if refusal_of(sheet) is some(refusal) {
        expect add_items(eve, text) fails e and e.message.starts_with(refusal)
        expect quantities(eve) == before
        continue
      }

      add_items(eve, text)
      added = (eve.send(Server.bill.whole()) else never).items[before.size..].list()
      expect added.size == sheet.size and added.all(item => item.quantity == 10)
      for index, item in added {
        row = eve.send(Server.measuring.entries(item.reference))[0].row
        arrived: List<Text?> = [item.section, item.description, row.drawing, row.location]
        expect arrived == sheet[index].map(it => it.meant)
      }
    }
  })
}

test "every row that's pasted into a form arrives, or the first faulty line is named" (seed: u32)
    with test_tabs {
  set_time_limit(2m)
  var rng = random.new(seed)
  play(() => {
    tab = issued_without_trays().open_tab("/items/J42.2")
    var shown: List<Text> = ["68.00"]
    for _ in 0..8 {
      // The last cell is a remark, in a column that isn't read.
      sheet = drawn_sheet(edit rng, 3, "\t")
      lines = sheet.map(cells => {
        [drawing, location, remark] = cells.map(it => it.written) else never
        [drawing, location, "1", "10", "", "", "", remark, "Checked"].join("\t")
      })

      tab.paste("Drawing 1", lines.join(drawn_line_end(edit rng)))
      if refusal_of(sheet) is some(refusal) {
        expect tab.texts(css(".toast")).any(it => it.contains("Nothing was pasted. {refusal}"))
        wait(20s)
      } else {
        shown.extend(sheet.map(_ => "10.00"))
      }

      expect tab.texts(css(".row-quantity")) == shown
    }
  })
}
