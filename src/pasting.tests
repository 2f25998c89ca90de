// Cells that are pasted into "Paste items", or into a form of rows, arrive whole or not at all.
import test_tabs { css }
import server/scenarios { TestClient }
import ./account { joined }
import ./drafting { issued_without_trays }
import ./main { play }
import ./measuring { quantities }
import ./preparing { drafted }
import ./importing
import ./bill

with scenarios

// A `|` stands for the separator.
fn pasted(lines: [Text], separator: Str = "\t") -> Text { lines.join("\n").replace("|", separator) }

fn add_items(eve: TestClient, text: Text) { eve.send(Server.importing.add_items(text)) }

// 70 m, with `mark` under Drawing on the last two lines.
fn coping_rows(mark: Str) -> List<Text> {
  ["A-201|North wall|1|10", "{mark}|South wall|1|20", "{mark}|Link|1|40"]
}

fn coping(mark: Str) -> List<Text> {
  rows = coping_rows(mark)
  ["J42.2|Roofing|Coping|m|{rows[0]}", "||||{rows[1]}", "||||{rows[2]}"]
}

test "items with ditto marks are refused, naming the first line that has one" {
  play(() => {
    eve = drafted()
    under_section: List<Text> = [
      "F10.1|Masonry|Brickwork|m|A-201|North wall|1|10",
      `F10.2|"|Blockwork|m|A-201|South wall|1|20`,
      `F10.3|"|Coping|m|A-201|Link|1|40`,
    ]
    for separator in ["\t", ","] {
      for lines in [coping(`"`), coping(`""""`), copy under_section] {
        expect add_items(eve, pasted(lines, separator: separator)) fails e
          and e.message.starts_with("Line 2: A cell is just a quotation mark.")
      }
    }

    expect quantities(eve) == [0]
    add_items(eve, pasted(coping("A-201")))
    expect quantities(eve) == [0, 70]
  })
}

test "rows with ditto marks are refused in her form and a bidder's, which stay as they were"
    with test_tabs {
  play(() => {
    (eve, ash) = (issued_without_trays(), joined("ash"))
    for tab in [eve.open_tab("/items/J42.2"), ash.open_tab("/items/J42.2")] {
      before = tab.texts(css(".row-quantity"))
      tab.paste("Drawing 1", pasted(coping_rows(each(`"`, `""""`))))
      expect tab.texts(css(".row-quantity")) == before
      expect tab.has_text(css(".toast"), "Nothing was pasted. Line 2: A cell is just a quotation")
    }
  })
}

fn pipes(description: Str) -> Text {
  pasted([
    "R10.1|Drainage|{description}|m|A-201|Yard|1|10",
    `R10.2|Drainage|Pipe 6"|m|A-201|Road|1|20`,
  ])
}

test "a quoted cell may have two lines, but may not take in a tab" {
  play(() => {
    eve = drafted()
    expect add_items(eve, pipes(`"Clay pipe`)) fails e and e.message.starts_with("Line 1: ")

    description = each("Clay pipe", "\"Clay pipe,\nin trench\"")
    add_items(eve, pipes(description))
    expect quantities(eve) == [0, 10, 20]
    expect eve.send(Server.bill.whole())?.items.map(item => item.description)
      == ["Brickwork", description.replace("\"", ""), `Pipe 6"`]
  })
}
