import server/scenarios
import ../share/inputs { ItemDetails, TenderDetails, Title }
import ./account { signed_in }
import ./importing
import ./main { play }
import ./sample
import ./state { Item, Tender }
import ./testing/actions { issue, publish_twice, remeasure }
import ./testing/readings { downloaded }
import ./testing/rows { brickwork, her_rows }
import ./testing/setups { issued, unissued }

with scenarios

test "anyone can download the bill, with its addenda included" {
  play(() => {
    publish_twice(issued())
    expect downloaded()[1..] == [
      "F1|Masonry|Brickwork|m2|75.00|100.00|Addendum 1, Addendum 2",
      "F2|Masonry|Blockwork|m2|22.50|20.00|Addendum 1",
    ]
  })
}

test "the sample's concrete items come down under their own references" {
  play(() => {
    signed_in("admin").send(Server.sample.load())
    expect downloaded().filter(line => line.contains("|Concrete|")) == [
      "E10.1|Concrete|Trench fill foundations, GEN3, poured against earth|m3|37.14|37.14|",
      "E10.2|Concrete|Reinforced ground slab, RC30, 175 mm thick|m3|40.01|40.01|",
    ]
  })
}

test "a reference that begins with a digit is still marked, and so is a formula" {
  play(() => {
    eve = unissued()
    eve.send(Server.importing.add_items("""
      E20,Concrete,=1+1,nr,A-1,Hall,2
      3.1,007,Gates,nr,A-1,Hall,3
      3.10,Fencing,1E5,nr,A-1,Hall,4
      """))
    remeasure(eve, "F1", her_rows())
    issue(eve)
    expect downloaded() == [
      "Ref|Section|Description|Unit|Quantity|As issued|Corrected by",
      "'3.1|'007|Gates|nr|3.00|3.00|",
      "'3.10|Fencing|'1E5|nr|4.00|4.00|",
      "E20|Concrete|'=1+1|nr|2.00|2.00|",
      "F1|Masonry|Brickwork|m2|100.00|100.00|",
    ]
  })
}

test "an unissued bill's items aren't in the download" {
  play(() => {
    _ = unissued()
    expect downloaded().size == 1
  })
}

// The cells in the download's row for a bill of just this item.
fn cells_of(reference: Str, details: ItemDetails) -> List<Text> {
  job = TenderDetails { title: "School", client: "Council", queries_close: Moment.epoch() }
  var db = State { tender: Tender { details: job, issued_at: Moment.epoch() } }
  db.items.insert(reference, Item { details })
  var sheet = public_sheet(db)
  csv.rows(sheet.take_text(), ',')[1]
}

test "every reference that begins with a letter comes down exactly as it is" {
  characters: List<Text> = ["", "E", "F", "0", "1", ".", "-"]
  endings = characters.flat_map(a => characters.flat_map(b => characters.map(c => a + b + c)))
  for letter in "ABCDEFGHIJKLMNOPQRSTUVWXYZ".chars {
    for ending in endings {
      expect cells_of("{letter}{ending}", brickwork)[0] == "{letter}{ending}"
    }
  }

  for word in ["TRUE", "FALSE", "NAN", "MAR12", "E12345678901"] {
    expect cells_of(word, brickwork)[0] == word
  }
}

test "whatever its reference, an item's wording comes down whole and can't run" (text: Title) {
  reference = each("E10.1", "F1", "3.10")
  wording = Title.of(each("", "=", "@", "+A", "-A") + text) else return
  cells = cells_of(reference, ItemDetails { section: wording, description: wording, unit: :m })
  expect cells[1..3].all(cell => csv.unescape_formula(cell) == wording)
  expect cells.all(cell => not ["=", "@", "+A", "-A"].any(start => cell.starts_with(start)))
}
