import server/scenarios { anonymous }
import ./account { signed_in }
import ./addenda { publish_twice }
import ./main { play }
import ./measuring { her_rows, issue, issued, remeasure }
import ./preparing { drafted }
import ./sample
import ./importing

with scenarios

fn downloaded() -> List<Text> {
  csv.rows(anonymous().get("/bill.csv").body, ',').map(cells => cells.join("|"))
}

test "anyone can download the bill, with its addenda included" {
  play(() => {
    publish_twice(issued())
    expect downloaded()[1..] == [
      "F1|Masonry|Brickwork|m2|75.00|100.00|Addendum 1, Addendum 2",
      "F2|Masonry|Blockwork|m2|22.50|20.00|Addendum 1",
    ]
  })
}

test "the sample's concrete items come down under their own references" {
  play(() => {
    signed_in("admin").send(Server.sample.load())
    expect downloaded().filter(line => line.contains("|Concrete|")) == [
      "E10.1|Concrete|Trench fill foundations, GEN3, poured against earth|m3|37.14|37.14|",
      "E10.2|Concrete|Reinforced ground slab, RC30, 175 mm thick|m3|40.01|40.01|",
    ]
  })
}

test "a reference that begins with a digit is still marked, and so is a formula" {
  play(() => {
    eve = drafted()
    eve.send(Server.importing.add_items("""
      E20,Concrete,=1+1,nr,A-1,Hall,2
      3.1,007,Gates,nr,A-1,Hall,3
      3.10,Fencing,1E5,nr,A-1,Hall,4
      """))
    remeasure(eve, "F1", her_rows())
    issue(eve)
    expect downloaded() == [
      "Ref|Section|Description|Unit|Quantity|As issued|Corrected by",
      "'3.1|'007|Gates|nr|3.00|3.00|",
      "'3.10|Fencing|'1E5|nr|4.00|4.00|",
      "E20|Concrete|'=1+1|nr|2.00|2.00|",
      "F1|Masonry|Brickwork|m2|100.00|100.00|",
    ]
  })
}

test "a draft's items aren't in the download" {
  play(() => {
    _ = drafted()
    expect downloaded().size == 1
  })
}
