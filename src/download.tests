import server/scenarios { anonymous }
import ./addenda { publish_twice }
import ./main { play }
import ./measuring { issued }
import ./preparing { drafted }

with scenarios

fn downloaded() -> List<Text> {
  csv.rows(anonymous().get("/bill.csv").body, ',').map(cells => cells.join("|"))
}

test "anyone can download the bill, with its addenda included" {
  play(() => {
    publish_twice(issued())
    expect downloaded()[1..] == [
      "F1|Masonry|Brickwork|m2|75.00|100.00|Addendum 1, Addendum 2",
      "F2|Masonry|Blockwork|m2|22.50|20.00|Addendum 1",
    ]
  })
}

test "a draft's items aren't in the download" {
  play(() => {
    _ = drafted()
    expect downloaded().size == 1
  })
}
