import test_tabs { css }
import server/scenarios { anonymous, kill, start, wait }
import ./account { joined }
import ./deciding
import ./main { play, racing }
import ./review
import ./testing/actions { publication, raising }
import ./testing/readings { statuses }
import ./testing/rows { opening, their_rows, wall }
import ./testing/screens { type_row, type_rows }
import ./testing/setups { issued, querying, unissued }

with scenarios

test "each bidder sees and withdraws only their own queries, numbered from 1" {
  play(() => {
    (_, ash, birch) = (issued(), querying("ash"), joined("birch"))
    expect statuses(birch).is_empty()
    expect birch.send(Server.queries.withdraw(1)) fails e and e.kind is :not_found
    birch.send(raising("F2", their_rows()))
    expect birch.send(Server.queries.mine())
        .map(own => "{own.number} {own.item?.reference else ""}")
      == ["1 F2"]
    birch.send(Server.queries.withdraw(1))
    expect statuses(ash) == [:waiting] and statuses(birch) == [:withdrawn]
  })
}

test "a query needs working that suits the item and differs from the bill" {
  play(() => {
    (_, ash) = (issued(), joined("ash"))
    expect ash.send(raising("F1", [])) fails e and e.message.starts_with("Show your working")
    expect ash.send(raising("F1", [Row { drawing: "A-1", location: "All", count: 90 }])) fails e
      and e.message.contains("needs two dimensions")
    expect ash.send(raising("F1", [opening("W1", 2, 1)])) fails e
      and e.message.contains("deductions")
    expect ash.send(raising("F1", [wall("All", 50, 2)])) fails e
      and e.message.contains("nothing to correct")
    expect ash.send(raising("F9", their_rows())) fails e and e.kind is :not_found
  })
}

test "neither a visitor nor an estimator can raise a query" {
  play(() => {
    expect issued().send(raising("F1", their_rows())) fails e and e.kind is :forbidden
    expect anonymous().send(raising("F1", their_rows())) fails e and e.kind is :signed_out
  })
}

test "an unissued bill's items can't be read or queried" {
  play(() => {
    (_, ash) = (unissued(), joined("ash"))
    expect ash.send(Server.bill.history("F1")) fails e and e.kind is :not_found
    expect ash.send(raising("F1", their_rows())) fails e and e.kind is :not_found
  })
}

test "once queries have closed, one can be withdrawn but not raised" {
  play(() => {
    (_, ash) = (issued(), joined("ash"))
    wait(167h)
    ash.send(raising("F1", their_rows()))
    wait(1h)
    expect ash.send(raising("F2", their_rows())) fails e
      and e.message == "The deadline for queries has passed."
    ash.send(Server.queries.withdraw(1))
  })
}

test "of several queries that a bidder sends at once on an item, one is kept" {
  play(() => {
    (_, ash) = (issued(), joined("ash"))
    replies = racing(3, _ => ash.post_call(raising("F1", their_rows())))
    expect replies.count(reply => reply.status() == 200) == 1
    ash.send(Server.queries.withdraw(1))
    ash.send(raising("F1", their_rows()))
    expect statuses(ash) == [:waiting, :withdrawn]
  })
}

test "a bidder can query one item only twenty times" {
  play(() => {
    (_, ash) = (issued(), joined("ash"))
    for number in 1..=20 {
      ash.send(raising("F1", their_rows()))
      ash.send(Server.queries.withdraw(number))
    }

    expect ash.send(raising("F1", their_rows())) fails e and e.message.contains("20 times")
    ash.send(raising("F2", their_rows()))
  })
}

fn piers(count: Int) -> List<Row> { List.filled(count, wall("Pier", 1, 3)) }

test "all of a bidder's queries may have 10,000 rows between them" with test_tabs {
  set_time_limit(5m)
  play(() => {
    (eve, ash) = (issued(), joined("ash"))
    for number in 1..=33 {
      ash.send(raising(if number % 2 == 0 { "F1" } else { "F2" }, piers(300)))
      ash.send(Server.queries.withdraw(number))
    }

    expect ash.send(raising("F1", piers(101))) fails e and e.message.contains("10,000 rows")
    ash.send(raising("F1", piers(100)))
    expect ash.send(raising("F2", piers(1))) fails e and e.message.contains("10,000 rows")
    _ = querying("birch")

    // An answer gives no rows back, and the form keeps what was typed.
    id = eve.send(Server.review.queue())[0].queries.first_where(it => it.status is :waiting)?.id
    eve.send(Server.deciding.decide(id else never, :declined, "See A-101."))
    eve.send(publication(eve))
    tab = ash.open_tab("/items/F1")
    tab.type("Location 1", "Porch")
    tab.click("Send the query")
    expect tab.has_text(css("form"), "at most 10,000 rows") and tab.value("Location 1") == "Porch"
    expect statuses(ash).size == 34
  })
}

test "a query is saved once, even if it's sent again after the server is killed" {
  play(() => {
    (_, ash) = (issued(), joined("ash"))
    same_call = ash.with_header("idempotency-key", "k1")
    same_call.send(raising("F1", their_rows()))
    kill()
    start([])
    same_call.send(raising("F1", their_rows()))
    expect statuses(ash) == [:waiting]
  })
}

// ## Through the page

test "a bidder picks an item and sends their working once, whatever the network does"
    with test_tabs {
  play(() => {
    (_, ash) = (issued(), joined("ash"))
    tab = ash.open_tab("/")
    tab.click("F2")
    type_rows(tab, [wall("Partition", 9, 2.5), opening("Door", 0.926, 2)])
    expect tab.is_visible("That's 0.65 m² more than the bill.")

    tab.set_network(each(:ok, :lost_reply(1)))
    tab.click("Send the query")
    wait(45s)
    expect statuses(ash) == [:waiting] and not tab.is_visible("Send the query")
    expect tab.texts(css(".claimed"))
      == ["You measured 20.65 m², which was 0.65 m² more than the bill."]
    tab.click(css("summary"))
    expect tab.texts(css("td")) == [
      "Partition",
      "A-101",
      "1 × 9.00 × 2.50",
      "22.50",
      "Door",
      "A-101",
      "Deduct 1 × 0.926 × 2.00",
      "−1.85",
    ]
  })
}

test "a bidder withdraws a query, and revises it from the same rows" with test_tabs {
  play(() => {
    (_, tab) = (issued(), querying("ash").open_tab("/items/F1"))
    tab.click("Withdraw query 1")
    tab.click("Withdraw")
    tab.click("Remove row 4")
    tab.click("Send the query")
    tab.click("My queries")
    expect tab.texts(css("article .badge")) == ["Waiting", "Withdrawn"]
    expect tab.texts(css(".claimed")) == [
      "You measured 71.50 m², which was 28.50 m² less than the bill.",
      "You measured 68.50 m², which was 31.50 m² less than the bill.",
    ]
  })
}

test "half-typed working survives a reload, and the form goes at the deadline" with test_tabs {
  play(() => {
    (_, ash) = (issued(), joined("ash"))
    wait(167h + 59m)
    tab = ash.open_tab("/items/F2")
    type_row(tab, 1, wall("Partition", 9, 2.5))
    wait(5s)
    tab.reload()
    expect tab.value("Location 1") == "Partition"
    wait(1m)
    expect tab.is_visible("The deadline for queries has passed.")
      and not tab.is_visible("Send the query")
  })
}
