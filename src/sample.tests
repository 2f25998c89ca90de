import test_tabs { css }
import server/scenarios { anonymous }
import ./account { joined, signed_in }
import ./bill
import ./drafting
import ./main { play }
import ./testing/readings { findings, review_of }
import ./testing/setups { unissued }

with scenarios

test "the sample job has a first addendum, and queries that are worth reviewing" with test_tabs {
  play(() => {
    eve = signed_in("admin")
    tab = eve.open_tab("/")
    tab.click("Load the sample job")
    tab.click("Load it")
    expect tab.texts(css("h1")) == ["Alder Lane Primary School extension"]

    flooring = anonymous().send(Server.bill.history("M50.1")).item
    expect flooring.original == 208.07 and flooring.quantity == 222.47
    expect findings(review_of(eve, "Hartley & Webb"))[..4] == [
      "-31.68 You counted this twice (differs) with Marlow Construction",
      "-7.56 You never deducted this (differs) with Marlow Construction",
      "3.60 The depths differ (differs)",
      "0.00 Agrees (agrees)",
    ]
  })
}

test "the sample's double counts are found, and its brickwork queries second each other" {
  play(() => {
    eve = signed_in("admin")
    eve.send(Server.sample.load())
    expect findings(review_of(eve, "Hartley & Webb"))[..2] == [
      "-31.68 You counted this twice (differs) with Marlow Construction",
      "-7.56 You never deducted this (differs) with Marlow Construction",
    ]
    expect findings(review_of(eve, "Marlow Construction"))[..2] == [
      "-31.68 You counted this twice (differs) with Hartley & Webb",
      "-7.56 You never deducted this (differs) with Hartley & Webb",
    ]

    roofing = eve.send(Server.review.queue()).filter(it => it.item?.reference == "J42.1")[0]
    expect findings(eve.send(Server.review.one(roofing.queries[0].id)))[0]
      == "18.00 They counted this twice (differs)"
  })
}

test "the sample has one waiting report, and no draft" {
  play(() => {
    eve = signed_in("admin")
    eve.send(Server.sample.load())
    unfiled = eve.send(Server.review.queue())[0]
    expect unfiled.item is none and eve.send(Server.drafting.new_items()).is_empty()
    expect unfiled.queries is [report] and report.status is :waiting and report.total == 28.2
  })
}

test "the sample can't be loaded by a bidder, or over a real job" {
  play(() => {
    expect joined("ash").send(Server.sample.load()) fails e and e.kind is :forbidden
    expect unissued().send(Server.sample.load()) fails e
      and e.message.contains("already been started")
  })
}
