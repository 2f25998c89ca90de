import test_tabs { css }
import server/scenarios { TestClient, anonymous, move_clock, wait }
import ./main { play, racing }
import ./people { invited }
import ./queries
import ./state { Answer }
import ./testing/actions { adopting, adopting_at, decide_on, publication, raising, remeasure }
import ./testing/readings { quantities, review_of, statuses }
import ./testing/rows { two_walls, wall }
import ./testing/setups { issued, querying }

with scenarios

fn answer_to(bidder: TestClient) -> Answer? {
  if statuses(bidder)[0] is :answered(answer) { answer } else { none }
}

test "a correction reaches everyone together, with the replies that were decided" {
  play(() => {
    (eve, ash, birch, cedar) = (issued(), querying("ash"), querying("birch"), querying("cedar"))
    eve.send(adopting(eve, "ash", 0))
    decide_on(eve, "ash", :accepted)
    decide_on(eve, "birch", :declined, note: "See A-101.")
    expect statuses(ash) == [:waiting] and statuses(birch) == [:waiting]
    expect quantities(ash) == [100, 20]

    eve.send(publication(eve))
    for reader in [copy ash, copy birch, anonymous()] { expect quantities(reader) == [70, 20] }
    expect answer_to(ash) is some(accepted) and accepted.addendum == 1
    expect answer_to(birch) is some(declined)
      and declined.addendum is none
      and declined.decision.note == "See A-101."
    expect statuses(cedar) == [:waiting]
    expect review_of(eve, "cedar").findings.map(it => it.effect) == [-3, 1.5, 0, 0]
  })
}

test "replies alone use no addendum number, and an answer is final" with test_tabs {
  play(() => {
    (eve, ash) = (issued(), querying("ash"))
    decide_on(eve, "ash", :declined, note: "See A-101.")
    eve.send(publication(eve))
    expect answer_to(ash) is not none and eve.send(Server.publishing.pending()).number == 1
    expect ash.open_tab("/queries").texts(css(".reply p")) == ["See A-101."]
    expect eve.send(publication(eve)) fails e and e.message == "There's nothing to publish."
    expect ash.send(Server.queries.withdraw(1)) fails e and e.message.contains("no longer waiting")
    expect decide_on(eve, "ash", :accepted) fails e and e.message.contains("already been answered")
  })
}

test "a query that's withdrawn after its acceptance gets no reply, but the correction stands" {
  play(() => {
    (eve, ash) = (issued(), querying("ash"))
    eve.send(adopting(eve, "ash", 0))
    decide_on(eve, "ash", :accepted)
    ash.send(Server.queries.withdraw(1))
    eve.send(publication(eve))
    expect statuses(ash) == [:withdrawn] and quantities(ash) == [70, 20]
  })
}

test "a query that an earlier addendum settled is accepted, and its reply names that one" {
  play(() => {
    (eve, rows) = (issued(rows: two_walls()), two_walls(north: 12))
    (_, birch) = (querying("ash", rows: rows), querying("birch", rows: rows))
    move_clock(each(0s, -10m))
    eve.send(adopting_at(eve, "ash", "North wall"))
    decide_on(eve, "ash", :accepted)
    eve.send(publication(eve))
    decide_on(eve, "birch", :accepted)
    eve.send(publication(eve))
    expect answer_to(birch)?.addendum == 1 and eve.send(Server.publishing.pending()).number == 2
  })
}

test "a reply names the item's latest addendum, even one that put the quantity back" {
  play(() => {
    (eve, ash) = (issued(rows: two_walls()), querying("ash", rows: two_walls(north: 11)))
    remeasure(eve, "F1", two_walls(south: 9))
    eve.send(publication(eve))
    remeasure(eve, "F1", two_walls(north: 11, south: 9))
    decide_on(eve, "ash", :accepted)
    eve.send(publication(eve))
    expect quantities(ash) == [60, 20] and answer_to(ash)?.addendum == 2
  })
}

test "only an estimator publishes, and only what she has seen" {
  play(() => {
    (eve, ash) = (issued(), querying("ash"))
    eve.send(adopting(eve, "ash", 0))
    as_seen = publication(eve)
    expect ash.send(as_seen) fails e and e.kind is :forbidden
    expect ash.send(Server.publishing.pending()) fails e and e.kind is :forbidden
    remeasure(eve, "F2", [wall("Partition", 80, 2.5)])
    expect eve.send(as_seen) fails e and e.code == "changed_elsewhere"
    expect quantities(ash) == [100, 20]
  })
}

test "two estimators who publish at once make one addendum" {
  play(() => {
    estimators = [issued(), invited("fay", :estimator).0]
    remeasure(estimators[0], "F2", [wall("Partition", 9, 2.5)])
    as_seen = publication(estimators[0])
    replies = racing(2, index => estimators[index].post_call(as_seen))
    expect replies.count(reply => reply.status() == 200) == 1
    expect estimators[1].send(Server.publishing.pending()).number == 2
    expect quantities(anonymous()) == [100, 22.5]
  })
}

test "an addendum goes out whole and once, even if the server crashes or its disk fails" {
  set_time_limit(5m)
  play(() => {
    (eve, ash) = (issued(), querying("ash"))
    eve.send(adopting(eve, "ash", 0))
    decide_on(eve, "ash", :accepted)
    remeasure(eve, "F2", [wall("Partition", 9, 2.5)])
    (same_call, as_seen) = (eve.with_header("idempotency-key", "first"), publication(eve))
    _ = simulate(() => same_call.post_call(as_seen))
    same_call.send(as_seen)
    expect quantities(ash) == [70, 22.5] and answer_to(ash) is not none
    expect eve.send(Server.publishing.pending())
      == Pending { number: 2, corrections: [], replies: [] }
  })
}

// ## Through the page

test "she checks the addendum and publishes it, and only then does the bidder's page change"
    with test_tabs {
  play(() => {
    (eve, ash, _) = (issued(), querying("ash"), querying("birch"))
    for rank in 0..3 { eve.send(adopting(eve, "ash", rank)) }
    decide_on(eve, "ash", :accepted, note: "Well spotted.")
    (desk, bidder) = (eve.open_tab("/publish"), ash.open_tab("/queries"))
    expect desk.texts(css(".changed-rows .measured")) == ["+1.50 m²", "−30.00 m²", "−3.00 m²"]
    desk.click("Undo North wall")
    expect desk.texts(css("td .measured")) == ["100.00 m²", "−33.00 m²", "67.00 m²"]
    expect desk.texts(css(".replies a")) == ["F1 · ash"] and desk.is_visible("1 query to decide")
    expect desk.texts(css("nav .badge")) == ["1", "2"]
    expect bidder.texts(css("article .badge")) == ["Waiting"]

    desk.click("Publish Addendum 1")
    desk.set_network(:lost_reply(1))
    desk.click("Send now")
    wait(45s)
    expect quantities(ash) == [67, 20] and desk.has_text(css(".empty"), "nothing to publish")
    expect bidder.texts(css("article .badge")) == ["Accepted"]
    expect bidder.texts(css(".reply p"))
      == ["The quantity was corrected in Addendum 1.", "Well spotted."]
  })
}

test "a second round on an item starts from the corrected quantity" with test_tabs {
  play(() => {
    (eve, ash) = (issued(), querying("ash"))
    eve.send(adopting(eve, "ash", 0))
    eve.send(publication(eve))
    eve.send(adopting(eve, "ash", 0))
    decide_on(eve, "ash", :accepted)
    expect eve.open_tab("/publish").texts(css("td .measured"))
      == ["70.00 m²", "−3.00 m²", "67.00 m²"]
    eve.send(publication(eve))

    // A query that's waiting on another item doesn't get in the way.
    ash.send(raising("F2", [wall("Partition", 9, 2.5)]))
    tab = ash.open_tab("/items/F1")
    expect tab.texts(css(".reply p")) == ["The quantity was corrected in Addendum 2."]
    expect tab.texts(css(".claimed"))
      == ["You measured 68.50 m², which was 31.50 m² less than the bill."]
    expect tab.is_visible("That's 1.50 m² more than the bill.")
  })
}

test "bidders whose corrections cancel read that the quantity was left as it was" with test_tabs {
  play(() => {
    has_earlier_addendum = each(false, true)
    eve = issued(rows: two_walls(north: if has_earlier_addendum { 8 } else { 10 }))
    if has_earlier_addendum {
      remeasure(eve, "F1", two_walls())
      eve.send(publication(eve))
    }

    ash = querying("ash", rows: two_walls(north: 11))
    birch = querying("birch", rows: two_walls(south: 9))
    eve.send(adopting_at(eve, "ash", "North wall"))
    decide_on(eve, "ash", :accepted, note: "Well spotted")
    eve.send(adopting_at(eve, "birch", "South wall"))
    decide_on(eve, "birch", :accepted)
    next = eve.send(Server.publishing.pending()).number
    eve.send(publication(eve))
    expect eve.send(Server.publishing.pending()).number == next and quantities(ash) == [60, 20]

    (ashs, birchs) = (ash.open_tab("/queries"), birch.open_tab("/queries"))
    expect ashs.texts(css("article .badge")) + birchs.texts(css("article .badge"))
      == ["Accepted", "Accepted"]
    unchanged = "The quantity in the bill was left as it was."
    expect ashs.texts(css(".reply p")) == [unchanged, "Well spotted"]
    expect birchs.texts(css(".reply p")) == [unchanged]
  })
}
