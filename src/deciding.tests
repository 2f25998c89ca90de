import server/scenarios
import ./main { play, racing }
import ./queries
import ./testing/actions { adopting, decide_on, remeasure, undoing }
import ./testing/readings { quantities, review_of }
import ./testing/rows { her_rows, wall }
import ./testing/setups { issued, querying }

with scenarios

test "rows are adopted and undone one at a time, and the bill stays as it was" {
  play(() => {
    (eve, ash) = (issued(), querying("ash"))
    eve.send(adopting(eve, "ash", 1))
    expect review_of(eve, "ash").working_total == 97
    eve.send(adopting(eve, "ash", 0))
    eve.send(adopting(eve, "ash", 2))
    expect review_of(eve, "ash").working_total == 68.5 and quantities(ash) == [100, 20]
    eve.send(undoing(eve, "ash", 0))
    expect review_of(eve, "ash").working_total == 98.5
    for rank in [1, 2] { eve.send(undoing(eve, "ash", rank)) }
    expect review_of(eve, "ash").working_total == 100
  })
}

test "undoing a row that she had already edited goes back to the published one" {
  play(() => {
    (eve, _) = (issued(), querying("ash"))
    remeasure(eve, "F1", [wall("North wall", 15, 3)] + her_rows()[1..])
    expect review_of(eve, "ash").working_total == 103
    eve.send(adopting(eve, "ash", 2))
    expect review_of(eve, "ash").working_total == 101.5
    eve.send(undoing(eve, "ash", 2))
    expect review_of(eve, "ash").working_total == 100
  })
}

test "a window that two bidders found is deducted once, even if both are adopted at once" {
  play(() => {
    (eve, _, _) = (issued(), querying("ash"), querying("birch"))
    both = [adopting(eve, "ash", 1), adopting(eve, "birch", 1)]
    replies = racing(2, index => eve.post_call(both[index]))
    expect replies.count(reply => reply.contains(row_changed)) == 1
    expect review_of(eve, "ash").working_total == 97
  })
}

test "a row can't be adopted by a bidder, or from a query that's been withdrawn" {
  play(() => {
    (eve, ash) = (issued(), querying("ash"))
    adoption = adopting(eve, "ash", 0)
    expect ash.send(adoption) fails e and e.kind is :forbidden
    ash.send(Server.queries.withdraw(1))
    expect eve.send(adoption) fails e and e.message == "The bidder has withdrawn that query."
  })
}

test "a decline needs a reason, and an acceptance needs a correction" {
  play(() => {
    (eve, _) = (issued(), querying("ash"))
    expect decide_on(eve, "ash", :declined, note: " ") fails e
      and e.message == "Give the bidder a reason."
    expect decide_on(eve, "ash", :accepted) fails e and e.message.contains("Adopt a row first")
  })
}

test "a decision isn't overwritten, but can be reopened by someone who has seen it" {
  play(() => {
    (eve, _) = (issued(), querying("ash"))
    decide_on(eve, "ash", :declined, note: "See A-101.")
    expect decide_on(eve, "ash", :declined, note: "No.") fails e
      and e.message.contains("already been decided")
    summary = review_of(eve, "ash").summary
    expect eve.send(Server.deciding.reopen(summary.id, Seen.of(none))) fails e
      and e.code == "changed_elsewhere"
    eve.send(Server.deciding.reopen(summary.id, Seen.of(summary.unsent)))
    expect review_of(eve, "ash").summary.unsent is none
  })
}

test "undoing a whole correction reopens its acceptances, and leaves the declines" {
  play(() => {
    (eve, _, _) = (issued(), querying("ash"), querying("birch"))
    for rank in [0, 1] { eve.send(adopting(eve, "ash", rank)) }
    decide_on(eve, "ash", :accepted)
    decide_on(eve, "birch", :declined, note: "See A-101.")
    eve.send(undoing(eve, "ash", 0))
    expect review_of(eve, "ash").summary.unsent?.verdict == :accepted
    eve.send(undoing(eve, "ash", 1))
    expect review_of(eve, "ash").summary.unsent is none
    expect review_of(eve, "birch").summary.unsent?.verdict == :declined
  })
}
