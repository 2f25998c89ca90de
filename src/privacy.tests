// Each of these plays a scene twice, changing only a secret, and fails if any route then sends an
// outsider something different.
import calls { Edit, Seen }
import server/scenarios { TestClient, anonymous, checkpoint }
import server/two_worlds
import ../share/inputs { TenderDetails }
import ../share/measure { wall }
import ./account { joined, mailed_code, signed_in }
import ./bill
import ./deciding { adopting, decide_on }
import ./drafting { NewItem }
import ./filing
import ./importing
import ./main { play }
import ./measuring { her_rows, issued, remeasure }
import ./people { invited }
import ./preparing { brickwork, drafted }
import ./publishing { Pending, publication }
import ./queries { querying, raising, their_rows }
import ./reset
import ./review { QueryId, review_of }
import ./sample
import ./state { Decision, Item }
import ./takeoff { Line, entries_of }

with scenarios

// two_worlds can't make up arguments for these writes. Each is given a guess at a secret of one of
// the scenes, so a refusal that depended on it would differ. `asked` is a query to guess about.
fn probe(outsiders: [TestClient], asked: QueryId = QueryId { bidder_id: "nobody", number: 1 }) {
  details = TenderDetails { title: "School", client: "Council", queries_close: Moment.epoch() }
  drafts =
    ["F1", "F2", "F3"].map(reference => bill.describe(reference, Item { details: brickwork }))
  adopted = Line { id: 2, published: her_rows()[2], working: none }
  declined = Decision { verdict: :declined, note: "See A-101." }
  nothing = Pending { number: 1, corrections: [], replies: [] }
  rows = entries_of(her_rows())
  for index, outsider in outsiders {
    refusals = [
      outsider.post_call(Server.deciding.undo("F1", Seen.of(adopted))),
      outsider.post_call(Server.deciding.reopen(asked, Seen.of(declined))),
      outsider.post_call(Server.drafting.add("F3", brickwork)),
      outsider.post_call(Server.drafting.reword("F3", Edit.of(brickwork, brickwork))),
      outsider.post_call(Server.drafting.discard(Seen.of(NewItem { item: drafts[2], total: 0 }))),
      outsider.post_call(Server.filing.file(asked, "F3")),
      outsider.post_call(Server.filing.unfile(asked)),
      outsider.post_call(Server.importing.add_items("F2,Masonry,Brickwork,m2")),
      outsider.post_call(Server.measuring.save("F1", Edit.of(rows, rows))),
      outsider.post_call(Server.preparing.edit_tender(Edit.of(details, details))),
      outsider.post_call(Server.preparing.add_item("F2", brickwork)),
      outsider.post_call(Server.preparing.edit_item("F2", Edit.of(brickwork, brickwork))),
      outsider.post_call(Server.preparing.remove_item(Seen.of(drafts[1]))),
      outsider.post_call(Server.preparing.issue(Seen.of(drafts[..2]))),
      outsider.post_call(Server.publishing.publish(Seen.of(nothing))),
      outsider.post_call(Server.sample.load()),
    ]
    expect refusals.all(reply => reply.status() is 401 | 403)
    expect outsider.send(Server.reset.set_password("a-guess", "a-password")) fails _

    // A link that works goes further than a guess does.
    (name, since) = ("fir{index}", checkpoint())
    signed_in("admin").send(Server.people.invite(name, "{name}@example.com", :bidder))
    outsider.send(Server.reset.set_password(mailed_code(name, since), "a-password"))
  }
}

test "nobody can tell that she has adopted rows or decided queries, even those who asked" {
  set_time_limit(5m)
  two_worlds.run(play, worlds => {
    (eve, ash, birch) = (issued(), querying("ash"), querying("birch"))
    birchs_query = review_of(eve, "birch").summary.id
    _ = worlds.secretly(owner: eve, outsiders: [ash, birch, anonymous()], () => {
      eve.send(adopting(eve, "ash", 0))
      decide_on(eve, "ash", :accepted)
      decide_on(eve, "birch", :declined, note: "See A-101.")
      eve.post_call(adopting(eve, "ash", 1))
    })

    probe([ash, birch, anonymous()], asked: birchs_query)

    // Ash probes with a query that comes to her unpublished total.
    ash.send(Server.queries.withdraw(1))
    ash.send(raising("F1", [wall("Walls", 35, 2)]))
    expect birch.send(raising("F1", their_rows())) fails _
  })
}

test "a bidder can't tell that another has asked" {
  set_time_limit(5m)
  two_worlds.run(play, worlds => {
    (_, ash, birch) = (issued(), joined("ash"), joined("birch"))
    asking = raising("F1", their_rows())
    _ = worlds.secretly(owner: ash, outsiders: [birch, anonymous()], () => ash.post_call(asking))
    probe([birch, anonymous()])
    birch.send(asking)
    birch.send(Server.queries.withdraw(1))
  })
}

test "an addendum doesn't tell whether anyone asked, or which rows are behind it" {
  set_time_limit(5m)
  two_worlds.run(play, worlds => {
    (eve, ash, birch) = (issued(), joined("ash"), querying("birch"))
    _ = worlds.secretly_either(
      owner: eve,
      outsiders: [birch, anonymous()],
      () => {
        ash.send(raising("F1", their_rows()))
        eve.send(adopting(eve, "ash", 0))
        decide_on(eve, "ash", :accepted)
        eve.post_call(Server.publishing.pending())
      },
      () => {
        remeasure(eve, "F1", [wall("Walls", 35, 2)])
        eve.post_call(Server.publishing.pending())
      },
    )
    probe([birch, anonymous()])
    eve.send(publication(eve))
  })
}

test "nobody else can tell what's in a draft" {
  set_time_limit(5m)
  two_worlds.run(play, worlds => {
    (eve, ash) = (drafted(), joined("ash"))
    adding = Server.preparing.add_item("F2", brickwork)
    _ = worlds.secretly(owner: eve, outsiders: [ash, anonymous()], () => eve.post_call(adding))
    expect ash.send(raising("F2", their_rows())) fails _
    probe([ash, anonymous()])
  })
}

test "only estimators can tell what a bidder's email address is" {
  set_time_limit(5m)
  two_worlds.run(play, worlds => {
    (admin, (birch, _)) = (signed_in("admin"), invited("birch"))
    _ = worlds.secretly_either(
      owner: admin,
      outsiders: [birch, anonymous()],
      () => admin.post_call(Server.people.invite("Ash", "ash@example.com", :bidder)),
      () => admin.post_call(Server.people.invite("Ash", "elm@example.com", :bidder)),
    )
    probe([birch, anonymous()])
  })
}
