// Each of these plays a scene twice, changing only a secret, and fails if any route then sends an
// outsider something different.
import server/scenarios { anonymous }
import server/two_worlds
import ../share/measure { wall }
import ./account { joined, signed_in }
import ./deciding { adopting, decide_on }
import ./main { play }
import ./measuring { issued, remeasure }
import ./people { invited }
import ./preparing { brickwork, drafted }
import ./publishing { publication }
import ./queries { querying, raising, their_rows }

with scenarios

test "nobody can tell that she has adopted rows or decided queries, even those who asked" {
  set_time_limit(5m)
  two_worlds.run(play, worlds => {
    (eve, ash, birch) = (issued(), querying("ash"), querying("birch"))
    _ = worlds.secretly(owner: eve, outsiders: [ash, birch, anonymous()], () => {
      eve.send(adopting(eve, "ash", 0))
      decide_on(eve, "ash", :accepted)
      decide_on(eve, "birch", :declined, note: "See A-101.")
      eve.post_call(adopting(eve, "ash", 1))
    })

    // Ash probes with a query that comes to her unpublished total.
    ash.send(Server.queries.withdraw(1))
    ash.send(raising("F1", [wall("Walls", 35, 2)]))
    expect birch.send(raising("F1", their_rows())) fails _
  })
}

test "a bidder can't tell that another has asked" {
  set_time_limit(5m)
  two_worlds.run(play, worlds => {
    (_, ash, birch) = (issued(), joined("ash"), joined("birch"))
    asking = raising("F1", their_rows())
    _ = worlds.secretly(owner: ash, outsiders: [birch, anonymous()], () => ash.post_call(asking))
    birch.send(asking)
    birch.send(Server.queries.withdraw(1))
  })
}

test "an addendum doesn't tell whether anyone asked, or which rows are behind it" {
  set_time_limit(5m)
  two_worlds.run(play, worlds => {
    (eve, ash, birch) = (issued(), joined("ash"), querying("birch"))
    _ = worlds.secretly_either(
      owner: eve,
      outsiders: [birch, anonymous()],
      () => {
        ash.send(raising("F1", their_rows()))
        eve.send(adopting(eve, "ash", 0))
        decide_on(eve, "ash", :accepted)
        eve.post_call(Server.publishing.pending())
      },
      () => {
        remeasure(eve, "F1", [wall("Walls", 35, 2)])
        eve.post_call(Server.publishing.pending())
      },
    )
    eve.send(publication(eve))
  })
}

test "nobody else can tell what's in a draft" {
  set_time_limit(5m)
  two_worlds.run(play, worlds => {
    (eve, ash) = (drafted(), joined("ash"))
    adding = Server.preparing.add_item("F2", brickwork)
    _ = worlds.secretly(owner: eve, outsiders: [ash, anonymous()], () => eve.post_call(adding))
    expect ash.send(raising("F2", their_rows())) fails _
  })
}

test "only estimators can tell what a bidder's email address is" {
  set_time_limit(5m)
  two_worlds.run(play, worlds => {
    (admin, (birch, _)) = (signed_in("admin"), invited("birch"))
    _ = worlds.secretly_either(
      owner: admin,
      outsiders: [birch, anonymous()],
      () => admin.post_call(Server.people.invite("Ash", "ash@example.com", :bidder)),
      () => admin.post_call(Server.people.invite("Ash", "elm@example.com", :bidder)),
    )
  })
}
