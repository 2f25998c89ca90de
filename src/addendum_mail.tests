import server/scenarios { checkpoint, last_as_reply, wait }
import ./account { joined }
import ./main { play }
import ./people { invited }
import ./testing/actions { adopting, decide_on, publication }
import ./testing/readings { statuses }
import ./testing/setups { issued, querying }

test "each bidder gets the same mail about an addendum, and none before it" with scenarios {
  play(() => {
    (eve, _, _, (_, leaver_id)) = (issued(), querying("ash"), joined("birch"), invited("cedar"))
    eve.send(Server.people.set_disabled(leaver_id, true))
    since = checkpoint()
    eve.send(adopting(eve, "ash", 0))
    decide_on(eve, "ash", :accepted)
    wait(1m)
    expect since.outgoing_calls("MAIL ash@example.com").is_empty()

    eve.send(publication(eve))
    wait(1m)
    received = ["ash", "birch", "cedar", "admin"].map(
      name => since.outgoing_calls("MAIL {name}@example.com")
    )
    expect received.map(mails => mails.size) == [1, 1, 0, 0]
    expect last_as_reply(received[0]).body == last_as_reply(received[1]).body
    expect last_as_reply(received[0]).body.starts_with("Addendum 1: School")
  })
}

test "replies that go out with no addendum are mailed to nobody" with scenarios {
  play(() => {
    (eve, ash, _) = (issued(), querying("ash"), joined("birch"))
    decide_on(eve, "ash", :declined, note: "See A-101.")
    since = checkpoint()
    eve.send(publication(eve))
    wait(1m)
    expect statuses(ash)[0] is :answered(_) and since.outgoing_calls("MAIL").is_empty()
  })
}
