// Each of these plays a scene twice, changing only a secret, and fails if any route then sends an
// outsider something different.
import calls { Edit, Seen }
import server/scenarios { TestClient, anonymous, checkpoint, last_as_reply, wait }
import server/two_worlds
import ../share/inputs { TenderDetails }
import ./account { joined, mailed_code, signed_in }
import ./deciding
import ./drafting { NewItem }
import ./filing
import ./importing
import ./main { play }
import ./pending { Pending }
import ./people { invited }
import ./preparing
import ./publishing
import ./reset
import ./review { QueryId }
import ./sample
import ./state { Decision, Item }
import ./takeoff { Line }
import ./testing/actions {
  adopting, adopting_at, decide_on, discarding, draft_trays, file_under, keep_back, publication,
  raising, remeasure, reporting,
}
import ./testing/readings { all_seen_by, review_of }
import ./testing/rows {
  birchs_trays, brickwork, entries_of, her_rows, their_rows, tray_rows, trays, two_runs, two_walls,
  wall,
}
import ./testing/setups { issued, issued_without_trays, querying, reported, unissued }

with scenarios

// two_worlds can't make up arguments for these writes. Each is given a guess at a secret of one of
// the scenes, so a refusal that depended on it would differ. `asked` is a query to guess about.
fn probe(outsiders: [TestClient], asked: QueryId = QueryId { bidder_id: "nobody", number: 1 }) {
  details = TenderDetails { title: "School", client: "Council", queries_close: Moment.epoch() }
  guessed =
    ["F1", "F2", "F30.1"].map(reference => bill.describe(reference, Item { details: brickwork }))
  unmeasured = NewItem { item: guessed[2], total: 0, stage: :included }
  adopted = Line { id: 2, baseline: her_rows()[2], working: none }
  declined = Decision { verdict: :declined, note: "See A-101." }
  nothing = Pending { number: 1, corrections: [], replies: [] }
  rows = entries_of(her_rows())
  for index, outsider in outsiders {
    refusals = [
      outsider.post_call(Server.deciding.undo("F1", Seen.of(adopted))),
      outsider.post_call(Server.deciding.reopen(asked, Seen.of(declined))),
      outsider.post_call(Server.drafting.add("F30.1", brickwork)),
      outsider.post_call(Server.drafting.reword("F30.1", Edit.of(brickwork, brickwork))),
      outsider.post_call(Server.drafting.set_kept_back("F30.1", true)),
      outsider.post_call(Server.drafting.discard(Seen.of(unmeasured))),
      outsider.post_call(Server.filing.file(asked, "F30.1")),
      outsider.post_call(Server.filing.unfile(asked)),
      outsider.post_call(Server.importing.add_items("F2,Masonry,Brickwork,m2")),
      outsider.post_call(Server.measuring.save("F1", Edit.of(rows, rows))),
      outsider.post_call(Server.preparing.edit_tender(Edit.of(details, details))),
      outsider.post_call(Server.preparing.add_item("F2", brickwork)),
      outsider.post_call(Server.preparing.edit_item("F2", Edit.of(brickwork, brickwork))),
      outsider.post_call(Server.preparing.remove_item(Seen.of(guessed[1]))),
      outsider.post_call(Server.preparing.issue(Seen.of(guessed[..2]))),
      outsider.post_call(Server.publishing.publish(Seen.of(nothing))),
      outsider.post_call(Server.sample.load()),
    ]
    expect refusals.all(reply => reply.status() is 401 | 403)
    expect outsider.send(Server.reset.set_password("a-guess", "a-password")) fails _

    // A link that works goes further than a guess does.
    (name, since) = ("fir{index}", checkpoint())
    signed_in("admin").send(Server.people.invite(name, "{name}@example.com", :bidder))
    outsider.send(Server.reset.set_password(mailed_code(name, since), "a-password"))
  }
}

test "nobody can tell that she has adopted rows or decided queries, even those who asked" {
  set_time_limit(5m)
  two_worlds.run(play, worlds => {
    (eve, ash, birch) = (issued(), querying("ash"), querying("birch"))
    birchs_query = review_of(eve, "birch").summary.id
    _ = worlds.secretly(owner: eve, outsiders: [ash, birch, anonymous()], () => {
      eve.send(adopting(eve, "ash", 0))
      decide_on(eve, "ash", :accepted)
      decide_on(eve, "birch", :declined, note: "See A-101.")
      eve.post_call(adopting(eve, "ash", 1))
    })

    probe([ash, birch, anonymous()], asked: birchs_query)

    // Ash probes with a query that comes to her unpublished total.
    ash.send(Server.queries.withdraw(1))
    ash.send(raising("F1", [wall("Walls", 35, 2)]))
    expect birch.send(raising("F1", their_rows())) fails _
  })
}

test "a bidder can't tell that another has asked" {
  set_time_limit(5m)
  two_worlds.run(play, worlds => {
    (_, ash, birch) = (issued(), joined("ash"), joined("birch"))
    asking = raising("F1", their_rows())
    _ = worlds.secretly(owner: ash, outsiders: [birch, anonymous()], () => ash.post_call(asking))
    probe([birch, anonymous()])
    birch.send(asking)
    birch.send(Server.queries.withdraw(1))
  })
}

test "an addendum doesn't tell whether anyone asked, or which rows are behind it" {
  set_time_limit(5m)
  two_worlds.run(play, worlds => {
    (eve, ash, birch) = (issued(), joined("ash"), querying("birch"))
    _ = worlds.secretly_either(
      owner: eve,
      outsiders: [birch, anonymous()],
      () => {
        ash.send(raising("F1", their_rows()))
        eve.send(adopting(eve, "ash", 0))
        decide_on(eve, "ash", :accepted)
        eve.post_call(Server.publishing.pending())
      },
      () => {
        remeasure(eve, "F1", [wall("Walls", 35, 2)])
        eve.post_call(Server.publishing.pending())
      },
    )
    probe([birch, anonymous()])
    eve.send(publication(eve))
  })
}

test "nobody else can tell what's in an unissued bill" {
  set_time_limit(5m)
  two_worlds.run(play, worlds => {
    (eve, ash) = (unissued(), joined("ash"))
    adding = Server.preparing.add_item("F2", brickwork)
    _ = worlds.secretly(owner: eve, outsiders: [ash, anonymous()], () => eve.post_call(adding))
    expect ash.send(raising("F2", their_rows())) fails _
    probe([ash, anonymous()])
  })
}

// This ends their session, so it can't be part of `probe`.
fn change_password(bidder: TestClient) {
  bidder.send(Server.account.change_password("a-password", "a-password"))
}

// Takes her from both reports to both acceptances, and calls `after_step` after each of her calls.
fn work_through_reports(eve: TestClient, after_step: fn()) {
  draft_trays(eve)
  after_step()
  for bidder in ["ash", "birch"] {
    file_under(eve, bidder)
    after_step()
  }

  for (bidder, place) in [("ash", "North wall"), ("ash", "South wall"), ("birch", "Link")] {
    eve.send(adopting_at(eve, bidder, place))
    after_step()
  }

  for bidder in ["ash", "birch"] {
    decide_on(eve, bidder, :accepted)
    after_step()
  }
}

test "nobody can tell that she has drafted, filed or discarded, even those who reported" {
  set_time_limit(5m)
  two_worlds.run(play, worlds => {
    (eve, ash, birch) = reported()
    ashs_report = review_of(eve, "ash").summary.id
    _ = worlds.secretly(owner: eve, outsiders: [ash, birch, anonymous()], () => {
      work_through_reports(eve, () => {})
      eve.send(Server.drafting.add("F30.2", trays))
      file_under(eve, "birch", reference: "F30.2")
      eve.send(discarding(eve, "F30.2"))
      eve.post_call(Server.drafting.one("F30.1"))
    })

    probe([ash, birch, anonymous()], asked: ashs_report)
    expect ash.send(raising("F30.1", two_runs())) fails _
    ash.send(reporting(two_runs()))
    ash.send(Server.queries.withdraw(1))
    for bidder in [ash, birch] { change_password(bidder) }
  })
}

test "a new item doesn't tell whether anyone reported it" {
  set_time_limit(5m)
  two_worlds.run(play, worlds => {
    (eve, ash, birch, cedar) =
      (issued_without_trays(), joined("ash"), joined("birch"), joined("cedar"))
    _ = worlds.secretly_either(
      owner: eve,
      outsiders: [cedar, anonymous()],
      () => {
        ash.send(reporting(two_runs(), description: "No cavity trays, says Ash Ltd"))
        birch.send(reporting(birchs_trays()))
        work_through_reports(eve, () => {})
        eve.post_call(Server.publishing.pending())
      },
      () => {
        draft_trays(eve, rows: tray_rows())
        eve.post_call(Server.publishing.pending())
      },
    )
    probe([cedar, anonymous()])
    eve.send(publication(eve))
    change_password(cedar)
  })
}

test "publishing doesn't tell of a draft that's kept back, even to those whom she has accepted" {
  set_time_limit(5m)
  two_worlds.run(play, worlds => {
    (eve, ash, birch) = reported()
    ashs_report = review_of(eve, "ash").summary.id
    remeasure(eve, "F10.1", two_walls(north: 11))
    _ = worlds.secretly(owner: eve, outsiders: [ash, birch, anonymous()], () => {
      work_through_reports(eve, () => {})
      keep_back(eve)
      eve.post_call(Server.drafting.one("F30.1"))
    })

    eve.send(publication(eve))
    probe([ash, birch, anonymous()], asked: ashs_report)
    expect ash.send(raising("F30.1", two_runs())) fails _
    ash.send(Server.queries.withdraw(1))
    for bidder in [ash, birch] { change_password(bidder) }
  })
}

test "only estimators can tell what a bidder's email address is" {
  set_time_limit(5m)
  two_worlds.run(play, worlds => {
    (admin, (birch, _)) = (signed_in("admin"), invited("birch"))
    _ = worlds.secretly_either(
      owner: admin,
      outsiders: [birch, anonymous()],
      () => admin.post_call(Server.people.invite("Ash", "ash@example.com", :bidder)),
      () => admin.post_call(Server.people.invite("Ash", "elm@example.com", :bidder)),
    )
    probe([birch, anonymous()])
  })
}

// ## In one world

fn answers_about(reader: TestClient, reference: Str) -> List<Text> {
  [
    reader.post_call(Server.bill.history(reference)),
    reader.post_call(Server.drafting.one(reference)),
    reader.post_call(raising(reference, two_runs())),
  ].map(reply => "{reply.status()} {reply.body}")
}

test "at each step before she publishes, nothing changes, and a draft is like an unknown item" {
  play(() => {
    (eve, ash, birch) = reported()
    readers = [ash, birch, anonymous()]
    at_first = readers.map(reader => all_seen_by(reader))
    work_through_reports(eve, () => {
      expect readers.map(reader => all_seen_by(reader)) == at_first
      for reader in readers {
        expect answers_about(reader, "F30.1") == answers_about(reader, "F99.9")
      }
    })
  })
}

test "the mail about a new item is the same, whether or not anyone reported it" {
  play(() => {
    (eve, ash, birch) = (issued_without_trays(), joined("ash"), joined("birch"))
    if each(true, false) {
      ash.send(reporting(two_runs()))
      birch.send(reporting(birchs_trays()))
      work_through_reports(eve, () => {})
    } else {
      draft_trays(eve, rows: tray_rows())
    }

    since = checkpoint()
    eve.send(publication(eve))
    wait(1m)
    expect since.outgoing_calls("MAIL").size == 2
    expect last_as_reply(since.outgoing_calls("MAIL ash@example.com")).body.lines() == [
      "Addendum 1: School",
      "",
      "The bill of quantities has been corrected. The changes are here:",
      "https://app.example/addenda",
    ]
  })
}
