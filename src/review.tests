import random
import server/scenarios { kill, start }
import ./main { play }
import ./queries
import ./takeoff { Takeoff }
import ./testing/actions { adopting, decide_on, raising, set_disabled }
import ./testing/made_up_places { MadeUp, alike_places, written }
import ./testing/readings { findings, review_of, saved_rows }
import ./testing/rows { adopted, birchs_rows, opening, takeoff_of, wall, wall_with_windows }
import ./testing/setups { issued, querying, two_windows_found }

with scenarios

test "queries on the same item sit together" {
  play(() => {
    (eve, ash) = (issued(), querying("ash"))
    ash.send(raising("F2", [wall("Partition", 10, 2.5)]))
    _ = querying("birch", rows: birchs_rows())
    listed = eve.send(Server.review.queue()).map(queried => {
      "{queried.item?.reference else ""}: {queried.queries.map(it => "{it.bidder} {it.gap}").join(", ")}"
    })

    expect listed == ["F1: ash -31.50, birch -31.00", "F2: ash 5.00"]
  })
}

test "a difference is seconded only by a waiting query that has the same one" {
  play(() => {
    (eve, _, birch) = (issued(), querying("ash"), querying("birch", rows: birchs_rows()))
    _ = querying("cedar")
    found =
      review_of(eve, "ash").findings.map(it => "{it.effect} {it.seconded_by.sorted().join(" ")}")
    expect found == ["-30.00 birch cedar", "-3.00 cedar", "1.50 cedar", "0.00 ", "0.00 "]
    birch.send(Server.queries.withdraw(1))
    expect review_of(eve, "ash").findings[0].seconded_by == ["cedar"]
  })
}

test "a disabled bidder seconds nothing, and leaves their place among the thirty to another" {
  set_time_limit(2m)
  play(() => {
    (eve, names) = (issued(), List.filled_by(31, number => "rival{number}"))
    for name in ["ash"] + names { _ = querying(name) }
    expect review_of(eve, "ash").findings[0].seconded_by == names[..30]
    if each(false, true) { decide_on(eve, "rival0", :declined, note: "That's junk.") }
    set_disabled(eve, "rival0", true)
    expect review_of(eve, "ash").findings[0].seconded_by == names[1..]
    set_disabled(eve, "rival0", false)
    expect review_of(eve, "ash").findings[0].seconded_by == names[..30]
  })
}

test "a bidder stays disabled through a restart, and the row that she adopted from them stays" {
  play(() => {
    (eve, _) = (issued(), querying("ash"))
    eve.send(adopting(eve, "ash", 0))
    set_disabled(eve, "ash", true)
    kill()
    start([])
    shown = review_of(eve, "ash")
    expect shown.summary.is_bidder_disabled and shown.working_total == 70
  })
}

const wall_agrees: Text = "0.00 Agrees (agrees)"

test "bidders who find different windows don't second each other, even once one is adopted" {
  play(() => {
    eve = two_windows_found("Classroom 1 window W1", "Classroom 2 window W1")
    expect findings(review_of(eve, "ash"))
      == ["-3.00 You never deducted this (differs)", wall_agrees]
    expect findings(review_of(eve, "birch"))
      == ["-3.00 You never deducted this (differs)", wall_agrees]
    eve.send(adopting(eve, "ash", 0))
    expect findings(review_of(eve, "ash"))
      == ["-3.00 You never deducted this (adopted)", wall_agrees]
    expect findings(review_of(eve, "birch")) == [
      "3.00 They never deducted this (differs)",
      "-3.00 You never deducted this (differs)",
      wall_agrees,
    ]
  })
}

test "once she has adopted one bidder's window, she can still adopt another's" {
  play(() => {
    (ashs, birchs) =
      each(("Classroom 1 window W1", "Classroom 2 window W1"), ("Hall window", "Store window"))
    eve = two_windows_found(ashs, birchs)
    eve.send(adopting(eve, "ash", 0))
    missing = review_of(eve, "birch").findings.find_where(it => it.effect == -3) else never
    expect review_of(eve, "birch").findings[missing].standing is :differs
    eve.send(adopting(eve, "birch", missing))
    expect saved_rows(eve, "F1") == wall_with_windows([ashs, birchs])
  })
}

test "bidders who find the same window second each other, before and after it's adopted" {
  play(() => {
    eve = two_windows_found("Window W4", "W04")
    expect findings(review_of(eve, "ash"))
      == ["-3.00 You never deducted this (differs) with birch", wall_agrees]
    expect findings(review_of(eve, "birch"))
      == ["-3.00 You never deducted this (differs) with ash", wall_agrees]
    eve.send(adopting(eve, "ash", 0))
    expect findings(review_of(eve, "ash"))
      == ["-3.00 You never deducted this (adopted) with birch", wall_agrees]
    expect findings(review_of(eve, "birch"))
      == ["-3.00 You never deducted this (adopted) with ash", wall_agrees]
  })
}

fn findings_of(measured: Takeoff, theirs: [Row], rivals_rows: [Row]) -> List<Finding> {
  pairs = comparison.ranked(measured, theirs)
  rival = Rival {
    name: "birch",
    proposals: Set.of(comparison.ranked(measured, rivals_rows).map(it => it.proposal())),
  }

  pairs.map(pair => Finding(pair, pairs, [rival]))
}

test "a missing window is also found by another just when it's in the same place" (seed: u32) {
  var rng = random.new(seed)
  places = alike_places(edit rng)
  measured = takeoff_of(wall_with_windows([]))
  ashs = wall_with_windows([written(edit rng, places[0])])
  for place in places {
    found = findings_of(measured, ashs, wall_with_windows([written(edit rng, place)]))[0]
    expect found.seconded_by.is_empty() == (place != places[0])
  }
}

test "whatever she adopts or removes, the review never takes two places for one" (seed: u32) {
  var rng = random.new(seed), meanings = Map<Text, MadeUp>()
  places = alike_places(edit rng)
  sides = List.filled_by(3, _ => List.filled_by(rng.between(1, 4), _ => {
    place = places[rng.below(places.size)]
    location = written(edit rng, place)
    meanings[location] = place
    Row { ..opening(location, 2, 1.5), drawing: if rng.chance(0.5) { "A-101" } else { "A-201" } }
  }))

  (ashs, birchs) = (sides[1], sides[2])
  var measured = takeoff_of(sides[0])
  for _ in 0..6 {
    found = findings_of(measured, ashs, birchs)
    hers = found.filter_map(it => it.ours)
    for finding in found {
      row = finding.ours else finding.pair.theirs else continue
      place = meanings[row.location]
      expect (finding.repeats is not none) == finding.explanation.contains("twice")
      if finding.repeats is some(twin) {
        side = if finding.ours is none { ashs } else { hers }
        expect side.has(twin) and meanings[twin.location] == place
        expect side.count(other => meanings[other.location] == place) >= 2
      }

      // The windows are all one size, so to have one in that place is to have deducted this one.
      if finding.explanation.starts_with("You never") and finding.standing is :differs {
        expect not measured.working_rows().any(other => meanings[other.location] == place)
      }

      if finding.ours is none and not finding.seconded_by.is_empty() {
        expect birchs.any(other => meanings[other.location] == place)
      }
    }

    expect found.filter(it => it.standing is :differs).sum(it => it.effect)
      == measure.total(ashs) - measured.working_total()

    pair = rng.choice(comparison.ranked(measured, sides[rng.between(1, 2)])) else never
    measured = if rng.chance(0.3) and pair.line is some(line) {
      measured.with_working_row(line, none)
    } else {
      adopted(measured, pair)
    }
  }
}

test "a bidder can't read the review, even of their own query" {
  play(() => {
    (eve, ash) = (issued(), querying("ash"))
    expect ash.send(Server.review.queue()) fails e and e.kind is :forbidden
    expect ash.send(Server.review.one(review_of(eve, "ash").summary.id)) fails e
      and e.kind is :forbidden
  })
}
