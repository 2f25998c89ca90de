// Drafting, filing, keeping back and publishing in any order, against a plain model of the rules.
import random
import server/scenarios { TestClient }
import ../share/inputs { Reference }
import ./account { joined }
import ./deciding
import ./drafting
import ./filing
import ./main { play, racing }
import ./review { QueryId }
import ./state { Verdict }
import ./testing/actions { discarding, draft_trays, keep_back, publication, remeasure, reporting }
import ./testing/readings { addenda_lines, all_seen_by, review_of }
import ./testing/rows { run_of, tray_rows, trays, two_runs }
import ./testing/setups { issued_without_trays, reported }

with scenarios

// Her only row is a porch, which nobody reports. So a report has grounds just if its item has that.
data NewItem { is_measured: Bool = false, is_kept_back: Bool = false, added_by: Int? = none }
data Asked { filed: Text? = none, decision: Verdict? = none, status: Text = "waiting" }

type Step =
  | draft(Reference)
  | measure(Reference, is_measured: Bool)
  | discard(Reference)
  | keep_back(Reference, is_kept_back: Bool)
  | file(Int, Reference?)
  | decide(Int, Verdict)
  | publish

data Model { items: Map<Text, NewItem> = Map(), reports: List<Asked>, addenda: Int = 0 }

fn Model.is_draft(self, reference: Str) -> Bool {
  @items.get(reference) is some(item) and item.added_by is none
}

fn Asked.reopen_acceptance(edit self) {
  if @decision == :accepted { @decision = none }
}

fn Asked.gets_reply(self, kept_back: [Text]) -> Bool {
  @decision == :declined or (@decision == :accepted and not kept_back.has(@filed else ""))
}

// Returns whether the step goes through.
fn Model.take_step(edit self, step: Step) -> Bool {
  match step {
    :draft(reference) if not @items.has(reference) => @items[reference] = NewItem {}
    :measure(reference, is_measured) => {
      if edit @items.get(reference) is some(item) { item.is_measured = is_measured }
      for edit asked in @reports {
        if asked.filed == reference and not is_measured { asked.reopen_acceptance() }
      }
    }
    :discard(reference) => {
      _ = @items.swap_remove(reference)
      for edit asked in @reports {
        if asked.filed != reference { continue }
        asked.filed = none
        asked.reopen_acceptance()
      }
    }
    :keep_back(reference, is_kept_back) if @is_draft(reference) => {
      if edit @items.get(reference) is some(item) { item.is_kept_back = is_kept_back }
    }
    :file(index, wanted) if @reports[index].status == "waiting" => {
      if wanted is some(reference) and not @items.has(reference) { return false }
      if @reports[index].filed != wanted { @reports[index].reopen_acceptance() }
      @reports[index].filed = wanted
    }
    :decide(index, verdict) => {
      Asked { filed, decision, status } = @reports[index]
      has_grounds = filed is some(reference) and @items.get(reference)?.is_measured == true
      if status != "waiting" or decision is not none { return false }
      if verdict is :accepted and not has_grounds { return false }
      @reports[index].decision = verdict
    }
    :publish => return @publish()
    else => return false
  }

  true
}

fn Model.publish(edit self) -> Bool {
  kept = @items.keys().filter(reference => @items.get(reference)?.is_kept_back == true)
  drafts = @items.keys().filter(reference => @is_draft(reference) and not kept.has(reference))
  if @items.any((_, item) => not item.is_measured and not item.is_kept_back) { return false }
  if drafts.is_empty() and not @reports.any(asked => asked.gets_reply(kept)) { return false }

  if not drafts.is_empty() { @addenda += 1 }
  for reference in drafts {
    @items[reference] = NewItem { is_measured: true, added_by: @addenda }
  }

  for edit asked in @reports {
    if not asked.gets_reply(kept) { continue }
    verdict = asked.decision.take() else never
    named = if verdict is :accepted { asked.filed } else { none }
    asked.status = reply_line(verdict, named, @items.get(named else "")?.added_by)
  }

  true
}

fn reply_line(verdict: Verdict, reference: Text?, addendum: Int?) -> Text {
  "{verdict.name} {reference else "-"} {addendum else 0}"
}

fn drawn_step(edit rng: random.Rng, model: Model) -> Step {
  references: List<Reference> = ["F30.1", "F30.2", "F30.3"]
  (reference, index) = (references[rng.below(3)], rng.below(model.reports.size))
  match rng.below(14) {
    0..=2 if model.is_draft(reference) => :measure(reference, rng.chance(0.8))
    3 if model.is_draft(reference) => :discard(reference)
    0..=3 => :draft(reference)
    4..=6 => :file(index, reference)
    7 => :file(index, none)
    8..=9 => :decide(index, if rng.chance(0.8) { :accepted } else { :declined })
    10..=11 => :keep_back(reference, rng.chance(0.7))
    else => :publish
  }
}

fn send_step(eve: TestClient, ids: [QueryId], step: Step) {
  match step {
    :draft(reference) => eve.send(Server.drafting.add(reference, trays))
    :measure(reference, is_measured) =>
      remeasure(eve, reference, List.filled(if is_measured { 1 } else { 0 }, run_of("Porch", 2)))
    :discard(reference) => eve.send(discarding(eve, reference))
    :keep_back(reference, is_kept_back) =>
      eve.send(Server.drafting.set_kept_back(reference, is_kept_back))
    :file(index, some(reference)) => eve.send(Server.filing.file(ids[index], reference))
    :file(index, none) => eve.send(Server.filing.unfile(ids[index]))
    :decide(index, verdict) => eve.send(Server.deciding.decide(ids[index], verdict, "Thanks"))
    :publish => eve.send(publication(eve))
  }
}

fn goes_through(eve: TestClient, ids: [QueryId], step: Step) -> Bool {
  send_step(eve, ids, step) catch refusal {
    expect refusal.kind is :invalid | :not_found
    return false
  }

  true
}

fn as_saved(eve: TestClient, id: QueryId) -> Asked {
  shown = eve.send(Server.review.one(id))
  status: Text = if shown.summary.status is :answered(answer) {
    reply_line(answer.decision.verdict, answer.filed_under, answer.addendum)
  } else {
    "waiting"
  }

  Asked { filed: shown.item()?.reference, decision: shown.summary.unsent?.verdict, status }
}

fn items_as_saved(eve: TestClient) -> Map<Text, NewItem> {
  Map.of(
    eve.send(Server.drafting.new_items()),
    it => (
      it.item.reference,
      NewItem {
        is_measured: it.total > 0,
        is_kept_back: it.stage is :kept_back,
        added_by: it.item.added_by,
      },
    ),
  )
}

// Random steps seldom get this far, so half of the runs begin with these.
const until_an_acceptance_waits: List<Step> = [
  :draft("F30.1"),
  :measure("F30.1", true),
  :file(0, "F30.1"),
  :decide(0, :accepted),
  :keep_back("F30.1", true),
]

test "whatever she does, reports go where the rules say, and only publishing shows" (seed: u32) {
  set_time_limit(5m)
  var rng = random.new(seed)
  play(() => {
    (eve, ash) = (issued_without_trays(), joined("ash"))
    for _ in 0..3 { ash.send(reporting(two_runs())) }
    ids = eve.send(Server.review.queue())[0].queries.map(it => it.id)
    var model = Model { reports: List.filled(3, Asked {}) }
    opening: List<Step> = if each(true, false) { until_an_acceptance_waits } else { [] }
    for turn in 0..50 {
      step = opening.get(turn) else drawn_step(edit rng, model)
      seen_before = all_seen_by(ash)
      is_allowed = model.take_step(step)
      expect goes_through(eve, ids, step) == is_allowed
      expect ids.map(id => as_saved(eve, id)) == model.reports
      expect items_as_saved(eve) == model.items
      expect (all_seen_by(ash) != seen_before) == (is_allowed and step is :publish)
    }

    added =
      model.items.keys().filter_map(it => "{try model.items.get(it)?.added_by}: {it} new to 2.00")
    expect addenda_lines().sorted() == added.sorted()
  })
}

test "a report that's filed as its draft is discarded ends up unfiled" {
  play(() => {
    (eve, _, _) = reported()
    draft_trays(eve)
    both = [Server.filing.file(review_of(eve, "ash").summary.id, "F30.1"), discarding(eve, "F30.1")]
    replies = racing(2, index => eve.post_call(both[index]))
    expect replies[0].status() is 200 | 404 and replies[1].status() == 200
    expect review_of(eve, "ash").item() is none
  })
}

test "a draft that's discarded as it's published either goes out whole or not at all" {
  play(() => {
    eve = issued_without_trays()
    draft_trays(eve, rows: tray_rows())
    both = [publication(eve), discarding(eve, "F30.1")]
    worked = racing(2, index => eve.post_call(both[index])).map(reply => reply.status() == 200)
    expect worked[0] != worked[1]
    expect addenda_lines().size == if worked[0] { 1 } else { 0 }
    expect eve.send(Server.drafting.new_items()).map(it => it.total).sum()
      == if worked[0] { 27 } else { 0 }
  })
}

test "a draft that's kept back as it's published either goes out or stays, and she's told which" {
  play(() => {
    eve = issued_without_trays()
    draft_trays(eve, rows: tray_rows())
    both = [publication(eve), Server.drafting.set_kept_back("F30.1", true)]
    worked = racing(2, index => eve.post_call(both[index])).map(reply => reply.status() == 200)
    expect worked[0] != worked[1]
    added_by = if worked[0] { some(1) } else { none }
    expect items_as_saved(eve).values()
      == [NewItem { is_measured: true, is_kept_back: worked[1], added_by }]
  })
}
