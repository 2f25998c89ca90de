// These tests break each rule on purpose. The mutations never do, so nothing else would notice if a
// rule were weakened or removed.
import ../share/measure { Dimension, Metres }
import ./testing/rows { entries_of, takeoff_of, wall }

const walls = ItemDetails { section: "Masonry", description: "Walls", unit: :m2 }
const acceptance = Decision { verdict: :accepted, note: "" }
const decline = Decision { verdict: :declined, note: "See A-101." }

fn put_query(edit db: State, number: Int, status: Status = :waiting, length: Dimension = 30) {
  rows: Rows = [wall("North", length, 3)]
  sent = Query {
    subject: :item("F1"),
    challenged: 100,
    rows,
    note: "",
    sent_at: Moment.epoch(),
    status,
  }

  db.queries.put(("ash", number), Private("ash", sent))
}

fn put_rows(edit db: State, reference: Str, measured: Takeoff, is_draft: Bool = false) {
  db.takeoffs.put(reference, Private(office, SavedTakeoff(measured, is_draft: is_draft)))
}

// Makes this wall, which is 2 m high, the published row behind F1.
fn measure_wall(edit db: State, length: Dimension) {
  put_rows(edit db, "F1", takeoff_of([wall("North", length, 2)]))
}

// Edits her working row, and leaves the published one at 100 m².
fn remeasure_wall(edit db: State, length: Dimension) {
  edited = takeoff_of([wall("North", 50, 2)]).edited(entries_of([wall("North", length, 2)]))
  put_rows(edit db, "F1", edited)
}

fn put_draft(edit db: State, reference: Str = "F2", is_kept_back: Bool = false) {
  db.drafts.put(reference, Private(office, DraftItem { details: walls, is_kept_back }))
}

// The bill has been issued with 100 m² of walls, and queries close in an hour. Ash has sent one.
fn issued() -> State {
  details = TenderDetails { title: "School", client: "Council", queries_close: Moment.epoch() + 1h }
  var db = State { tender: Tender { details, issued_at: Moment.epoch() } }
  db.items.insert("F1", Item { details: walls, original: 100, quantity: 100 })
  put_query(edit db, 1)
  measure_wall(edit db, 50)
  db
}

// Returns the first rule that `user_id` would break by this edit. Only Eve is an estimator.
fn broken_rule(user_id: Str, make_edit: fn(edit State), before: State = issued()) -> Text? {
  role: Role = if user_id == "eve" { :estimator } else { :bidder }
  var after = copy before, tx = saved_state.fake_tx(user_id, Moment.epoch(), role.rank())
  make_edit(edit after)
  saved_state.run_rules(before, after, edit tx)
  tx.broken_rule.map(broken => "{broken.text()}")
}

fn is_allowed(user_id: Str, make_edit: fn(edit State), before: State = issued()) -> Bool {
  broken_rule(user_id, make_edit, before: before) is none
}

test "only an estimator can set someone else's name" {
  expect is_allowed(each("ash", "eve"), db => db.names.put("ash", "Ash"))
  expect not is_allowed("birch", db => db.names.put("ash", "Ash"))
}

test "nobody is listed as disabled unless their account is" {
  expect broken_rule(each("birch", "eve"), db => db.disabled.put("ash", ()))
    == "who is listed as disabled follows their account"
}

test "only an estimator runs the tender" {
  user_id = each("eve", "ash")
  may = user_id == "eve"
  expect may == is_allowed(user_id, db => db.decisions.put(("ash", 1), Private(office, acceptance)))
  expect may == is_allowed(user_id, db => remeasure_wall(edit db, 45))
  expect may == is_allowed(user_id, db => put_draft(edit db))
  expect may == is_allowed(user_id, db => { db.tender = issued().tender }, before: State {})
  expect may
    == is_allowed(user_id, db => db.items.put("F2", Item { details: walls }), before: State {})
}

test "an issued bill keeps its items and their originals" {
  reworded = Item { details: ItemDetails { ..walls, unit: :m3 }, original: 100, quantity: 100 }
  rule = "an issued bill keeps its items and their originals"
  expect broken_rule("eve", db => db.items.put("F1", reworded)) == rule
  expect broken_rule("eve", db => db.items.put("F1", Item { details: walls })) == rule
  expect broken_rule("eve", db => db.items.put("F1", Item {
    ..reworded,
    details: walls,
    added_by: 1,
  })) == rule

  expect broken_rule("eve", db => db.items.remove("F1")) == rule
  expect broken_rule("eve", db => { db.tender = none }) == rule
}

// Adds this item as F2, with 20 m² of rows behind it, and publishes an addendum that corrects it.
fn add_item(edit db: State, item: Item) {
  db.addenda.put(1, Addendum { published_at: Moment.epoch() })
  db.corrections.put(("F2", 1), Correction { reference: "F2", before: item.original, after: 20 })
  db.items.put("F2", item)
  put_rows(edit db, "F2", takeoff_of([wall("Porch", 10, 2)]))
}

const porch = Item { details: walls, quantity: 20, added_by: 1 }

test "an item joins the issued bill only by an addendum, from zero" {
  rule = "an item joins the issued bill only by an addendum, from zero"
  expect is_allowed("eve", db => add_item(edit db, porch))
  expect broken_rule("eve", db => add_item(edit db, Item { ..porch, original: 5 })) == rule
  expect broken_rule("eve", db => add_item(edit db, Item {
    ..porch,
    added_by: each(none, some(2)),
  })) == rule

  expect broken_rule("eve", db => db.items.put("F2", Item {
    details: walls,
    added_by: each(none, some(1)),
  })) == rule
}

test "a draft never joins the bill while it's kept back, and an addendum can go out without it" {
  is_kept_back = each(true, false)
  var before = issued()
  put_draft(edit before, is_kept_back: is_kept_back)
  broken = broken_rule("eve", db => {
    add_item(edit db, porch)
    db.drafts.remove("F2")
  }, before: before)

  expect broken
    == if is_kept_back { "a draft never joins the bill while it's kept back" } else { none }
  expect is_allowed("eve", db => correct(edit db, 1, 90, 90), before: before) == is_kept_back
  expect not is_allowed(
    "ash",
    db => put_draft(edit db, is_kept_back: not is_kept_back),
    before: before,
  )
}

test "a draft has its own reference and no published rows, and takes its rows with it" {
  expect broken_rule("eve", db => put_draft(edit db, reference: "F1"))
    == "no draft has an item's reference"

  rule = "each quantity in the bill is the total of her published rows"
  unpublished = Takeoff {}.with_new_row(0, wall("Porch", 10, 2))
  var before = issued()
  put_draft(edit before)
  expect broken_rule("eve", db => put_rows(edit db, "F2", unpublished.settled()), before: before)
    == rule
  expect is_allowed("eve", db => put_rows(edit db, "F2", unpublished), before: before)
  expect is_allowed(
    "eve",
    db => put_rows(edit db, "F2", unpublished.settled(), is_draft: true),
    before: before,
  )
  put_rows(edit before, "F2", unpublished)
  expect broken_rule("eve", db => db.drafts.remove("F2"), before: before) == rule
}

test "a query is raised in time, in its bidder's own name" {
  expect is_allowed("ash", db => put_query(edit db, 2))
  expect not is_allowed(each("birch", "eve"), db => put_query(edit db, 2))

  var closed = issued()
  if edit closed.tender is some(tender) { tender.details.queries_close = Moment.epoch() }
  expect not is_allowed("ash", db => put_query(edit db, 2), before: closed)
}

test "a new query keeps its bidder within their rows, but older ones stay" {
  (rows, is_room) = each((9_998, true), (9_999, false), (12_000, false))
  var before = issued()
  first = contents(before.queries.get(("ash", 1)) else never)
  long = Query { ..first, rows: Rows.of(List.filled(rows, first.rows[0])) else never }
  before.queries.put(("ash", 2), Private("ash", Query { ..long, status: :withdrawn }))
  expect is_allowed("ash", db => put_query(edit db, 3), before: before) == is_room
  expect is_allowed("ash", db => put_query(edit db, 1, :withdrawn), before: before)
}

test "a query that was saved before there were reports is about its item" {
  rows: Rows = [wall("North", 30, 3)]
  (sent_at, status) = (Moment.epoch() + 1h, answered_with(decline))
  saved = QueryV1 { reference: "F1", challenged: 100, rows, note: "Low", sent_at, status }
  expect Query.upgrade(saved)
    == Query { subject: :item("F1"), challenged: 100, rows, note: "Low", sent_at, status }
}

const missing_trays = MissingItem { description: "No trays", unit: :m2 }

fn put_report(edit db: State, number: Int, status: Status = :waiting) {
  rows: Rows = [wall("North", 30, 3)]
  sent = Query {
    subject: :missing(missing_trays),
    challenged: 0,
    rows,
    note: "",
    sent_at: Moment.epoch(),
    status,
  }

  db.queries.put(("ash", number), Private("ash", sent))
}

test "a bidder has at most fifty reports, besides their other queries" {
  var before = issued()
  for number in 2..=50 { put_report(edit before, number, :withdrawn) }
  expect is_allowed("ash", db => put_report(edit db, 51), before: before)
  put_report(edit before, 51)
  expect broken_rule("ash", db => put_report(edit db, 52), before: before)
    == "a new query keeps its bidder within their reports"
  expect is_allowed("ash", db => put_query(edit db, 52), before: before)
}

fn file_under(edit db: State, reference: Str, number: Int = 2) {
  db.filings.put(("ash", number), Filing { reference })
}

test "only an estimator files a report, and only under a new item of its unit" {
  rule = "a report is only filed under a new item of its unit"
  in_metres = Private(office, DraftItem { details: ItemDetails { ..walls, unit: :m } })
  var before = issued()
  put_report(edit before, 2)
  add_item(edit before, porch)
  put_draft(edit before, reference: "F3")
  before.drafts.put("F4", in_metres)
  for reference in ["F2", "F3"] {
    expect is_allowed("eve", db => file_under(edit db, reference), before: before)
    expect not is_allowed("ash", db => file_under(edit db, reference), before: before)
    expect broken_rule("eve", db => file_under(edit db, reference, number: 1), before: before)
      == rule
  }

  for reference in ["F1", "F4", "F9"] {
    expect broken_rule("eve", db => file_under(edit db, reference), before: before) == rule
  }

  file_under(edit before, "F3")
  expect broken_rule("eve", db => db.drafts.remove("F3"), before: before) == rule
  expect broken_rule("eve", db => db.drafts.put("F3", in_metres), before: before) == rule
}

test "a query keeps its working, and is closed only once" {
  expect is_allowed("ash", db => put_query(edit db, 1, :withdrawn))
  expect not is_allowed(each("birch", "eve"), db => put_query(edit db, 1, :withdrawn))
  expect not is_allowed(
    "ash",
    db => put_query(edit db, 1, each(Status.waiting, Status.withdrawn), length: 31),
  )
  expect not is_allowed("ash", db => db.queries.remove(("ash", 1)))

  var withdrawn = issued()
  put_query(edit withdrawn, 1, :withdrawn)
  expect not is_allowed("ash", db => put_query(edit db, 1), before: withdrawn)
}

// Records a correction from `was` to `corrected`, and makes the bill and her rows come to `billed`.
fn correct(edit db: State, number: Int, corrected: Billed, billed: Billed, was: Billed = 100) {
  db.addenda.put(number, Addendum { published_at: Moment.epoch() })
  db.corrections.put(("F1", number), Correction { reference: "F1", before: was, after: corrected })
  set_quantity(edit db, billed)
}

fn set_quantity(edit db: State, billed: Billed) {
  db.items.put("F1", Item { details: walls, original: 100, quantity: billed })
  measure_wall(edit db, Dimension.of(Metres.units(billed.units * 5)) else panic("it's too long"))
}

test "each published quantity is the original plus its addenda" {
  expect is_allowed("eve", db => correct(edit db, 1, 90, 90))
  expect not is_allowed("ash", db => correct(edit db, 1, 90, 90))
  expect not is_allowed("eve", db => correct(edit db, 1, 90, 100))
  expect not is_allowed("eve", db => correct(edit db, 1, 90, 90.01))
  expect broken_rule("eve", db => set_quantity(edit db, 90))
    == "each published quantity is the original plus its addenda"
}

test "a correction shows the quantity that it replaced, and the new one" {
  rule = "a correction shows the quantity that it replaced, and the new one"

  // Both of these have the right difference, so they pass the rule about sums.
  expect broken_rule("eve", db => correct(edit db, 1, 100, 90, was: 110)) == rule
  expect broken_rule("eve", db => correct(edit db, 1, 100, 100)) == rule

  var corrected = issued()
  correct(edit corrected, 1, 90, 90)
  expect is_allowed("eve", db => correct(edit db, 2, 80, 80, was: 90), before: corrected)
  expect broken_rule("eve", db => correct(edit db, 2, 80, 80), before: corrected) == rule
  expect broken_rule("eve", db => correct(edit db, 2, 90, 80), before: corrected) == rule
}

test "each quantity in the bill is the total of her published rows" {
  rule = "each quantity in the bill is the total of her published rows"
  expect broken_rule("eve", db => measure_wall(edit db, 45)) == rule
  expect broken_rule("eve", db => db.takeoffs.remove("F1")) == rule
  expect broken_rule("eve", db => {
    correct(edit db, 1, 90, 90)
    remeasure_wall(edit db, 45)
  }) == rule

  // Rows that were saved for a draft back no item, even one that comes to zero.
  var emptied = issued()
  emptied.items.put("F2", Item { details: walls })
  typed = takeoff_of([wall("Porch", 10, 2)])
  expect broken_rule("eve", db => put_rows(edit db, "F2", typed, is_draft: true), before: emptied)
    == rule

  // An unissued bill follows the rule too.
  var unissued = issued()
  unissued.tender = none
  unmeasured = Item { details: walls, original: 20, quantity: 20 }
  expect broken_rule("eve", db => db.items.put(each("F1", "F2"), unmeasured), before: unissued)
    == rule
  expect broken_rule("eve", db => db.items.remove("F1"), before: unissued) == rule
}

test "addenda are numbered in turn, and never change" {
  rule = "addenda are numbered in turn, and never change"
  var corrected = issued()
  correct(edit corrected, 1, 90, 90)
  expect broken_rule("eve", db => correct(edit db, 2, 90, 90)) == rule
  expect broken_rule("eve", db => correct(edit db, 1, 80, 80), before: corrected) == rule
  expect broken_rule("eve", db => db.addenda.remove(1), before: corrected) == rule
}

fn answered_with(decision: Decision) -> Status {
  :answered(Answer { decision, addendum: none, sent_at: Moment.epoch() })
}

test "a bidder is only told Accepted with grounds" {
  rule = "a bidder is only told Accepted with grounds"
  accepted = answered_with(acceptance)
  expect broken_rule("eve", db => put_query(edit db, 1, accepted)) == rule

  // Ash asked for 90 m², and the bill had 100 m².
  var lowered = issued(), raised = issued()
  correct(edit lowered, 1, 95, 95)
  correct(edit raised, 1, 105, 105)
  expect is_allowed("eve", db => put_query(edit db, 1, accepted), before: lowered)
  expect broken_rule("eve", db => put_query(edit db, 1, accepted), before: raised) == rule

  put_report(edit lowered, 2)
  expect broken_rule("eve", db => put_report(edit db, 2, accepted), before: lowered) == rule
}

test "only an estimator replies, and not ahead of the item's correction" {
  answered = answered_with(decline)
  expect is_allowed("eve", db => put_query(edit db, 1, answered))
  expect not is_allowed("ash", db => put_query(edit db, 1, answered))

  var unpublished = issued()
  remeasure_wall(edit unpublished, 45)
  expect not is_allowed("eve", db => put_query(edit db, 1, answered), before: unpublished)
}

type Unsent = correction | draft | decision

test "nothing is published while a correction, a draft or a decision is left behind" {
  rule = "every correction and reply goes out together"
  answered = answered_with(decline)
  var before = issued()
  match each(Unsent.all) {
    :correction => {
      before.items.put("F2", Item { details: walls })
      put_rows(edit before, "F2", Takeoff {}.with_new_row(0, wall("Porch", 2, 2)))
    }
    :draft => put_draft(edit before)
    :decision => {
      put_query(edit before, 2)
      before.decisions.put(("ash", 2), Private(office, acceptance))
    }
  }

  expect broken_rule("eve", db => put_query(edit db, 1, answered), before: before) == rule
  expect broken_rule("eve", db => correct(edit db, 1, 90, 90), before: before) == rule
  expect is_allowed("ash", db => put_query(edit db, 1, :withdrawn), before: before)
}

test "only an acceptance waits with a draft that's kept back, and it has to" {
  var before = issued()
  put_report(edit before, 2)
  put_draft(edit before, is_kept_back: true)
  put_rows(edit before, "F2", Takeoff {}.with_new_row(0, wall("Porch", 2, 2)))
  file_under(edit before, "F2")
  expect is_allowed("eve", db => put_report(edit db, 2, answered_with(decline)), before: before)
  expect broken_rule("eve", db => put_report(edit db, 2, answered_with(acceptance)), before: before)
    == "a bidder is only told Accepted once the item is in the bill"

  before.decisions.put(("ash", 2), Private(office, acceptance))
  expect is_allowed("eve", db => correct(edit db, 1, 90, 90), before: before)
  (number, left_behind) = each((2, decline), (1, acceptance))
  before.decisions.put(("ash", number), Private(office, left_behind))
  expect broken_rule("eve", db => correct(edit db, 1, 90, 90), before: before)
    == "every correction and reply goes out together"
}
