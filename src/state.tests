// These tests break each rule on purpose. The mutations never do, so nothing else would notice if a
// rule were weakened or removed.
import ../share/measure { Dimension, wall }
import ./takeoff { takeoff_of }

const walls = ItemDetails { section: "Masonry", description: "Walls", unit: :m2 }
const acceptance = Decision { verdict: :accepted, note: "" }

fn put_query(edit db: State, number: Int, status: Status = :waiting, length: Dimension = 30) {
  rows: Rows = [wall("North", length, 3)]
  sent = Query { reference: "F1", challenged: 100, rows, note: "", sent_at: Moment.epoch(), status }
  db.queries.put(("ash", number), Private("ash", sent))
}

fn measure_wall(edit db: State, length: Dimension) {
  db.takeoffs.put("F1", Private(office, takeoff_of([wall("North", length, 2)])))
}

// The bill has been issued with 100 m² of walls, and queries close in an hour. Ash has sent one.
fn issued() -> State {
  details = TenderDetails { title: "School", client: "Council", queries_close: Moment.epoch() + 1h }
  var db = State { tender: Tender { details, issued_at: Moment.epoch() } }
  db.items.insert("F1", Item { details: walls, original: 100, quantity: 100 })
  put_query(edit db, 1)
  measure_wall(edit db, 50)
  db
}

// Returns whether the rules let `user_id` make this edit. Only Eve is an estimator.
fn is_allowed(user_id: Str, make_edit: fn(edit State), before: State = issued()) -> Bool {
  role: Role = if user_id == "eve" { :estimator } else { :bidder }
  var after = copy before, tx = saved_state.fake_tx(user_id, Moment.epoch(), role.rank())
  make_edit(edit after)
  saved_state.run_rules(before, after, edit tx)
  tx.broken_rule is none
}

test "only an estimator can set someone else's name" {
  expect is_allowed(each("ash", "eve"), db => db.names.put("ash", "Ash"))
  expect not is_allowed("birch", db => db.names.put("ash", "Ash"))
}

test "only an estimator runs the tender" {
  user_id = each("eve", "ash")
  may = user_id == "eve"
  expect may == is_allowed(user_id, db => db.decisions.put(("ash", 1), Private(office, acceptance)))
  expect may == is_allowed(user_id, db => db.takeoffs.put("F1", Private(office, Takeoff {})))
  expect may == is_allowed(user_id, db => { db.tender = issued().tender }, before: State {})
  expect may
    == is_allowed(user_id, db => db.items.put("F2", Item { details: walls }), before: State {})
}

test "an issued bill keeps its items and their originals" {
  reworded = Item { details: ItemDetails { ..walls, unit: :m3 }, original: 100, quantity: 100 }
  expect not is_allowed("eve", db => db.items.put("F1", reworded))
  expect not is_allowed("eve", db => db.items.put(each("F1", "F2"), Item { details: walls }))
  expect not is_allowed("eve", db => db.items.remove("F1"))
  expect not is_allowed("eve", db => { db.tender = none })
}

test "a query is raised in time, in its bidder's own name" {
  expect is_allowed("ash", db => put_query(edit db, 2))
  expect not is_allowed(each("birch", "eve"), db => put_query(edit db, 2))

  var closed = issued()
  if edit closed.tender is some(tender) { tender.details.queries_close = Moment.epoch() }
  expect not is_allowed("ash", db => put_query(edit db, 2), before: closed)
}

test "a query keeps its working, and is closed only once" {
  expect is_allowed("ash", db => put_query(edit db, 1, :withdrawn))
  expect not is_allowed(each("birch", "eve"), db => put_query(edit db, 1, :withdrawn))
  expect not is_allowed(
    "ash",
    db => put_query(edit db, 1, each(Status.waiting, Status.withdrawn), length: 31),
  )
  expect not is_allowed("ash", db => db.queries.remove(("ash", 1)))

  var withdrawn = issued()
  put_query(edit withdrawn, 1, :withdrawn)
  expect not is_allowed("ash", db => put_query(edit db, 1), before: withdrawn)
}

// Records a correction from 100 m² to `corrected`, and puts `billed` in the bill.
fn correct(edit db: State, number: Int, corrected: Billed, billed: Billed) {
  db.addenda.put(number, Addendum { published_at: Moment.epoch() })
  db.corrections.put(("F1", number), Correction { reference: "F1", before: 100, after: corrected })
  db.items.put("F1", Item { details: walls, original: 100, quantity: billed })
}

test "each published quantity is the original plus its addenda" {
  expect is_allowed("eve", db => correct(edit db, 1, 90, 90))
  expect not is_allowed("ash", db => correct(edit db, 1, 90, 90))
  expect not is_allowed("eve", db => correct(edit db, 1, 90, 100))
  expect not is_allowed("eve", db => correct(edit db, 1, 90, 90.01))

  unexplained = Item { details: walls, original: 100, quantity: 90 }
  expect not is_allowed("eve", db => db.items.put("F1", unexplained))
}

test "addenda are numbered in turn, and never change" {
  var corrected = issued()
  correct(edit corrected, 1, 90, 90)
  expect not is_allowed("eve", db => correct(edit db, 2, 90, 90))
  expect not is_allowed("eve", db => correct(edit db, 1, 80, 80), before: corrected)
  expect not is_allowed("eve", db => db.addenda.remove(1), before: corrected)
}

test "only an estimator replies, and not ahead of the item's correction" {
  answered =
    Status.answered(Answer { decision: acceptance, addendum: none, sent_at: Moment.epoch() })
  expect is_allowed("eve", db => put_query(edit db, 1, answered))
  expect not is_allowed("ash", db => put_query(edit db, 1, answered))

  var unpublished = issued()
  measure_wall(edit unpublished, 45)
  expect not is_allowed("eve", db => put_query(edit db, 1, answered), before: unpublished)
}
