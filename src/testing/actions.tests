// What people do in a scene. A name that ends in "ing" returns the call, for the test to send.
import calls { Edit, Seen }
import server/scenarios { TestClient }
import ../../share/inputs { Description, Entry, ItemDetails, MissingItem, Note, Report, Working }
import ../../share/measure { Row, Unit }
import ../bill
import ../deciding
import ../drafting
import ../filing
import ../measuring
import ../people { id_of }
import ../preparing
import ../publishing
import ../queries
import ../state { Verdict }
import ./readings { review_of }
import ./rows { entries_of, trays, wall }

// ## A bidder

pub fn raising(reference: Str, rows: [Row]) -> calls.ExportCall<()> {
  Server.queries.raise(reference, Working { entries: entries_of(rows) })
}

pub fn reporting(
  rows: [Row],
  description: Description = "Trays missing",
  unit: Unit = :m,
) -> calls.ExportCall<()> {
  working = Working { entries: entries_of(rows), note: "See the sections." }
  Server.queries.report(Report { missing: MissingItem { description, unit }, working })
}

// ## Her bill and her rows

// `change` is given the entries that her form starts with, and returns those to save.
pub fn save_form(eve: TestClient, reference: Str, change: fn(List<Entry>) -> List<Entry>) {
  saved = eve.send(Server.measuring.entries(reference))
  _ = eve.send(Server.measuring.save(reference, Edit.of(saved, change(saved))))
}

// Types `rows` over hers from the top, which edits those in place. It removes any that are left,
// or adds more.
pub fn remeasure(eve: TestClient, reference: Str, rows: [Row]) {
  save_form(eve, reference, saved => {
    ids = saved.map(entry => entry.id) + ids_after(saved, rows.size)
    List.filled_by(rows.size, at => Entry { id: ids[at], row: rows[at] })
  })
}

// Removes all of her rows and enters these as new ones, in one save.
pub fn enter_again(eve: TestClient, reference: Str, rows: [Row]) {
  save_form(eve, reference, saved => {
    ids = ids_after(saved, rows.size)
    List.filled_by(rows.size, at => Entry { id: ids[at], row: rows[at] })
  })
}

fn ids_after(saved: [Entry], count: Int) -> List<Int> {
  first = saved.map(entry => entry.id + 1).max() else 0
  List.filled_by(count, at => first + at)
}

pub fn issue(eve: TestClient) {
  shown = eve.send(Server.bill.whole()) else panic("she can read her unissued bill")
  eve.send(Server.preparing.issue(calls.Seen.of(shown.items)))
}

// ## Her review

// The call that adopts one finding from a bidder's query, as it's ranked now.
pub fn adopting(eve: TestClient, bidder: Str, rank: Int) -> calls.ExportCall<()> {
  shown = review_of(eve, bidder)
  Server.deciding.adopt(shown.summary.id, Seen.of(shown.findings[rank].pair))
}

pub fn undoing(eve: TestClient, bidder: Str, rank: Int) -> calls.ExportCall<()> {
  shown = review_of(eve, bidder)
  line = shown.findings[rank].pair.line else panic("she has no such row")
  Server.deciding.undo(shown.item()?.reference else never, Seen.of(line))
}

fn rank_of(eve: TestClient, bidder: Str, location: Str) -> Int {
  review_of(eve, bidder).findings.find_where(it => it.pair.theirs?.location == location)
    else panic("they have no such row")
}

pub fn adopting_at(eve: TestClient, bidder: Str, location: Str) -> calls.ExportCall<()> {
  adopting(eve, bidder, rank_of(eve, bidder, location))
}

pub fn undoing_at(eve: TestClient, bidder: Str, location: Str) -> calls.ExportCall<()> {
  undoing(eve, bidder, rank_of(eve, bidder, location))
}

pub fn decide_on(eve: TestClient, bidder: Str, verdict: Verdict, note: Note = "") {
  eve.send(Server.deciding.decide(review_of(eve, bidder).summary.id, verdict, note))
}

// Files the bidder's first report in the queue.
pub fn file_under(eve: TestClient, bidder: Str, reference: Str = "F30.1") {
  eve.send(Server.filing.file(review_of(eve, bidder).summary.id, reference))
}

pub fn set_disabled(eve: TestClient, name: Str, is_disabled: Bool) {
  eve.send(Server.people.set_disabled(id_of(eve, name), is_disabled))
}

// ## Her drafts, and publishing

// Drafts F30.1, with these rows.
pub fn draft_trays(eve: TestClient, rows: List<Row> = []) {
  eve.send(Server.drafting.add("F30.1", trays))
  if not rows.is_empty() { remeasure(eve, "F30.1", rows) }
}

pub fn discarding(eve: TestClient, reference: Str) -> calls.ExportCall<()> {
  Server.drafting.discard(Seen.of(eve.send(Server.drafting.one(reference))))
}

pub fn rewording(details: ItemDetails) -> calls.ExportCall<ItemDetails> {
  Server.drafting.reword("F30.1", Edit.of(trays, details))
}

pub fn keep_back(eve: TestClient, reference: Str = "F30.1") {
  eve.send(Server.drafting.set_kept_back(reference, true))
}

pub fn include(eve: TestClient, reference: Str = "F30.1") {
  eve.send(Server.drafting.set_kept_back(reference, false))
}

// The call that publishes what's pending now.
pub fn publication(eve: TestClient) -> calls.ExportCall<()> {
  Server.publishing.publish(Seen.of(eve.send(Server.publishing.pending())))
}

// F1 goes from 100 to 70 and then to 75, and the first addendum also takes F2 from 20 to 22.50.
pub fn publish_twice(eve: TestClient) {
  remeasure(eve, "F1", [wall("Walls", 35, 2)])
  remeasure(eve, "F2", [wall("Partition", 9, 2.5)])
  eve.send(publication(eve))
  remeasure(eve, "F1", [wall("Walls", 25, 3)])
  eve.send(publication(eve))
}
