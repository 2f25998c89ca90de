// Proves that the review's Adopt, Undo and Accept do just what the screen showed. These make the
// calls that the page does. Nothing calls this code.
import calls { Seen }
import server/backend { Staff, Tx }
import ../share/inputs { Note }
import ../share/measure { quantity_of }
import ./access
import ./deciding
import ./review { Finding, QueryId, Summary }
import ./state { State }
import ./takeoff { Line }

pub fn adopting_adds_the_effect(
  staff: Staff,
  edit db: State,
  edit tx: Tx,
  id: QueryId,
  rank: Int,
) -> Bool {
  claim if succeeds { result }

  shown = review.one(staff, db, id)
  finding = shown.findings.get(rank) else return true
  if finding.standing is not :differs { return true }

  deciding.adopt(staff, edit db, edit tx, id, Seen.of(finding.pair))
  review.one(staff, db, id).working_total == shown.working_total + finding.effect
}

pub fn undoing_takes_off_the_effect(staff: Staff, edit db: State, id: QueryId, rank: Int) -> Bool {
  claim if succeeds { result }

  shown = review.one(staff, db, id)
  finding = shown.findings.get(rank) else return true
  if finding.standing is not :adopted { return true }

  line = finding.pair.line else return false
  item = shown.item() else return false
  deciding.undo(staff, edit db, item.reference, Seen.of(line))
  review.one(staff, db, id).working_total == shown.working_total - finding.effect
}

// Undoing puts a row back to its baseline. The page asks first if that would lose a change.
pub fn undoing_restores_the_total(
  staff: Staff,
  edit db: State,
  edit tx: Tx,
  id: QueryId,
  rank: Int,
  changed: Line,
) -> Bool {
  claim if succeeds { result }

  shown = review.one(staff, db, id)
  Finding { pair, has_changed, .. } = shown.findings.get(rank) else return true
  if not db.is_issued() or has_changed { return true }

  item = shown.item() else {
    deciding.adopt(staff, edit db, edit tx, id, Seen.of(pair))
    return false  // Nothing can be adopted from a report that isn't filed.
  }

  // `undo` refuses a line that she doesn't have, so this leaves the one that adopting made.
  if access.measurements(db, staff, item.reference).lines.has(changed) { return true }

  deciding.adopt(staff, edit db, edit tx, id, Seen.of(pair))
  deciding.undo(staff, edit db, item.reference, Seen.of(changed))
  prove changed.baseline == pair.line?.baseline
    and quantity_of(changed.working) == quantity_of(pair.theirs)
  review.one(staff, db, id).working_total == shown.working_total
}

// Accept goes through just when the screen shows an adopted row, or her total gone the bidder's
// way. A report also has to be filed.
pub fn accepting_follows_the_screen(staff: Staff, edit db: State, id: QueryId, note: Note) -> Bool {
  claim if succeeds { result }

  shown = review.one(staff, db, id)
  Summary { status, unsent, challenged, total, .. } = shown.summary
  if status is not :waiting or unsent is not none { return true }

  has_grounds = shown.findings.any(finding => finding.standing is :adopted)
    or (challenged < total and challenged < shown.working_total)
    or (challenged > total and challenged > shown.working_total)
  is_deserved = has_grounds and shown.item() is not none
  deciding.decide(staff, edit db, id, :accepted, note) catch _ { return not is_deserved }
  is_deserved
}
