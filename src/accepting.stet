// When a query may be accepted.
import ../share/measure
import ./comparison
import ./state { Query }
import ./takeoff { Takeoff }

// Whether one of the query's differences shows as Adopted in its review.
fn is_partly_adopted(sent: Query, measured: Takeoff) -> Bool {
  comparison.has_adopted(comparison.unranked(measured, sent.rows))
}

fn has_moved_their_way(sent: Query, measured: Takeoff) -> Bool {
  (asked, hers) = (measure.total(sent.rows), measured.working_total())
  (asked > sent.challenged and hers > sent.challenged)
    or (asked < sent.challenged and hers < sent.challenged)
}

pub fn has_grounds(sent: Query, measured: Takeoff) -> Bool {
  has_moved_their_way(sent, measured) or is_partly_adopted(sent, measured)
}

pub const no_grounds =
  "None of their differences is adopted, and your total hasn't moved their way."

// Whether an unsent acceptance outlasts a change to her rows. If she has taken back all that she
// adopted, she has to think again, even though her total may still be the bidder's way.
pub fn outlasts(sent: Query, before: Takeoff, after: Takeoff) -> Bool {
  is_partly_adopted(sent, after)
    or (has_moved_their_way(sent, after) and not is_partly_adopted(sent, before))
}
