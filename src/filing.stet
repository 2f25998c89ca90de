// The estimator files a report under a new item, to review it with that item's other queries. Its
// bidder can't tell.
import calls
import server/backend { Staff }
import ../share/inputs { MissingItem }
import ./access
import ./deciding
import ./review { QueryId }
import ./state { Filing, QueryKey, State }

fn waiting_report(db: State, staff: Staff, id: QueryId) -> MissingItem {
  deciding.waiting_query(db, staff, id).missing()
    else fail calls.invalid("Only a report of a missing item can be filed.")
}

// This also moves a report that's filed somewhere else.
export mutation file(staff: Staff, edit db: State, id: QueryId, reference: Text) {
  claim db.differs_only_privately(old db)
  claim identical(db.takeoffs, old db.takeoffs)

  missing = waiting_report(db, staff, id)
  unit = access.item_to_manage(db, staff, reference).details.unit
  if not access.is_new_item(db, staff, reference) {
    fail calls.invalid("{reference} was in the original bill. File this under a new item.")
  }

  if unit != missing.unit {
    fail calls.invalid(
      "This report is in {missing.unit.symbol}, but {reference} is in {unit.symbol}."
    )
  }

  if db.filings.get(id.to_key())?.reference == reference { return }
  take_out(edit db, staff, id.to_key())
  db.filings.insert(id.to_key(), Filing { reference })
}

export mutation unfile(staff: Staff, edit db: State, id: QueryId) {
  claim db.differs_only_privately(old db)
  claim identical(db.takeoffs, old db.takeoffs)

  _ = waiting_report(db, staff, id)
  take_out(edit db, staff, id.to_key())
}

// An acceptance was made against one item's rows, so it can't follow the report out. A decline can.
pub fn take_out(edit db: State, staff: Staff, key: QueryKey) {
  db.filings.remove(key)
  if access.unsent_decision(db, staff, key)?.verdict == :accepted { db.decisions.remove(key) }
}
