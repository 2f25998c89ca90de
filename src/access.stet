// Who may see and do what. Queries and mutations get their rows from these functions, and don't
// test the user themselves. A function that takes `Staff` can only be called for an estimator.
import calls
import server/backend { Staff, User }
import server/private_rows { Private }
import ./roles { Role }
import ./state { Item, State, Tender }
import ./takeoff { Takeoff }

pub fn is_estimator(user: User) -> Bool { user.role >= Role.estimator.rank() }

// ## The bill

// Until the bill is issued, it's the estimator's private draft.
pub fn may_read_bill(db: State, user: User?) -> Bool {
  db.is_issued() or (user is some(known) and is_estimator(known))
}

pub fn tender(db: State, user: User?) -> Tender? {
  if may_read_bill(db, user) { db.tender } else { none }
}

pub fn items(db: State, user: User?) -> List<(Text, Item)> {
  if may_read_bill(db, user) { db.items.all().to_list() } else { [] }
}

pub fn items_to_manage(db: State, _: Staff) -> List<(Text, Item)> { db.items.all().to_list() }

const no_such_item = "The bill has no such item."

pub fn item(db: State, user: User?, reference: Str) -> Item {
  if may_read_bill(db, user) and db.items.get(reference) is some(found) { return found }
  fail calls.not_found(no_such_item)
}

pub fn item_to_manage(db: State, _: Staff, reference: Str) -> Item {
  db.items.get(reference) else fail calls.not_found(no_such_item)
}

pub fn tender_to_manage(db: State, _: Staff) -> Tender {
  db.tender else fail calls.invalid("Start a tender first.")
}

// Returns the tender if its bill can still be edited.
pub fn draft_tender(db: State, staff: Staff) -> Tender {
  if db.is_issued() {
    fail calls.invalid("The bill has been issued, so only an addendum can change it.")
  }

  tender_to_manage(db, staff)
}

// ## Private rows

// An estimator may read every private row.
pub fn open_as_estimator<T: Copy>(_: Staff, stored: Private<T>) -> T {
  copy (stored.read(private_rows.read_as(stored.owner)) else panic("that's its owner's reader"))
}

pub fn measurements(db: State, staff: Staff, reference: Str) -> Takeoff {
  stored = db.takeoffs.get(reference) else return Takeoff {}
  open_as_estimator(staff, stored)
}
