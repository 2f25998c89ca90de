// Who may see and do what. Queries and mutations get their rows from these functions, and don't
// test the user themselves. A function that takes `Staff` can only be called for an estimator.
import calls
import server/backend { Staff, User }
import server/private_rows { Private }
import ./roles { Role }
import ./state { Addendum, Correction, Decision, DraftItem, Item, Query, QueryKey, State, Tender }
import ./takeoff { Takeoff }

pub fn is_estimator(user: User) -> Bool { user.role >= Role.estimator.rank() }

// ## The bill

// Until the bill is issued, only an estimator may read it.
pub fn may_read_bill(db: State, user: User?) -> Bool {
  db.is_issued() or (user is some(known) and is_estimator(known))
}

pub fn tender(db: State, user: User?) -> Tender? {
  if may_read_bill(db, user) { db.tender } else { none }
}

pub fn items(db: State, user: User?) -> List<(Text, Item)> {
  if may_read_bill(db, user) { db.items.all().to_list() } else { [] }
}

// She measures a draft and reviews against it as she would an item whose quantity is zero, so this
// and `item_to_manage` include the drafts.
pub fn items_to_manage(db: State, staff: Staff) -> List<(Text, Item)> {
  drafts = db.drafts.all().to_list().map(((reference, stored)) => {
    (reference, Item { details: open_as_estimator(staff, stored).details })
  })

  db.items.all().to_list() + drafts
}

const no_such_item = "The bill has no such item."

pub fn item(db: State, user: User?, reference: Str) -> Item {
  if may_read_bill(db, user) and db.items.get(reference) is some(found) { return found }
  fail calls.not_found(no_such_item)
}

pub fn item_to_query(db: State, user: User, reference: Str, now: Moment) -> Item {
  check_is_bidder(user)
  found = item(db, user, reference)
  check_in_time(db, now)
  found
}

pub fn check_may_report(db: State, user: User, now: Moment) {
  check_is_bidder(user)
  if not db.is_issued() { fail calls.not_found("Nothing is out to tender yet.") }
  check_in_time(db, now)
}

fn check_is_bidder(user: User) {
  if is_estimator(user) { fail calls.forbidden("Only a bidder can raise a query.") }
}

fn check_in_time(db: State, now: Moment) {
  if not db.takes_queries(now) { fail calls.invalid("The deadline for queries has passed.") }
}

pub fn item_to_manage(db: State, staff: Staff, reference: Str) -> Item {
  db.items.get(reference) else Item { details: draft(db, staff, reference).details }
}

// While it's being published, a draft is in both tables for a moment.
pub fn is_draft(db: State, _: Staff, reference: Str) -> Bool {
  db.drafts.has(reference) and not db.items.has(reference)
}

pub fn is_kept_back(db: State, staff: Staff, reference: Str) -> Bool {
  not db.items.has(reference)
    and db.drafts.get(reference) is some(stored)
    and open_as_estimator(staff, stored).is_kept_back
}

// Whether it's a draft, or an item that an addendum added.
pub fn is_new_item(db: State, staff: Staff, reference: Str) -> Bool {
  is_draft(db, staff, reference) or db.items.get(reference)?.added_by is not none
}

pub fn draft(db: State, staff: Staff, reference: Str) -> DraftItem {
  if db.items.has(reference) {
    fail calls.invalid("{reference} is in the bill, so only an addendum can change it.")
  }

  open_as_estimator(staff, db.drafts.get(reference) else fail calls.not_found(no_such_item))
}

pub fn is_reference_taken(db: State, _: Staff, reference: Str) -> Bool {
  db.items.has(reference) or db.drafts.has(reference)
}

pub fn tender_to_manage(db: State, _: Staff) -> Tender {
  db.tender else fail calls.invalid("Start a tender first.")
}

// Returns the tender if its bill can still be edited.
pub fn unissued_tender(db: State, staff: Staff) -> Tender {
  if db.is_issued() {
    fail calls.invalid("The bill has been issued, so only an addendum can change it.")
  }

  tender_to_manage(db, staff)
}

pub fn unissued_item(db: State, staff: Staff, reference: Str) -> Item {
  _ = unissued_tender(db, staff)
  found = db.items.get(reference) else fail calls.not_found(no_such_item)
  if found.quantity != found.original { panic("an unissued bill has no addenda") }
  found
}

// ## Addenda
// These only exist once they're public.

pub fn addenda(db: State) -> List<(Int, Addendum)> { db.addenda.all().to_list() }

// Each comes with its addendum's number.
pub fn corrections_of(db: State, reference: Str) -> List<(Int, Correction)> {
  db.corrections.all().under(reference).to_list().map(((key, correction)) => (key.1, correction))
}

// ## Private rows

const no_such_query = "There's no such query."

// An estimator may read every private row.
pub fn open_as_estimator<T: Copy>(_: Staff, stored: Private<T>) -> T {
  copy (stored.read(private_rows.read_as(stored.owner)) else panic("that's its owner's reader"))
}

// Returns none if the row is someone else's.
pub fn open_own<T>(user: User, stored: Private<T>) -> read T? {
  from stored

  claim if result is not none { stored.owner == user.id }

  stored.read(private_rows.read_as(user.id))
}

pub fn own_rows(db: State, user: User) -> List<(QueryKey, Private<Query>)> {
  db.queries.all().under(user.id).to_list()
}

// Each comes with its number.
pub fn own_queries(db: State, user: User) -> List<(Int, Query)> {
  own_rows(db, user).filter_map(((key, stored)) => (key.1, try open_own(user, stored)))
}

pub fn own_query(db: State, user: User, number: Int) -> Query {
  stored = db.queries.get((user.id, number)) else fail calls.not_found(no_such_query)
  copy (open_own(user, stored) else fail calls.not_found(no_such_query))
}

pub fn measurements(db: State, staff: Staff, reference: Str) -> Takeoff {
  stored = db.takeoffs.get(reference) else return Takeoff {}
  open_as_estimator(staff, stored).opened(is_draft: is_draft(db, staff, reference))
}

// Her rows that a query is set against. A report has none until it's filed.
pub fn measurements_for(db: State, staff: Staff, key: QueryKey, sent: Query) -> Takeoff {
  reference = db.reference_of(key, sent) else return Takeoff {}
  measurements(db, staff, reference)
}

pub fn query_to_review(db: State, staff: Staff, key: QueryKey) -> Query {
  stored = db.queries.get(key) else fail calls.not_found(no_such_query)
  if stored.owner != key.0 { panic("a query is saved under its bidder's id") }
  open_as_estimator(staff, stored)
}

// Anyone can join and add to these, so all their rows may not fit in one request's memory. Read
// them one at a time. They include filed reports, and are in the order that their bidders joined.
pub fn queries_on(db: State, staff: Staff, reference: Str) -> List<QueryKey> {
  raised = db.queries.all_with_key(it => it.item, reference).keys()
  (raised + reports_under(db, staff, reference)).sorted()
}

pub fn reports_under(db: State, _: Staff, reference: Str) -> List<QueryKey> {
  db.filings.all_with_key(it => it.item, reference).keys()
}

// The oldest comes first. Read these one at a time too.
pub fn unfiled_reports(db: State, _: Staff) -> List<QueryKey> {
  db.queries.all_by(it => it.reported_at).keys().filter(key => not db.filings.has(key))
}

pub fn is_disabled(db: State, _: Staff, bidder_id: Str) -> Bool { db.disabled.has(bidder_id) }

pub fn unsent_decision(db: State, staff: Staff, key: QueryKey) -> Decision? {
  open_as_estimator(staff, try db.decisions.get(key))
}
