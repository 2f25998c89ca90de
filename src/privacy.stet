// Proves that what the estimator hasn't published makes no difference to what anyone else reads.
// Nothing calls this code.
import server/backend { Now, User }
import ./addenda
import ./bill
import ./download
import ./queries
import ./roles { Role }
import ./state { State }

type Outcome<T, E> = replied(T) | refused(E)

// A refusal could give a secret away too, so it's compared as a reply is.
fn outcome<T, E>(ask: fn() -> T fails E) -> Outcome<T, E> {
  :replied(ask() catch refusal { return :refused(refusal) })
}

// Swaps in any other measurements and unsent decisions.
fn with_work_of(db: State, other: State) -> State {
  var changed = copy db
  changed.takeoffs = copy other.takeoffs
  changed.decisions = copy other.decisions
  changed
}

// Swaps in any other bidders and queries as well.
fn with_secrets_of(db: State, other: State) -> State {
  var changed = with_work_of(db, other)
  changed.names = copy other.names
  changed.queries = copy other.queries
  changed
}

pub fn bill_tells_nothing(db: State, other: State, user: User?) -> ProofOnly<Bool> fails nothing {
  claim result

  one = outcome(() => bill.whole(user, db))
  two = outcome(() => bill.whole(user, with_secrets_of(db, other)))
  proof_only(identical(one, two))
}

pub fn item_tells_nothing(db: State, other: State, user: User?, reference: Text) -> ProofOnly<Bool>
    fails nothing {
  claim result

  one = outcome(() => bill.history(user, db, reference))
  two = outcome(() => bill.history(user, with_secrets_of(db, other), reference))
  proof_only(identical(one, two))
}

pub fn addenda_tell_nothing(db: State, other: State) -> ProofOnly<Bool> fails nothing {
  claim result

  one = outcome(() => addenda.list(db))
  two = outcome(() => addenda.list(with_secrets_of(db, other)))
  proof_only(identical(one, two))
}

pub fn download_tells_nothing(db: State, other: State) -> ProofOnly<Bool> fails nothing {
  claim result

  (one, two) = (download.response(db), download.response(with_secrets_of(db, other)))
  proof_only(identical(one, two))
}

pub fn deadline_tells_nothing(db: State, other: State, now: Now) -> ProofOnly<Bool> fails nothing {
  claim result

  one = outcome(() => bill.takes_queries(now, db))
  two = outcome(() => bill.takes_queries(now, with_secrets_of(db, other)))
  proof_only(identical(one, two))
}

// To an outsider, any two drafts look the same.
pub fn draft_tells_nothing(db: State, other: State, user: User?, reference: Text) -> ProofOnly<Bool>
    fails nothing {
  claim result

  // These don't call access.stet, or a mistake there would change the claim along with the code.
  are_drafts = db.tender?.issued_at is none and other.tender?.issued_at is none
  is_outsider = (user?.role else Role.bidder.rank()) < Role.estimator.rank()
  if not (are_drafts and is_outsider) { return proof_only(true) }

  bills = (outcome(() => bill.whole(user, db)), outcome(() => bill.whole(user, other)))
  one = outcome(() => bill.history(user, db, reference))
  two = outcome(() => bill.history(user, other, reference))
  sheets = (download.response(db), download.response(other))
  proof_only(identical(bills.0, bills.1) and identical(one, two) and identical(sheets.0, sheets.1))
}

pub fn own_queries_tell_nothing_early(db: State, other: State, user: User) -> ProofOnly<Bool>
    fails nothing {
  claim result

  one = outcome(() => queries.mine(user, db))
  two = outcome(() => queries.mine(user, with_work_of(db, other)))
  proof_only(identical(one, two))
}
