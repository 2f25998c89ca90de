// Proves that other bidders' queries, and what the estimator hasn't published, make no difference
// to what anyone else reads or may do. Nothing calls this code.
import calls { Seen }
import server/backend { Now, Staff, Tx, User }
import ../share/inputs { Report, Working }
import ./access
import ./addenda
import ./bill
import ./download
import ./measuring { her_total }
import ./pending { Pending }
import ./publishing_specs
import ./queries
import ./roles { Role }
import ./state { State }

type Outcome<T, E> = replied(T) | refused(E)

// A refusal could give a secret away too, so it's compared as a reply is.
fn outcome<T, E>(ask: fn() -> T fails E) -> Outcome<T, E> {
  :replied(ask() catch refusal { return :refused(refusal) })
}

// Swaps in any other measurements, drafts, filings and unsent decisions.
fn with_work_of(db: State, other: State) -> State {
  var changed = copy db
  changed.takeoffs = copy other.takeoffs
  changed.decisions = copy other.decisions
  changed.drafts = copy other.drafts
  changed.filings = copy other.filings
  changed
}

// Swaps in any other bidders and queries as well.
fn with_secrets_of(db: State, other: State) -> State {
  var changed = with_work_of(db, other)
  changed.names = copy other.names
  changed.disabled = copy other.disabled
  changed.queries = copy other.queries
  changed
}

pub fn bill_tells_nothing(db: State, other: State, user: User?) -> ProofOnly<Bool> fails nothing {
  claim result

  one = outcome(() => bill.whole(user, db))
  two = outcome(() => bill.whole(user, with_secrets_of(db, other)))
  proof_only(identical(one, two))
}

pub fn item_tells_nothing(db: State, other: State, user: User?, reference: Text) -> ProofOnly<Bool>
    fails nothing {
  claim result

  one = outcome(() => bill.history(user, db, reference))
  two = outcome(() => bill.history(user, with_secrets_of(db, other), reference))
  proof_only(identical(one, two))
}

pub fn addenda_tell_nothing(db: State, other: State) -> ProofOnly<Bool> fails nothing {
  claim result

  one = outcome(() => addenda.list(db))
  two = outcome(() => addenda.list(with_secrets_of(db, other)))
  proof_only(identical(one, two))
}

pub fn download_tells_nothing(db: State, other: State) -> ProofOnly<Bool> fails nothing {
  claim result

  (one, two) = (download.response(db), download.response(with_secrets_of(db, other)))
  proof_only(identical(one, two))
}

pub fn deadline_tells_nothing(db: State, other: State, now: Now) -> ProofOnly<Bool> fails nothing {
  claim result

  one = outcome(() => bill.takes_queries(now, db))
  two = outcome(() => bill.takes_queries(now, with_secrets_of(db, other)))
  proof_only(identical(one, two))
}

// To an outsider, any two unissued bills look the same.
pub fn unissued_bill_tells_nothing(
  db: State,
  other: State,
  user: User?,
  reference: Text,
) -> ProofOnly<Bool> fails nothing {
  claim result

  // These don't call access.stet, or a mistake there would change the claim along with the code.
  are_unissued = db.tender?.issued_at is none and other.tender?.issued_at is none
  is_outsider = (user?.role else Role.bidder.rank()) < Role.estimator.rank()
  if not (are_unissued and is_outsider) { return proof_only(true) }

  bills = (outcome(() => bill.whole(user, db)), outcome(() => bill.whole(user, other)))
  one = outcome(() => bill.history(user, db, reference))
  two = outcome(() => bill.history(user, other, reference))
  sheets = (download.response(db), download.response(other))
  proof_only(identical(bills.0, bills.1) and identical(one, two) and identical(sheets.0, sheets.1))
}

// Whether it's unknown, or a draft that's kept back.
spec fn stays_out(db: State, staff: Staff, reference: Text) -> Bool {
  publishing_specs.is_kept_back(db, staff, reference)
    or (db.items.row(reference) is none and db.drafts.row(reference) is none)
}

// If her totals and the wording of her included drafts are the same, publishing saves the same
// addendum and the same bill, whoever asked or reported, whatever she decided or kept back, and
// whichever rows are behind those totals.
pub fn publishing_tells_nothing(
  edit db: State,
  edit other: State,
  staff: Staff,
  edit tx: Tx,
  seen: Seen<Pending>,
  other_seen: Seen<Pending>,
) -> ProofOnly<Bool> {
  spec has_same_work = every reference: Text {
    (stays_out(old db, staff, reference) and stays_out(old other, staff, reference))
      or (her_total(old db, staff, reference) == her_total(old other, staff, reference)
        and identical((old db).drafts.row(reference), (old other).drafts.row(reference)))
  }

  claim if succeeds and has_same_work { result }

  other = with_secrets_of(db, other)
  publishing_specs.publish_as_claimed(staff, edit db, edit tx, seen)
  publishing_specs.publish_as_claimed(staff, edit other, edit tx, other_seen)
  proof_only(
    db.tender == other.tender
      and (every number: Int { db.addenda.row(number) == other.addenda.row(number) })
      and (every key: (Text, Int) { db.corrections.row(key) == other.corrections.row(key) })
      and every reference: Text { db.items.row(reference) == other.items.row(reference) }
  )
}

// ## A bidder's own queries
// Each of these supposes only that the bidder's own queries are the same in both states.

pub fn own_queries_tell_nothing(db: State, other: State, user: User) -> ProofOnly<Bool>
    fails nothing {
  claim if have_same_queries(db, other, user) { result }

  changed = with_secrets_of(db, other)
  proof own_queries_agree(db, changed, user)
  one = outcome(() => queries.mine(user, db))
  two = outcome(() => queries.mine(user, changed))
  proof_only(identical(one, two))
}

// A write gets the same answer, and leaves two states that the bidder still can't tell apart. So
// no series of calls tells them any more than one does.
pub fn raising_tells_nothing(
  edit db: State,
  edit other: State,
  user: User,
  edit tx: Tx,
  reference: Text,
  working: Working,
) -> ProofOnly<Bool> fails nothing {
  claim if have_same_queries(old db, old other, user) { result }

  other = with_secrets_of(db, other)
  proof own_queries_agree(db, other, user)
  one = outcome(() => queries.raise(user, edit db, edit tx, reference, working))
  two = outcome(() => queries.raise(user, edit other, edit tx, reference, working))
  proof_only(identical(one, two) and look_alike(db, other, user) and identical(tx, old tx))
}

pub fn reporting_tells_nothing(
  edit db: State,
  edit other: State,
  user: User,
  edit tx: Tx,
  typed: Report,
) -> ProofOnly<Bool> fails nothing {
  claim if have_same_queries(old db, old other, user) { result }

  other = with_secrets_of(db, other)
  proof own_queries_agree(db, other, user)
  one = outcome(() => queries.report(user, edit db, edit tx, typed))
  two = outcome(() => queries.report(user, edit other, edit tx, typed))
  proof_only(identical(one, two) and look_alike(db, other, user) and identical(tx, old tx))
}

pub fn withdrawing_tells_nothing(
  edit db: State,
  edit other: State,
  user: User,
  edit tx: Tx,
  number: Int,
) -> ProofOnly<Bool> fails nothing {
  claim if have_same_queries(old db, old other, user) { result }

  other = with_secrets_of(db, other)
  one = outcome(() => queries.withdraw(user, edit db, edit tx, number))
  two = outcome(() => queries.withdraw(user, edit other, edit tx, number))
  proof_only(identical(one, two) and look_alike(db, other, user) and identical(tx, old tx))
}

spec fn have_same_queries(db: State, other: State, user: User) -> Bool {
  every number: Int {
    identical(db.queries.row((user.id, number)), other.queries.row((user.id, number)))
  }
}

spec fn look_alike(db: State, other: State, user: User) -> Bool {
  identical(other, with_secrets_of(db, other)) and have_same_queries(db, other, user)
}

// Two walks that are in order and have the same rows are the same list.
proof fn own_queries_agree(db: State, other: State, user: User) {
  claim if have_same_queries(db, other, user) {
    identical(access.own_queries(db, user), access.own_queries(other, user))
  }

  if have_same_queries(db, other, user) {
    one = access.own_rows(db, user)
    two = access.own_rows(other, user)
    prove every (key, row) in one {
      key.0 == user.id and identical(db.queries.row(key), some(row))
    }

    prove every (key, row) in two {
      key.0 == user.id and identical(other.queries.row(key), some(row))
    }

    prove every row in one {
      any same in two { identical(row, same) }
    }

    prove every row in two {
      any same in one { identical(row, same) }
    }

    same_members_sorted(one, two, (a, b) => a.0 < b.0)
  }
}
