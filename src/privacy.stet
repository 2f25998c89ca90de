// Proves that what the estimator hasn't published makes no difference to what anyone else reads.
// Nothing calls this code.
import server/backend { User }
import ./addenda
import ./bill
import ./queries
import ./state { State }

type Outcome<T, E> = replied(T) | refused(E)

// A refusal could give a secret away too, so it's compared as a reply is.
fn outcome<T, E>(ask: fn() -> T fails E) -> Outcome<T, E> {
  :replied(ask() catch refusal { return :refused(refusal) })
}

// Swaps in any other measurements and unsent decisions.
fn with_work_of(db: State, other: State) -> State {
  var changed = copy db
  changed.takeoffs = copy other.takeoffs
  changed.decisions = copy other.decisions
  changed
}

// Swaps in any other bidders and queries as well.
fn with_secrets_of(db: State, other: State) -> State {
  var changed = with_work_of(db, other)
  changed.names = copy other.names
  changed.queries = copy other.queries
  changed
}

pub fn bill_tells_nothing(db: State, other: State, user: User?) -> ProofOnly<Bool> fails nothing {
  claim result

  one = outcome(() => bill.whole(user, db))
  two = outcome(() => bill.whole(user, with_secrets_of(db, other)))
  proof_only(identical(one, two))
}

pub fn item_tells_nothing(db: State, other: State, user: User?, reference: Text) -> ProofOnly<Bool>
    fails nothing {
  claim result

  one = outcome(() => bill.history(user, db, reference))
  two = outcome(() => bill.history(user, with_secrets_of(db, other), reference))
  proof_only(identical(one, two))
}

pub fn addenda_tell_nothing(db: State, other: State) -> ProofOnly<Bool> fails nothing {
  claim result

  one = outcome(() => addenda.list(db))
  two = outcome(() => addenda.list(with_secrets_of(db, other)))
  proof_only(identical(one, two))
}

pub fn own_queries_tell_nothing_early(db: State, other: State, user: User) -> ProofOnly<Bool>
    fails nothing {
  claim result

  one = outcome(() => queries.mine(user, db))
  two = outcome(() => queries.mine(user, with_work_of(db, other)))
  proof_only(identical(one, two))
}
