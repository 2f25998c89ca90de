// What the server saves. Rows are held in memory, and each change is synced to a log on disk before
// the reply is sent.
part rules

import json { Json }
import server/members
import server/private_rows { Private }
import server/saved_state { Tx }
import server/store
import ../share/inputs { Billed, ItemDetails, MissingItem, Note, TenderDetails }
import ../share/measure { Row }
import ./accepting
import ./roles { Role }
import ./saved_takeoff { SavedTakeoff, published_in }
import ./takeoff { Takeoff, working_in }

// A form shows the message that follows each `where`.
pub type UserName = Text
  where not it.is_blank() and it.char_count() <= 100, "Enter a name of up to 100 characters."

pub data Tender { details: TenderDetails, issued_at: Moment? = none }

// `quantity` is the one that's published now. A new item was `added_by` the addendum with that
// number.
pub data Item {
  details: ItemDetails,
  original: Billed = 0,
  quantity: Billed = 0,
  added_by: Int? = none,
}

// A new item that she hasn't published. While it `is_kept_back`, addenda go out without it.
pub data DraftItem { details: ItemDetails, is_kept_back: Bool = false }

pub type Verdict = accepted | declined

// A decline always has a reason.
pub data Decision { verdict: Verdict, note: Note } where verdict is :accepted or not note.is_blank()

pub Decision is Json  // The whole of it is shown to the estimator, and in the end to its bidder.

// An accepted query's `addendum` is the latest to have corrected its item since it was sent, if
// any. An accepted report has the reference that it was `filed_under`, and the latest addendum to
// have added or corrected that item.
pub data Answer { decision: Decision, addendum: Int?, sent_at: Moment, filed_under: Text? = none }

pub type Rows = List<Row> where it.size >= 1
pub type Status = waiting | withdrawn | answered(Answer)

// A query about a missing item is called a report.
pub type Subject = item(reference: Text) | missing(MissingItem)

// `challenged` is the quantity that the bill had when the query was sent, which is zero for a
// report.
pub data Query {
  subject: Subject,
  challenged: Billed,
  rows: Rows,
  note: Note,
  sent_at: Moment,
  status: Status = :waiting,
}

pub fn Query.missing(self) -> MissingItem? {
  if @subject is :missing(missing) { missing } else { none }
}

pub Query is store.Row {
  version = 2

  fn upgrade(take old: QueryV1) -> Query {
    Query {
      subject: :item(old.reference),
      challenged: old.challenged,
      rows: old.rows,
      note: old.note,
      sent_at: old.sent_at,
      status: old.status,
    }
  }
}

// A query as it was saved before there were reports.
data QueryV1 {
  reference: Text,
  challenged: Billed,
  rows: Rows,
  note: Note,
  sent_at: Moment,
  status: Status = :waiting,
}

pub QueryV1 is store.Row

// The bidder's id, and their own number for the query.
pub type QueryKey = (Text, Int)

// Anyone can join and nothing is deleted, so all of one bidder's queries may only have this many.
pub const max_rows_from_bidder = 10_000

pub const max_reports_from_bidder = 50

pub data QueryIndexes { item: store.Index<Text>, reported_at: store.Index<Moment> }

pub QueryIndexes is store.Indexes<QueryKey, Private<Query>> {
  fn add_keys(edit self, _key: QueryKey, stored: Private<Query>) {
    match stored.read_for_index(@item).subject {
      :item(reference) => @item.add(reference)
      :missing(_) => @reported_at.add(stored.read_for_index(@reported_at).sent_at)
    }
  }
}

// The new item that she has filed a report under.
pub data Filing { reference: Text }
pub data FilingIndexes { item: store.Index<Text> }

pub FilingIndexes is store.Indexes<QueryKey, Filing> {
  fn add_keys(edit self, _key: QueryKey, filing: Filing) { @item.add(filing.reference) }
}

// These two are public. They have no room for a name or for any wording, so they can't tell who
// asked.
pub data Addendum { published_at: Moment }
pub data Correction { reference: Text, before: Billed, after: Billed }

// The owner of the private rows that only estimators may read.
pub const office = "office"

pub type State {
  pub names: store.Table<Text, UserName> = store.Table(),  // by user id
  pub tender: Tender? = none,
  pub items: store.Table<Text, Item> = store.Table(),                      // by reference
  pub addenda: store.Table<Int, Addendum> = store.Table(),                 // by number
  pub corrections: store.Table<(Text, Int), Correction> = store.Table(),   // by item and addendum
  pub takeoffs: store.Table<Text, Private<SavedTakeoff>> = store.Table(),  // by reference
  pub queries: store.Table<QueryKey, Private<Query>, store.InMemory, QueryIndexes> = store.Table(),

  // A decision waits here, apart from its query, until the estimator publishes.
  pub decisions: store.Table<QueryKey, Private<Decision>> = store.Table(),

  // The ids of the accounts that are disabled. The review needs these, and a query that takes the
  // State can't read accounts.
  pub disabled: store.Table<Text, ()> = store.Table(),

  // These are by reference, and their rows are in `takeoffs`.
  pub drafts: store.Table<Text, Private<DraftItem>> = store.Table(),

  // These are apart from the reports, so that filing one changes nothing that its bidder can read.
  pub filings: store.Table<QueryKey, Filing, store.InMemory, FilingIndexes> = store.Table(),
}

pub State is store.Tables

pub fn State.is_issued(self) -> Bool { @tender?.issued_at is not none }

pub fn State.takes_queries(self, now: Moment) -> Bool {
  @is_issued() and @tender is some(tender) and now < tender.details.queries_close
}

// The reference of the item that a query is reviewed against. A report has none until it's filed.
pub fn State.reference_of(self, key: QueryKey, sent: Query) -> Text? {
  match sent.subject {
    :item(reference) => reference
    :missing(_) => @filings.get(key)?.reference
  }
}

// Whether the two are the same in all but the estimator's measurements, drafts, filings and unsent
// decisions, which privacy.stet proves that nobody else can notice.
pub spec fn State.differs_only_privately(self, other: State) -> Bool {
  identical(self, State {
    ..other,
    takeoffs: @takeoffs,
    decisions: @decisions,
    drafts: @drafts,
    filings: @filings,
  })
}

pub const database = saved_state.Database<State>.new()

// Users sign in with an email address that they've shown is theirs. Their session is in a cookie.
pub const store_options: saved_state.Options = saved_state.Options {
  members: members.Options {
    token_transport: :cookie,
    names: :confirmed_emails,
    // This lets one admin remove another who has left.
    top_role: Role.admin.rank(),
  },
}

pub State is saved_state.Stored {
  keeps_members = true
  keeps_jobs = true
  staff_role = Role.estimator.rank()  // The lowest rank for an export that takes `Staff`.

  // These run after every change, and one that breaks a rule saves nothing. Each `proved require`
  // also has `stet prove` show that no mutation ever would.
  fn rules(before: State, after: State, edit tx: Tx) {
    is_estimator = tx.role >= Role.estimator.rank()

    only_own_name = after.names.all_changes(before.names, (id, _, _) => id == tx.user_id)
    tx.guard_rule("only an estimator can set someone else's name", only_own_name or is_estimator)

    follows_accounts = after.disabled.all_changes(before.disabled, (id, _, listed) => {
      (listed is not none) == (tx.members.get(id)?.disabled == true)
    })

    tx.guard_rule("who is listed as disabled follows their account", follows_accounts)

    is_entitled = is_estimator or leaves_tender_alone(before, after)
    kept_roles = tx.keeps_rule("only an estimator runs the tender", is_entitled)
    proved require kept_roles

    kept_originals = tx.keeps_rule(
      "an issued bill keeps its items and their originals",
      keeps_originals(before, after),
    )
    proved require kept_originals

    kept_adding = tx.keeps_rule(
      "an item joins the issued bill only by an addendum, from zero",
      adds_by_addendum(before, after),
    )
    proved require kept_adding

    kept_out = tx.keeps_rule(
      "a draft never joins the bill while it's kept back",
      leaves_out_kept_back(before, after),
    )
    proved require kept_out

    kept_raising = tx.keeps_rule(
      "a query is raised in time, in its bidder's own name",
      raises_fairly(before, after, tx),
    )
    proved require kept_raising

    tx.guard_rule(
      "a new query keeps its bidder within their rows",
      stays_within_rows(before, after),
    )

    tx.guard_rule(
      "a new query keeps its bidder within their reports",
      stays_within_reports(before, after),
    )

    kept_queries = tx.keeps_rule(
      "a query keeps its working, and is closed only once",
      keeps_queries(before, after),
    )
    proved require kept_queries

    kept_closing = tx.keeps_rule(
      "only its bidder withdraws a query, and only an estimator answers it",
      closes_fairly(before, after, tx),
    )
    proved require kept_closing

    tx.guard_rule(
      "a bidder is only told Accepted with grounds",
      accepts_with_grounds(before, after),
    )

    tx.guard_rule(
      "a bidder is only told Accepted once the item is in the bill",
      accepts_only_billed(before, after),
    )

    kept_addenda =
      tx.keeps_rule("addenda are numbered in turn, and never change", keeps_addenda(before, after))
    proved require kept_addenda

    kept_figures = tx.keeps_rule(
      "a correction shows the quantity that it replaced, and the new one",
      shows_true_figures(before, after),
    )
    proved require kept_figures

    kept_together = tx.keeps_rule(
      "every correction and reply goes out together",
      publishes_together(before, after),
    )
    proved require kept_together
  }

  fn invariants(before: State, after: State, edit checks: saved_state.Checks) {
    kept_sums = checks.keeps_rule(
      "each published quantity is the original plus its addenda",
      quantities_add_up(before, after),
    )
    proved require kept_sums

    kept_measured = checks.keeps_rule(
      "each quantity in the bill is the total of her published rows",
      follows_measurements(before, after),
    )
    proved require kept_measured

    kept_apart =
      checks.keeps_rule("no draft has an item's reference", keeps_drafts_apart(before, after))
    proved require kept_apart

    checks.guard_rule(
      "a report is only filed under a new item of its unit",
      files_fittingly(before, after),
    )
  }
}
