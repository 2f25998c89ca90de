// What the estimator sees as she reviews queries.
import server/backend { Staff }
import ../share/measure { Quantity, Row, Unit, quantity_of }
import ./access
import ./account
import ./bill { BillItem }
import ./comparison { Pair, Proposal, Standing }
import ./drafting { Stage }
import ./state { Decision, Query, QueryKey, State, Status, database }
import ./takeoff { working_in }

pub data QueryId { bidder_id: Text, number: Int }

pub fn QueryId.to_key(self) -> QueryKey { (@bidder_id, @number) }

// `gap` is how far the bidder's total is from the bill now, which an addendum may have moved since
// they `challenged` it. A report's `excerpt` is just the start of its description, since the queue
// has to hold every one, junk included.
pub data Summary {
  id: QueryId,
  bidder: Text,
  is_bidder_disabled: Bool,
  excerpt: Text?,
  unit: Unit,
  total: Quantity,
  challenged: Quantity,
  gap: Quantity,
  sent_at: Moment,
  status: Status,
  unsent: Decision?,
}

const excerpt_bytes = 100

// `item` is the one that the query is reviewed against, if any.
fn summarize(db: State, staff: Staff, key: QueryKey, sent: Query, item: BillItem?) -> Summary {
  total = measure.total(sent.rows)
  Summary {
    id: QueryId { bidder_id: key.0, number: key.1 },
    bidder: account.name_of(db, key.0),
    is_bidder_disabled: access.is_disabled(db, staff, key.0),
    excerpt: sent.missing().map(it => Text(it.description.first_bytes(excerpt_bytes))),
    unit: item?.unit else sent.missing()?.unit else panic("only a report has no item"),
    total,
    challenged: sent.challenged,
    gap: total - (item?.quantity else 0),
    sent_at: sent.sent_at,
    status: sent.status,
    unsent: if sent.status is :waiting { access.unsent_decision(db, staff, key) } else { none },
  }
}

// The reports that aren't filed go together, with no `item`.
pub data QueriedItem { item: BillItem?, queries: List<Summary> }

// Those reports come first, and then the items in the bill's order, each with its oldest query
// first.
export query queue(staff: Staff, db: State) -> List<QueriedItem> {
  var groups = bill.in_order(access.items_to_manage(db, staff)).filter_map(item => {
    group_of(db, staff, item, access.queries_on(db, staff, item.reference))
  })

  if group_of(db, staff, none, access.unfiled_reports(db, staff)) is some(reports) {
    groups.insert(0, reports)
  }

  groups
}

fn group_of(db: State, staff: Staff, item: BillItem?, keys: [QueryKey]) -> QueriedItem? {
  if keys.is_empty() { return none }
  summaries =
    keys.map(key => summarize(db, staff, key, access.query_to_review(db, staff, key), item))
  QueriedItem { item, queries: summaries.sorted_by(it => it.sent_at) }
}

// By bidder id. The sample's bidders have none. This is apart from the rest because a query that
// reads accounts can't take `db`, and a page asks such a query every few seconds.
export query emails(_: Staff, bidder_ids: List<Text>) -> Map<Text, Text> {
  accounts = database.members()
  Map.of(bidder_ids.filter_map(id => accounts.get(id)), member => (member.id, member.name))
}

// A double count has the row that it `repeats`. `seconded_by` names the other bidders whose waiting
// queries have the same difference. If she `has_changed` her row from its baseline, adopting
// would replace that change for good.
pub data Finding {
  key id: Text,
  pair: Pair,
  ours: Row?,
  explanation: Text,
  repeats: Row?,
  effect: Quantity,
  standing: Standing,
  is_named_apart: Bool,
  seconded_by: List<Text>,
  has_changed: Bool,
}

spec fn Finding.effect_left(self) -> Quantity {
  if @standing is :differs { @effect } else { 0 }
}

// Its effect is the difference between the two rows that are on the screen.
pub spec fn Finding.is_as_shown(self) -> Bool {
  @effect == quantity_of(@pair.theirs) - quantity_of(@ours) and match @standing {
    :differs => @effect != 0 and @ours == @pair.line?.working
    :adopted => @effect != 0
      and @ours == @pair.line?.baseline
      and quantity_of(@pair.line?.working) == quantity_of(@pair.theirs)
    :agrees => @effect == 0
  }
}

pub spec fn Finding.warns_of_change(self) -> Bool {
  @has_changed == (@pair.line?.baseline != @pair.line?.working)
}

// A report has the bidder's `description` of what's missing.
pub type Kind = on_item | report(description: Text)

// What a query is reviewed against. Only a report can be unfiled, and each of its rows is then a
// finding.
pub type Against = unfiled | item(item: BillItem, stage: Stage)

pub data Review {
  summary: Summary,
  kind: Kind,
  against: Against,
  note: Text,
  working_total: Quantity,
  findings: List<Finding>,
}

pub fn Review.item(self) -> BillItem? {
  if @against is :item(item, _) { item } else { none }
}

export query one(staff: Staff, db: State, id: QueryId) -> Review {
  // The screen is sent the saved rows, each of them once, and their totals.
  spec saved = access.query_to_review(db, staff, id.to_key())
  spec hers = access.measurements_for(db, staff, id.to_key(), saved)
  claim if succeeds {
    comparison.has_just(result.findings.map(finding => finding.pair), hers.lines, saved.rows)
      and result.summary.total == measure.total(saved.rows)
      and result.working_total == working_in(hers.lines)
      and result.item()?.reference == db.reference_of(id.to_key(), saved)
      and if result.item() is some(item) {
        item.quantity == (db.items.row(item.reference)?.quantity else 0)
      }
  }

  // The differences that are left add up to the gap between those totals.
  claim if succeeds {
    result.findings.all(finding => finding.is_as_shown())
      and result.findings.sum(finding => finding.effect_left())
        == result.summary.total - result.working_total
  }

  claim if succeeds {
    result.findings.all(finding => finding.pair.is_missing_by_name() and finding.warns_of_change())
  }

  claim if succeeds {
    result.findings.any(finding => finding.standing is :adopted)
      == comparison.has_adopted(comparison.unranked(hers, saved.rows))
  }

  sent = access.query_to_review(db, staff, id.to_key())
  measured = access.measurements_for(db, staff, id.to_key(), sent)
  pairs = comparison.ranked(measured, sent.rows)
  item = db.reference_of(id.to_key(), sent).map(reference => {
    bill.describe(reference, access.item_to_manage(db, staff, reference))
  })

  rivals: List<Rival> = if item is some(it) { rivals_of(db, staff, id, it.reference) } else { [] }
  Review {
    summary: summarize(db, staff, id.to_key(), sent, item),
    kind: if sent.subject is :missing(missing) { :report(missing.description) } else { :on_item },
    against: match item {
      some(it) => :item(it, drafting.stage_of(db, staff, it.reference))
      none => :unfiled
    },
    note: sent.note,
    working_total: measured.working_total(),
    findings: pairs.map(pair => Finding(pair, pairs, rivals)),
  }
}

// Another bidder who has queried the same item, and isn't disabled.
data Rival { name: Text, proposals: Set<Proposal> }

// Matching a rival's rows is slow, and anyone can join, so without this junk could stop a review.
const max_rivals = 30

fn rivals_of(db: State, staff: Staff, id: QueryId, reference: Str) -> List<Rival> {
  measured = access.measurements(db, staff, reference)
  var rivals = Map<Text, Rival>()  // by id, since a bidder may have reports here as well as a query
  for key in access.queries_on(db, staff, reference) {
    if rivals.size == max_rivals and not rivals.has(key.0) { break }
    if key.0 == id.bidder_id or access.is_disabled(db, staff, key.0) { continue }
    other = access.query_to_review(db, staff, key)
    if other.status is not :waiting { continue }
    edit rival =
      rivals.get_or_insert(key.0, Rival { name: account.name_of(db, key.0), proposals: Set() })
    for pair in comparison.unranked(measured, other.rows) { rival.proposals.add(pair.proposal()) }
  }

  rivals.values()
}

fn Finding.new(pair: Pair, pairs: [Pair], rivals: [Rival]) -> Finding {
  claim result.pair == pair and result.effect_left() == pair.gap() and result.is_as_shown()
  claim result.warns_of_change() and result.standing == pair.standing()

  (standing, proposal) = (pair.standing(), pair.proposal())
  explained = comparison.explain(pair, pairs)
  seconders = rivals.filter(rival => standing is not :agrees and rival.proposals.has(proposal))
  Finding {
    id: pair.id(),
    pair,
    ours: pair.ours(),
    explanation: explained.text,
    repeats: explained.repeats,
    effect: pair.effect(),
    standing,
    is_named_apart: pair.is_named_apart(),
    seconded_by: seconders.map(rival => rival.name),
    has_changed: pair.line?.baseline != pair.line?.working,
  }
}
