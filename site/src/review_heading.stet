// What the review screen shows above the differences.
import locale
import router
import widgets/tabs
import ../../share/measure { Quantity, Unit }
import ../../src/bill { BillItem }
import ../../src/review { QueriedItem, Review }
import ./draft_screen { DraftBadge, address_of_item }
import ./figures { Change, Measured, amount, with_unit }
import ./query_card { WorkingTable }
import ./review_queue { DisabledBadge, address_of, is_active, not_in_bill }

pub view ItemHeading(item: BillItem, is_draft: Bool) {
  <div class="row">
    <h1>"{item.reference} " <span>{item.description}</span></h1>
    if is_draft { <DraftBadge/> }
    <a class="end" href={address_of_item(item.reference, is_draft)}>"Edit your rows"</a>
  </div>
}

// There's a tab for each waiting query on this item that isn't set aside.
pub view BidderTabs(queue: List<QueriedItem>, shown: Review, item: BillItem) {
  live on_item = queue.first_where(it => it.item?.reference == item.reference)?.queries else []
  live listed = @on_item.filter(summary => is_active(summary) or summary.id == shown.summary.id)

  <tabs.Tabs
    id="bidders"
    aria-label="Queries on this item"
    items={@listed}
    selected={shown.summary}
    on.select={router.push(address_of(value.id))}
  >
    view label(summary) { "{summary.bidder} · {amount(summary.total)}" }
  </tabs.Tabs>
}

pub view Totals(shown: Review, item: BillItem) {
  live unit = item.unit

  <dl class="stats">
    <Total label="In the bill" quantity={item.quantity} unit={@unit}/>
    <Total label="Your total now" quantity={shown.working_total} unit={@unit}/>
    <Total label="Their total" quantity={shown.summary.total} unit={@unit}/>
    <div>
      <dt>"Gap left"</dt>
      <dd><Change by={shown.summary.total - shown.working_total} unit={@unit}/></dd>
    </div>
  </dl>
}

// There's nothing to set these rows against until she files the report.
pub view UnfiledReport(shown: Review, email: Text?, current: Int) {
  live rows =
    shown.findings.sorted_by(it => it.pair.position else 0).filter_map(it => it.pair.theirs)

  <div class="row"><h1>{not_in_bill}</h1></div>
  <div class="stack comparison">
    <dl class="stats">
      <Total label="Their total" quantity={shown.summary.total} unit={shown.summary.unit}/>
    </dl>
    <Sender shown={shown} email={email}/>
    <WorkingTable label="Their working" rows={@rows} unit={shown.summary.unit} current={current}/>
  </div>
}

pub view Sender(shown: Review, email: Text?) {
  <p class="sender">
    <strong><bdi>{shown.summary.bidder}</bdi></strong>
    if email is some(address) { " · " <bdi>{address}</bdi> }
    if shown.summary.is_bidder_disabled { " " <DisabledBadge/> }
  </p>
  if shown.kind is :report(description) {
    <p class="typed reported"><span class="muted">"Reported as missing: "</span> {description}</p>
  }
  <p class="typed">
    if not shown.note.is_blank() { "“{shown.note}” " }
    <small class="muted">
      "Sent {locale.date_time(shown.summary.sent_at)}"
      if is_overtaken(shown) {
        ", when the bill had {with_unit(shown.summary.challenged, shown.summary.unit)}"
      }
    </small>
  </p>
}

// Whether an addendum has moved the quantity that was challenged. A report challenges none.
fn is_overtaken(shown: Review) -> Bool {
  (:on_item, :item(item, _)) = (shown.kind, shown.against) else return false
  item.quantity != shown.summary.challenged
}

view Total(label: Str, quantity: Quantity, unit: Unit) {
  <div><dt>{label}</dt><dd><Measured figure={amount(quantity)} unit={unit}/></dd></div>
}
