// What the review screen shows above the differences.
import locale
import router
import widgets/tabs
import ../../share/measure { Quantity, Unit }
import ../../src/bill { BillItem }
import ../../src/review { QueriedItem, Review }
import ./figures { Change, Measured, amount, with_unit }
import ./review_queue { DisabledBadge, address_of, is_active }

pub view ItemHeading(item: BillItem) {
  <div class="row">
    <h1>"{item.reference} " <span>{item.description}</span></h1>
    <a class="end" href="/items/{item.reference}">"Edit your rows"</a>
  </div>
}

// There's a tab for each waiting query on this item that isn't set aside.
pub view BidderTabs(queue: List<QueriedItem>, shown: Review) {
  live on_item = queue.first_where(it => it.item.reference == shown.item.reference)?.queries else []
  live listed = @on_item.filter(summary => is_active(summary) or summary.id == shown.summary.id)

  <tabs.Tabs
    id="bidders"
    aria-label="Queries on this item"
    items={@listed}
    selected={shown.summary}
    on.select={router.push(address_of(value.id))}
  >
    view label(summary) { "{summary.bidder} · {amount(summary.total)}" }
  </tabs.Tabs>
}

pub view Totals(shown: Review, email: Text?) {
  live unit = shown.item.unit

  <dl class="stats">
    <Total label="In the bill" quantity={shown.item.quantity} unit={@unit}/>
    <Total label="Your total now" quantity={shown.working_total} unit={@unit}/>
    <Total label="Their total" quantity={shown.summary.total} unit={@unit}/>
    <div>
      <dt>"Gap left"</dt>
      <dd><Change by={shown.summary.total - shown.working_total} unit={@unit}/></dd>
    </div>
  </dl>
  <p class="sender">
    <strong><bdi>{shown.summary.bidder}</bdi></strong>
    if email is some(address) { " · " <bdi>{address}</bdi> }
    if shown.summary.is_bidder_disabled { " " <DisabledBadge/> }
  </p>
  <p class="typed">
    if not shown.note.is_blank() { "“{shown.note}” " }
    <small class="muted">
      "Sent {locale.date_time(shown.summary.sent_at)}"
      if shown.summary.challenged != shown.item.quantity {
        ", when the bill had {with_unit(shown.summary.challenged, @unit)}"
      }
    </small>
  </p>
}

view Total(label: Str, quantity: Quantity, unit: Unit) {
  <div><dt>{label}</dt><dd><Measured figure={amount(quantity)} unit={unit}/></dd></div>
}
