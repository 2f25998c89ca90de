// The part of an item's screen where a bidder challenges its quantity.
import drafts
import editing { Draft }
import icons { Icon }
import widgets/toasts
import ../../share/inputs { Entry, Working }
import ../../share/measure { Row }
import ../../src/bill { BillItem }
import ../../src/queries
import ./figures { against_bill }
import ./query_card { QueryCard }
import ./row_editor { RowEditor, total_so_far }

pub view ItemQueries(item: BillItem, takes_queries: Bool) {
  live mine = Server.queries.mine()

  all_mine = @mine else return
  own = all_mine.filter(it => it.item?.reference == item.reference)

  if not takes_queries {
    <p class="alert">"The deadline for queries has passed."</p>
  } else if not own.any(it => it.status is :waiting) {
    <QueryForm item={item} last_rows={own.first()?.rows else []}/>
  }
  if not own.is_empty() {
    <section>
      <h2>"Your queries on this item"</h2>
      for sent in own { <QueryCard own={sent}/> }
    </section>
  }
}

// A bidder who is revising a query starts from its rows.
pub fn start_from(edit working: Draft<Working>, rows: [Row]) {
  for id, row in rows { working.entries.push(Draft.of(Entry { id, row })) }
  if rows.is_empty() { working.entries.add().id.set(0) }
}

view QueryForm(item: BillItem, last_rows: List<Row>) {
  var draft = Draft<Working>.blank().preset((edit working) => start_from(edit working, last_rows))
  live total = total_so_far(@draft.entries, item.unit)

  <section>
    <header>
      <hgroup>
        <h2>"Query this quantity"</h2>
        <p>"Measure the whole item, with a row for each place and a deduction for each opening."</p>
      </hgroup>
      <span class="badge"><Icon name={icons.lock}/>"Only the estimator sees this"</span>
    </header>
    <form
      class="full-width"
      edits={edit @draft}
      key={item.reference}
      on.submit={
        await Server.queries.raise(item.reference, form)
        toasts.show("Your query has been sent.", kind: :success)
      }
    >
      <RowEditor entries={edit @draft.entries} unit={item.unit}/>
      <label>
        "Note for the estimator (optional)" <textarea value={edit @draft.note}></textarea>
      </label>
      <drafts.Autosave name="query"/>
      <footer>
        if @total != 0 {
          <p class="against-bill">"That's {against_bill(@total - item.quantity, item.unit)}."</p>
        }
        <button class="primary">"Send the query"</button>
      </footer>
    </form>
  </section>
}
