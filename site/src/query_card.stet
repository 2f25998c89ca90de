// A query, as the bidder who sent it sees it.
import fields
import locale
import extra/data_table
import widgets/dialog
import ../../share/measure { Row, Unit }
import ../../src/queries { OwnQuery }
import ../../src/state { Answer, Verdict }
import ./figures { against_bill, amount, with_unit, working }
import ./layout { one_page }

pub view QueryCard(own: OwnQuery) {
  live total = measure.total(own.rows)

  fn withdraw() {
    place = if own.item is none { "the bill" } else { "the item's screen" }
    detail: Text = "While queries are open, you can send a revised one from {place}."
    if await dialog.confirm("Withdraw query {own.number}?", detail: detail, accept: "Withdraw") {
      await Server.queries.withdraw(own.number)
    }
  }

  <article class="card stack">
    <div class="row">
      <h3>
        if own.item is some(item) {
          <a href="/items/{item.reference}">"{item.reference} · {item.section}"</a>
        } else {
          "Missing item"
        }
      </h3>
      <small class="muted">"Query {own.number}, sent {locale.date_time(own.sent_at)}"</small>
      match own.status {
        :waiting => <span class="badge warning end">"Waiting"</span>
        :withdrawn => <span class="badge end">"Withdrawn"</span>
        :answered(answer) => <span class="end">
          <VerdictBadge verdict={answer.decision.verdict}/>
        </span>
      }
      if own.status is :waiting {
        <button class="small" aria-label="Withdraw query {own.number}" on.click={await withdraw()}>
          "Withdraw"
        </button>
      }
    </div>
    <p class="muted typed">{own.description}</p>
    <p class="claimed">
      "You measured " <strong>{with_unit(@total, own.unit)}</strong>
      if own.item is not none {
        ", which was {against_bill(@total - own.challenged, own.unit)}"
      }
      "."
    </p>
    if own.status is :answered(answer) { <Reply answer={answer}/> }
    <details>
      <summary>"Your working"</summary>
      if not own.note.is_blank() { <blockquote class="typed">{own.note}</blockquote> }
      <WorkingTable label="Your working" rows={own.rows} unit={own.unit}/>
    </details>
  </article>
}

pub view VerdictBadge(verdict: Verdict) {
  match verdict {
    :accepted => <span class="badge success">"Accepted"</span>
    :declined => <span class="badge danger">"Declined"</span>
  }
}

view Reply(answer: Answer) {
  <div class="reply">
    <small class="muted">"The estimator replied on {locale.date_time(answer.sent_at)}"</small>
    if answer.addendum is some(number) {
      <p>
        if answer.filed_under is some(reference) {
          "This is now item " <a href="/items/{reference}">{reference}</a> " in the bill. See "
        } else {
          "The quantity was corrected in "
        }
        <a href="/addenda#addendum-{number}">"Addendum {number}"</a> "."
      </p>
    } else if answer.decision.verdict is :accepted {
      <p>"The quantity in the bill was left as it was."</p>
    }
    if not answer.decision.note.is_blank() { <p class="typed">{answer.decision.note}</p> }
  </div>
}

data ShownRow { position: Int, drawing: Text, location: Text, working: Text, quantity: Text }
ShownRow is fields.Fields

fn ShownRow.new(position: Int, row: Row) -> ShownRow {
  ShownRow {
    position,
    drawing: row.drawing,
    location: row.location,
    working: working(row),
    quantity: amount(row.quantity()),
  }
}

// In the review, the keys move through the rows, and `current` is the position that they've
// reached.
pub view WorkingTable(label: Str, rows: List<Row>, unit: Unit, current: Int? = none) {
  live shown = List.filled_by(rows.size, position => ShownRow(position, rows[position]))
  live columns = [
    data_table.column("location", "Location", sortable: false, cell_class: "wrap"),
    data_table.column("drawing", "Drawing", sortable: false),
    data_table.column("working", "Working", sortable: false),
    data_table.column("quantity", unit.symbol, sortable: false, numeric: true),
  ]
  live table = data_table.table(@shown, row => "{row.position}", @columns, one_page)

  <data_table.Table table={@table} label={label}>
    view row(index, row) {
      <data_table.TableRow
        table={@table}
        index={index}
        row={row}
        id={if current is not none { "finding-{index}" }}
        class="working-row"
        aria-current={if current == index { "true" }}
      />
    }
  </data_table.Table>
}
