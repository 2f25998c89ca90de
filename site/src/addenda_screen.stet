// The published addenda.
import icons { Icon }
import locale
import extra/data_table
import ../../src/addenda { CorrectedItem }
import ./draft_screen { address_of_item }
import ./figures { Change, Measured, amount }
import ./layout { Shell }

view AddendaScreen() at "/addenda" in Shell {
  live published = await Server.addenda.list()

  <title>"Addenda"</title>
  <main class="flow">
    <header>
      <hgroup>
        <h1>"Addenda"</h1>
        <p>
          "Each one reached every bidder at the same moment. The bill already includes them all."
        </p>
      </hgroup>
    </header>
    if @published.is_empty() {
      <div class="empty">
        <Icon name={icons.file_text}/>
        <p>"No addenda have been published."</p>
      </div>
    }
    for addendum in @published {
      <section id="addendum-{addendum.number}">
        <header>
          <h2>"Addendum {addendum.number}"</h2>
          <span class="muted">"Published {locale.date_time(addendum.published_at)}"</span>
        </header>
        <CorrectionsTable number={addendum.number} items={addendum.items}/>
      </section>
    }
  </main>
}

// Until the addendum `is_published`, its new items are drafts.
pub view CorrectionsTable(number: Int, items: List<CorrectedItem>, is_published: Bool = true) {
  live columns = [
    data_table.column("reference", "Ref", sortable: false, width: 100, cell_class: "card-top"),
    data_table.column("description", "Description", sortable: false, cell_class: "wrap"),
    data_table.column("before", "Was", sortable: false, width: 120),
    data_table.column("change", "Change", width: 120, numeric: true, has_data: false),
    data_table.column("after", "Now", sortable: false, width: 120),
  ]
  live table = data_table.table(items, item => item.reference, @columns, is_paged: false)

  <data_table.Table table={@table} label="Corrections in Addendum {number}">
    view cell(item, field) {
      match field {
        "reference" => <a
          class="reference row-link"
          href={address_of_item(item.reference, item.is_new and not is_published)}
        >
          {item.reference}
        </a>
        "before" => <Measured figure={amount(item.before)} unit={item.unit}/>
        "change" => <Change by={item.after - item.before} unit={item.unit}/>
        "after" => <strong><Measured figure={amount(item.after)} unit={item.unit}/></strong>
        else => <div>
          if item.is_new {
            <div>
              <span class="badge warning">"New item"</span> " {item.section}"
            </div>
          }
          "{item.description}"
        </div>
      }
    }
  </data_table.Table>
}
