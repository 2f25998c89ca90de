// The bill's items, by section.
import fields
import extra/data_table
import ../../src/bill { BillItem }
import ./figures { Measured, amount }

data BillRow { heading: Text, item: BillItem }
BillRow is fields.Fields

// The table sorts its groups by their headings, so numbering those keeps them in the bill's order.
fn under_headings(items: [BillItem]) -> List<BillRow> {
  var numbers = Map<Text, Int>(), rows = List<BillRow>()
  for item in items {
    next = numbers.size + 1
    number = numbers.get_or_insert(item.section, next)
    rows.push(BillRow { heading: "{number.zero_pad(2)} {item.section}", item })
  }

  rows
}

pub view BillTable(items: List<BillItem>, hint: Str) {
  live rows = under_headings(items)
  live columns = [
    data_table.column("item.reference", "Ref", sortable: false, width: 100, cell_class: "card-top"),
    data_table.column("heading", "Section", sortable: false, hidden: true),
    data_table.column(
      "item.description",
      "Description",
      sortable: false,
      cell_class: "wrap",
      also_shows: ["item.section"],
    ),
    data_table.column("corrected", "Corrected", width: 190, numeric: true, has_data: false),
    data_table.column(
      "item.quantity",
      "Quantity",
      sortable: false,
      width: 150,
      cell_class: "card-top",
    ),
  ]
  live table = data_table.table(@rows, row => row.item.reference, @columns, is_paged: false)

  <div class="row">
    <data_table.Search table={@table} label="Search the bill"/>
    <p class="muted">{hint}</p>
  </div>
  <data_table.GroupedTable
    table={@table}
    label="Bill of quantities"
    group_by="heading"
    empty="The bill has no items yet."
  >
    view cell(row, field) { <BillCell item={row.item} field={field}/> }
  </data_table.GroupedTable>
}

view BillCell(item: BillItem, field: Str) {
  match field {
    "item.reference" => <a class="reference row-link" href="/items/{item.reference}">
      {item.reference}
    </a>
    "item.description" => "{item.description}"
    "item.quantity" => <strong><Measured figure={amount(item.quantity)} unit={item.unit}/></strong>
    else => if item.added_by is some(number) {
      <AddedBadge addendum={number}/>
    } else if item.quantity != item.original {
      <span class="badge warning">"Issued as {amount(item.original)}"</span>
    }
  }
}

pub view AddedBadge(addendum: Int) {
  <span class="badge warning">"Added by Addendum {addendum}"</span>
}
