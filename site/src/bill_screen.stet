// The first screen is the bill of quantities.
import icons { Icon }
import extra/data_table
import ../../src/bill { BillItem }
import ./figures { amount }
import ./layout { Shell }

view BillScreen() at "/" in Shell {
  live items = await Server.bill.items()

  <main class="flow">
    if @items.is_empty() { <NoTender/> } else { <BillTable items={@items}/> }
  </main>
}

view NoTender() {
  <div class="empty">
    <Icon name={icons.ruler}/>
    <h1>"Nothing is out to tender yet"</h1>
    <p>"The bill of quantities will appear here as soon as the estimator issues it."</p>
  </div>
}

view BillTable(items: List<BillItem>) {
  live columns = [
    data_table.column("reference", "Ref"),
    data_table.column("description", "Description", cell_class: "wrap"),
    data_table.column("quantity", "Quantity"),
    data_table.column("unit", "Unit"),
  ]
  live table = data_table.table(items, item => item.reference, @columns)

  <data_table.Table table={@table} label="Bill of quantities">
    view cell(item, field) {
      match field {
        "quantity" => "{amount(item.quantity)}"
        "unit" => "{item.unit.symbol}"
        else => "{@table.cell_text(item, field)}"
      }
    }
  </data_table.Table>
}
