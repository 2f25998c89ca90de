// The bill of quantities, which anyone may read.
import fields
import ../share/measure { Quantity, Unit }
import ./state { Item, State }

pub data BillItem {
  key reference: Text,
  section: Text,
  description: Text,
  unit: Unit,
  original: Quantity,
  quantity: Quantity,
}

pub BillItem is fields.Fields

pub fn describe(reference: Str, item: Item) -> BillItem {
  BillItem {
    reference,
    section: item.details.section,
    description: item.details.description,
    unit: item.details.unit,
    original: item.original,
    quantity: item.quantity,
  }
}

export query items(db: State) -> List<BillItem> by anyone {
  db.items.all().map(row => describe(row.key(), row.value()))
}
