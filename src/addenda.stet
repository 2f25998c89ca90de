// The published addenda, which anyone may read.
import fields
import ../share/measure { Quantity, Unit }
import ./access
import ./bill
import ./state { State }

pub data CorrectedItem {
  key reference: Text,
  section: Text,
  description: Text,
  unit: Unit,
  before: Quantity,
  after: Quantity,
  is_new: Bool,
}

pub CorrectedItem is fields.Fields

pub data Published { key number: Int, published_at: Moment, items: List<CorrectedItem> }

// The newest comes first. This doesn't know who is asking, so everyone gets the same answer.
export query list(db: State) -> List<Published> by anyone {
  var by_addendum = Map<Int, List<CorrectedItem>>()
  for item in bill.in_order(access.items(db, none)) {
    for (number, correction) in access.corrections_of(db, item.reference) {
      by_addendum.get_or_insert(number, []).push(CorrectedItem {
        reference: item.reference,
        section: item.section,
        description: item.description,
        unit: item.unit,
        before: correction.before,
        after: correction.after,
        is_new: item.added_by == number,
      })
    }
  }

  access.addenda(db).reversed().map(((number, addendum)) => Published {
    number,
    published_at: addendum.published_at,
    items: by_addendum.get(number) else [],
  })
}
