// The bill of quantities, which anyone may read.
import fields
import extra/text_order
import server/backend { Now, User }
import ../share/measure { Quantity, Unit }
import ../share/inputs { Description, TenderDetails, Title }
import ./access
import ./state { Item, State, Tender }

pub data BillItem {
  key reference: Text,
  section: Title,
  description: Description,
  unit: Unit,
  original: Quantity,
  quantity: Quantity,
  added_by: Int?,
}

pub BillItem is fields.Fields

pub fn describe(reference: Str, item: Item) -> BillItem {
  BillItem {
    reference,
    section: item.details.section,
    description: item.details.description,
    unit: item.details.unit,
    original: item.original,
    quantity: item.quantity,
    added_by: item.added_by,
  }
}

// F2 comes before F10.
pub fn in_order(items: [(Text, Item)]) -> List<BillItem> {
  claim is_permutation(result, items.map(((reference, item)) => describe(reference, item)))

  by_reference(items.map(((reference, item)) => describe(reference, item)))
}

fn by_reference(take items: List<BillItem>) -> List<BillItem> {
  claim is_permutation(result, old items)

  text_order.sort_by(edit items, item => item.reference)
  items
}

pub data Bill { details: TenderDetails, issued_at: Moment?, items: List<BillItem> }

// Returns none if there's no bill that this person may read.
export query whole(user: User?, db: State) -> Bill? by anyone {
  Tender { details, issued_at } = try access.tender(db, user)
  Bill { details, issued_at, items: in_order(access.items(db, user)) }
}

pub data Adjustment { key addendum: Int, change: Quantity }
pub data ItemHistory { item: BillItem, adjustments: List<Adjustment>, is_issued: Bool }

export query history(user: User?, db: State, reference: Text) -> ItemHistory by anyone {
  ItemHistory {
    item: describe(reference, access.item(db, user, reference)),
    adjustments: access.corrections_of(db, reference).map(((addendum, correction)) => Adjustment {
      addendum,
      change: correction.after - correction.before,
    }),
    is_issued: db.is_issued(),
  }
}

// This is apart from the rest because a page asks a query that takes `now` every few seconds.
export query takes_queries(now: Now, db: State) -> Bool by anyone { db.takes_queries(now) }
