// The bill as a spreadsheet, for a bidder to price.
import csv
import server/backend
import server/http { Anyone, NoLimit, Request }
import server/sheets
import server/verbs { Verbs }
import ./access
import ./bill { BillItem }
import ./state { Correction, State, database }

pub fn add_route(edit router: backend.Router) {
  router.read("GET /bill.csv", (_: Anyone<NoLimit>, request: Request) => {
    database.read(request, db => response(db))
  })
}

// privacy.stet proves that this gives away no secret, so the route mustn't add to it.
pub fn response(db: State) -> http.Response { sheets.download("bill.csv", public_sheet(db)) }

fn public_sheet(db: State) -> csv.Writer {
  items = bill.in_order(access.items(db, none))
  sheet_of(items.map(item => (item, access.corrections_of(db, item.reference))))
}

fn sheet_of(items: [(BillItem, List<(Int, Correction)>)]) -> csv.Writer {
  var sheet = csv.Writer.for_people(',')
  sheet.write_row([
    "Ref", "Section", "Description", "Unit", "Quantity", "As issued", "Corrected by",
  ])
  for (item, corrections) in items {
    addenda = corrections.map(((number, _)) => "Addendum {number}")
    cells: List<Text> = [
      item.reference,
      item.section,
      item.description,
      item.unit.name,
      "{item.quantity}",
      "{item.original}",
      addenda.join(", "),
    ]

    // Only this way of writing a row lets its formats differ from the other rows'.
    sheet.write_row_with_nulls(cells, [], kinds: formats_for(item.reference))
  }

  sheet
}

// :words puts a ' before whatever could pass for a number, which keeps 3.10 from becoming 3.1, but
// would mark E10.1 too. :general only marks a formula, and a reference can't be one.
fn formats_for(reference: Str) -> List<csv.ColumnFormat> {
  reference_format: csv.ColumnFormat = if reference[0].is_digit() { :words } else { :general }
  [reference_format, :words, :words, :words, :general, :general, :words]
}
