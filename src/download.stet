// The bill as a spreadsheet, for a bidder to price.
import csv
import server/backend
import server/http { Anyone, NoLimit, Request }
import server/sheets
import server/verbs { Verbs }
import ./access
import ./bill
import ./state { State, database }

pub fn add_route(edit router: backend.Router) {
  router.read("GET /bill.csv", (_: Anyone<NoLimit>, request: Request) => {
    database.read(request, db => sheets.download("bill.csv", public_sheet(db)))
  })
}

pub fn public_sheet(db: State) -> csv.Writer {
  var sheet =
    csv.Writer.for_people(',', [:words, :words, :words, :words, :general, :general, :words])
  sheet.write_row([
    "Ref", "Section", "Description", "Unit", "Quantity", "As issued", "Corrected by",
  ])
  for item in bill.in_order(access.items(db, none)) {
    addenda = access.corrections_of(db, item.reference).map(((number, _)) => "Addendum {number}")
    sheet.write_row([
      item.reference,
      item.section,
      item.description,
      item.unit.name,
      "{item.quantity}",
      "{item.original}",
      addenda.join(", "),
    ])
  }

  sheet
}
